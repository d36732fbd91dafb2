# Notes

## Open questions
- **Is "too long" one unbroken spell, or a season's total?** It's taken as one spell. So 30 dry hours, a gap and 30 more leave a limit of 48 hours open, since the field may have been watered in the gap.
- **How much time does a reading measure?** It's taken as the step that its record declares, starting at the reading's own time, and never more.
- **What if a field is dry, or isn't measured, where its records begin or end?** A spell there could be of any length, so the answer is open, unless a measured spell is already too long. That includes a gate record that runs a few minutes past the last depth. The alternative is to ask only about time inside the period, which would give NO for a short spell or gap at either end.
- **Which record is right when two disagree?** Neither is preferred. That time is shown as disputed, and both records are reported. It counts as a gap only if one depth is below the limit and another isn't, since otherwise the answer is the same whichever is right.
- **Should a dispute show every record, if more than two disagree?** Two of them are named. So with 6, 7 and -200 mm the row may show just 6 and 7, though the answer counts all three. The alternative is to name the lowest and the highest, or all of them.
- **Should a whole record be rescued from a damaged line?** It isn't. If a logger is cut off partway through a record and writes its next one on the same line, both are left out, and the line is reported. The alternative is to search the line for a part that matches its checksum.

## Rules that must always hold
1. A missing reading never turns into a depth.
2. A valid depth, however negative, is never dropped as missing.
3. A timeline shows every minute of its field's period once, and says only what the records say about that minute, for gates as for water.
4. I'm told that a field was too dry for too long exactly when measured time alone shows it.
5. I'm never told that a field was fine over a period when a gap in it could hide any part of a spell that was too long.
6. A damaged record is reported with its position. It adds nothing to a timeline, and spoils no record on another line.

## Other rules
- A field's period runs from its earliest intact record to the end of its latest, counting gates and missing readings.
- Nothing in a damaged record is trusted, not even its field or its time. So after any damage, every NO warns that a spell could lie outside the period.
- Water that's exactly at the limit isn't drier than it, and a spell of exactly `--max-dry` isn't too long.
- `--limit` and `--max-dry` go together, and have no defaults. A positive limit is above the surface, and the report says so.
- Under a YES, only the measured spells are listed, and not other times that gaps leave open.
- A `?` doesn't dispute a value that another record gives for the same time.
- A dispute isn't damage, and doesn't change the exit code.
- Fields and gates are printed in order of their names, which are compared byte for byte.
- Blank lines are skipped. A trace has no comments, since damage could turn a record into one and hide it.
- If any trace can't be read, no report is printed.
