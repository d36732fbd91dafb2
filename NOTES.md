# Notes

## Open questions
None.

## Rules that must always hold
1. A missing reading never turns into a depth.
2. A valid depth, however negative, is never dropped as missing.
3. A timeline shows every minute of its field's period once, and says only what the records say about that minute, for gates as for water.
4. I'm told that a field, or a stage under a plan, was too dry for too long exactly when measured time alone shows it.
5. Without a plan, I'm never told that a field was fine over a period when a gap in it could hide any part of a spell that was too long.
6. A damaged record is reported with its position. It adds nothing to a timeline, and spoils no record on another line.
7. Whatever the water did in the gaps, a stage's YES or NO is still right about its spells, as they're counted under a plan.
8. Cutting a stage in two, with the same LIMIT and MAX-DRY, never changes whether its field is YES, OPEN or NO.
9. Every field that's in the plan or has an intact record is in the summary exactly once.
10. From the TIME of `--since` on, each minute of a timeline has the same label as it has without `--since`.
11. With a TIME before every record and stage, the report is just as it is without `--since`.
12. Plans that are joined at a line's end give the same report with or without their byte-order marks.
13. I'm never told "never measured that dry" of a time in which an intact record has a depth below the limit.

## Other rules
The owner has settled these:
- "Too long" is one unbroken spell, and not a season's total. So 30 dry hours, a gap and 30 more leave a limit of 48 hours open, since the field may have been watered in the gap.
- A reading measures the step that its record declares, starting at the reading's own time, and never more.
- Without a plan, if a field is dry or isn't measured where its records begin or end, the answer is open, unless a measured spell is already too long. That includes a gate record that runs a few minutes past the last depth.
- When two records disagree, neither is preferred. That time is shown as disputed, and both records are reported. It counts as a gap only if one depth is below the limit and another isn't.
- A dispute names two records, even if more disagree. So with 6, 7 and -200 mm the row may show just 6 and 7, though the answer counts all three.
- A whole record isn't rescued from a damaged line. If a logger is cut off partway through a record and writes its next one on the same line, both are left out, and the line is reported.
- There's no summary when there's no field at all. An empty plan with no intact record gives just "There are no readable records.", and then any "Left out".
- The summary gives a name that several stages share once for each, as in `YES in drying, drying`.
- A spell that's under way at the TIME of `--since` counts whole, and is shown whole.
- Without a plan, a NO covers only the period shown, even if the logger stopped early.
- Time after a field's last stage isn't pointed out.
- No depth is impossible, and README.md's warning about daylight saving is enough.
- Nothing in a damaged record is trusted, not even its field or its time. So after any damage, every NO under `--limit` warns that a spell could lie outside the period. A stage's NO doesn't, since damage can't shorten a stage. The lost time is a gap there, except where records overlap: then the intact ones decide it.

Under a plan:
- A field's stages may touch or leave time between them, but can't overlap. The first line that's malformed, doesn't end after it starts, or overlaps an earlier line's stage is reported as `FILE:LINE:`, with no report and exit code 2.
- Byte-order marks at the start of any line are skipped, so a line with nothing else is blank. If a line's first word still begins or ends with a Unicode space, U+200B, U+2060 or U+FEFF, it's refused as having an invisible character, whatever its other parts are. A trace's names aren't checked in this way.
- Once all of its lines are accepted, a plan that leaves exactly one minute between two stages of a field is refused, whatever `--since` says. The message gives the first such field by name, and its earliest such minute.
- The plan is read before the traces, so a refused plan is the only thing reported.
- `--plan` can't go with `--limit` or `--max-dry`, and takes a file, not `-`. A plan has no comments, and may be empty.
- Each minute of a stage is judged by that stage's limit. Time outside the field's records is a gap, and an end of the records doesn't in itself leave the answer open.
- A spell carries on into the next stage if the two touch. Time in no stage isn't judged, and ends a spell.
- A stage's spells are those that reach into it. Each counts from its own beginning to its end or the stage's, whichever comes first. So a stage can be NO though its last spell grows too long in the next.
- A stage is YES if a measured spell exceeds its MAX-DRY, OPEN if one would were all gaps dry, and otherwise NO.
- A field is YES if any stage is, and NO only if all are. The summary lists YES, OPEN, NO, fields with no stages left and then unplanned fields, each by name.
- A planned field with no intact record is printed with just its stages.

Under `--since TIME`:
- A field's period, a timeline's row or a stage that spans TIME is shown as beginning there. A gate whose records have all ended is still shown, as unknown.
- A field whose records all end at or before TIME has the heading "no records since TIME", no timelines and no answer for `--limit`. Its remaining stages are still judged. A planned field with no intact record keeps the heading "no records".
- A stage that ends at or before TIME is left out, also from the summary. A planned field with none remaining is there as "no stages left".
- A spell, measured or only possible, that ends at or before TIME counts for nothing. One that reaches past TIME counts whole, even from a stage that's left out. So an earlier gap, or the beginning of the records, leaves an answer open only if the water hasn't been measured at or above the limit from then up to and including TIME.
- Every damaged record is reported and counted, whatever time it gives. The warning under a NO gives the period shown.
- A malformed TIME is a wrong option, so there's no report, and the exit code is 2.

The rest:
- A field's period runs from its earliest intact record to the end of its latest, counting gates and missing readings.
- Water that's exactly at the limit isn't drier than it, and a spell of exactly `--max-dry` or MAX-DRY isn't too long.
- `--limit` and `--max-dry` go together, and have no defaults. A positive limit is above the surface, and the report says so.
- Under a YES, only the measured spells are listed, and not other times that gaps leave open.
- A `?` doesn't dispute a value that another record gives for the same time.
- A dispute isn't damage, and doesn't change the exit code.
- Fields and gates are printed in order of their names, which are compared byte for byte.
- Blank lines are skipped. A trace has no comments, since damage could turn a record into one and hide it.
- A trace with only damaged lines isn't said to have "no records", but one with only a byte-order mark is. So is a second `-`, once the first has read all of standard input.
- If any trace can't be read, no report is printed.
