# Notes

## Rules that must always hold
Comments in the code cite these by number.

1. A missing reading never turns into a depth, and a valid depth, however negative, is never dropped as missing.
2. A timeline shows every minute of its field's period once, and says only what the records say about that minute, for gates as for water.
3. A damaged record is reported with its position. It adds nothing to a timeline, and spoils no record on another line.
4. I'm told that a field, or a stage under a plan, was too dry for too long exactly when measured time alone shows it.
5. Whatever the water did in the gaps, a YES or a NO is still right. Without a plan, a NO means that no part of a spell that was too long lay in the period shown. Under a plan, it's about the stage's spells, as they're counted there.
6. I'm never told "never measured that dry" of a time in which an intact record has a depth below the limit.
7. Cutting a stage in two, with the same LIMIT and MAX-DRY, never changes whether its field is YES, OPEN or NO.
8. Every field that's in the plan or has an intact record is in the summary exactly once.
9. `--since` changes no minute's label from its TIME on. With a TIME before every record and stage, it changes nothing in the report.
10. Plans that are joined at a line's end give the same report with or without their byte-order marks.

## Other rules
Timelines:
- A field's period runs from its earliest intact record to the end of its latest, counting gates and missing readings. So a gate record that runs a few minutes past the last depth ends the period with a gap, and `--limit` can't answer NO.
- Fields and gates are printed in the byte order of their names.
- A dispute names two records, even if more disagree. So with 6, 7 and -200 mm the row may show just 6 and 7, though the answer counts all three.
- A `?` doesn't dispute a value that another record gives for the same time.
- Under `--since`, a gate whose records have all ended is still shown, as unknown.

Answers:
- Under a YES, only the measured spells are listed, and not other times that gaps leave open.
- A planned field with no intact record has the heading "no records", even under `--since`, and then just its stages.
- The summary lists YES, OPEN, NO, fields with no stages left and then unplanned fields, each by name. It gives a name that several stages share once for each, as in `YES in drying, drying`.
- With no field at all, the report is just "There are no readable records.", and then any "Left out". There's no summary.

Damaged and empty traces:
- A whole record isn't rescued from a damaged line. If a logger is cut off partway through a record and writes its next one on the same line, both are left out, and the line is reported.
- Nothing in a damaged record is trusted, not even its field or its time. So after any damage, every NO under `--limit` warns that a spell could lie outside the period shown. A stage's NO doesn't, since damage can't shorten a stage. The lost time is a gap there, except where records overlap: then the intact ones decide it.
- A trace with only damaged lines isn't said to have "no records", but one with only a byte-order mark is. So is a second `-`, once the first has read all of standard input.

Plans:
- `--plan` takes a file, not `-`. A plan has no comments, and may be empty. Blank lines are skipped, and so is one with only byte-order marks.
- The plan is read before the traces, so a refused plan is the only thing reported.
- Of two stages that overlap, the one on the later line is reported.
- An invisible character at a FIELD's edge is reported ahead of the line's other faults, unless the line isn't UTF-8.
- A single minute between two stages is looked for once all the lines are accepted, whatever `--since` says. The message gives the first such field by name, and its earliest such minute.
