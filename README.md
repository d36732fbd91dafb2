# Paddy gate trace reader

Rice growers who let their paddies dry between floodings track the water with a sensor in a buried tube. A logger saves those depths in a file called a trace, along with the openings and closings of the irrigation gates. This command reads traces, and prints when each field was flooded, when its water was underground, when nothing is known, and how its gates stood. If you give it a limit, it also says whether the field stayed too dry for too long.

The tube reaches below the soil, so **a negative depth is a real reading**: -160 means that the water was 160 mm below the surface. **A `?` isn't a reading.** It means that the logger measured nothing, and the command never guesses a depth for it.

## Three words that this page uses

- A **spell** is one unbroken time in which the water stayed below your limit. Each spell is judged by itself, and they aren't added up over a season.
- A **dispute** is a time for which two records give different values. Neither is preferred, so the timeline says `disputed` and names both.
- A **gap** is a time in which the records don't tell which side of your limit the water was on. Either they have no depth for it, or there's a dispute with a depth on each side. A dispute whose depths are all on one side still counts as measured.

## Was a field too dry for too long?

The file samples/two-fields.trace has these three records:

    D home 2026-06-01T00:00 1440 30 -160 -180 -200 20 *826f65c7
    G home 2026-06-01T00:00 inlet c5760 o1440 *c0cf866a
    D river 2026-06-01T00:00 1440 30 -160 ? -200 20 *08f068ac

Each `D` record gives a field's depth in millimeters for every 1,440 minutes, which is once a day. The `G` record says that home's inlet was closed for 5,760 minutes and then open for 1,440. The last part of each line is a checksum.

Build the command, and ask whether the water stayed more than 150 mm below the surface for more than two days at a time:

    stet build
    tmp/main samples/two-fields.trace --limit -150 --max-dry 2d

This is its whole output:

    Field home, 2026-06-01 00:00 to 2026-06-06 00:00
      Water
        2026-06-01 00:00 to 2026-06-02 00:00          1d  flooded      30 mm
        2026-06-02 00:00 to 2026-06-05 00:00          3d  underground  between -200 and -160 mm
        2026-06-05 00:00 to 2026-06-06 00:00          1d  flooded      20 mm
      Gate inlet
        2026-06-01 00:00 to 2026-06-05 00:00          4d  closed
        2026-06-05 00:00 to 2026-06-06 00:00          1d  open
      Drier than -150 mm (below the surface) for over 2d? YES
        2026-06-02 00:00 to 2026-06-05 00:00          3d  too dry      all measured

    Field river, 2026-06-01 00:00 to 2026-06-06 00:00
      Water
        2026-06-01 00:00 to 2026-06-02 00:00          1d  flooded      30 mm
        2026-06-02 00:00 to 2026-06-03 00:00          1d  underground  -160 mm
        2026-06-03 00:00 to 2026-06-04 00:00          1d  unknown
        2026-06-04 00:00 to 2026-06-05 00:00          1d  underground  -200 mm
        2026-06-05 00:00 to 2026-06-06 00:00          1d  flooded      20 mm
      Drier than -150 mm (below the surface) for over 2d? OPEN
        2026-06-02 00:00 to 2026-06-05 00:00          3d  can't tell   2d measured dry, 1d in gaps

Home was measured below the limit for three days running, so its answer is YES. River may have been just as dry, or it may have been watered on the day with no reading, so its answer is OPEN.

| Answer | Meaning |
|-|-|
| YES | The readings show a spell that's too long, with no gap in it. |
| OPEN | They don't, but a gap could hide one. Or the field's records begin or end with a gap or with water below the limit, so a spell may reach past them. |
| NO | No spell that was too long reached into the period shown, whatever the water did in the gaps or outside that period. It says nothing of the time after the field's last record. |

`--limit` and `--max-dry` go together and have no defaults, so without them you get just the timelines. A positive limit is above the surface, and the report says so. Water that's exactly at the limit isn't too dry, and a spell of exactly `--max-dry` isn't too long. You can name any number of traces, or `-` for standard input.

A damaged record is left out whole, and the rest is still printed. It's reported on standard error by file and line, as `tmp/main samples/damaged.trace` shows:

    samples/damaged.trace:3: damaged record: its checksum doesn't match

## A limit for each growth stage

A plan gives each stage of a field's crop its own limit. It takes the place of `--limit` and `--max-dry`, and can't be given with them.

    tmp/main samples/three-fields.trace --plan samples/three-fields.plan

Each line of a plan is `FIELD STAGE START END LIMIT MAX-DRY`, written as in a trace but with no checksum:

    north tillering 2026-06-01T00:00 2026-06-04T00:00 -150 2d
    north flowering 2026-06-04T00:00 2026-06-06T00:00 0 6h

A stage runs from START up to END, which has to be later. Lines may come in any order, and a stage's name may repeat. A field's stages may touch or leave time between them, but they can't overlap. The first bad line is reported by file and line, and no report is printed.

A stage should end when the next starts, and not at 23:59. A plan that leaves exactly one minute between two stages of a field is refused, since that minute could hide a spell. Two minutes or more are allowed.

Each stage is answered after its field's timelines. These are north's answers:

      Stage tillering, 2026-06-01 00:00 to 2026-06-04 00:00
      Drier than -150 mm (below the surface) for over 2d? NO, the longest measured spell was 1d 18h
      Stage flowering, 2026-06-04 00:00 to 2026-06-06 00:00
      Drier than 0 mm (at the surface) for over 6h? YES
        2026-06-02 06:00 to 2026-06-05 00:00      2d 18h  too dry      all measured

- Each minute is judged by its own stage's limit. Time outside the field's records is a gap like any other, so an end of the records doesn't in itself leave the answer open.
- A spell carries on into the next stage if the two touch. Time in no stage, such as the drain for harvest, ends a spell, and isn't judged or pointed out.
- A stage's spells are those that reach into it. Each counts from its own beginning, even in an earlier stage, to its end or this stage's end, whichever comes first. So a stage can be NO though its last spell grows too long in the next.
- A stage is YES if a measured spell exceeds its MAX-DRY, OPEN if one would were all gaps dry, and otherwise NO.

A summary follows the last field. It has every field that's in the plan or has an intact record. A field is YES if any of its stages is, and NO only if all of them are.

    Too dry under the plan?
      north: YES in flowering
      west: OPEN in tillering
      east: NO

## Only what happened since a given time

`--since TIME` works alone, with a limit or with a plan. TIME has to be written as a record's time is.

    tmp/main samples/three-fields.trace --since 2026-06-04T12:00 --limit -150 --max-dry 2d

- A field's period, a timeline's row or a stage that spans TIME is shown as beginning there.
- A field whose records have all ended by then is printed as `Field north, no records since 2026-06-08 00:00`, with only its remaining stages.
- A stage that has ended by then is left out, also from the summary. A planned field with none remaining is listed there as `north: no stages left`.
- A spell, measured or only possible, that has ended by then doesn't count. **One that's still under way counts from its own beginning,** even in a stage that's left out, so a weekly check can't miss a long spell by cutting it in two. Its row under a YES or an OPEN then begins before TIME, as north's does in this example, and a NO's longest spell may too.
- Every damaged record is still reported, since its time can't be trusted.

## The trace format

A trace is UTF-8 text with one record on each line, whose parts are separated by spaces. Blank lines are skipped. There are no comments, since damage could turn a record into one and hide it.

    D west 2026-06-04T00:00 360 ? -160 -174 -187 -45 36 49 40 *eca0588b
    G west 2026-06-04T00:00 inlet ?360 c1035 o540 c945 *19b89d44

- **`D FIELD START STEP READING...`** has a reading for every STEP minutes from START, and each stands only for the step that it begins. A reading is a whole number of millimeters: 0 or more is flooded, and a negative one is underground. Only `?` means missing. Every number is a depth, even -9999.
- **`G FIELD START GATE RUN...`** says how a gate stood. `c1035 o540` means closed for 1,035 minutes and then open for 540. `?360` means unknown for 360.
- START is by the logger's own clock, to the minute and with no time zone. **That clock mustn't change for daylight saving.** A record has to end within the year 9999.
- Each record ends with `*` and eight hex digits: the CRC-32, as in zlib, of all the bytes before the `*`. That's what catches a lost minus sign.

Each record says what time it covers, so losing one leaves a gap and shifts nothing. Records may come in any order, and may overlap. You can make one by hand like this:

    python3 -c 'import sys, zlib; s = sys.argv[1] + " "; print(f"{s}*{zlib.crc32(s.encode()):08x}")' \
      'D home 2026-06-01T06:00 60 12 ? -35' | tmp/main -

## Fine points

**Names are compared byte for byte.** So a name with a different capital, an accent that's encoded differently, or an invisible character is another field, and its stages aren't judged against the readings that you meant. Only a few such slips are caught: a plan is refused if a FIELD begins or ends with a Unicode space (such as U+00A0), U+200B, U+2060 or U+FEFF. Byte-order marks at the start of a plan's line are skipped first, so plans can be joined into one file.

A NO gives the longest measured spell. If there's none, it says "it was measured that dry only where records disagree" when any intact record has a depth below the limit in the period or stage shown. Otherwise it says "it was never measured that dry".

A trace with no lines or only blank ones, as a failed download leaves, is reported on standard error as `FILE: no records`, and doesn't change the report. Messages call standard input `-`. An option that's given more than once is refused, even with the same value.

| Exit code | Meaning |
|-|-|
| 0 | The report was printed, whatever its answers or disputes. |
| 1 | The report was printed, but a record was damaged or a trace was empty. |
| 2 | There's no report, because an option was wrong, the plan was refused or a file couldn't be read. |
| 3 | The output couldn't be written. |

If the output's reader stops early, as `head` does, the command ends quietly by SIGPIPE, which a shell shows as 141.

Each stage looks only at the readings that reach into it. So a plan is slow only where thousands of overlapping readings each span thousands of stages.

## What's proved, and what's only tested

`stet prove` shows that these hold for every input. They're about the timelines and answers as they're worked out, before they're printed. Those about answers hold both for `--limit` and for a stage, and under `--since` they're about the spells that end after TIME.

- **A record is accepted exactly when** its checksum matches and it's printable text in the format above. Each `?` stays missing, and each depth and gate run keeps its value and its time, under its own field or gate. A damaged record is counted, adds nothing and spoils nothing.
- **A timeline covers each instant of its field's period once,** from the earliest record to the end of the latest. It has a value only where a record gives it and none gives another, is unknown only where none gives one, and is disputed only where the two that it names disagree.
- **The answer is YES exactly when** measured time alone shows a spell that's too long. It's NO exactly when no spell would be too long were all gaps dry and, for `--limit`, none could reach past an end of the records.
- **No gap overturns a YES or a NO,** whatever the water did in it. This supposes that wherever there are depths, at least one of them is right.
- **The spells that come with an answer are the right ones.** A YES has each measured spell that's too long, and an OPEN has each time that's in doubt, once and in order. A NO has the longest measured spell, and is "never measured that dry" exactly when no reading in the time shown is below the limit. For `--limit`, an OPEN's totals and the ends of the records that it reaches are right too.
- **A well-formed stage is refused exactly when** it overlaps another of its field. The others are judged once each, in order of time and against their own field's readings. A single minute between two stages is found exactly when there is one, and then no report is made.
- **The summary has each field once** that's in the plan or has an intact record, and no other. A field is YES exactly when one of its stages is, and NO exactly when it has stages left and all are NO. Cutting a stage in two, with the same LIMIT and MAX-DRY, never changes its field's answer.
- **Cutting a timeline at TIME changes nothing in it from then on,** and just the stages that end after TIME are answered. A TIME before a field's records and stages changes none of its timelines or answers.

The rest is only tested, by `stet test --scripts`:

- **The printed report is compared with a simple model** (src/model.tests) on generated traces, plans and times. Only tests show that each timeline and answer is printed under its own field and gate, that each field is cut at TIME, that a stage's OPEN has the right totals, and that the summary has the right order and stage names.
- **Reading the options, the files, times such as START and a plan's lines is tested,** including a plan's byte-order marks and invisible characters. So are the messages, the line numbers and the exit codes.
- **The checksum is tried on one record,** with every cut, every lost byte and every changed byte. No checksum can catch all damage.

Any index or arithmetic that isn't proved safe is checked as the command runs, and so is the rule that a field has at least one reading or gate run.
