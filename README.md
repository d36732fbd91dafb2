# Paddy gate trace reader

Reads water-depth and gate traces from rice paddies. For each field it prints when it was flooded, when the water was underground, when nothing is known, and how the gates stood. Given a grower's limit, or a plan with a limit for each growth stage, it also says whether the field stayed too dry for too long.

## Running it

    stet build
    tmp/main samples/three-fields.trace --limit -150 --max-dry 2d
    tmp/main samples/damaged.trace

Name any number of traces, or `-` for standard input. An option that's given more than once is refused, even with the same value. `--limit -150 --max-dry 2d` asks whether the water stayed more than 150 mm below the surface for more than two days at a time. The first sample ends with this field:

    Field west, 2026-06-01 00:00 to 2026-06-06 00:00
      Water
        2026-06-01 00:00 to 2026-06-01 12:00         12h  flooded      between 4 and 20 mm
        2026-06-01 12:00 to 2026-06-03 06:00      1d 18h  underground  between -183 and -22 mm
        2026-06-03 06:00 to 2026-06-04 06:00          1d  unknown
        2026-06-04 06:00 to 2026-06-05 06:00          1d  underground  between -187 and -45 mm
        2026-06-05 06:00 to 2026-06-06 00:00         18h  flooded      between 36 and 49 mm
      Gate inlet
        2026-06-01 00:00 to 2026-06-03 06:00       2d 6h  closed
        2026-06-03 06:00 to 2026-06-04 06:00          1d  unknown
        2026-06-04 06:00 to 2026-06-04 23:15     17h 15m  closed
        2026-06-04 23:15 to 2026-06-05 08:15          9h  open
        2026-06-05 08:15 to 2026-06-06 00:00     15h 45m  closed
      Drier than -150 mm (below the surface) for over 2d? OPEN
        2026-06-02 12:00 to 2026-06-05 00:00      2d 12h  can't tell   1d 12h measured dry, 1d in gaps

| Answer | Meaning |
|-|-|
| YES | Readings show a dry spell that's too long, with no gap in it. |
| OPEN | They don't, but a gap could hide one, or the field's records begin or end with dry water or with a gap, so that a spell may reach past them. |
| NO | No such spell reached into the period shown, whatever the water did in the gaps or outside it. |

A NO gives the longest measured spell. If there's none, it says "it was measured that dry only where records disagree" when any intact record has a depth below the limit in the period or stage shown, even one that the dispute's row doesn't name. Otherwise it says "it was never measured that dry".

A damaged record is reported on standard error by file and line, and is left out whole. The rest is still printed.

    samples/damaged.trace:3: damaged record: its checksum doesn't match

A trace with no lines or only blank ones, as a failed download leaves, is reported there as `FILE: no records`. Standard input is named `-`. That doesn't change the report.

The exit code is 1 if a record was damaged or a trace was empty, 2 for a wrong option, a plan that's refused or a file that can't be read, 3 if the output couldn't be written, and otherwise 0. If the output's reader stops early, as `head` does, the command ends quietly by SIGPIPE, which a shell shows as 141.

## A limit for each growth stage

    tmp/main samples/three-fields.trace --plan samples/three-fields.plan

`--plan` takes the place of `--limit` and `--max-dry`. Each line of a plan is `FIELD STAGE START END LIMIT MAX-DRY`, written as in a trace but with no checksum:

    north tillering 2026-06-01T00:00 2026-06-04T00:00 -150 2d
    north flowering 2026-06-04T00:00 2026-06-06T00:00 0 6h

A stage runs from START up to END. Lines may come in any order, and a stage's name may repeat. A field's stages may touch or leave time between them, but not overlap. The first bad line is reported by file and line, and no report is printed.

A stage should end when the next starts, and not at 23:59. A plan that leaves exactly one minute in no stage between two stages of a field is refused, with the field and that minute, since it could hide a spell. Two minutes or more are allowed.

Plans can be joined into one file, since byte-order marks at the start of any line are skipped. A FIELD that still begins or ends with a Unicode space (such as U+00A0), U+200B, U+2060 or U+FEFF makes its line bad. **Otherwise, names are compared byte for byte.** So a name with a different capital, an accent that's encoded differently, or any other invisible character is another field, and its stages aren't judged against the readings that you meant.

Each stage is answered after its field's timelines:

      Stage tillering, 2026-06-01 00:00 to 2026-06-04 00:00
      Drier than -150 mm (below the surface) for over 2d? NO, the longest measured spell was 1d 18h
      Stage flowering, 2026-06-04 00:00 to 2026-06-06 00:00
      Drier than 0 mm (at the surface) for over 6h? YES
        2026-06-02 06:00 to 2026-06-05 00:00      2d 18h  too dry      all measured

- Each minute is judged by its own stage's limit, and time outside the field's records is a gap.
- A spell carries on into the next stage if the two touch. Time in no stage, such as the drain for harvest, isn't judged, and ends a spell.
- A stage's spells are those that reach into it. Each counts from its own beginning, even in an earlier stage, to its end or this stage's end, whichever comes first.
- A stage is YES if a measured spell exceeds its MAX-DRY, OPEN if one would were all gaps dry, and otherwise NO.

A summary follows the last field. It has every field that's in the plan or has an intact record, and a field is NO only if all of its stages are.

    Too dry under the plan?
      north: YES in flowering
      west: OPEN in tillering
      east: NO

Each stage looks only at the readings that reach into it. So a plan is slow only where thousands of overlapping readings each span thousands of stages.

## Only what happened since a given time

    tmp/main samples/three-fields.trace --since 2026-06-04T12:00 --limit -150 --max-dry 2d

`--since TIME` works alone, with a limit or with a plan. TIME is written as a record's START is.

- A field's period, a timeline's row or a stage that spans TIME is shown as beginning there.
- A field whose records have all ended by then is printed as `Field north, no records since 2026-06-08 00:00`, with only its remaining stages.
- A stage that has ended by then is left out, also from the summary. A planned field with none remaining comes after the NOs there, as `north: no stages left`.
- A spell, measured or only possible, that has ended by then doesn't count. **One that's still under way counts from its own beginning,** so a weekly check can't miss a long spell by cutting it in two. Its row under a YES or an OPEN then begins before TIME, as north's does in this example, and a NO's longest spell may too.
- Every damaged record is still reported, since its time can't be trusted.

## The trace format

A trace is UTF-8 text with one record on each line, whose parts are separated by spaces.

    D west 2026-06-04T00:00 360 ? -160 -174 -187 -45 36 49 40 *eca0588b
    G west 2026-06-04T00:00 inlet ?360 c1035 o540 c945 *19b89d44

- **`D FIELD START STEP READING...`** has a reading for every STEP minutes, and each stands for its own step only. A reading is a whole number of millimeters: 0 or more is flooded, and a negative one is underground. **`?` is a missing reading.** No number means missing, not even -9999.
- **`G FIELD START GATE RUN...`** says how a gate stood. `c1035 o540` means closed for 1,035 minutes and then open for 540. `?360` means unknown for 360.
- START is by the logger's own clock, to the minute and with no time zone. That clock mustn't change for daylight saving.
- Each record ends with `*` and eight hex digits: the CRC-32, as in zlib, of all the bytes before the `*`. That's what catches a lost minus sign.

Each record says what time it covers, so losing one leaves a gap and shifts nothing. Records may come in any order, and may overlap. Where two give different values, the timeline says `disputed` and names both. For the answer, that time is still measured if all of its depths are on the same side of the limit, and is a gap if they aren't.

To make a record by hand:

    python3 -c 'import sys, zlib; s = sys.argv[1] + " "; print(f"{s}*{zlib.crc32(s.encode()):08x}")' \
      'D home 2026-06-01T06:00 60 12 ? -35' | tmp/main -

## What's proved, and what's only tested

The proofs cover the timelines, the answers and the summary's list of fields, before they're printed. They take two names to be the same field only if they match byte for byte.

Proved, for every input (what `--since` changes is further down):
- **A line is accepted exactly when** its checksum matches, it's printable text, its parts follow the format, and it ends within the year 9999. Each `?` is then missing, and each number is kept as that depth, in its own step of time. Each gate run has its own state and length, and begins where the one before it ends. Turning START into a time is only tested.
- **An accepted record is added to its own field's water, or to its own gate,** and to no other. A damaged one is counted, adds nothing, and changes nothing that was read before it.
- **A field's period** runs from the start of its earliest record to the end of its latest.
- **Given a field's readings or a gate's runs, the timeline covers each instant of the period once.** It has a value only where one of them gives that value and none gives another, and is unknown only where none gives a value. It's disputed only where two disagree, and then it holds the file, line and value of two that do. Counting the lines is only tested.
- **Given a field's readings, the answer for `--limit` is YES exactly when** they show a spell that's too long, in which every instant has a depth below the limit and none at or above it. It's NO exactly when no gap could hide one, and the period begins and ends with water that's measured at or above the limit.
- **No gap overturns that YES or NO.** Suppose that wherever there are depths, at least one of them is right, and that the water did anything at all in the gaps and outside the period, changing at any instant. Then it was too dry throughout each spell under a YES, and under a NO no spell that was too long reached into the period.
- **The figures that come with that answer are exact.** A YES has each measured spell that's too long, whole, once and in order. An OPEN has each time that's in doubt, once and in order, with its measured dry time, its time in gaps, and whether it reaches an end of the records. A NO has the longest measured spell, or none if no time was measured that dry.
- **A NO is "never measured that dry" exactly when** none of the field's readings is below the limit in the period shown. The same holds of a stage's NO, and of both under `--since`.

Proved of a plan, for every input:
- **A stage that's well formed is refused exactly when** it overlaps one that its field already has. Otherwise it's added to that field alone, and a field's stages are judged once each and in order of time, against that field's readings. Reading a line's six parts is only tested.
- **No report is made under a plan that leaves exactly one minute** in no stage between two stages of a field, and a minute that's found is really such a one. That it's the first, and the message about it, are only tested.
- **A stage is YES exactly when** the readings show one of its spells to be too long, with each instant judged by its own stage's limit. It's NO exactly when none would be too long were all gaps dry.
- **No gap overturns a stage's YES or NO.** Suppose again that wherever there are depths, at least one is right. Then the water was too dry throughout each spell under a YES, and under a NO none of the stage's spells was too long by the stage's end. Dry time in no stage isn't counted, and even two minutes between two stages end a spell.
- **A stage's rows have the right times.** A YES has each measured spell that's too long, and an OPEN each possible one, once and in order, from its own beginning to its end or the stage's. A NO has the longest measured spell, or none if no time in the stage was measured that dry. How an OPEN row divides into measured time and gaps is only tested.
- **A field is YES exactly when** one of its stages is, and NO exactly when it has stages and all of them are. Cutting a stage in two, with the same LIMIT and MAX-DRY, never changes its field's answer.
- **The summary has each field once** that's in the plan or has an intact record, and no other. Their order, and the stages that each line names, are only tested.

Proved of `--since`, for every input:
- **A timeline that's cut at TIME covers each instant from then on once,** with the same depth, gate state, gap or dispute as it has uncut. Turning those into rows and labels is only tested.
- **The answer for `--limit` and its figures are exact as above, for the spells that end after TIME.** Each counts from its own beginning, so the figures can include time before TIME.
- **That answer is NO exactly when** none of those spells would be too long were all gaps dry, and the water was measured at or above the limit both where the period shown ends, and at or before its beginning. Then no spell that was too long reached into the period shown, whatever the water did in the gaps. A NO says nothing of the time after the field's last record.
- **Just the stages that end after TIME are answered,** once each and in order, and one that spans TIME begins there. All that's proved of a plan holds of what's left, with each spell counted from its own beginning, even in a stage that's left out.
- **A TIME before a field's records** changes nothing in its heading, its timelines or its answer for `--limit`. A TIME before its stages changes no stage, and no stage's answer.

Only tested:
- Reading the options and the files, counting lines, reading START, the reason that's given for damage or for refusing a plan, and the exit codes.
- That a plan's byte-order marks change nothing, on generated plans, and which invisible characters are refused in a FIELD, for each character up to U+FFFF.
- Refusing an option that's given twice, and reporting an empty trace.
- That a record is damaged if it's cut short, loses a byte or has one changed. Each such change is tried on one record. No checksum can catch all damage.
- That the report cuts and judges each field at the TIME of `--since`, which fields it says have "no records since" then, and that an early TIME leaves the whole report the same.
- All that's printed, and that each timeline and answer is printed under its own field and gate. On generated traces with several files, fields, steps and gates, the whole report is compared with a simple model (src/model.tests). That covers the depths, the records that a dispute names, the answer and its figures, and where each damaged record is. The same is done with generated plans, and with generated times for `--since`.

Checked at run time: any index or arithmetic that isn't proved safe, and that a field has at least one reading or run.
