# Reviews

## 2027-01-06, at 7bac66e

### Bug: two plans joined into one file can turn a YES into a NO
It happens when the second plan was saved with a UTF-8 byte-order mark, as some Windows editors and spreadsheets do. Each plan is read correctly by itself.

    python3 -c 'import sys, zlib; s = sys.argv[1] + " "; print(f"{s}*{zlib.crc32(s.encode()):08x}")' \
      'D north 2026-06-01T00:00 1440 30 20 -40 -60 10' > n.trace
    printf '\357\273\277north tillering 2026-06-01T00:00 2026-06-03T00:00 -150 2d\r\n' > a.plan
    printf '\357\273\277north flowering 2026-06-03T00:00 2026-06-06T00:00 0 6h\r\n' > b.plan
    cat a.plan b.plan > both.plan
    tmp/main n.trace --plan both.plan

**The right answer** is `north: YES in flowering`, as b.plan alone gives, since two dry days were measured against a limit of six hours (rule 4 of NOTES.md). Refusing `both.plan:2:` would also do. Traces that are joined in this way do get that line reported, as damaged.

**The program** exits with 0 and nothing on standard error. It puts flowering under a second `Field north, no records`, whose name begins with the invisible mark. So the summary shows north twice (rule 9), and neither is a YES:

    Too dry under the plan?
      north: OPEN in flowering
      north: NO

### For the owner to decide
I saw each of these. They're documented or could be deliberate, so I don't count them as bugs. Records are given without their checksums, and the limit is `--limit -150 --max-dry 2d`.

1. **Should the figures under `--since` include time before TIME?** This is the open question in NOTES.md. `D a 2026-06-01T00:00 1440 5 ? ? ? 5` with `--since 2026-06-04T23:00` shows one unknown hour, but is OPEN with "3d in gaps". With -200 for each `?`, it shows one dry hour and is a YES of 3d. That's the safe answer, but the ticket says that answers and figures "are for the time shown".
2. **Should a second `--plan` be refused?** Only the last is used, with no warning. With the files above, `--plan b.plan --plan a.plan` gives `north: NO`. A grower may expect plans to add up, as traces do.
3. **Should a minute between two stages be pointed out?** Take four measured dry days, `D a 2026-06-01T00:00 1440 -200 -200 -200 -200`, and two stages of `-150 2d`, from 06-01T00:00 to 06-02T23:59 and from 06-03T00:00 to 06-04T23:59. The field is a NO, since the minute in no stage ends the spell. Ending a stage at 23:59 is an easy slip.
4. **Should a logger that stopped early leave the week open?** `D a 2026-06-01T00:00 60 5` with `--since 2026-06-01T00:00` is "NO, it was never measured that dry", even when another field's records run for the whole week. Only its dates show that the NO covers one hour.

Two rules that are already settled can also hide dry readings, and they work as NOTES.md says. A dispute among 6, 7 and -200 mm shows just 6 and 7, and the answer is OPEN. A whole record that follows a cut one on the same line is lost, and the line is reported.

### What I tried, with no other bug found
- The 16 given cases, on the built program.
- 12,000 random runs against a minute-by-minute model of my own, with no difference. They mixed overlapping and cut records, gates, limits, plans and `--since`, across a leap day, a new year and 1970. They didn't check which two records a dispute names.
- The years 0 and 9999, dates that don't exist, the lowest depth, huge steps, and odd spellings of numbers and of `--max-dry`.
- CR LF, bare CR, tabs, NULs, and names in other scripts or with `*` or invisible characters.
- The same trace twice, a link, a folder, a slow pipe, 20,000 traces, and the report piped back in.
- A million shuffled records, a million rows, 200,000 fields, 200,000 gates, and 5,000 readings that each span 5,000 stages. None took more than about 2 seconds.

## 2027-01-06, a second review, at fde5eaf

I found no new bug. The one above, with joined plans, is still there.

### For the owner to decide
I saw each of these, and each follows from a documented rule. `n.trace` is the file above, and the plan has the same two stages, with no byte-order marks. Other records are given without their checksums.

1. **Should a plan refuse other names that only look the same?** With a no-break space (U+00A0) after `north` on the flowering line, as pasted text can have, `north: YES in flowering` becomes `north : OPEN in flowering` and `north: NO`, with exit code 0. That's the harm of the bug above, so try this input when that's fixed.
2. **Should the summary say when records run past a field's last stage?** A plan that's cut short at the end of its tillering line is accepted, and the YES becomes `north: NO`, with exit code 0. Nothing points out that three of the five days weren't judged. A drain for harvest looks just the same.
3. **Should a NO warn that damage may hide a dispute?** `D a 2026-06-01T00:00 1440 5 5 5 5 5` and `D a 2026-06-02T00:00 1440 -200 -200 -200` are OPEN for a five-day stage of `-150 2d`. Cut the second record short, and it's a NO. The damage is reported, but NOTES.md's reason for not warning, that "the lost time is a gap there", doesn't hold where records overlap. Under `--limit`, the warning speaks only of time outside the period.
4. **Should an impossible depth be pointed out?** `D a 2026-06-01T00:00 1440 5 -200 -200 9999 -200 -200 5` is a NO for `--limit -150 --max-dry 2d`, since ten meters of water ends the spell. No number means missing, so a logger that writes a sensor's error code in place of `?` can hide a spell.
5. **Should an empty trace be pointed out?** A file of 0 bytes among the traces, as from a failed download, gives no message and exit code 0. Without a plan, its field is just absent from the report.
6. **Is README.md's warning about daylight saving enough?** When a clock goes back an hour, `D a 2026-10-24T00:00 180 5 -200 -200 -200 -200 -200 -200 -200 -200` and then `D a 2026-10-25T02:00 60 -200 5` hold 25 dry hours. They're a NO for `--limit -150 --max-dry 1d`, with no sign of the repeated hour.

### What I tried
- 3,000 random runs on three traces with mixed line ends, blank lines and damage. All 12,397 disputed rows named two records that do disagree there, which the first review didn't check. Each damaged record had the right file and line. `--since` changed no minute's label or dispute, and reversing the traces changed no label or answer.
- A plan cut at every byte, and 32 spellings of a limit or a length of time, which a plan and the options read alike.
- A trace that's appended to, replaced, removed or emptied while it's read. The last is refused, with exit code 2.
- Named pipes, process substitution, a plan on standard input, `-` twice, a loop of links, a file name that isn't UTF-8, and closed or full standard streams.
- UTF-16, a final Ctrl-Z, 200 MB of NULs, names that look like readings or runs, empty options, and other time zones.
- A season of 100 fields read every minute (22 million readings), which took under 9 seconds and about 1 GB, with a limit, a plan or `--since`. A year of downloads that each repeat all the earlier ones, a million gate runs, and two sensors that disagree for 500,000 minutes each took under 5 seconds.
