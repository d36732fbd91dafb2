# Reviews

## 2027-01-06, at 7bac66e

### Bug: two plans joined into one file can turn a YES into a NO
It happens when the second plan was saved with a UTF-8 byte-order mark, as some Windows editors and spreadsheets do. Each plan is read correctly by itself.

    python3 -c 'import sys, zlib; s = sys.argv[1] + " "; print(f"{s}*{zlib.crc32(s.encode()):08x}")' \
      'D north 2026-06-01T00:00 1440 30 20 -40 -60 10' > n.trace
    printf '\357\273\277north tillering 2026-06-01T00:00 2026-06-03T00:00 -150 2d\r\n' > a.plan
    printf '\357\273\277north flowering 2026-06-03T00:00 2026-06-06T00:00 0 6h\r\n' > b.plan
    cat a.plan b.plan > both.plan
    tmp/main n.trace --plan both.plan

**The right answer** is `north: YES in flowering`, as b.plan alone gives, since two dry days were measured against a limit of six hours (rule 4 of NOTES.md). Refusing `both.plan:2:` would also do. Traces that are joined in this way do get that line reported, as damaged.

**The program** exits with 0 and nothing on standard error. It puts flowering under a second `Field north, no records`, whose name begins with the invisible mark. So the summary shows north twice (rule 9), and neither is a YES:

    Too dry under the plan?
      north: OPEN in flowering
      north: NO

### For the owner to decide
I saw each of these. They're documented or could be deliberate, so I don't count them as bugs. Records are given without their checksums, and the limit is `--limit -150 --max-dry 2d`.

1. **Should the figures under `--since` include time before TIME?** This is the open question in NOTES.md. `D a 2026-06-01T00:00 1440 5 ? ? ? 5` with `--since 2026-06-04T23:00` shows one unknown hour, but is OPEN with "3d in gaps". With -200 for each `?`, it shows one dry hour and is a YES of 3d. That's the safe answer, but the ticket says that answers and figures "are for the time shown".
2. **Should a second `--plan` be refused?** Only the last is used, with no warning. With the files above, `--plan b.plan --plan a.plan` gives `north: NO`. A grower may expect plans to add up, as traces do.
3. **Should a minute between two stages be pointed out?** Take four measured dry days, `D a 2026-06-01T00:00 1440 -200 -200 -200 -200`, and two stages of `-150 2d`, from 06-01T00:00 to 06-02T23:59 and from 06-03T00:00 to 06-04T23:59. The field is a NO, since the minute in no stage ends the spell. Ending a stage at 23:59 is an easy slip.
4. **Should a logger that stopped early leave the week open?** `D a 2026-06-01T00:00 60 5` with `--since 2026-06-01T00:00` is "NO, it was never measured that dry", even when another field's records run for the whole week. Only its dates show that the NO covers one hour.

Two rules that are already settled can also hide dry readings, and they work as NOTES.md says. A dispute among 6, 7 and -200 mm shows just 6 and 7, and the answer is OPEN. A whole record that follows a cut one on the same line is lost, and the line is reported.

### What I tried, with no other bug found
- The 16 given cases, on the built program.
- 12,000 random runs against a minute-by-minute model of my own, with no difference. They mixed overlapping and cut records, gates, limits, plans and `--since`, across a leap day, a new year and 1970. They didn't check which two records a dispute names.
- The years 0 and 9999, dates that don't exist, the lowest depth, huge steps, and odd spellings of numbers and of `--max-dry`.
- CR LF, bare CR, tabs, NULs, and names in other scripts or with `*` or invisible characters.
- The same trace twice, a link, a folder, a slow pipe, 20,000 traces, and the report piped back in.
- A million shuffled records, a million rows, 200,000 fields, 200,000 gates, and 5,000 readings that each span 5,000 stages. None took more than about 2 seconds.
