# Notes

## Open questions
- **Is "too long" one unbroken spell, or a season's total?** It's taken as one spell. So 30 dry hours, a gap and 30 more leave a limit of 48 hours open, since the field may have been watered in the gap.
- **How much time does a reading measure?** It's taken as the step that its record declares, starting at the reading's own time, and never more.
- **What if a field is dry where its records begin or end?** Nobody measured how long that spell lasted, so the answer is open, unless the measured part is already too long.
- **Which record is right when two disagree?** Neither is preferred. That time is shown as disputed, both records are reported, and it counts as a gap.

## Rules that must always hold
1. A missing reading never turns into a depth.
2. A valid depth, however negative, is never dropped as missing.
3. A timeline shows every minute of its field's period once, and says only what the records say about that minute, for gates as for water.
4. I'm told that a field was too dry for too long exactly when measured time alone shows it.
5. I'm never told that a field was fine when a gap could hide a spell that was too long.
6. A damaged record is reported with its position. It adds nothing to a timeline, and spoils no record on another line.
