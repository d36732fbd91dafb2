#!/usr/bin/env python3
"""Runs large traces through the built program, $PROGRAM, and checks what it answers."""
import datetime
import os
import signal
import subprocess
import zlib


def run(bodies, stdout=subprocess.PIPE, options=("--limit", "-150", "--max-dry", "2d")):
    trace = "".join(f"{body} *{zlib.crc32(f'{body} '.encode()):08x}\n" for body in bodies)
    command = [os.environ["PROGRAM"], "-", *options]
    return subprocess.run(
        command, input=trace, stdout=stdout, stderr=subprocess.PIPE, text=True, timeout=60
    )


# Fifty fields are read every 15 minutes for a year, and the newest records come first. Each week has
# three dry days, and in half of the fields the second of them is missing.
def day_record(field, day):
    date = datetime.date(2026, 1, 1) + datetime.timedelta(day)
    reading = ["40", "-200", "?" if field % 2 else "-200", "-200", "40", "40", "40"][day % 7]
    return f"D f{field} {date}T00:00 15" + f" {reading}" * 96


year = run(day_record(field, day) for day in reversed(range(364)) for field in range(50))
assert (year.returncode, year.stderr) == (0, "")
assert year.stdout.count("3d  too dry") == 25 * 52
assert year.stdout.count("2d measured dry, 1d in gaps") == 25 * 52

# Every one of these records overlaps all the others.
overlapping = run(f"D a 2026-01-01T00:00 {step} -200" for step in range(1, 144_001))
assert overlapping.returncode == 0 and "100d  too dry" in overlapping.stdout

# Nobody reads this report, as after `| head`.
reading_end, writing_end = os.pipe()
os.close(reading_end)
unread = run((day_record(field, 0) for field in range(1000)), stdout=writing_end)
assert (unread.returncode, unread.stderr) == (-signal.SIGPIPE, "")

one_line = run(["D a 2026-01-01T00:00 1" + " -200" * 1_440_000])
assert one_line.returncode == 0 and "1000d  too dry" in one_line.stdout

damaged = run(["D a 2026-01-01T00:00 1 ERR"] * 100_000)
assert damaged.returncode == 1 and damaged.stderr.count("damaged record") == 100_000


# Each stage is (field, first minute, minute after its last, limit and max-dry).
def run_plan(bodies, stages, options=(), outcome=(0, "")):
    def time(minute):
        return f"{datetime.datetime(2026, 1, 1) + datetime.timedelta(minutes=minute):%Y-%m-%dT%H:%M}"

    with open("large.plan", "w") as plan:
        for field, start, end, limit in stages:
            plan.write(f"{field} s {time(start)} {time(end)} {limit}\n")
    done = run(bodies, options=("--plan", "large.plan", *options))
    assert (done.returncode, done.stderr) == outcome
    return done.stdout


# The same year has a stage for each day, so each dry spell is carried through three stages.
daily = run_plan(
    (day_record(field, day) for day in range(364) for field in range(50)),
    ((f"f{field}", day * 1440, (day + 1) * 1440, "-150 2d") for day in range(364) for field in range(50)),
)
assert daily.count("3d  too dry") == daily.count("2d measured dry, 1d in gaps") == 25 * 52
assert daily.count(": YES in") == daily.count(": OPEN in") == 25

# One possible spell runs through 200,000 stages, which each have their own depth, and come newest first.
chained = run_plan(
    ["D a 2026-01-01T00:00 1" + " -200 ?" * 720_000],
    (("a", at * 5, at * 5 + 5, f"{at} 999999m") for at in reversed(range(200_000))),
)
assert chained.count("? NO, the longest measured spell was 1m") == 199_999
assert "694d 10h 40m  can't tell   347d 5h 20m measured dry, 347d 5h 20m in gaps" in chained

overlapped = run_plan(
    (f"D a 2026-01-01T00:00 {step} -200" for step in range(1, 144_001)),
    (("a", day * 1440, (day + 1) * 1440, "-150 99d") for day in range(100)),
)
assert overlapped.count("too dry") == 1 and "100d  too dry" in overlapped

unrecorded = run_plan(
    [], ((f"f{field}", 0, 60, "0 1h") for field in range(100_000)), outcome=(1, "-: no records\n")
)
assert unrecorded.count(", no records\n") == unrecorded.count(": NO\n") == 100_000

# The year's last week is asked about from the third of its dry days.
last_week = run(
    (day_record(field, day) for day in range(364) for field in range(50)),
    options=("--limit", "-150", "--max-dry", "2d", "--since", "2026-12-27T00:00"),
)
assert (last_week.returncode, last_week.stderr) == (0, "")
assert last_week.stdout.count("underground") == last_week.stdout.count("1d  underground") == 50
assert last_week.stdout.count("3d  too dry") == last_week.stdout.count("2d measured dry, 1d in gaps") == 25

# One spell runs through 200,000 stages, and only the last minute of the last one is left.
last_minute = run_plan(
    ["D a 2026-01-01T00:00 1" + " -200" * 1_440_000],
    (("a", at * 5, at * 5 + 5, "0 2d") for at in range(200_000)),
    options=("--since", "2027-11-26T10:39"),
)
assert last_minute.count("Stage s") == 1 and "694d 10h 40m  too dry" in last_minute
