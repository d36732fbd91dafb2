#!/usr/bin/env python3
"""Runs large traces through the built program, $PROGRAM, and checks what it answers."""
import datetime
import os
import signal
import subprocess
import zlib


def run(bodies, stdout=subprocess.PIPE):
    trace = "".join(f"{body} *{zlib.crc32(f'{body} '.encode()):08x}\n" for body in bodies)
    command = [os.environ["PROGRAM"], "-", "--limit", "-150", "--max-dry", "2d"]
    return subprocess.run(
        command, input=trace, stdout=stdout, stderr=subprocess.PIPE, text=True, timeout=60
    )


# Fifty fields are read every 15 minutes for a year, and the newest records come first. Each week has
# three dry days, and in half of the fields the second of them is missing.
def day_record(field, day):
    date = datetime.date(2026, 1, 1) + datetime.timedelta(day)
    reading = ["40", "-200", "?" if field % 2 else "-200", "-200", "40", "40", "40"][day % 7]
    return f"D f{field} {date}T00:00 15" + f" {reading}" * 96


year = run(day_record(field, day) for day in reversed(range(364)) for field in range(50))
assert (year.returncode, year.stderr) == (0, "")
assert year.stdout.count("3d  too dry") == 25 * 52
assert year.stdout.count("2d measured dry, 1d in gaps") == 25 * 52

# Every one of these records overlaps all the others.
overlapping = run(f"D a 2026-01-01T00:00 {step} -200" for step in range(1, 144_001))
assert overlapping.returncode == 0 and "100d  too dry" in overlapping.stdout

# Nobody reads this report, as after `| head`.
reading_end, writing_end = os.pipe()
os.close(reading_end)
unread = run((day_record(field, 0) for field in range(1000)), stdout=writing_end)
assert (unread.returncode, unread.stderr) == (-signal.SIGPIPE, "")

one_line = run(["D a 2026-01-01T00:00 1" + " -200" * 1_440_000])
assert one_line.returncode == 0 and "1000d  too dry" in one_line.stdout

damaged = run(["D a 2026-01-01T00:00 1 ERR"] * 100_000)
assert damaged.returncode == 1 and damaged.stderr.count("damaged record") == 100_000
