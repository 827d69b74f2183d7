"""Writes a station's files in the current folder and runs the built program, $PROGRAM, on them.

The scripts here and in slow/ share this. It has no #! line, so it isn't run as a test.
"""
import csv
import dataclasses
import datetime
import os
import subprocess

PROGRAM = os.path.abspath(os.environ["PROGRAM"])
START = datetime.date(2027, 1, 11)
SLOTS_PER_HOUR = 15
SLOTS = 7 * 24 * SLOTS_PER_HOUR


@dataclasses.dataclass
class Week:
    rows: list
    note: str

    def count_empty(self):
        return sum(row["id"] == "" for row in self.rows)


def write_pattern(categories, rules):
    """Every hour goes round the categories until it has its slots."""
    with open("pattern.txt", "w") as file:
        print("daily:", ", ".join(categories * (SLOTS_PER_HOUR // len(categories))), file=file)
        print(*rules, sep="\n", file=file)


def write_tracks(columns, rows):
    with open("tracks.csv", "w", newline="", encoding="utf-8") as file:
        csv.writer(file).writerows([columns, *rows])


def plan(*options, exit_code, start=START, out="week.csv", timeout=None):
    command = [PROGRAM, "pattern.txt", "tracks.csv", "--start", str(start), "--out", out, *options]
    done = subprocess.run(command, capture_output=True, text=True, timeout=timeout)
    assert done.returncode == exit_code, done.stdout + done.stderr
    with open(out, newline="", encoding="utf-8") as file:
        return Week(list(csv.DictReader(file)), done.stdout)
