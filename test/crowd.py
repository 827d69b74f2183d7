#!/usr/bin/env python3
"""Plans weeks in which 50,000 tracks premiere at once, and firm rules keep most of them waiting.

Each takes some seconds at most. The limit leaves room for a slow machine.
"""
import csv
import os
import subprocess

SLOTS = 7 * 24 * 15

with open("tracks.csv", "w") as file:
    print("id,title,artist,category,mood,premiere", file=file)
    for n in range(50_000):
        print(f"{n},Song {n},Artist {n // 5},chill,calm,2027-01-11", file=file)


def planned_ids(rule):
    with open("pattern.txt", "w") as file:
        print("daily:", ", ".join(["chill"] * 15), file=file)
        print(rule, file=file)

    options = ["--start", "2027-01-11", "--out", "week.csv"]
    command = [os.environ["PROGRAM"], "pattern.txt", "tracks.csv", *options]
    done = subprocess.run(command, capture_output=True, text=True, timeout=90)
    assert done.returncode in (0, 1), (rule, done.stderr)
    with open("week.csv", newline="") as file:
        return [int(row["id"]) if row["id"] else None for row in csv.DictReader(file)]


assert planned_ids("optional: artist spacing 7d") == list(range(SLOTS))
assert planned_ids("firm: artist spacing 7d") == list(range(0, 5 * SLOTS, 5))
assert planned_ids("firm: at most 2 calm in a row") == [0, 1] + [None] * (SLOTS - 2)
