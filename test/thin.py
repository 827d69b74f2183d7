#!/usr/bin/env python3
"""Plans weeks from a huge category that can't keep a rule, which is where the search works hardest.

Each takes a few seconds at most. The limit leaves room for a slow machine.
"""
import csv
import os
import subprocess

SLOTS = 7 * 24 * 15


def count_filled(rule, track_count, artist_count, *more_options):
    with open("pattern.txt", "w") as file:
        print("daily:", ", ".join(["chill"] * 15), file=file)
        print(rule, file=file)
    with open("tracks.csv", "w") as file:
        print("id,title,artist,category,mood", file=file)
        for n in range(track_count):
            print(f"{n},Song {n},Artist {n % artist_count},chill,calm", file=file)

    options = ["--start", "2027-01-11", "--out", "week.csv", *more_options]
    command = [os.environ["PROGRAM"], "pattern.txt", "tracks.csv", *options]
    done = subprocess.run(command, capture_output=True, text=True, timeout=40)
    assert "Too thin: chill" in done.stdout, (rule, done.stdout, done.stderr)
    with open("week.csv", newline="") as file:
        return sum(row["id"] != "" for row in csv.DictReader(file))


# Each has the number of artists, and the most slots that can be filled if the rule is firm.
for rule, artist_count, most in [
    ("artist spacing 1d", 300, 7 * 300),
    ("artist spacing 7d", 1, 1),
    ("no calm on daily", 50_000, 0),
    ("no calm after calm", 50_000, 1),
    ("at most 2 calm in a row", 50_000, 2),
]:
    assert count_filled(f"firm: {rule}", 50_000, artist_count) == most, rule
    assert count_filled(f"optional: {rule}", 50_000, artist_count) == SLOTS, rule

assert count_filled("firm: at most 2 calm in a row", 2000, 2000) == 2

# Once the rule is made firm, nothing can part the kept tracks, so they're given up one by one.
assert count_filled("optional: at most 2 calm in a row", 2000, 2000) == SLOTS
os.rename("week.csv", "kept.csv")
assert count_filled("firm: at most 2 calm in a row", 2000, 2000, "--keep", "kept.csv") == 2
