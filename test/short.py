#!/usr/bin/env python3
"""Plans weeks from 50,000 tracks that fall just short of a firm rule, where making room works hardest.

README.md promises about half a minute at most. The limit leaves room for a slow machine.
"""
import csv
import os
import random
import subprocess

CATEGORIES = ["new", "fav", "disc"]


def with_guests(rng, n):
    return n, rng.randrange(340), rng.randrange(340) if rng.random() < 0.3 else None, []


def with_recordings(rng, n):
    return rng.randrange(2400), rng.randrange(5000), None, []


def with_moods(rng, n):
    artist = rng.randrange(9) if n % 3 == 0 else rng.randrange(9, 5000)
    return n, artist, None, rng.sample(range(30), 3)


def check(name, draw_track, rule, most_empty):
    """`draw_track` returns the numbers of a track's song, artist, guest and moods."""
    os.mkdir(name)
    with open(f"{name}/pattern.txt", "w") as file:
        print("daily:", ", ".join(CATEGORIES * 5), file=file)
        print("firm:", rule, file=file)

    rng = random.Random(1)
    with open(f"{name}/tracks.csv", "w") as file:
        print("id,title,artist,guests,category,mood", file=file)
        for n in range(50_000):
            song, artist, guest, moods = draw_track(rng, n)
            guests = "" if guest is None else f"Artist{guest}"
            tags = ";".join(f"m{mood}" for mood in moods)
            print(f"{n},Song {song},Artist{artist},{guests},{CATEGORIES[n % 3]},{tags}", file=file)

    options = ["--start", "2027-01-11", "--out", f"{name}/week.csv"]
    command = [os.environ["PROGRAM"], f"{name}/pattern.txt", f"{name}/tracks.csv", *options]
    done = subprocess.run(command, capture_output=True, text=True, timeout=90)
    assert done.returncode == 1, (name, done.stderr)
    with open(f"{name}/week.csv", newline="") as file:
        empty = sum(row["id"] == "" for row in csv.DictReader(file))
    assert empty <= most_empty, (name, empty)


# No week has fewer than 140, 120 and 84 empty slots. With guests, weighing every push left 178.
check("guests", with_guests, "artist spacing 1d", 178)
check("recordings", with_recordings, "song spacing 7d", 120)
check("moods", with_moods, "artist spacing 2h", 84)
