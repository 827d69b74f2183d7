#!/usr/bin/env python3
"""Times drawn libraries of 50,000 tracks that fall just short of a firm rule, whatever else they have.

test/time_near_misses.py has three such libraries. Each of these draws what's scarce, the guests, the
moods, the categories and the other rules. It takes some minutes, so run it by hand:

    stet build && PROGRAM=tmp/main slow/time_drawn_near_misses.py
"""
import os
import random
import sys
import tempfile
import time

sys.path.append(os.path.join(os.path.dirname(os.path.abspath(__file__)), "..", "test"))
from harness import plan, write_pattern, write_tracks

OTHER_RULES = [
    "firm: artist spacing 20m",
    "firm: song spacing 3h",
    "firm: repeat shift 30m over 2 days",
    "firm: at most 3 m1 in a row",
    "firm: no m2 on daily 06-09",
    "optional: no m3 after m4",
]


def write_station(seed):
    """Returns the pattern's rules."""
    rng = random.Random(seed)
    categories = [f"c{n}" for n in range(rng.choice([1, 3, 5]))]
    scarce = ["lead", "guest", "song"][seed % 3]
    hours = rng.choice([2, 24, 72, 168])
    guest_share = 1 if scarce == "guest" else rng.choice([0, 0.3])
    mood_count = rng.choice([0, 3])
    counts = {"lead": 5000, "guest": 5000, "song": rng.choice([5000, 10**9]), scarce: hours * 15 * 19 // 20}

    rules = [f"firm: {'song' if scarce == 'song' else 'artist'} spacing {hours}h"]
    rules += rng.sample(OTHER_RULES, rng.randrange(3))
    write_pattern(categories, rules)

    rows = []
    for n in range(50_000):
        song, lead, guest = (rng.randrange(counts[part]) for part in ["song", "lead", "guest"])
        name = "Guest" if scarce == "guest" else "Artist"
        guests = f"{name}{guest % counts['lead']}" if rng.random() < guest_share else ""
        moods = ";".join(f"m{mood}" for mood in rng.sample(range(30), mood_count))
        rows.append([n, f"Song {song}", f"Artist{lead}", guests, categories[n % len(categories)], moods])
    write_tracks(["id", "title", "artist", "guests", "category", "mood"], rows)
    return rules


with tempfile.TemporaryDirectory() as folder:
    os.chdir(folder)
    for seed in range(18):
        rules = write_station(seed)
        start = time.monotonic()
        week = plan(exit_code=1, timeout=45)
        print(f"{seed}: {time.monotonic() - start:.0f} s, {week.count_empty()} slots empty, {rules}", flush=True)
