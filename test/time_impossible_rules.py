#!/usr/bin/env python3
"""Plans weeks from one huge category that has no way to keep a rule, whether it's firm or optional.

Each takes a few seconds at most. The limit leaves room for a slow machine.
"""
import os

from harness import SLOTS, plan, write_pattern, write_tracks


def write_library(track_count, artist_count):
    write_tracks(
        ["id", "title", "artist", "category", "mood"],
        ([n, f"Song {n}", f"Artist {n % artist_count}", "chill", "calm"] for n in range(track_count)),
    )


def check(rule, *options, filled):
    write_pattern(["chill"], [rule])
    week = plan(*options, exit_code=0 if filled == SLOTS else 1, timeout=40)
    assert "Too thin: chill" in week.note, (rule, week.note)
    assert len(week.rows) - week.count_empty() == filled, rule


# Each has the number of artists, and the most slots that can be filled if the rule is firm.
for rule, artist_count, most in [
    ("artist spacing 1d", 300, 7 * 300),
    ("artist spacing 7d", 1, 1),
    ("no calm on daily", 50_000, 0),
    ("no calm after calm", 50_000, 1),
    ("at most 2 calm in a row", 50_000, 2),
]:
    write_library(50_000, artist_count)
    check(f"firm: {rule}", filled=most)
    check(f"optional: {rule}", filled=SLOTS)

write_library(2000, 2000)
check("firm: at most 2 calm in a row", filled=2)

# Once the rule is made firm, nothing can part the kept tracks, so they're given up one by one.
check("optional: at most 2 calm in a row", filled=SLOTS)
os.rename("week.csv", "kept.csv")
check("firm: at most 2 calm in a row", "--keep", "kept.csv", filled=2)
