#!/usr/bin/env python3
"""Plans weeks in which 50,000 tracks premiere at once, and firm rules keep most of them waiting.

Each takes some seconds at most. The limit leaves room for a slow machine.
"""
from harness import SLOTS, plan, write_pattern, write_tracks


def check(rule, expected_ids):
    write_pattern(["chill"], [rule])
    week = plan(exit_code=1 if None in expected_ids else 0, timeout=90)
    assert [int(row["id"]) if row["id"] else None for row in week.rows] == expected_ids, rule


write_tracks(
    ["id", "title", "artist", "category", "mood", "premiere"],
    ([n, f"Song {n}", f"Artist {n // 5}", "chill", "calm", "2027-01-11"] for n in range(50_000)),
)
check("optional: artist spacing 7d", list(range(SLOTS)))
check("firm: artist spacing 7d", list(range(0, 5 * SLOTS, 5)))
check("firm: at most 2 calm in a row", [0, 1] + [None] * (SLOTS - 2))
