#!/usr/bin/env python3
"""Plans weeks from 50,000 tracks that fall just short of a firm rule, where making room works hardest.

README.md promises about half a minute at most. The limit leaves room for a slow machine.
"""
import random

from harness import plan, write_pattern, write_tracks

CATEGORIES = ["new", "fav", "disc"]


def with_guests(rng, n):
    return n, rng.randrange(340), rng.randrange(340) if rng.random() < 0.3 else None, []


def with_recordings(rng, n):
    return rng.randrange(2400), rng.randrange(5000), None, []


def with_moods(rng, n):
    artist = rng.randrange(9) if n % 3 == 0 else rng.randrange(9, 5000)
    return n, artist, None, rng.sample(range(30), 3)


def draw_rows(draw_track):
    """`draw_track` returns the numbers of a track's song, artist, guest and moods."""
    rng = random.Random(1)
    for n in range(50_000):
        song, artist, guest, moods = draw_track(rng, n)
        guests = "" if guest is None else f"Artist{guest}"
        tags = ";".join(f"m{mood}" for mood in moods)
        yield [n, f"Song {song}", f"Artist{artist}", guests, CATEGORIES[n % 3], tags]


def check(draw_track, rule, most_empty):
    write_pattern(CATEGORIES, [f"firm: {rule}"])
    write_tracks(["id", "title", "artist", "guests", "category", "mood"], draw_rows(draw_track))
    empty = plan(exit_code=1, timeout=90).count_empty()
    assert empty <= most_empty, (draw_track.__name__, empty)


# No week has fewer than 140, 120 and 84 empty slots. With guests, weighing every push left 178.
check(with_guests, "artist spacing 1d", 178)
check(with_recordings, "song spacing 7d", 120)
check(with_moods, "artist spacing 2h", 84)
