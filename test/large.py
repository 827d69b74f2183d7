#!/usr/bin/env python3
"""Plans and revises two weeks from a large library with the built program, and checks what it writes.

The library is made here, so this script knows who is really on each track and which song it is,
however the credits are spelled. It shares no code with the program.
"""
import datetime
import random

import harness
from harness import START, write_pattern, write_tracks

DAY = 24 * 60
NEXT = START + datetime.timedelta(7)
COLUMNS = ["id", "title", "artist", "guests", "category", "mood"]
HOUR = ["new", "favorite", "discovery", "favorite", "classic"] * 3
SIZES = {"new": 14, "favorite": 250, "classic": 60, "discovery": 50_000}
SUFFIXES = ["", "", ", Jr.", " & Friends", " and Her Orchestra"]
FILLERS = ["", "-", "N/A"]


def near(plays, play, minutes):
    for earlier in reversed(plays):
        if play["minute"] - earlier["minute"] >= minutes:
            return
        yield earlier


def same_artist(minutes):
    return lambda plays, play: any(p["people"] & play["people"] for p in near(plays, play, minutes))


def same_song(minutes):
    return lambda plays, play: any(p["song"] == play["song"] for p in near(plays, play, minutes))


def same_time(plays, play):
    return any(
        p["song"] == play["song"] and abs(play["minute"] - p["minute"] - days * DAY) < 45
        for p in near(plays, play, 3 * DAY)
        for days in (1, 2)
    )


FIRM = {
    "artist spacing 90m": same_artist(90),
    "song spacing 3h": same_song(180),
    "no sad on daily 23-02": lambda _, play: play["mood"] == "sad" and (play["minute"] + 60) % DAY < 180,
    "no loud after sad": lambda plays, play: [p["mood"] for p in plays[-1:] + [play]] == ["sad", "loud"],
}
OPTIONAL = {
    "at most 2 calm in a row": lambda plays, play: [p["mood"] for p in plays[-2:] + [play]] == ["calm"] * 3,
    "artist spacing 4h": same_artist(240),
    "repeat shift 45m over 2 days": same_time,
}


def draw_library():
    """Returns each track by its id, with the cells of its row and the truth behind them."""
    rng = random.Random(1)
    tracks = {}
    for category, size in SIZES.items():
        for _ in range(size):
            number = len(tracks)
            people = rng.sample(range(4000 if category == "discovery" else 150), 2)
            artist, guest = (f"{rng.choice(['Zoë', 'ZOE'])} {n}{rng.choice(SUFFIXES)}" for n in people)
            is_cover = number > 100 and rng.random() < 0.1
            song = rng.randrange(100) if is_cover else number
            title = f"Song {song}" + (rng.choice([" (Live)", " - Demo", ""]) if is_cover else "")
            guests = rng.choice(FILLERS)
            credit = rng.randrange(12)
            if credit == 0:
                guests = guest
            elif credit == 1:
                artist += f" feat. {guest}"
            elif credit == 2:
                title += f" (with {guest})"
            else:
                people.pop()
            mood = rng.choice(["", "", "calm", "calm", "loud", "loud", "sad"])
            cells = [number, title, artist, guests, category, mood]
            tracks[str(number)] = dict(cells=cells, people=set(people), song=song, category=category, mood=mood)
    return tracks


TRACKS = draw_library()


def plan(start, out, *options, is_discovery_thin=False, exit_code=0):
    """Returns the rows that were written, and the note."""
    week = harness.plan(*options, start=start, out=out, exit_code=exit_code)
    assert "Too thin: new" in week.note, week.note
    assert ("Too thin: discovery" in week.note) == is_discovery_thin, week.note
    return week.rows, week.note


def is_out_of_songs(rows, index):
    """Says whether each song of the slot's category plays less than 3 hours from it."""
    reach = 3 * len(HOUR) - 1
    heard = {TRACKS[row["id"]]["song"] for row in rows[max(index - reach, 0) : index + reach + 1] if row["id"]}
    return all(track["song"] in heard for track in TRACKS.values() if track["category"] == rows[index]["category"])


def check(rows):
    assert len(rows) == 14 * 24 * len(HOUR)
    plays = []
    for index, row in enumerate(rows):
        if not row["id"]:
            assert is_out_of_songs(rows, index), row
            continue
        play = dict(TRACKS[row["id"]], minute=index * 60 // len(HOUR))
        day, minute = divmod(play["minute"], DAY)
        assert row["date"] == str(START + datetime.timedelta(day)), row
        assert row["time"] == f"{minute // 60:02}:{minute % 60:02}", row
        assert play["category"] == HOUR[index % len(HOUR)], row
        assert not any(is_broken(plays, play) for is_broken in FIRM.values()), row
        relaxed = [rule for rule, is_broken in OPTIONAL.items() if is_broken(plays, play)]
        assert row["relaxed"] == "; ".join(relaxed), (row, relaxed)
        plays.append(play)
    return plays


def check_changes(before, after, note):
    """Checks that the note lists exactly what changed, and returns each old id with its reason."""
    changed = [(old, new) for old, new in zip(before, after) if old["id"] != new["id"]]
    lines = note.split("\nChanges\n")[1].splitlines()
    listed = [line.removesuffix(")").split(" (") for line in lines]
    expected = [f"- {old['date']} {old['time']}: {old['id']} -> {new['id']}" for old, new in changed]
    assert [change for change, _ in listed] == expected, note
    return [(old["id"], reason) for (old, _), (_, reason) in zip(changed, listed)]


def plan_two_weeks():
    """Leaves them in first.csv and second.csv, and returns their rows."""
    rules = [f"firm: {rule}" for rule in FIRM] + [f"optional: {rule}" for rule in OPTIONAL]
    write_pattern(HOUR, rules)
    write_tracks(COLUMNS, (track["cells"] for track in TRACKS.values()))
    first, _ = plan(START, "first.csv")
    second, _ = plan(NEXT, "second.csv", "--after", "first.csv")
    plays = check(first + second)

    discoveries = [play["song"] for play in plays if play["category"] == "discovery"]
    assert len(set(discoveries)) == len(discoveries), "a song came back while others had never played"
    return first, second


def revise_both_weeks(first, second, pulled):
    """On Wednesday some tracks are pulled. The first discovery of the next week is pinned late on
    Sunday, so that week has to be revised too. It's left in new_second.csv.
    """
    write_tracks(COLUMNS, (track["cells"] for id, track in TRACKS.items() if id not in pulled))
    pinned = second[2]["id"]
    options = ["--from", "2027-01-13 14:00", "--pin", f"2027-01-17 23:48={pinned}"]
    new_first, first_note = plan(START, "new_first.csv", "--keep", "first.csv", *options)
    new_second, second_note = plan(NEXT, "new_second.csv", "--keep", "second.csv", "--after", "new_first.csv")
    check(new_first + new_second)

    aired = (2 * 24 + 14) * len(HOUR)
    assert new_first[:aired] == first[:aired] and new_first[-3]["id"] == pinned
    assert not any(row["id"] in pulled for row in new_first[aired:] + new_second)

    changes = check_changes(first, new_first, first_note) + check_changes(second, new_second, second_note)
    assert all((reason == "not in the library") == (id in pulled) for id, reason in changes), changes
    others = [(id, reason) for id, reason in changes if id not in pulled]
    assert (pinned, '"artist spacing 90m"') in others and len(others) < 10, others


def write_premieres(pulled):
    """Gives every discovery a premiere, and returns their minutes by id. Most are long past, a tenth
    are in the second week, which is far more than it has slots for, and a tenth are after it.
    """
    rng = random.Random(2)
    times, rows = {}, []
    for id, track in TRACKS.items():
        if id in pulled:
            continue
        cell = rng.choice(FILLERS)
        if track["category"] == "discovery":
            times[id] = rng.choice([-DAY] * 8 + [rng.randrange(11 * DAY, 14 * DAY), 15 * DAY])
            day, minute = divmod(times[id], DAY)
            cell = f"{START + datetime.timedelta(day)} {minute // 60:02}:{minute % 60:02}"
        rows.append(track["cells"] + [cell])
    write_tracks(COLUMNS + ["premiere"], rows)
    return times


def check_premieres(rows, times):
    """Checks that no track plays early, and that each slot goes to the first waiting one that fits."""
    waiting = sorted((id for id in times if times[id] > 0), key=times.get)
    premieres = []  # With a stranger after each, since other slots part them.
    for row, play in zip((row for row in rows if row["id"]), check(rows)):
        now = play["minute"]
        assert times.get(row["id"], now) <= now, row
        if play["category"] != "discovery" or times[waiting[0]] > now:
            continue
        fitting = (
            id
            for id in waiting
            if times[id] <= now
            and not any(is_broken(premieres, dict(TRACKS[id], minute=now)) for is_broken in FIRM.values())
        )
        if id := next(fitting, None):
            assert row["id"] == id, (row, id)
            waiting.remove(id)
            premieres += [play, dict(people=set(), song=None, mood="", minute=now)]
    assert len(premieres) > 400


def plan_with_premieres(pulled):
    """Plans the second week with thousands of premieres, both afresh and from new_second.csv."""
    times = write_premieres(pulled)
    held_first, _ = plan(START, "held_first.csv")

    # Premieres play whatever the optional rules prefer, so some of those are relaxed. In a kept week, a
    # cover's premiere also ousts a new song, whose slot no other can take.
    for keep, exit_code in ([], 0), (["--keep", "new_second.csv"], 1):
        options = ["--after", "held_first.csv", *keep]
        held_second, _ = plan(NEXT, "held_second.csv", *options, is_discovery_thin=True, exit_code=exit_code)
        check_premieres(held_first + held_second, times)


def main():
    first, second = plan_two_weeks()
    pulled = {id for id, track in TRACKS.items() if track["category"] == "favorite" and int(id) % 5 == 0}
    revise_both_weeks(first, second, pulled)
    plan_with_premieres(pulled)


main()
