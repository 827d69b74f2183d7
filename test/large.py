#!/usr/bin/env python3
"""Plans two weeks from a large library with the built program, and checks the files it writes.

The library is made here, so this script knows who is really on each track and which song it is,
however the credits are spelled. It shares no code with the program.
"""
import csv
import datetime
import os
import random
import subprocess

DAY = 24 * 60
START = datetime.date(2027, 1, 11)
HOUR = ["new", "favorite", "discovery", "favorite", "classic"] * 3
SIZES = {"new": 14, "favorite": 250, "classic": 60, "discovery": 50_000}
SUFFIXES = ["", "", ", Jr.", " & Friends", " and Her Orchestra"]
FILLERS = ["", "-", "N/A"]


def near(plays, play, minutes):
    for earlier in reversed(plays):
        if play["minute"] - earlier["minute"] >= minutes:
            return
        yield earlier


def same_artist(minutes):
    return lambda plays, play: any(p["people"] & play["people"] for p in near(plays, play, minutes))


def same_song(minutes):
    return lambda plays, play: any(p["song"] == play["song"] for p in near(plays, play, minutes))


def same_time(plays, play):
    return any(
        p["song"] == play["song"] and abs(play["minute"] - p["minute"] - days * DAY) < 45
        for p in near(plays, play, 3 * DAY)
        for days in (1, 2)
    )


FIRM = {
    "artist spacing 90m": same_artist(90),
    "song spacing 3h": same_song(180),
    "no sad on daily 23-02": lambda _, play: play["mood"] == "sad" and (play["minute"] + 60) % DAY < 180,
    "no loud after sad": lambda plays, play: [p["mood"] for p in plays[-1:] + [play]] == ["sad", "loud"],
}
OPTIONAL = {
    "at most 2 calm in a row": lambda plays, play: [p["mood"] for p in plays[-2:] + [play]] == ["calm"] * 3,
    "artist spacing 4h": same_artist(240),
    "repeat shift 45m over 2 days": same_time,
}


def write_library():
    rng = random.Random(1)
    tracks = {}
    with open("tracks.csv", "w", newline="", encoding="utf-8") as file:
        out = csv.writer(file)
        out.writerow(["id", "title", "artist", "guests", "category", "mood"])
        for category, size in SIZES.items():
            for _ in range(size):
                number = len(tracks)
                people = rng.sample(range(4000 if category == "discovery" else 150), 2)
                artist, guest = (f"{rng.choice(['Zoë', 'ZOE'])} {n}{rng.choice(SUFFIXES)}" for n in people)
                is_cover = number > 100 and rng.random() < 0.1
                song = rng.randrange(100) if is_cover else number
                title = f"Song {song}" + (rng.choice([" (Live)", " - Demo", ""]) if is_cover else "")
                guests = rng.choice(FILLERS)
                credit = rng.randrange(12)
                if credit == 0:
                    guests = guest
                elif credit == 1:
                    artist += f" feat. {guest}"
                elif credit == 2:
                    title += f" (with {guest})"
                else:
                    people.pop()
                mood = rng.choice(["", "", "calm", "calm", "loud", "loud", "sad"])
                out.writerow([number, title, artist, guests, category, mood])
                tracks[str(number)] = dict(people=set(people), song=song, category=category, mood=mood)
    return tracks


def plan(start, *options):
    command = [os.environ["PROGRAM"], "pattern.txt", "tracks.csv", "--start", str(start)]
    done = subprocess.run([*command, "--out", f"{start}.csv", *options], capture_output=True, text=True)
    assert done.returncode == 0, done.stdout + done.stderr
    assert "Too thin: new" in done.stdout and "Too thin: discovery" not in done.stdout, done.stdout
    with open(f"{start}.csv", newline="", encoding="utf-8") as file:
        return list(csv.DictReader(file))


tracks = write_library()
with open("pattern.txt", "w") as file:
    print("daily:", ", ".join(HOUR), file=file)
    file.writelines(f"firm: {rule}\n" for rule in FIRM)
    file.writelines(f"optional: {rule}\n" for rule in OPTIONAL)

rows = plan(START) + plan(START + datetime.timedelta(7), "--after", f"{START}.csv")
assert len(rows) == 14 * 24 * len(HOUR)

plays = []
for index, row in enumerate(rows):
    play = dict(tracks[row["id"]], minute=index * 60 // len(HOUR))
    day, minute = divmod(play["minute"], DAY)
    assert row["date"] == str(START + datetime.timedelta(day)), row
    assert row["time"] == f"{minute // 60:02}:{minute % 60:02}", row
    assert play["category"] == HOUR[index % len(HOUR)], row
    assert not any(is_broken(plays, play) for is_broken in FIRM.values()), row
    relaxed = [rule for rule, is_broken in OPTIONAL.items() if is_broken(plays, play)]
    assert row["relaxed"] == "; ".join(relaxed), (row, relaxed)
    plays.append(play)

discoveries = [play["song"] for play in plays if play["category"] == "discovery"]
assert len(set(discoveries)) == len(discoveries), "a song came back while others had never played"
