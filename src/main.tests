// These tests run the real main on a simulated machine.
import csv
import random
import server/scenarios {
  CommandResult, check_all_or_nothing, check_concurrent, read_file, run_command, write_file,
}
import ./edits { Edits }
import ./helpers { library_text, songs }
import ./station { Heard, Station, id_in }

const plan_week = "pattern tracks --start 2027-01-11 --out week"

fn with_files(pattern_text: Str, tracks_text: Str, scene: fn()) {
  scenarios.run(
    main,
    autostart: false,
    files: [("pattern", pattern_text.bytes), ("tracks", tracks_text.bytes)],
    scene,
  )
}

// The rows are as for `library_text`.
fn with_rows(pattern_text: Str, rows: [Text], scene: fn()) {
  with_files(pattern_text, library_text(rows), scene)
}

fn with_station(made_up: Station, scene: fn()) {
  with_files(made_up.pattern_file(), made_up.tracks_file(), scene)
}

test "the playlist has a row for each slot, even an empty one" with scenarios {
  with_rows("sun 23-24: new, old, gold", ["Rain,Ann,New,slow,Bo", "Sun,Cy,old"], () => {
    result = run_command(plan_week)
    expect result.exit_code == 1 and result.stderr == "playlists: 1 slot left empty\n"
    expect result.stdout.contains("Too thin: gold")
    expect read_file("week") == """
      date,day,time,id,title,artist,guests,song,category,mood,relaxed
      2027-01-17,sun,23:00,1,Rain,Ann,Bo,,New,slow,
      2027-01-17,sun,23:20,2,Sun,Cy,,,old,,
      2027-01-17,sun,23:40,,,,,,gold,,

      """
  })
}

test "relaxed rules are listed beside the slot that needed them" with scenarios {
  pattern_text = """
    mon 23-01: new
    optional: artist spacing 2h
    optional: no slow after loud
    optional: song spacing 61m
    """
  with_rows(pattern_text, ["Rain,Ann,new"], () => {
    expect run_command(plan_week).exit_code == 0
    expect read_file("week") == """
      date,day,time,id,title,artist,guests,song,category,mood,relaxed
      2027-01-11,mon,23:00,1,Rain,Ann,,,new,,
      2027-01-12,tue,00:00,1,Rain,Ann,,,new,,artist spacing 2h; song spacing 61m

      """
  })
}

const plan_next_week = "pattern tracks --start 2027-01-18 --after week --out next"

// Returns the rows of a playlist that was written, with its header.
fn rows_in(path: Str) -> List<List<Text>> {
  csv.rows(read_file(path) else panic("it was planned"), ',')
}

fn column_in(path: Str, name: Str) -> List<Text> {
  rows = rows_in(path)
  column = rows[0].find(name) else panic("a playlist has that column")
  rows[1..].map(row => row[column])
}

test "the same song doesn't open every morning, even with no rules" with scenarios {
  with_rows("daily 06-10: new", songs("new", 4), () => {
    expect run_command(plan_week).exit_code == 0
    ids = column_in("week", "id")
    for slot in 4..ids.size { expect ids[slot] != ids[slot - 4] }
  })
}

// The default shift looks back two days, so a thin category has to repeat one or the other.
test "a song opens two mornings running only if that's listed, and never three" with scenarios {
  hours = "daily {each("06-07", "06-10")}: {each("new", "new, new, new", "new, old, new, old")}"
  rows = songs("new", each(2, 3, 4, 6, 8, 12)) + songs("old", 5)
  with_rows(hours, rows, () => {
    expect run_command(plan_week).exit_code == 0 and run_command(plan_next_week).exit_code == 0
    ids = column_in("week", "id") + column_in("next", "id")
    relaxed = column_in("week", "relaxed") + column_in("next", "relaxed")
    day = ids.size / 14
    for slot in day..ids.size by day {
      if ids[slot] != ids[slot - day] { continue }
      expect relaxed[slot].contains("repeat shift")
      expect slot == day or ids[slot] != ids[slot - 2 * day]
    }
  })
}

// These are the cases and the advice in README.md.
test "the editor's order decides whether spacing holds the morning's song" with scenarios {
  (count, spacing) = each((4, "optional: artist spacing 1h"), (12, "optional: song spacing 3h"))
  shift = "optional: repeat shift 1h over 2 days"
  is_shift_last = each(false, true)
  wishes = if is_shift_last { "{spacing}\n{shift}" } else { spacing }
  with_rows("daily: new, new, new, new\n{wishes}", songs("new", count), () => {
    expect run_command(plan_week).exit_code == 0
    ids = column_in("week", "id")
    relaxed = column_in("week", "relaxed")
    day = 24 * 4
    for slot in day + 6 * 4..ids.size by day {
      expect (ids[slot] != ids[slot - day]) == is_shift_last
      expect is_shift_last or relaxed[slot].contains("repeat shift")
    }
  })
}

// Only the cycle calm, plain, loud, loud fills this week, and the first retry doesn't find it.
test "a week with an empty slot is tried again, even after a retry that didn't help"
    with scenarios {
  pattern_text = """
    daily: new, new
    firm: song spacing 2h
    firm: no loud after calm
    firm: no loud on daily 06-07
    optional: repeat shift 0m over 1 day
    """
  rows: List<Text> = [
    "Song 1,Act1,new,loud",
    "Song 2,Act2,new,calm",
    "Song 3,Act3,new",
    "Song 4,Act4,new,loud",
  ]
  with_rows(pattern_text, rows, () => {
    result = run_command(plan_week)
    expect result.exit_code == 0
    expect summary_of(result)
      == ["Week of 2027-01-11: 336 slots, 0 empty, 0 with a relaxed rule.", "new 4 4 336 84 0 0 0"]
  })
}

test "the same start gives the same week, and the next start another" with scenarios {
  with_rows("daily 06-07: new", songs("new", 20), () => {
    expect run_command(plan_week).exit_code == 0
    first = column_in("week", "id")
    expect run_command(plan_week).exit_code == 0 and column_in("week", "id") == first
    expect run_command("pattern tracks --start 2027-01-18 --out next").exit_code == 0
    expect column_in("next", "id") != first
  })
}

test "a default rule gives way before any of the editor's" with scenarios {
  (hours, rival, relaxed) = each(
    ("mon 0-1: new, old", "Sun,Ann,old", "artist spacing 1h"),
    ("mon 0-1: new\ntue 0-1: old", "Rain,Cy,old", "repeat shift 1h over 2 days"),
  )
  rows: List<Text> = ["Rain,Ann,new,slow", rival, "Snow,Bo,old,slow"]
  with_rows("{hours}\noptional: no slow after slow", rows, () => {
    expect run_command(plan_week).exit_code == 0
    expect column_in("week", "id") == ["1", "2"] and column_in("week", "relaxed") == ["", relaxed]
  })
}

test "the default repeat shift gives way before the default artist spacing" with scenarios {
  rows: List<Text> = ["Rain,Bo,a", "Sun,Ann,b", "Rain,Cy,c", "Snow,Ann,c"]
  with_rows("mon 0-1: a\ntue 0-1: b, c", rows, () => {
    expect run_command(plan_week).exit_code == 0
    expect column_in("week", "relaxed") == ["", "", "repeat shift 1h over 2 days"]
  })
}

test "the rotation carries on from the week before" with scenarios {
  with_rows("daily 06-07: new", songs("new", 10), () => {
    expect run_command(plan_week).exit_code == 0 and run_command(plan_next_week).exit_code == 0
    ids = column_in("week", "id") + column_in("next", "id")
    expect Set.of(ids[..10]).size == 10 and ids[10..] == ids[..4]
  })
}

test "artist spacing holds from one week into the next" with scenarios {
  last_night = each(
    "9,Gone From The Library,Cy,Ann,new",
    "1,Another Song Had This Id,Ann,,new",
    "3,Since Given A Guest,Di,,old",
    "1,Rain (Live),Ann,,old",
    "1,Rain,Bo,Ann,old",
    "2,Sun,Misspelled,,new",
  )
  rows: List<Text> = ["Rain,Bo,old", "Sun,Ann,new", "Since Given A Guest,Di,old,,Ann"]
  with_rows("mon 00-02: new\nfirm: artist spacing 1h", rows, () => {
    write_file(
      "week",
      """
        date,time,id,title,artist,guests,category
        2027-01-17,23:30,{last_night}
        2027-01-17,23:45,,,,,new
        2027-01-17,23:00,1,Rain,Bo,,old
        """,
    )
    expect run_command(plan_next_week).exit_code == 1
    expect column_in("next", "title") == ["", "Sun"]
  })
}

test "song spacing holds when a song's id goes to an unrelated one of its name" with scenarios {
  tracks_text = "id,title,artist,category,song\n1,Rain,Cy,old,Rain by Cy\n2,Rain,Ann,new,"
  with_files("mon 00-01: new\nfirm: song spacing 1h", tracks_text, () => {
    write_file("week", "date,time,id,title,artist,category\n2027-01-17,23:30,1,Rain,Ann,new")
    expect run_command(plan_next_week).exit_code == 1
  })
}

test "artist spacing holds however a name is punctuated" with scenarios {
  (first, second) = each(("Tyler, The Creator", "Tyler the Creator"), ("AC/DC", "AC-DC"))
  tracks_text = "id,title,artist,category\n1,Rain,\"{first}\",a\n2,Sun,{second},b\n"
  with_files("mon 0-1: a, b\nfirm: artist spacing 1h", tracks_text, () => {
    expect run_command(plan_week).exit_code == 1
  })
}

test "artist spacing counts each guest in a title" with scenarios {
  (title, guest) = each(
    ("Rain (with Bo feat. Cy)", "Bo"),
    ("Rain (feat. Cy (UK) & Bo)", "Bo"),
    ("Rain (feat. (G)I-DLE)", "(G)I-DLE"),
  )
  with_rows("mon 0-1: a, b\nfirm: artist spacing 1h", ["{title},Ann,a", "Sun,{guest},b"], () => {
    expect run_command(plan_week).exit_code == 1
  })
}

test "a guest is spaced in a script that leaves no space before \"feat.\"" with scenarios {
  first = each("雨feat.ミク,Ann,a", "雨,アンfeat.ミク,a")
  with_rows("mon 0-1: a, b\nfirm: artist spacing 1h", [first, "雪,ミク,b"], () => {
    expect run_command(plan_week).exit_code == 1
  })
}

test "song spacing holds whichever bracket or dash sets a recording apart" with scenarios {
  recording = each("Rain【Live】", "Rain \{Live}", "Rain -- Live", "Rain ― Live")
  with_rows("mon 0-1: a, b\nfirm: song spacing 1h", ["Rain,Ann,a", "{recording},Bo,b"], () => {
    expect run_command(plan_week).exit_code == 1
  })
}

test "several earlier weeks may be given, in any order" with scenarios {
  with_rows("mon 06-07: new", songs("new", 3), () => {
    expect run_command(plan_week).exit_code == 0 and run_command(plan_next_week).exit_code == 0
    third = "pattern tracks --start 2027-01-25 --after next --after week --out third"
    expect run_command(third).exit_code == 0
    expect Set.of(column_in("week", "id") + column_in("next", "id") + column_in("third", "id")).size
      == 3
  })
}

test "the note says when a rule needs more earlier weeks than were given" with scenarios {
  with_rows("sun 06-07: new\nfirm: song spacing 20d", songs("new", 2), () => {
    expect run_command(plan_week).exit_code == 0 and run_command(plan_next_week).exit_code == 0
    third = run_command("pattern tracks --start 2027-01-25 --after next --out third")
    expect column_in("third", "id") == column_in("week", "id")
    expect third.stdout.ends_with(
      "- \"song spacing 20d\" looks back further than the 1 week given with --after.\n"
    )
  })
}

test "a week that's given twice was only heard once" with scenarios {
  with_rows("mon 0-1: new\nfirm: at most 2 calm in a row", ["Rain,Ann,new,calm"], () => {
    expect run_command(plan_week).exit_code == 0
    expect run_command("{plan_next_week} --after week").exit_code == 0
  })
}

test "a row of an earlier week that can't be placed is refused, and not skipped" with scenarios {
  (row, problem) = each(
    ("2027-01-18,00:00,1,Rain,Ann", "this play isn't before the week of 2027-01-18"),
    ("17/01/2027,23:00,1,Rain,Ann", "expected a date such as 2027-01-11"),
    ("2027-01-17,11 pm,1,Rain,Ann", "expected a time such as 06:30"),
    ("2027-01-17,23:00,,Rain,Ann", "the id is blank"),
  )
  with_rows("mon 0-1: new", ["Rain,Ann,new"], () => {
    write_file("week", "date,time,id,title,artist,category\n{row},new\n")
    expect run_command(plan_next_week) == refused("week, line 2: {problem}")
  })
}

test "an earlier week can't overlap the new one, or be overwritten" with scenarios {
  with_rows("sun 06-07: new", ["Rain,Ann,new"], () => {
    expect run_command(plan_week).exit_code == 0
    expect run_command("pattern tracks --start 2027-01-17 --after week --out next")
      == refused("week, line 2: this play isn't before the week of 2027-01-17")
    expect run_command("pattern tracks --start 2027-01-18 --after week --out week")
      == refused("--out would overwrite week")
  })
}

fn refused(message: Str) -> CommandResult {
  CommandResult { exit_code: 2, stderr: "playlists: {message}\n" }
}

test "bad input is refused, and nothing is written" with scenarios {
  with_rows("daily: new", ["Rain,,new"], () => {
    expect run_command(plan_week) == refused("tracks, line 2: the artist is blank")
    write_file("tracks", library_text(["Rain,Ann,new"]))
    expect run_command("gone tracks --start 2027-01-11 --out week")
      == refused("gone: no such file or folder")
    expect run_command("pattern tracks --start 2027-01-11 --out ./tracks")
      == refused("--out would overwrite tracks")
    expect run_command("pattern tracks --start 2027-01-11 --out pattern")
      == refused("--out would overwrite pattern")
    expect run_command("pattern tracks --start 9999-12-26 --out week").stderr.contains("too late")
    expect read_file("week") is none
  })
}

test "a mood with a condition in it is refused, unless a track has it" with scenarios {
  with_rows("mon 0-1: new\nfirm: no sad after loud for new", ["Rain,Ann,new,sad;loud"], () => {
    problem = `no track has the mood "loud for new", and a mood rule takes no further condition`
    expect run_command(plan_week) == refused("pattern, line 2: {problem}")

    write_file("tracks", library_text(["Rain,Ann,new,loud for new"]))
    expect run_command(plan_week).exit_code == 0
  })
}

test "a comment doesn't switch a firm rule off" with scenarios {
  pattern_text = each(
    "mon 0-1: a, b\nfirm: no loud after calm\t# it's jarring",
    "mon 0-1: a, b # night\rfirm: no loud after calm\r",
  )
  with_rows(pattern_text, ["Rain,Ann,a,calm", "Sun,Bo,b,loud"], () => {
    expect run_command(plan_week).exit_code == 1
  })
}

test "a firm rule finds a mood that was typed or pasted oddly" with scenarios {
  moods = each("sad\u{200b}", "calm；sad", "\"calm\nsad\"")
  with_rows("mon 0-1: new\nfirm: no sad on mon", ["Rain,Ann,new,{moods}"], () => {
    expect run_command(plan_week).exit_code == 1
  })
}

test "artist spacing counts guests that are on separate lines of their cell" with scenarios {
  rows: List<Text> = ["Rain,Ann,a,,\"Bo\nCy\"", "Sun,Bo,b"]
  with_rows("mon 0-1: a, b\nfirm: artist spacing 1h", rows, () => {
    expect run_command(plan_week).exit_code == 1
  })
}

// Returns the note's first line, and its row for each category with the columns' padding taken out.
fn summary_of(result: CommandResult) -> List<Text> {
  sections = result.stdout.split_text("\n\n").list()
  [Text(sections[0])] + sections[1].lines()[1..].map(line => line.words().list().join(" "))
}

const plan_after_last = "{plan_week} --after last"

test "a filler among the guests is nobody, and is copied as it was written" with scenarios {
  pattern_text = "mon 00-01: new, new, new, new, new, new, new, new\nfirm: artist spacing 1h"
  tracks_text = """
    id,title,artist,guests,category
    1,Rain,Ann,-,new
    2,Sun,Bo, - ,new
    3,Moon,Cy,—,new
    4,Wind,Di,—,new
    5,Snow,Ed,N/A,new
    6,Hail,Fay,n/a,new
    7,Mist,Gus,none,new
    8,Frost,Hal,None,new
    """
  with_files(pattern_text, tracks_text, () => {
    result = run_command(plan_week)
    expect result.exit_code == 0
    expect summary_of(result)
      == ["Week of 2027-01-11: 8 slots, 0 empty, 0 with a relaxed rule.", "new 8 8 8 1 0 0 0"]
    expect column_in("week", "guests").sorted()
      == ["-", "-", "N/A", "None", "n/a", "none", "—", "—"]
  })
}

test "a filler in the song column leaves the title to decide" with scenarios {
  tracks_text = """
    id,title,artist,song,category
    1,Rain,Ann,--,new
    2,Rain (Live),Bo,n/a,new
    3,Sun,Cy,--,new
    4,Moon,Di,NONE,new
    5,Pluie,Ed,Rain,new
    """
  with_files("mon 00-01: new, new, new\nfirm: song spacing 1h", tracks_text, () => {
    result = run_command(plan_week)
    expect result.exit_code == 0
    expect summary_of(result)
      == ["Week of 2027-01-11: 3 slots, 0 empty, 0 with a relaxed rule.", "new 3 5 3 1 0 0 0"]
  })
}

test "a filler is blank in an earlier week too" with scenarios {
  tracks_text = "id,title,artist,guests,song,category\n1,Sun,Bo,-,-,a\n2,Rain (Live),Cy,,,b"
  with_files("mon 00-01: a, b\nfirm: artist spacing 2h\nfirm: song spacing 2h", tracks_text, () => {
    write_file(
      "last",
      """
        date,day,time,id,title,artist,guests,song,category,mood,relaxed
        2027-01-10,sun,23:30,9,Rain,Ann,-,-,a,,
        """,
    )
    expect run_command(plan_after_last).exit_code == 1
    expect column_in("week", "id") == ["1", ""]
  })
}

test "a play is heard once, even if only one of its two files has fillers" with scenarios {
  with_rows("mon 0-1: new\nfirm: at most 2 calm in a row", ["Rain,Ann,new,calm"], () => {
    header = "date,time,id,title,artist,category,mood,guests,song"
    write_file("last", "{header}\n2027-01-10,23:30,9,Sun,Bo,new,calm,,")
    write_file("edited", "{header}\n2027-01-10,23:30,9,Sun,Bo,new,calm,-,n/a")
    expect run_command("{plan_after_last} --after edited").exit_code == 0
  })
}

test "strangers whose names end alike can share an hour" with scenarios {
  hour = List.filled(10, "new").join(", ")
  tracks_text = """
    id,title,artist,guests,category
    1,Rain,"Hank Williams, Jr.",,new
    2,Sun,"Sammy Davis, Jr.",,new
    3,Moon,Ann & His Orchestra,,new
    4,Wind,Bo and his orchestra,,new
    5,Snow,Cy & Friends,,new
    6,Hail,Friends,,new
    7,"Mist (feat. Ed Lee, SR)",Di,,new
    8,Frost,Fay,"Gus Ray, Sr.",new
    9,Dew,Ida & Her Orchestra,,new
    10,Fog,Joy & Her Orchestra feat. Kit,,new
    """
  with_files("mon 00-01: {hour}\nfirm: artist spacing 1h", tracks_text, () => {
    result = run_command(plan_week)
    expect result.exit_code == 0
    expect summary_of(result)
      == ["Week of 2027-01-11: 10 slots, 0 empty, 0 with a relaxed rule.", "new 10 10 10 1 0 0 0"]
  })
}

test "a suffix hides no performer of an earlier week, and stands for none" with scenarios {
  tracks_text = """
    id,title,artist,category
    1,Rain,Sammy Davis Jr,a
    2,Sun,Ann,b
    3,Moon,JR,c
    4,Wind,Kit,d
    5,Snow,"Hank Williams, Jr.",e
    """
  with_files("mon 00-01: a, b, c, d, e\nfirm: artist spacing 2h", tracks_text, () => {
    write_file(
      "last",
      """
        date,day,time,id,title,artist,guests,song,category,mood,relaxed
        2027-01-10,sun,23:20,7,Hail,"Sammy Davis, Jr.",,,a,,
        2027-01-10,sun,23:30,8,Mist,Ann & His Orchestra feat. Kit,,,a,,
        2027-01-10,sun,23:40,9,Frost,Cy feat. JR,,,a,,
        """,
    )
    expect run_command(plan_after_last).exit_code == 1
    expect column_in("week", "id") == ["", "", "", "", "5"]
  })
}

test "a playlist that can't be written is reported" with scenarios {
  with_rows("mon 0-1: new", ["Rain,Ann,new"], () => {
    expect run_command("pattern tracks --start 2027-01-11 --out gone/week").exit_code == 3
  })
}

test "whatever fails, the playlist is the old one or the new one" with scenarios {
  with_rows("mon 0-1: new", ["Rain,Ann,new"], () => {
    write_file("week", "an earlier try")
    check_all_or_nothing(plan_week)
  })
}

test "two runs at once act as if one ran after the other" with scenarios {
  with_rows("mon 0-1: new", ["Rain,Ann,new"], () => {
    check_concurrent(plan_week, "pattern tracks --start 2027-01-18 --out week")
  })
}

table Input | name: Str {
  pattern   | "pattern"
  tracks    | "tracks"
  history   | "week"
}

// Changes one byte of a valid file, or cuts the file off there.
test "damaged input is refused or planned, and never crashes" (
  input: Input,
  position: u16,
  new_byte: u8?,
) with scenarios {
  pattern_text = """
    sun-mon 23-01: a, b
    firm: artist spacing 1h for a
    firm: no sad on mon 00-01
    optional: repeat shift 2h over 9 days
    optional: at most 1 sad in a row
    """
  with_rows(pattern_text, ["Rain (ft. Bo),Ann,a,sad", "Sun,Bo & X,a", "Snow,Cy,b,,Di"], () => {
    expect run_command(plan_week).exit_code != 2
    var bytes = (read_file(input.name) else panic("it was written")).into_bytes()
    index = Int(position) % bytes.size
    if new_byte is some(byte) { bytes[index] = byte } else { bytes.truncate(index) }
    write_file(input.name, bytes)

    exit_code = run_command(plan_next_week).exit_code
    expect exit_code is 0 | 1 | 2
    expect (exit_code == 2) == (read_file("next") is none)
  })
}

// Plans a week, and compares all that was written with what the station expects of the tracks that
// were chosen. Adds those to `heard`.
fn check_week(made_up: Station, number: Int, options: Str, edit heard: List<Heard>) {
  start = made_up.date_at(number * 7 * 1440)
  result = run_command("pattern tracks --start {start} --out week{number}{options}")
  rows = csv.rows(read_file("week{number}") else panic("{result.stderr}"), ',')[1..]
  check_rows(made_up, made_up.slots(number), rows, result, edit heard)
  check_turns(made_up, number, heard, _ => false)
}

// Checks that no song repeats where an unheard one could play. `heard` ends with this week's plays.
fn check_turns(made_up: Station, number: Int, heard: [Heard], is_fixed: fn(Heard) -> Bool) {
  start = number * 7 * 1440
  songs_this_week = heard.filter(play => play.minute >= start).map(play => play.recording.song)
  unheard = made_up.library.filter(other => heard.all(play => play.recording.song != other.song))
  for at, play in heard {
    may_be_premiere = play.recording.premiere is some(time) and time >= start
    if play.minute < start or may_be_premiere or is_fixed(play) { continue }
    if songs_this_week.count(song => song == play.recording.song) == 1 { continue }
    for other in unheard {
      if other.category == play.recording.category and other.is_out_at(play.minute) {
        expect made_up.would_clash(heard, at, other)
      }
    }
  }
}

fn check_rows(
  made_up: Station,
  slots: [(Int, Text)],
  rows: [List<Text>],
  result: CommandResult,
  edit heard: List<Heard>,
) {
  wishes = made_up.all_wishes()
  expect rows.size == slots.size

  var thin = Set<Text>(), empty = List<(Int, Text)>(), relaxed_count = 0
  for at, (minute, category) in slots {
    recording = made_up.recording(id_in(rows[at])) else {
      expect rows[at] == made_up.time_cells(minute) + ["", "", "", "", "", category, "", ""]
      thin.add(category)
      empty.push((minute, category))
      continue
    }

    now = Heard { minute, recording }
    broken = wishes.filter(wish => made_up.is_broken(wish, heard, now))
    relaxed = broken.map(wish => wish.words()).join("; ")
    expect recording.category == category and not broken.any(wish => wish.is_firm)
    expect recording.is_out_at(minute)
    expect rows[at] == made_up.time_cells(minute) + recording.cells + [relaxed]
    heard.push(now)
    if not broken.is_empty() {
      thin.add(category)
      relaxed_count += 1
    }
  }

  expect result.exit_code == if empty.is_empty() { 0 } else { 1 }
  lines = result.stdout.lines()
  expect lines[0].ends_with(", {empty.size} empty, {relaxed_count} with a relaxed rule.")
  expect Set.of(lines.filter_map(line => line.strip_prefix("Too thin: ")).map(name => Text(name)))
    == thin
  for category in thin {
    minutes = empty.filter(slot => slot.1 == category).map(slot => slot.0)
    check_causes(made_up, category, minutes, result.stdout)
  }
}

// Checks what the note says of a thin category's empty slots, which start at these minutes.
fn check_causes(made_up: Station, category: Str, minutes: [Int], printed: Str) {
  pool = made_up.library.filter(recording => recording.category == category)
  if pool.is_empty() { return }

  held = minutes.filter(minute => not pool.any(recording => recording.is_out_at(minute)))
  shut = minutes.filter(minute => not held.has(minute))
  var expected = List<Text>()
  for (cause, slots) in [("Every track was held", held), ("No track kept the firm rules", shut)] {
    first = made_up.time_cells(slots.first() else continue)
    expected.push("- {cause} in {slots.size} of its slots, starting at {first[2]} on {first[0]}.")
  }

  findings = (printed.cut_text("Too thin: {category}\n").1 else "").cut_text("\n\n").0.lines()
  expect findings.filter(line => line.contains("starting at")).join("\n") == expected.join("\n")
  expect shut.is_empty() or made_up.all_wishes().any(wish => wish.is_firm)
}

test "two weeks of a made-up station keep its pattern and its rules" (seed: u32) with scenarios {
  made_up = Station.draw(seed)
  with_station(made_up, () => {
    var heard = List<Heard>()
    check_week(made_up, 0, "", edit heard)
    check_week(made_up, 1, " --after week0", edit heard)
  })
}

test "a week depends on what was heard, and not on which files list it" (seed: u32) with scenarios {
  made_up = Station.draw(seed)
  with_station(made_up, () => {
    plan = "pattern tracks --start {made_up.date_at(7 * 1440)}"
    _ = run_command("pattern tracks --start {made_up.start} --out week")
    rows = rows_in("week")
    cut = 1 + Int(seed) % (rows.size - 1)
    write_file("start", rows[..cut].map(row => station.csv_line(row)).join(""))
    write_file("end", (rows[..1] + rows[cut..]).map(row => station.csv_line(row)).join(""))

    once = run_command("{plan} --after week --out once")
    for files in [["end", "start"], ["week", "week"], ["end", "week"]] {
      expect run_command("{plan} --after {files.join(" --after ")} --out again") == once
      expect read_file("again") == read_file("once")
    }
  })
}

// Returns the columns that say what plays when, without those that copy the library's cells.
fn choices_in(path: Str) -> List<List<Text>> {
  ["date", "day", "time", "id", "relaxed"].map(name => column_in(path, name))
}

test "fillers in any of the files change neither the week nor the note" (seed: u32) with scenarios {
  made_up = Station.draw(seed)
  var rng = random.new(seed)
  with_station(made_up, () => {
    _ = run_command("pattern tracks --start {made_up.start} --out week")
    week = read_file("week") else panic("it was planned")

    // Some of last week's tracks have been erased, and are only known by their rows in that week.
    var rows = csv.rows(made_up.tracks_file(), ',')
    for edit row in rows[1..] {
      if rng.below(3) == 0 { row.fill("") }
    }

    library = rows.map(row => station.csv_line(row)).join("")
    write_file("tracks", library)
    plan = "pattern tracks --start {made_up.date_at(7 * 1440)} --after week"
    plain = run_command("{plan} --out plain")

    write_file("tracks", station.with_fillers(library, edit rng))
    write_file("week", station.with_fillers(week, edit rng))
    write_file("copy", station.with_fillers(week, edit rng))
    expect run_command("{plan} --after copy --out filled") == plain
    expect choices_in("filled") == choices_in("plain")
  })
}

const revise_week = "pattern tracks --start 2027-01-11 --keep week --out new"

fn with_week(pattern_text: Str, tracks_text: Str, week_text: Str, scene: fn()) {
  with_files(pattern_text, tracks_text, () => {
    write_file("week", week_text)
    scene()
  })
}

test "pulling a track changes only its slot, and revising again changes nothing" with scenarios {
  pattern_text = """
    mon 00-01: new, new, new, new
    firm: artist spacing 1h
    """
  tracks_text = """
    id,title,artist,category
    1,Rain,Ann,new
    3,Moon,Cy,new
    4,Wind,Di,new
    5,Snow,Ed,new
    6,Hail (feat. Di),Fay,new
    """
  week_text = """
    date,day,time,id,title,artist,guests,song,category,mood,relaxed
    2027-01-11,mon,00:00,1,Rain,Ann,,,new,,
    2027-01-11,mon,00:15,2,Sun,Bo,,,new,,
    2027-01-11,mon,00:30,3,Moon,Cy,,,new,,
    2027-01-11,mon,00:45,4,Wind,Di,,,new,,
    """
  with_week(pattern_text, tracks_text, week_text, () => {
    result = run_command(revise_week)
    expect result.exit_code == 0
    expect result.stdout == """
      Week of 2027-01-11: 4 slots, 0 empty, 0 with a relaxed rule.

      Category  Songs  Artists  Slots  Most plays  Unplayed  Relaxed  Empty
      new           5        5      4           1         1        0      0

      No category is too thin.

      Worth checking
      - Nothing is known of the week before, so pass its playlists with --after.

      Changes
      - 2027-01-11 00:15: 2 -> 5 (not in the library)

      """
    expect column_in("new", "id") == ["1", "5", "3", "4"]

    again = run_command("pattern tracks --start 2027-01-11 --keep new --out again")
    expect again.exit_code == 0 and read_file("again") == read_file("new")
    expect again.stdout == "{result.stdout.cut_text("Changes").0}No changes.\n"
  })
}

test "a kept track goes for a firm rule, and not for an optional one" with scenarios {
  pattern_text = """
    mon 00-01: a, b, c, d
    firm: artist spacing 30m
    optional: song spacing 1h
    """
  tracks_text = """
    id,title,artist,category
    1,Rain,Ann,a
    2,Sun,Bo feat. Ann,b
    3,Moon,Bo,c
    4,Rain (Live),Cy,d
    5,Snow,Ed,d
    6,Hail,Fay,a
    7,Mist,Gus,c
    """
  week_text = """
    date,time,id
    2027-01-11,00:00,1
    2027-01-11,00:15,2
    2027-01-11,00:30,3
    2027-01-11,00:45,4
    """
  with_week(pattern_text, tracks_text, week_text, () => {
    result = run_command(revise_week)
    expect result.exit_code == 1
    expect result.stdout == """
      Week of 2027-01-11: 4 slots, 1 empty, 1 with a relaxed rule.

      Category  Songs  Artists  Slots  Most plays  Unplayed  Relaxed  Empty
      b             1        1      1           0         1        0      1
      d             2        2      1           1         1        1      0
      a             2        2      1           1         1        0      0
      c             2        2      1           1         1        0      0

      Too thin: b
      - No track kept the firm rules in 1 of its slots, starting at 00:15 on 2027-01-11.

      Too thin: d
      - "song spacing 1h" was relaxed in 1 of its slots.

      Worth checking
      - Nothing is known of the week before, so pass its playlists with --after.

      Changes
      - 2027-01-11 00:15: 2 -> empty ("artist spacing 30m")

      """
    expect column_in("new", "id") == ["1", "", "3", "4"]
    expect column_in("new", "relaxed") == ["", "", "", "song spacing 1h"]
  })
}

test "kept tracks are neighbors only if the slots between end up empty" with scenarios {
  pattern_text = """
    mon 00-01: a, b, c, d, e, f
    firm: no loud after calm
    """
  tracks_text = """
    id,title,artist,category,mood
    1,Rain,Ann,a,calm
    2,Sun,Bo,b,calm
    3,Moon,Cy,b,
    4,Wind,Di,c,loud
    5,Snow,Ed,d,calm
    6,Hail,Fay,f,loud
    7,Mist,Gus,f,
    8,Frost,Hal,c,
    """
  week_text = """
    date,time,id
    2027-01-11,00:00,1
    2027-01-11,00:10,
    2027-01-11,00:20,4
    2027-01-11,00:30,5
    2027-01-11,00:40,
    2027-01-11,00:50,6
    """
  with_week(pattern_text, tracks_text, week_text, () => {
    result = run_command(revise_week)
    expect result.exit_code == 1
    expect result.stdout == """
      Week of 2027-01-11: 6 slots, 1 empty, 0 with a relaxed rule.

      Category  Songs  Artists  Slots  Most plays  Unplayed  Relaxed  Empty
      e             0        0      1           0         0        0      1
      a             1        1      1           1         0        0      0
      b             2        2      1           1         1        0      0
      c             2        2      1           1         1        0      0
      d             1        1      1           1         0        0      0
      f             2        2      1           1         1        0      0

      Too thin: e
      - It has no tracks, so its slots are all empty.

      Worth checking
      - Nothing is known of the week before, so pass its playlists with --after.

      Changes
      - 2027-01-11 00:10: empty -> 3 (was empty)
      - 2027-01-11 00:50: 6 -> 7 ("no loud after calm")

      """
    expect column_in("new", "id") == ["1", "3", "4", "5", "", "7"]
  })
}

test "changes are listed in order of time, for rows and slots alike" with scenarios {
  pattern_text = """
    mon 00-01: a, b
    """
  tracks_text = """
    id,title,artist,category
    1,Rain,Ann,a
    2,Sun,Bo,b
    """
  week_text = """
    date,time,id
    2027-01-11,00:20,9
    2027-01-11,00:00,2
    """
  with_week(pattern_text, tracks_text, week_text, () => {
    result = run_command(revise_week)
    expect result.exit_code == 0
    expect result.stdout == """
      Week of 2027-01-11: 2 slots, 0 empty, 0 with a relaxed rule.

      Category  Songs  Artists  Slots  Most plays  Unplayed  Relaxed  Empty
      a             1        1      1           1         0        0      0
      b             1        1      1           1         0        0      0

      No category is too thin.

      Worth checking
      - Nothing is known of the week before, so pass its playlists with --after.

      Changes
      - 2027-01-11 00:00: 2 -> 1 (wrong category)
      - 2027-01-11 00:20: 9 -> empty (no such slot)
      - 2027-01-11 00:30: empty -> 2 (was empty)

      """
    expect column_in("new", "id") == ["1", "2"]
  })
}

// Returns the lines that follow "Changes" in the note.
fn changes_in(result: CommandResult) -> List<Text> {
  (result.stdout.cut_text("\nChanges\n").1 else "").lines().map(line => Text(line))
}

test "rows that share a minute match its slots in order" with scenarios {
  hour = List.filled(60, "a, b").join(", ")
  with_rows("mon 0-1: {hour}", ["Rain,Ann,a", "Sun,Bo,b", "Snow,Cy,b"], () => {
    rows = List.filled_by(60, at => "2027-01-11,0:{59 - at},1\n2027-01-11,0:{59 - at},3\n")
    write_file("week", "date,time,id\n{rows.join("")}2027-01-11,00:07,2\n2027-01-11,00:07,\n")
    expect changes_in(run_command(revise_week)) == ["- 2027-01-11 00:07: 2 -> empty (no such slot)"]
    expect column_in("new", "id") == List.filled(60, "1 3").join(" ").words().map(id => Text(id))
  })
}

test "the id alone chooses a kept track, and its other cells are written afresh" with scenarios {
  with_rows("mon 0-1: a, a", ["Rain,Ann,a", "Sun,Bo,a"], () => {
    write_file(
      "week",
      "date,time,id,title,relaxed\n2027-01-11,00:00,2,Rain,stale\n2027-01-11,00:30,,Sun,\n",
    )
    expect changes_in(run_command(revise_week)) == ["- 2027-01-11 00:30: empty -> 1 (was empty)"]
    expect column_in("new", "title") == ["Sun", "Rain"] and column_in("new", "relaxed") == ["", ""]
  })
}

test "a kept file that can't be placed in the week is refused" with scenarios {
  (text, problem) = each(
    ("date,time,id\n2027-01-10,23:59,1", "line 2: this row isn't in the week of 2027-01-11"),
    ("date,time,id\n2027-01-18,00:00,", "line 2: this row isn't in the week of 2027-01-11"),
    ("date,time,id\n,00:00,1", "line 2: expected a date such as 2027-01-11"),
    ("date,time,id\n2027-01-11,24:00,1", "line 2: expected a time such as 06:30"),
    ("date,time,title\n2027-01-11,00:00,Rain", `line 1: there's no column named "id"`),
  )
  with_rows("mon 0-1: new", ["Rain,Ann,new"], () => {
    write_file("week", text)
    expect run_command(revise_week) == refused("week, {problem}") and read_file("new") is none
  })
}

test "the kept file is never overwritten" with scenarios {
  with_rows("mon 0-1: new", ["Rain,Ann,new"], () => {
    write_file("week", "date,time,id")
    expect run_command("{plan_week} --keep ./week") == refused("--out would overwrite ./week")
    expect read_file("week") == "date,time,id"
  })
}

test "aired rows are copied as they stand, and count for the rules" with scenarios {
  pattern_text = """
    tue 23-01: new, new, new
    firm: artist spacing 2h
    """
  tracks_text = """
    id,title,artist,category
    1,Rain,Ann,new
    2,Sun,Bo,new
    3,Moon,Cy,new
    4,Wind,Di,new
    5,Snow,Ed,new
    """
  week_text = """
    date,day,time,id,title,artist,guests,song,category,mood,relaxed
    2027-01-12,tue,23:00,9,Hail,Ann,Bo,-,new,,song spacing 7h
    2027-01-12,tue,23:20,,,,,,new,,
    2027-01-12,tue,23:40,1,Rain,Ann,,,new,,
    2027-01-13,wed,00:00,2,Sun,Bo,,,new,,
    2027-01-13,wed,00:20,3,Moon,Cy,,,new,,
    2027-01-13,wed,00:40,4,Wind,Di,,,new,,
    """
  with_week(pattern_text, tracks_text, week_text, () => {
    result = run_command("{revise_week} --from '2027-01-13 00:00'")
    expect result.exit_code == 0
    expect result.stdout == """
      Week of 2027-01-11: 3 slots, 0 empty, 0 with a relaxed rule.

      Category  Songs  Artists  Slots  Most plays  Unplayed  Relaxed  Empty
      new           5        5      3           1         2        0      0

      No category is too thin.

      Worth checking
      - Nothing is known of the week before, so pass its playlists with --after.

      Changes
      - 2027-01-13 00:00: 2 -> 5 ("artist spacing 2h")

      """
    expect column_in("new", "id") == ["9", "", "1", "5", "3", "4"]
    expect (read_file("new") else "").lines()[..4] == week_text.lines()[..4]
  })
}

const revise_from_tuesday = "{revise_week} --from '2027-01-12 00:00'"

test "an aired row keeps its own spelling, in a slot that the pattern has lost" with scenarios {
  with_rows("tue 0-1: new", ["Rain,Ann,new", "Sun,Bo,new"], () => {
    write_file(
      "week",
      """
        Time;ID;Title;Artist;Category;Date;Relaxed;Remark
        7:30:00;1; Rain, Again ;ANN;Gone;2027-01-11;no such rule;a request
        06:00;;;;;2027-01-11;;
        """,
    )
    expect changes_in(run_command(revise_from_tuesday)).size == 1
    expect (read_file("new") else "").lines()[1..3] == [
      "2027-01-11,,06:00,,,,,,,,",
      `2027-01-11,,7:30:00,1," Rain, Again ",ANN,,,Gone,,no such rule`,
    ]
  })
}

test "an aired play has had its turn, and takes the library's current tags" with scenarios {
  (rule, rows) = each(
    ("", ["Rain,Ann,new", "Sun,Bo,new"]),
    ("firm: artist spacing 1h", ["Rain,Ann,old,,Cy", "Sun,Bo,new", "Snow,Cy,new"]),
  )
  with_rows("tue 0-1: new\n{rule}", rows.map(row => Text(row)), () => {
    write_file("week", "date,time,id,title,artist,category\n2027-01-11,23:30,1,Rain,Ann,new")
    expect changes_in(run_command(revise_from_tuesday))
      == ["- 2027-01-12 00:00: empty -> 2 (was empty)"]
  })
}

test "what's worth checking is the same however much has aired" with scenarios {
  pattern_text = "mon 0-1: early\nsun 0-1: late\nfirm: song spacing 8d"
  with_rows(pattern_text, songs("early", 2) + songs("late", 2) + songs("spare", 1), () => {
    _ = run_command("pattern tracks --start 2027-01-04 --out last")
    after = each("", " --after last")
    whole = run_command("{plan_week}{after}").stdout
    revised = run_command("{revise_from_tuesday}{after}").stdout
    expect revised.starts_with("Week of 2027-01-11: 1 slot, 0 empty")
    expect whole.cut_text("Worth checking").1 is some(remarks)
      and revised.ends_with("Worth checking{remarks}\nNo changes.\n")
  })
}

test "an aired row that doesn't say what played is refused" with scenarios {
  with_rows("mon-tue 0-1: new", ["Rain,Ann,new"], () => {
    write_file("week", "date,time,id\n2027-01-12,00:00,1\n2027-01-11,00:00,1")
    expect run_command(revise_from_tuesday)
      == refused("week, line 3: the title is blank, and a row that has aired needs one")
  })
}

test "--from has to leave a slot to plan, in a week that's kept" with scenarios {
  (from, problem) = each(
    ("2027-01-10 23:59", "--from isn't in the week of 2027-01-11"),
    ("2027-01-18 00:00", "--from isn't in the week of 2027-01-11"),
    ("2027-01-12 00:31", "--from is after the week's last slot"),
    ("2027-01-12", `--from: expected a time such as "2027-01-13 14:00"`),
  )
  with_rows("tue 0-1: new, new", ["Rain,Ann,new"], () => {
    write_file("week", "date,time,id")
    expect run_command("{revise_week} --from '{from}'") == refused(problem)
    unkept = run_command("pattern tracks --start 2027-01-11 --out new --from '2027-01-12 00:30'")
    expect unkept.exit_code == 2 and unkept.stderr.contains("--from needs --keep")
    expect read_file("new") is none

    expect run_command("{revise_week} --from '2027-01-12 00:30'").exit_code == 0
    expect column_in("new", "time") == ["00:30"]
  })
}

test "a pin takes its slot, and an earlier kept track gives way to it" with scenarios {
  pattern_text = """
    mon 00-01: a, b, c, d
    firm: artist spacing 1h
    """
  tracks_text = """
    id,title,artist,category
    1,Rain,Ann,a
    2,Sun,Bo,a
    3,Moon,Cy,b
    4,Wind,Di,c
    5,Snow,Ed feat. Ann,c
    6,Hail,Fay,d
    """
  week_text = """
    date,time,id
    2027-01-11,00:00,1
    2027-01-11,00:15,3
    2027-01-11,00:30,4
    2027-01-11,00:45,6
    """
  with_week(pattern_text, tracks_text, week_text, () => {
    result = run_command("{revise_week} --pin '2027-01-11 00:30=5'")
    expect result.exit_code == 0
    expect result.stdout == """
      Week of 2027-01-11: 4 slots, 0 empty, 0 with a relaxed rule.

      Category  Songs  Artists  Slots  Most plays  Unplayed  Relaxed  Empty
      a             2        2      1           1         1        0      0
      b             1        1      1           1         0        0      0
      c             2        2      1           1         1        0      0
      d             1        1      1           1         0        0      0

      No category is too thin.

      Worth checking
      - Nothing is known of the week before, so pass its playlists with --after.

      Changes
      - 2027-01-11 00:00: 1 -> 2 ("artist spacing 1h")
      - 2027-01-11 00:30: 4 -> 5 (pinned)

      """
    expect column_in("new", "id") == ["2", "3", "5", "6"]
  })
}

test "a pin that breaks a firm rule with an earlier week is refused" with scenarios {
  rows: List<Text> = ["Rain (Live),Ann,new", "Sun,Bo,new", "Moon,Cy,new"]
  with_rows("mon 00-01: new, new\nfirm: song spacing 3h", rows, () => {
    write_file(
      "last",
      """
        date,day,time,id,title,artist,guests,song,category,mood,relaxed
        2027-01-10,sun,23:30,9,Rain,Di,,,new,,
        """,
    )
    expect run_command("{plan_after_last} --pin '2027-01-11 00:00=1'")
      == refused(`--pin "2027-01-11 00:00=1": it breaks "song spacing 3h"`)
    expect read_file("week") is none
  })
}

test "a pin needs no kept week, takes the minute's first slot, and may be given twice"
    with scenarios {
  tracks_text = "id,title,artist,category\nx=1,Rain,Ann,new\n2,Sun,Bo,new"
  with_files("mon 0-1: {List.filled(120, "new").join(", ")}", tracks_text, () => {
    pins = "--pin '2027-01-11 00:00=x=1' --pin '2027-01-11 0:01 = x=1' --pin '2027-01-11 00:01=x=1'"
    result = run_command("{plan_week} {pins}")
    expect result.exit_code == 0 and not result.stdout.lower_ascii().contains("changes")
    expect column_in("week", "id")[..3] == ["x=1", "2", "x=1"]
  })
}

test "a pin's reason is always that it was pinned, if it changes anything" with scenarios {
  kept_id = each("", "1", "2", "3", "9")
  with_rows("mon 0-1: new", ["Rain,Ann,new", "Sun,Bo,new", "Snow,Cy,old"], () => {
    write_file("week", "date,time,id\n2027-01-11,00:00,{kept_id}")
    changes = changes_in(run_command("{revise_week} --pin '2027-01-11 00:00=1'"))
    old_id = if kept_id == "" { "empty" } else { kept_id }
    expect changes.join("")
      == if kept_id == "1" { "" } else { "- 2027-01-11 00:00: {old_id} -> 1 (pinned)" }
  })
}

test "a pin that can't be kept is refused, and nothing is written" with scenarios {
  no_slot = "no slot that's still to be planned starts then"
  (pin, problem) = each(
    ("2027-01-12 00:00", `expected a time and an id, such as "2027-01-15 08:00=107"`),
    ("tuesday=1", `expected a time and an id, such as "2027-01-15 08:00=107"`),
    ("2027-01-11 23:00=1", no_slot),
    ("2027-01-12 00:01=1", no_slot),
    ("2027-01-19 00:00=1", no_slot),
    ("2027-01-12 00:00=9", "no track has that id"),
    ("2027-01-12 00:15=1", `the track isn't in the slot's category, "gone"`),
    ("2027-01-12 00:30=1", `--pin "2027-01-12 00:30=2" is for the same slot`),
    ("2027-01-12 00:00=3", `it breaks "artist spacing 1h"`),
    ("2027-01-12 00:45=2", `it breaks "artist spacing 1h"`),
    ("2027-01-12 00:45=4", `it breaks "no sad on tue"`),
  )
  pattern_text = "mon 23-01: new, gone, new, new\nfirm: artist spacing 1h\nfirm: no sad on tue"
  with_rows(pattern_text, ["Rain,Ann,new", "Sun,Bo,new", "Snow,Cy,new", "Hail,Di,new,sad"], () => {
    write_file("week", "date,time,id,title,artist,category\n2027-01-11,23:30,3,Snow,Cy,new")
    expect run_command("{revise_from_tuesday} --pin '2027-01-12 00:30=2' --pin '{pin}'")
      == refused("--pin \"{pin}\": {problem}")
    expect read_file("new") is none
  })
}

test "pins that clash across a slot are refused only if it can't be filled" with scenarios {
  rows: List<Text> = ["Rain,Ann,a,calm", "Sun,Bo,c,loud"]
  command = "{plan_week} --pin '2027-01-11 00:40=2' --pin '2027-01-11 00:00=1'"
  with_rows("mon 0-1: a, b, c\nfirm: no loud after calm", rows, () => {
    problem = `it breaks "no loud after calm", since no track was found for the slots before it`
    expect run_command(command) == refused("--pin \"2027-01-11 00:40=2\": {problem}")

    write_file("tracks", library_text(rows + ["Snow,Cy,b"]))
    expect run_command(command).exit_code == 0 and column_in("week", "id") == ["1", "3", "2"]
  })
}

fn check_revision(before: Station, edit rng: random.Rng) {
  with_station(before, () => {
    _ = run_command("pattern tracks --start {before.start} --out week")
    planned = rows_in("week")
    made = Edits.draw(before, planned[1..], edit rng)
    write_file("pattern", made.station.pattern_file())
    write_file("tracks", made.station.tracks_file())
    write_file("week", made.kept_file(planned[0], edit rng))

    pins = made.pins.map((minute, id) => " --pin '{made.station.time(minute)}={id}'").join("")
    revise = "pattern tracks --start {before.start} --from '{made.station.time(made.from)}'"
    result = run_command("{revise} --keep week --out new{pins}")
    if made.has_early_pin() {
      expect result.exit_code == 2
        and result.stderr.contains("premiere")
        and read_file("new") is none
      return
    }

    written = read_file("new") else {
      expect result.exit_code == 2 and made.may_refuse(result.stderr.split('"').list()[3])
      return
    }

    rows = csv.rows(written, ',')[1..]
    expect rows[..made.aired_rows.size] == made.aired_rows
    later = rows[made.aired_rows.size..]
    var heard = copy made.aired
    check_rows(made.station, made.slots, later, result, edit heard)
    check_turns(made.station, 0, heard, play => {
      play.minute < made.from
        or made.pins.has(play.minute)
        or made.kept.get(play.minute) == play.recording.cells[0]
    })

    ids = later.map(row => id_in(row))
    for at, (minute, _) in made.slots {
      if made.pins.get(minute) is some(id) { expect ids[at] == id }
    }

    // This holds even where the model can't say which slot a premiere gets.
    for recording in made.station.library.filter(recording => made.has_had_premiere(recording)) {
      expect not result.stdout.contains("-> {recording.cells[0]} (premiere)")
    }

    if made.premieres() is some(premieres) {
      check_premieres(made, premieres, ids)
      expect changes_in(result) == made.changes(ids, premieres, changes_in(result))
    }

    // A premiere would take back a slot that's no longer pinned.
    has_premieres = made.station.library.any(recording => recording.premiere is not none)
    again = run_command("{revise} --keep new --out again{if has_premieres { pins } else { "" }}")
    expect again.stdout.ends_with("\n\nNo changes.\n") and read_file("again") == written
  })
}

fn check_premieres(made: Edits, premieres: Map<Int, Text>, ids: [Text]) {
  for at, (minute, _) in made.slots {
    if premieres.get(minute) is some(id) { expect ids[at] == id }
  }
}

test "a made-up revision keeps the rules, and moves only what it has to" (seed: u32)
    with scenarios {
  var rng = random.new(seed)
  check_revision(Station.draw(seed), edit rng)
}

test "a made-up revision holds premieres, and gives each its slot" (seed: u32) with scenarios {
  var rng = random.new(seed)
  check_revision(Station.draw(seed).with_premieres(edit rng), edit rng)
}

test "made-up premieres are held and get their slots, and no revision moves them" (seed: u32)
    with scenarios {
  var rng = random.new(seed)
  made_up = Station.draw(seed).with_premieres(edit rng)
  with_station(made_up, () => {
    var heard = List<Heard>()
    check_week(made_up, 0, "", edit heard)
    check_week(made_up, 1, " --after week0", edit heard)

    made = Edits.afresh(made_up)
    if made.premieres() is some(premieres) {
      check_premieres(made, premieres, column_in("week0", "id"))
    }

    from = made_up.time(station.pick(edit rng, made.slots).0)
    revise = "pattern tracks --start {made_up.start} --keep week0 --out new --from '{from}'"
    expect run_command(revise).stdout.ends_with("\n\nNo changes.\n")
  })
}

test "a premiere column of blanks and fillers changes nothing" (seed: u32) with scenarios {
  made_up = Station.draw(seed)
  var rng = random.new(seed)
  with_station(made_up, () => {
    plan = "pattern tracks --start {made_up.start}"
    plain = run_command("{plan} --out plain")

    var rows = csv.rows(made_up.tracks_file(), ',')
    for at, edit row in rows {
      row.push(if at == 0 { "premiere" } else { "" })
    }

    write_file(
      "tracks",
      station.with_fillers(rows.map(row => station.csv_line(row)).join(""), edit rng),
    )
    expect run_command("{plan} --out filled") == plain
      and choices_in("filled") == choices_in("plain")
  })
}

test "a premiere that isn't a time is refused, and nothing is written" with scenarios {
  with_rows("fri 08-09: new, new", ["Rain,Ann,new", "Hail,Ed,new,,,2027-02-30"], () => {
    problem = `expected a premiere such as "2027-01-15 08:00" or "2027-01-15"`
    expect run_command(plan_week) == refused("tracks, line 3: {problem}")
    expect read_file("week") is none
  })
}

test "a track can be pinned from its premiere on, and not before" with scenarios {
  with_rows("fri 08-09: new, new", ["Rain,Ann,new", "Hail,Ed,new,,,2027-01-15 08:30"], () => {
    expect run_command("{plan_week} --pin '2027-01-15 08:00=2'")
      == refused(`--pin "2027-01-15 08:00=2": that's before the track's premiere`)
    expect read_file("week") is none
    expect run_command("{plan_week} --pin '2027-01-15 08:30=2'").exit_code == 0
    expect column_in("week", "id") == ["1", "2"]
  })
}

test "a kept track that's too early goes, even if its slot stays empty" with scenarios {
  rows: List<Text> = ["Rain,Ann,new,sad,,2027-01-18"]
  with_rows("fri 08-09: new, old\nfirm: no sad on fri", rows, () => {
    write_file("week", "date,time,id\n2027-01-15,08:00,1\n2027-01-15,08:30,1")
    result = run_command(revise_week)
    expect result.exit_code == 1
      and changes_in(result) == [
        "- 2027-01-15 08:00: 1 -> empty (before its premiere)",
        "- 2027-01-15 08:30: 1 -> empty (wrong category)",
      ]
  })
}

test "a row that aired before its track's premiere stands" with scenarios {
  with_rows("mon-tue 0-1: new", ["Rain,Ann,new,,,2027-01-18", "Sun,Bo,new"], () => {
    write_file("week", "date,time,id,title,artist,category\n2027-01-11,00:00,1,Rain,Ann,new")
    expect run_command(revise_from_tuesday).exit_code == 0 and column_in("new", "id") == ["1", "2"]
  })
}

test "a single is held until Friday, and revising that week changes nothing" with scenarios {
  pattern_text = """
    mon 06-07: new
    tue 12-13: new
    wed 18-19: new
    fri 08-09: new
    """
  tracks_text = """
    id,title,artist,category,premiere
    1,Rain,Ann,new,
    2,Sun,Bo,new,2027-01-15 08:00
    3,Rain (Remix),Cy,new,2027-01-18
    """
  with_files(pattern_text, tracks_text, () => {
    result = run_command(plan_week)
    expect result.exit_code == 0
    expect result.stdout == """
      Week of 2027-01-11: 4 slots, 0 empty, 0 with a relaxed rule.

      Category  Songs  Artists  Slots  Most plays  Unplayed  Relaxed  Empty
      new           2        3      4           3         0        0      0

      No category is too thin.

      Worth checking
      - Nothing is known of the week before, so pass its playlists with --after.

      """
    expect column_in("week", "id") == ["1", "1", "1", "2"]

    again = run_command(revise_week)
    expect again.exit_code == 0 and read_file("new") == read_file("week")
    expect again.stdout == "{result.stdout}\nNo changes.\n"
  })
}

test "a premiere is the reason for any change in its slot" with scenarios {
  pattern_text = "fri 08-09: new, old, old, new"
  tracks_text = """
    id,title,artist,category,premiere
    1,Rain,Ann,new,
    3,Moon,Cy,old,
    4,Wind,Di,old,
    9,Hail,Ed,new,2027-01-15 08:01
    """
  week_text = """
    date,time,id
    2027-01-15,08:00,9
    2027-01-15,08:15,3
    2027-01-15,08:30,4
    2027-01-15,08:45,2
    """
  with_week(pattern_text, tracks_text, week_text, () => {
    result = run_command(revise_week)
    expect result.exit_code == 0
    expect result.stdout == """
      Week of 2027-01-11: 4 slots, 0 empty, 0 with a relaxed rule.

      Category  Songs  Artists  Slots  Most plays  Unplayed  Relaxed  Empty
      new           2        2      2           1         0        0      0
      old           2        2      2           1         0        0      0

      No category is too thin.

      Worth checking
      - Nothing is known of the week before, so pass its playlists with --after.

      Changes
      - 2027-01-15 08:00: 9 -> 1 (before its premiere)
      - 2027-01-15 08:45: 2 -> 9 (premiere)

      """
    expect column_in("new", "id") == ["1", "3", "4", "9"]
  })
}

test "premieres take slots in turn, and pass over a pin" with scenarios {
  pattern_text = "fri 06-07: new, new, new, new, new"
  tracks_text = """
    id,title,artist,category,premiere
    7,Rain,Ann,new,2027-01-15 06:00
    3,Moon,Cy,new,2027-01-15 06:00
    8,Sun,Bo,new,2027-01-15
    4,Wind,Di,new,-
    5,Snow,Ed,new,N/A
    """
  week_text = """
    date,time,id
    2027-01-15,06:48,5
    """
  with_week(pattern_text, tracks_text, week_text, () => {
    result = run_command("{revise_week} --pin '2027-01-15 06:12=4'")
    expect result.exit_code == 0
    expect result.stdout == """
      Week of 2027-01-11: 5 slots, 0 empty, 0 with a relaxed rule.

      Category  Songs  Artists  Slots  Most plays  Unplayed  Relaxed  Empty
      new           5        5      5           1         0        0      0

      No category is too thin.

      Worth checking
      - Nothing is known of the week before, so pass its playlists with --after.

      Changes
      - 2027-01-15 06:00: empty -> 8 (premiere)
      - 2027-01-15 06:12: empty -> 4 (pinned)
      - 2027-01-15 06:24: empty -> 7 (premiere)
      - 2027-01-15 06:36: empty -> 3 (premiere)

      """
    expect column_in("new", "id") == ["8", "4", "7", "3", "5"]
  })
}

test "a premiere relaxes an optional rule, and that's listed" with scenarios {
  pattern_text = """
    fri 08-10: new
    optional: no calm on fri 08-09
    """
  tracks_text = """
    id,title,artist,category,mood,premiere
    1,Rain,Ann,new,bright,
    2,Sun,Bo,new,bright,
    9,Hail,Ed,new,calm,2027-01-15
    """
  week_text = """
    date,time,id
    2027-01-15,08:00,1
    2027-01-15,09:00,2
    """
  with_week(pattern_text, tracks_text, week_text, () => {
    result = run_command(revise_week)
    expect result.exit_code == 0
    expect result.stdout == """
      Week of 2027-01-11: 2 slots, 0 empty, 1 with a relaxed rule.

      Category  Songs  Artists  Slots  Most plays  Unplayed  Relaxed  Empty
      new           3        3      2           1         1        1      0

      Too thin: new
      - "no calm on fri 08-09" was relaxed in 1 of its slots.

      Worth checking
      - Nothing is known of the week before, so pass its playlists with --after.

      Changes
      - 2027-01-15 08:00: 1 -> 9 (premiere)

      """
    expect column_in("new", "id") == ["9", "2"]
    expect column_in("new", "relaxed") == ["no calm on fri 08-09", ""]
  })
}

test "a premiere waits for a firm rule with the week before" with scenarios {
  rows: List<Text> = ["Rain,Ann,new,,,2027-01-11", "Sun,Bo,new"]
  with_rows("mon 0-2: new\nfirm: artist spacing 1h", rows, () => {
    write_file("last", "date,time,id,title,artist,category\n2027-01-10,23:30,9,Hail,Ann,new")
    write_file("week", "date,time,id\n2027-01-11,00:00,2\n2027-01-11,01:00,2")
    expect changes_in(run_command("{revise_week} --after last"))
      == ["- 2027-01-11 01:00: 2 -> 1 (premiere)"]
  })
}

test "a premiere before the week gets no slot, but one that was missed before --from does"
    with scenarios {
  pattern_text = "fri 08-09: new, new, old"
  tracks_text = """
    id,title,artist,category,premiere
    1,Rain,Ann,new,
    2,Sun,Bo,new,
    3,Moon,Cy,old,
    8,Snow,Di,old,2027-01-10 23:00
    9,Hail,Ed,new,2027-01-15
    """
  week_text = """
    date,time,id,title,artist,category
    2027-01-15,08:00,1,Rain,Ann,new
    2027-01-15,08:20,2,Sun,Bo,new
    2027-01-15,08:40,3,Moon,Cy,old
    """
  with_week(pattern_text, tracks_text, week_text, () => {
    result = run_command("{revise_week} --from '2027-01-15 08:10'")
    expect result.exit_code == 0
    expect result.stdout == """
      Week of 2027-01-11: 2 slots, 0 empty, 0 with a relaxed rule.

      Category  Songs  Artists  Slots  Most plays  Unplayed  Relaxed  Empty
      new           3        3      1           1         2        0      0
      old           2        2      1           1         1        0      0

      No category is too thin.

      Worth checking
      - Nothing is known of the week before, so pass its playlists with --after.

      Changes
      - 2027-01-15 08:20: 2 -> 9 (premiere)

      """
    expect column_in("new", "id") == ["1", "9", "3"]
  })
}

test "a premiere that's still in line at --from gets its slot" with scenarios {
  rows: List<Text> = ["Rain,Ann,new", "Sun,Bo,new,,,2027-01-11", "Snow,Cy,new,,,2027-01-11"]
  with_rows("mon-wed 0-1: new", rows, () => {
    plays = List.filled_by(3, day => "2027-01-{11 + day},00:00,1,Rain,Ann,new\n")
    write_file("week", "date,time,id,title,artist,category\n{plays.join("")}")
    expect changes_in(run_command(revise_from_tuesday))
      == ["- 2027-01-12 00:00: 1 -> 2 (premiere)", "- 2027-01-13 00:00: 1 -> 3 (premiere)"]
  })
}

test "an album's premieres stay where they waited to, however many have aired" with scenarios {
  album = List.filled_by(3, n => "Track {n},Ann,new,,,2027-01-15")
  with_rows("fri 06-09: new, new, new\nfirm: artist spacing 1h", album + songs("new", 4), () => {
    expect run_command(plan_week).exit_code == 0
    ids = column_in("week", "id")
    expect [ids[0], ids[3], ids[6]] == ["1", "2", "3"]
    for time in column_in("week", "time") {
      expect run_command("{revise_week} --from '2027-01-15 {time}'").stdout
        .ends_with("No changes.\n")
    }
  })
}

test "a premiere that passed over a pin keeps its slot once the pin has aired" with scenarios {
  rows: List<Text> = [
    "Rain,Ann,new",
    "Sun,Bo,new,,,2027-01-15 08:00",
    "Moon,Cy,new,,,2027-01-15 08:00",
    "Wind,Di,new",
  ]
  with_rows("fri 08-09: new, new, new", rows, () => {
    expect run_command("{plan_week} --pin '2027-01-15 08:00=1'").exit_code == 0
    expect column_in("week", "id") == ["1", "2", "3"]

    result = run_command("{revise_week} --from '2027-01-15 08:10'")
    expect result.exit_code == 0 and result.stdout.ends_with("\n\nNo changes.\n")
    expect read_file("new") == read_file("week")
  })
}

test "a track that aired out of turn has had its premiere, and the other hasn't" with scenarios {
  tracks_text = """
    id,title,artist,category,premiere
    1,Rain,Ann,new,
    5,Snow,Ed,new,2027-01-15 08:00
    2,Sun,Bo,new,2027-01-15 08:00
    4,Wind,Di,new,
    """
  week_text = """
    date,time,id,title,artist,category
    2027-01-15,08:00,2,Sun,Bo,new
    2027-01-15,08:20,1,Rain,Ann,new
    2027-01-15,08:40,4,Wind,Di,new
    """
  with_week("fri 08-09: new, new, new", tracks_text, week_text, () => {
    result = run_command("{revise_week} --from '2027-01-15 08:10'")
    expect result.exit_code == 0 and changes_in(result) == ["- 2027-01-15 08:20: 1 -> 5 (premiere)"]
  })
}

test "a play before a track's time isn't its premiere, and a late one is" with scenarios {
  pattern_text = "mon 08-09: new\ntue 12-13: new\nwed 18-19: new\nfri 06-07: new, new"
  tracks_text = """
    id,title,artist,category,premiere
    1,Rain,Ann,new,
    2,Sun,Bo,new,2027-01-12
    3,Moon,Cy,new,2027-01-11
    4,Wind,Di,new,
    5,Snow,Ed,new,
    """
  week_text = """
    date,time,id,title,artist,category
    2027-01-11,08:00,2,Sun,Bo,new
    2027-01-12,12:00,1,Rain,Ann,new
    2027-01-13,18:00,3,Moon,Cy,new
    2027-01-15,06:00,4,Wind,Di,new
    2027-01-15,06:30,5,Snow,Ed,new
    """
  with_week(pattern_text, tracks_text, week_text, () => {
    result = run_command("{revise_week} --from '2027-01-15 00:00'")
    expect result.exit_code == 0 and changes_in(result) == ["- 2027-01-15 06:00: 4 -> 2 (premiere)"]
  })
}

// Each of six singles is out by 06:00, and any of them may have aired in each hour before that.
test "whatever aired, just the singles that haven't had a premiere get one, in turn" (seed: u32)
    with scenarios {
  var rng = random.new(seed)
  singles = List.filled_by(6, at => (rng.between(0, 6), at + 1))
  aired = List.filled_by(6, _ => rng.between(1, 6))
  rows = singles.map(((hour, id)) => "Song {id},Act {id},new,,,2027-01-11 {hour}:00")
  with_rows("mon 0-14: new", rows, () => {
    plays = List.filled_by(6, hour => "2027-01-11,{hour}:00,{aired[hour]},Rain,Ann,new\n")
    write_file("week", "date,time,id,title,artist,category\n{plays.join("")}")
    changes = changes_in(run_command("{revise_week} --from '2027-01-11 06:00'"))

    in_line = singles.sorted().filter(((hour, id)) => not aired[hour..].has(id))
    expect changes.filter(line => line.ends_with("(premiere)"))
      == List.filled_by(in_line.size, at => {
        "- 2027-01-11 {(6 + at).zero_pad(2)}:00: empty -> {in_line[at].1} (premiere)"
      })
  })
}

// Keeps a track half an hour before "Rain" by Bo and [Alexandros].
// Returns the changes that the firm rule makes.
fn changes_beside_bo(title: Str, artist: Str, rule: Str) -> List<Text> {
  var changes = List<Text>()
  rows: List<Text> = ["{title},{artist},a", "Rain,Bo,b,,[Alexandros]", "Moon,Cy,b"]
  with_rows("mon 06-07: a, b\nfirm: {rule}", rows, () => {
    write_file("week", "date,time,id\n2027-01-11,06:00,1\n2027-01-11,06:30,2")
    result = run_command(revise_week)
    expect result.exit_code == 0
    changes = changes_in(result)
  })

  changes
}

test "artist spacing counts a guest whatever follows \"feat\", and after \"versus\""
    with scenarios {
  (title, artist) = each(
    (each("Rain (feat:Bo)", "Wind (ft-Bo)", "Snow - feat：Bo", "Hail feat. [Alexandros]"), "Ann"),
    ("Mist", "Ann versus Bo"),
  )
  expect changes_beside_bo(title, artist, "artist spacing 1h")
    == [`- 2027-01-11 06:30: 2 -> 3 ("artist spacing 1h")`]
}

test "a word that only ends in \"ft\" credits nobody" with scenarios {
  expect changes_beside_bo("Fog (Soft-Bo)", "Ann", "artist spacing 1h").is_empty()
}

test "song spacing holds for an ending in angle brackets, but a lone \"<\" starts none"
    with scenarios {
  title = each("Rain〈Live〉", "Rain《Live》", "Rain <Live>", "Rain <3 You")
  expect changes_beside_bo(title, "Ann", "song spacing 1h").join("")
    == if title == "Rain <3 You" { "" } else { `- 2027-01-11 06:30: 2 -> 3 ("song spacing 1h")` }
}

test "song spacing holds for a title that starts with a guest word and has a guest" with scenarios {
  rows: List<Text> = ["Ft. Worth Blues,Ann,a", "Ft. Worth Blues feat. Cy,Bo,b", "Moon,Di,b"]
  with_rows("mon 06-07: a, b\nfirm: song spacing 1h", rows, () => {
    write_file("week", "date,time,id\n2027-01-11,06:00,1\n2027-01-11,06:30,2")
    expect changes_in(run_command(revise_week))
      == [`- 2027-01-11 06:30: 2 -> 3 ("song spacing 1h")`]
  })
}

test "slots whose tracks are all held get their own line in the note" with scenarios {
  pattern_text = "mon-tue 08-09: new\nfri 08-09: new, new\nfirm: artist spacing 1h"
  with_rows(pattern_text, ["Rain,Ann,new,,,2027-01-15"], () => {
    result = run_command(plan_week)
    expect result.exit_code == 1
    expect result.stdout == """
      Week of 2027-01-11: 4 slots, 3 empty, 0 with a relaxed rule.

      Category  Songs  Artists  Slots  Most plays  Unplayed  Relaxed  Empty
      new           1        1      4           1         0        0      3

      Too thin: new
      - Every track was held in 2 of its slots, starting at 08:00 on 2027-01-11.
      - No track kept the firm rules in 1 of its slots, starting at 08:30 on 2027-01-15.
      - "artist spacing 1h" needs at least 2 artists, and it has 1.

      Worth checking
      - Nothing is known of the week before, so pass its playlists with --after.

      """
  })
}

test "a song doesn't repeat in a slot that an unheard one could take" with scenarios {
  with_rows("mon 08-10: b, a", ["Rain,Ann,a", "Sun,Bo,a", "Moon,Cy,b", "Wind,Ann,b"], () => {
    result = run_command(plan_week)
    expect result.exit_code == 0 and column_in("week", "id") == ["4", "2", "3", "1"]
    expect summary_of(result) == [
      "Week of 2027-01-11: 4 slots, 0 empty, 0 with a relaxed rule.",
      "b 2 2 2 1 0 0 0",
      "a 2 2 2 1 0 0 0",
    ]
  })
}
