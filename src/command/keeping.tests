// Revising a week, with --keep.
import server/scenarios { read_file, run_command, write_file }
import ../main { changes_in, column_in, plan_week, refused, revise_week, with_rows, with_week }

// --- Which kept tracks stay ---

test "pulling a track changes only its slot, and revising again changes nothing" with scenarios {
  pattern_text = """
    mon 00-01: new, new, new, new
    firm: artist spacing 1h
    """
  tracks_text = """
    id,title,artist,category
    1,Rain,Ann,new
    3,Moon,Cy,new
    4,Wind,Di,new
    5,Snow,Ed,new
    6,Hail (feat. Di),Fay,new
    """
  week_text = """
    date,day,time,id,title,artist,guests,song,category,mood,relaxed
    2027-01-11,mon,00:00,1,Rain,Ann,,,new,,
    2027-01-11,mon,00:15,2,Sun,Bo,,,new,,
    2027-01-11,mon,00:30,3,Moon,Cy,,,new,,
    2027-01-11,mon,00:45,4,Wind,Di,,,new,,
    """
  with_week(pattern_text, tracks_text, week_text, () => {
    result = run_command(revise_week)
    expect result.exit_code == 0
    expect result.stdout == """
      Week of 2027-01-11: 4 slots, 0 empty, 0 with a relaxed rule.

      Category  Songs  Artists  Slots  Most plays  Unplayed  Relaxed  Empty
      new           5        5      4           1         1        0      0

      No category is too thin.

      Worth checking
      - Nothing is known of the week before, so pass its playlists with --after.

      Changes
      - 2027-01-11 00:15: 2 -> 5 (not in the library)

      """
    expect column_in("new", "id") == ["1", "5", "3", "4"]

    again = run_command("pattern tracks --start 2027-01-11 --keep new --out again")
    expect again.exit_code == 0 and read_file("again") == read_file("new")
    expect again.stdout == "{result.stdout.cut_text("Changes").0}No changes.\n"
  })
}

test "a kept track goes for a firm rule, and not for an optional one" with scenarios {
  pattern_text = """
    mon 00-01: a, b, c, d
    firm: artist spacing 30m
    optional: song spacing 1h
    """
  tracks_text = """
    id,title,artist,category
    1,Rain,Ann,a
    2,Sun,Bo feat. Ann,b
    3,Moon,Bo,c
    4,Rain (Live),Cy,d
    5,Snow,Ed,d
    6,Hail,Fay,a
    7,Mist,Gus,c
    """
  week_text = """
    date,time,id
    2027-01-11,00:00,1
    2027-01-11,00:15,2
    2027-01-11,00:30,3
    2027-01-11,00:45,4
    """
  with_week(pattern_text, tracks_text, week_text, () => {
    result = run_command(revise_week)
    expect result.exit_code == 1
    expect result.stdout == """
      Week of 2027-01-11: 4 slots, 1 empty, 1 with a relaxed rule.

      Category  Songs  Artists  Slots  Most plays  Unplayed  Relaxed  Empty
      b             1        1      1           0         1        0      1
      d             2        2      1           1         1        1      0
      a             2        2      1           1         1        0      0
      c             2        2      1           1         1        0      0

      Too thin: b
      - No track kept the firm rules in 1 of its slots, starting at 00:15 on 2027-01-11.

      Too thin: d
      - "song spacing 1h" was relaxed in 1 of its slots.

      Worth checking
      - Nothing is known of the week before, so pass its playlists with --after.

      Changes
      - 2027-01-11 00:15: 2 -> empty ("artist spacing 30m")

      """
    expect column_in("new", "id") == ["1", "", "3", "4"]
    expect column_in("new", "relaxed") == ["", "", "", "song spacing 1h"]
  })
}

test "kept tracks are neighbors only if the slots between end up empty" with scenarios {
  pattern_text = """
    mon 00-01: a, b, c, d, e, f
    firm: no loud after calm
    """
  tracks_text = """
    id,title,artist,category,mood
    1,Rain,Ann,a,calm
    2,Sun,Bo,b,calm
    3,Moon,Cy,b,
    4,Wind,Di,c,loud
    5,Snow,Ed,d,calm
    6,Hail,Fay,f,loud
    7,Mist,Gus,f,
    8,Frost,Hal,c,
    """
  week_text = """
    date,time,id
    2027-01-11,00:00,1
    2027-01-11,00:10,
    2027-01-11,00:20,4
    2027-01-11,00:30,5
    2027-01-11,00:40,
    2027-01-11,00:50,6
    """
  with_week(pattern_text, tracks_text, week_text, () => {
    result = run_command(revise_week)
    expect result.exit_code == 1
    expect result.stdout == """
      Week of 2027-01-11: 6 slots, 1 empty, 0 with a relaxed rule.

      Category  Songs  Artists  Slots  Most plays  Unplayed  Relaxed  Empty
      e             0        0      1           0         0        0      1
      a             1        1      1           1         0        0      0
      b             2        2      1           1         1        0      0
      c             2        2      1           1         1        0      0
      d             1        1      1           1         0        0      0
      f             2        2      1           1         1        0      0

      Too thin: e
      - It has no tracks, so its slots are all empty.

      Worth checking
      - Nothing is known of the week before, so pass its playlists with --after.

      Changes
      - 2027-01-11 00:10: empty -> 3 (was empty)
      - 2027-01-11 00:50: 6 -> 7 ("no loud after calm")

      """
    expect column_in("new", "id") == ["1", "3", "4", "5", "", "7"]
  })
}

// --- Matching rows to slots ---

test "changes are listed in order of time, for rows and slots alike" with scenarios {
  pattern_text = """
    mon 00-01: a, b
    """
  tracks_text = """
    id,title,artist,category
    1,Rain,Ann,a
    2,Sun,Bo,b
    """
  week_text = """
    date,time,id
    2027-01-11,00:20,9
    2027-01-11,00:00,2
    """
  with_week(pattern_text, tracks_text, week_text, () => {
    result = run_command(revise_week)
    expect result.exit_code == 0
    expect result.stdout == """
      Week of 2027-01-11: 2 slots, 0 empty, 0 with a relaxed rule.

      Category  Songs  Artists  Slots  Most plays  Unplayed  Relaxed  Empty
      a             1        1      1           1         0        0      0
      b             1        1      1           1         0        0      0

      No category is too thin.

      Worth checking
      - Nothing is known of the week before, so pass its playlists with --after.

      Changes
      - 2027-01-11 00:00: 2 -> 1 (wrong category)
      - 2027-01-11 00:20: 9 -> empty (no such slot)
      - 2027-01-11 00:30: empty -> 2 (was empty)

      """
    expect column_in("new", "id") == ["1", "2"]
  })
}

test "rows that share a minute match its slots in order" with scenarios {
  hour = List.filled(60, "a, b").join(", ")
  with_rows("mon 0-1: {hour}", ["Rain,Ann,a", "Sun,Bo,b", "Snow,Cy,b"], () => {
    rows = List.filled_by(60, at => "2027-01-11,0:{59 - at},1\n2027-01-11,0:{59 - at},3\n")
    write_file("week", "date,time,id\n{rows.join("")}2027-01-11,00:07,2\n2027-01-11,00:07,\n")
    expect changes_in(run_command(revise_week)) == ["- 2027-01-11 00:07: 2 -> empty (no such slot)"]
    expect column_in("new", "id") == List.filled(60, "1 3").join(" ").words().map(id => Text(id))
  })
}

test "the id alone chooses a kept track, and its other cells are written afresh" with scenarios {
  with_rows("mon 0-1: a, a", ["Rain,Ann,a", "Sun,Bo,a"], () => {
    write_file(
      "week",
      "date,time,id,title,relaxed\n2027-01-11,00:00,2,Rain,stale\n2027-01-11,00:30,,Sun,\n",
    )
    expect changes_in(run_command(revise_week)) == ["- 2027-01-11 00:30: empty -> 1 (was empty)"]
    expect column_in("new", "title") == ["Sun", "Rain"] and column_in("new", "relaxed") == ["", ""]
  })
}

// --- Refusals ---

test "a kept file that can't be placed in the week is refused" with scenarios {
  (text, problem) = each(
    ("date,time,id\n2027-01-10,23:59,1", "line 2: this row isn't in the week of 2027-01-11"),
    ("date,time,id\n2027-01-18,00:00,", "line 2: this row isn't in the week of 2027-01-11"),
    ("date,time,id\n,00:00,1", "line 2: expected a date such as 2027-01-11"),
    ("date,time,id\n2027-01-11,24:00,1", "line 2: expected a time such as 06:30"),
    ("date,time,title\n2027-01-11,00:00,Rain", `line 1: there's no column named "id"`),
  )
  with_rows("mon 0-1: new", ["Rain,Ann,new"], () => {
    write_file("week", text)
    expect run_command(revise_week) == refused("week, {problem}") and read_file("new") is none
  })
}

test "the kept file is never overwritten" with scenarios {
  with_rows("mon 0-1: new", ["Rain,Ann,new"], () => {
    write_file("week", "date,time,id")
    expect run_command("{plan_week} --keep ./week") == refused("--out would overwrite ./week")
    expect read_file("week") == "date,time,id"
  })
}
