// Putting a track in a slot, with --pin.
import server/scenarios { read_file, run_command, write_file }
import ../helpers { library_text }
import ../main {
  changes_in, column_in, plan_after_last, plan_week, refused, revise_from_tuesday, revise_week,
  with_files, with_rows, with_week,
}

// --- Placing a pin ---

test "a pin takes its slot, and an earlier kept track gives way to it" with scenarios {
  pattern_text = """
    mon 00-01: a, b, c, d
    firm: artist spacing 1h
    """
  tracks_text = """
    id,title,artist,category
    1,Rain,Ann,a
    2,Sun,Bo,a
    3,Moon,Cy,b
    4,Wind,Di,c
    5,Snow,Ed feat. Ann,c
    6,Hail,Fay,d
    """
  week_text = """
    date,time,id
    2027-01-11,00:00,1
    2027-01-11,00:15,3
    2027-01-11,00:30,4
    2027-01-11,00:45,6
    """
  with_week(pattern_text, tracks_text, week_text, () => {
    result = run_command("{revise_week} --pin '2027-01-11 00:30=5'")
    expect result.exit_code == 0
    expect result.stdout == """
      Week of 2027-01-11: 4 slots, 0 empty, 0 with a relaxed rule.

      Category  Songs  Artists  Slots  Most plays  Unplayed  Relaxed  Empty
      a             2        2      1           1         1        0      0
      b             1        1      1           1         0        0      0
      c             2        2      1           1         1        0      0
      d             1        1      1           1         0        0      0

      No category is too thin.

      Worth checking
      - Nothing is known of the week before, so pass its playlists with --after.

      Changes
      - 2027-01-11 00:00: 1 -> 2 ("artist spacing 1h")
      - 2027-01-11 00:30: 4 -> 5 (pinned)

      """
    expect column_in("new", "id") == ["2", "3", "5", "6"]
  })
}

test "a pin needs no kept week, takes the minute's first slot, and may be given twice"
    with scenarios {
  tracks_text = "id,title,artist,category\nx=1,Rain,Ann,new\n2,Sun,Bo,new"
  with_files("mon 0-1: {List.filled(120, "new").join(", ")}", tracks_text, () => {
    pins = "--pin '2027-01-11 00:00=x=1' --pin '2027-01-11 0:01 = x=1' --pin '2027-01-11 00:01=x=1'"
    result = run_command("{plan_week} {pins}")
    expect result.exit_code == 0 and not result.stdout.lower_ascii().contains("changes")
    expect column_in("week", "id")[..3] == ["x=1", "2", "x=1"]
  })
}

test "a pin's reason is always that it was pinned, if it changes anything" with scenarios {
  kept_id = each("", "1", "2", "3", "9")
  with_rows("mon 0-1: new", ["Rain,Ann,new", "Sun,Bo,new", "Snow,Cy,old"], () => {
    write_file("week", "date,time,id\n2027-01-11,00:00,{kept_id}")
    changes = changes_in(run_command("{revise_week} --pin '2027-01-11 00:00=1'"))
    old_id = if kept_id == "" { "empty" } else { kept_id }
    expect changes.join("")
      == if kept_id == "1" { "" } else { "- 2027-01-11 00:00: {old_id} -> 1 (pinned)" }
  })
}

// --- Refusals ---

test "a pin that can't be kept is refused, and nothing is written" with scenarios {
  no_slot = "no slot that's still to be planned starts then"
  (pin, problem) = each(
    ("2027-01-12 00:00", `expected a time and an id, such as "2027-01-15 08:00=107"`),
    ("tuesday=1", `expected a time and an id, such as "2027-01-15 08:00=107"`),
    ("2027-01-11 23:00=1", no_slot),
    ("2027-01-12 00:01=1", no_slot),
    ("2027-01-19 00:00=1", no_slot),
    ("2027-01-12 00:00=9", "no track has that id"),
    ("2027-01-12 00:15=1", `the track isn't in the slot's category, "gone"`),
    ("2027-01-12 00:30=1", `--pin "2027-01-12 00:30=2" is for the same slot`),
    ("2027-01-12 00:00=3", `it breaks "artist spacing 1h"`),
    ("2027-01-12 00:45=2", `it breaks "artist spacing 1h"`),
    ("2027-01-12 00:45=4", `it breaks "no sad on tue"`),
  )
  pattern_text = "mon 23-01: new, gone, new, new\nfirm: artist spacing 1h\nfirm: no sad on tue"
  with_rows(pattern_text, ["Rain,Ann,new", "Sun,Bo,new", "Snow,Cy,new", "Hail,Di,new,sad"], () => {
    write_file("week", "date,time,id,title,artist,category\n2027-01-11,23:30,3,Snow,Cy,new")
    expect run_command("{revise_from_tuesday} --pin '2027-01-12 00:30=2' --pin '{pin}'")
      == refused("--pin \"{pin}\": {problem}")
    expect read_file("new") is none
  })
}

test "a pin that breaks a firm rule with an earlier week is refused" with scenarios {
  rows: List<Text> = ["Rain (Live),Ann,new", "Sun,Bo,new", "Moon,Cy,new"]
  with_rows("mon 00-01: new, new\nfirm: song spacing 3h", rows, () => {
    write_file(
      "last",
      """
        date,day,time,id,title,artist,guests,song,category,mood,relaxed
        2027-01-10,sun,23:30,9,Rain,Di,,,new,,
        """,
    )
    expect run_command("{plan_after_last} --pin '2027-01-11 00:00=1'")
      == refused(`--pin "2027-01-11 00:00=1": it breaks "song spacing 3h"`)
    expect read_file("week") is none
  })
}

test "pins that clash across a slot are refused only if it can't be filled" with scenarios {
  rows: List<Text> = ["Rain,Ann,a,calm", "Sun,Bo,c,loud"]
  command = "{plan_week} --pin '2027-01-11 00:40=2' --pin '2027-01-11 00:00=1'"
  with_rows("mon 0-1: a, b, c\nfirm: no loud after calm", rows, () => {
    problem = `it breaks "no loud after calm", since no track was found for the slots before it`
    expect run_command(command) == refused("--pin \"2027-01-11 00:40=2\": {problem}")

    write_file("tracks", library_text(rows + ["Snow,Cy,b"]))
    expect run_command(command).exit_code == 0 and column_in("week", "id") == ["1", "3", "2"]
  })
}

test "pins are refused if the slot between has only tracks that would clash too" with scenarios {
  rows: List<Text> = ["Rain,Ann,a,calm", "Sun,Bo,b,loud", "Moon,Cy,c,loud"]
  with_rows("mon 00-01: a, b, c\nfirm: no loud after calm", rows, () => {
    problem = `it breaks "no loud after calm", since no track was found for the slots before it`
    expect run_command("{plan_week} --pin '2027-01-11 00:00=1' --pin '2027-01-11 00:40=3'")
      == refused("--pin \"2027-01-11 00:40=3\": {problem}")
  })
}
