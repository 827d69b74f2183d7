// Carrying on from earlier weeks, with --after.
import server/scenarios { run_command, write_file }
import ../helpers { songs }
import ../main {
  column_in, plan_after_last, plan_next_week, plan_week, refused, revise_week, with_files,
  with_rows, with_week,
}

// --- Spacing from one week into the next ---

test "artist spacing holds from one week into the next" with scenarios {
  last_night = each(
    "9,Gone From The Library,Cy,Ann,new",
    "1,Another Song Had This Id,Ann,,new",
    "3,Since Given A Guest,Di,,old",
    "1,Rain (Live),Ann,,old",
    "1,Rain,Bo,Ann,old",
    "2,Sun,Misspelled,,new",
  )
  rows: List<Text> = ["Rain,Bo,old", "Sun,Ann,new", "Since Given A Guest,Di,old,,Ann"]
  with_rows("mon 00-02: new\nfirm: artist spacing 1h", rows, () => {
    write_file(
      "week",
      """
        date,time,id,title,artist,guests,category
        2027-01-17,23:30,{last_night}
        2027-01-17,23:45,,,,,new
        2027-01-17,23:00,1,Rain,Bo,,old
        """,
    )
    expect run_command(plan_next_week).exit_code == 1
    expect column_in("next", "title") == ["", "Sun"]
  })
}

test "song spacing holds when a song's id goes to an unrelated one of its name" with scenarios {
  tracks_text = "id,title,artist,category,song\n1,Rain,Cy,old,Rain by Cy\n2,Rain,Ann,new,"
  with_files("mon 00-01: new\nfirm: song spacing 1h", tracks_text, () => {
    write_file("week", "date,time,id,title,artist,category\n2027-01-17,23:30,1,Rain,Ann,new")
    expect run_command(plan_next_week).exit_code == 1
  })
}

test "a repeat shift holds against another recording in the week before" with scenarios {
  pattern_text = """
    mon 06-07: new
    firm: repeat shift 1h over 8 days
    """
  tracks_text = """
    id,title,artist,category
    2,Rain (Live),Bo,new
    """
  with_files(pattern_text, tracks_text, () => {
    write_file("last", "date,time,id,title,artist,category\n2027-01-04,06:30,1,Rain,Ann,new")
    result = run_command(plan_after_last)
    expect result.exit_code == 1
    expect result.stdout == """
      Week of 2027-01-11: 1 slot, 1 empty, 0 with a relaxed rule.

      Category  Songs  Artists  Slots  Most plays  Unplayed  Relaxed  Empty
      new           1        1      1           0         1        0      1

      Too thin: new
      - No track kept the firm rules in 1 of its slots, starting at 06:00 on 2027-01-11.

      Worth checking
      - The playlists given with --after end on 2027-01-04.
      - "repeat shift 1h over 8 days" looks back further than the 1 week given with --after.

      """
  })
}

test "a kept track goes for a guest that an earlier play has since been given" with scenarios {
  pattern_text = """
    mon 00-01: new
    firm: artist spacing 1h
    optional: no slwo after calm
    """
  tracks_text = """
    ID;Title;Artist;Guests;Category;Mood;Year
    1;Rain;Ann;Bo;old;calm;1999
    2;Sun;Bo;-;new;;2026
    3;Moon;Cy;n/a;new;;2026
    """
  week_text = """
    date,time,id
    2027-01-11,00:00,2
    """
  with_week(pattern_text, tracks_text, week_text, () => {
    write_file("last", "date,time,id,title,artist,category\n2027-01-10,23:30,1,Rain,Ann,old")
    result = run_command("{revise_week} --after last")
    expect result.exit_code == 0
    expect result.stdout == """
      Week of 2027-01-11: 1 slot, 0 empty, 0 with a relaxed rule.

      Category  Songs  Artists  Slots  Most plays  Unplayed  Relaxed  Empty
      new           2        2      1           1         1        0      0

      No category is too thin.

      Worth checking
      - No track has the mood "slwo", which "no slwo after calm" names.
      - No hour plays the category "old".
      - The tracks' column "year" isn't used.

      Changes
      - 2027-01-11 00:00: 2 -> 3 ("artist spacing 1h")

      """
  })
}

// --- Several weeks ---

test "several earlier weeks may be given, in any order" with scenarios {
  with_rows("mon 06-07: new", songs("new", 3), () => {
    expect run_command(plan_week).exit_code == 0 and run_command(plan_next_week).exit_code == 0
    third = "pattern tracks --start 2027-01-25 --after next --after week --out third"
    expect run_command(third).exit_code == 0
    expect Set.of(column_in("week", "id") + column_in("next", "id") + column_in("third", "id")).size
      == 3
  })
}

test "a week that's given twice was only heard once" with scenarios {
  with_rows("mon 0-1: new\nfirm: at most 2 calm in a row", ["Rain,Ann,new,calm"], () => {
    expect run_command(plan_week).exit_code == 0
    expect run_command("{plan_next_week} --after week").exit_code == 0
  })
}

test "the note says when a rule needs more earlier weeks than were given" with scenarios {
  with_rows("sun 06-07: new\nfirm: song spacing 20d", songs("new", 2), () => {
    expect run_command(plan_week).exit_code == 0 and run_command(plan_next_week).exit_code == 0
    third = run_command("pattern tracks --start 2027-01-25 --after next --out third")
    expect column_in("third", "id") == column_in("week", "id")
    expect third.stdout.ends_with(
      "- \"song spacing 20d\" looks back further than the 1 week given with --after.\n"
    )
  })
}

// --- Refusals ---

test "a row of an earlier week that can't be placed is refused, and not skipped" with scenarios {
  (row, problem) = each(
    ("2027-01-18,00:00,1,Rain,Ann", "this play isn't before the week of 2027-01-18"),
    ("17/01/2027,23:00,1,Rain,Ann", "expected a date such as 2027-01-11"),
    ("2027-01-17,11 pm,1,Rain,Ann", "expected a time such as 06:30"),
    ("2027-01-17,23:00,,Rain,Ann", "the id is blank"),
  )
  with_rows("mon 0-1: new", ["Rain,Ann,new"], () => {
    write_file("week", "date,time,id,title,artist,category\n{row},new\n")
    expect run_command(plan_next_week) == refused("week, line 2: {problem}")
  })
}

test "an earlier week can't overlap the new one, or be overwritten" with scenarios {
  with_rows("sun 06-07: new", ["Rain,Ann,new"], () => {
    expect run_command(plan_week).exit_code == 0
    expect run_command("pattern tracks --start 2027-01-17 --after week --out next")
      == refused("week, line 2: this play isn't before the week of 2027-01-17")
    expect run_command("pattern tracks --start 2027-01-18 --after week --out week")
      == refused("--out would overwrite week")
  })
}
