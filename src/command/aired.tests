// The rows that have aired, with --from.
import server/scenarios { read_file, run_command, write_file }
import ../helpers { songs }
import ../main {
  changes_in, column_in, plan_week, refused, revise_from_tuesday, revise_week, with_rows, with_week,
}

// --- What aired rows count for ---

test "aired rows are copied as they stand, and count for the rules" with scenarios {
  pattern_text = """
    tue 23-01: new, new, new
    firm: artist spacing 2h
    """
  tracks_text = """
    id,title,artist,category
    1,Rain,Ann,new
    2,Sun,Bo,new
    3,Moon,Cy,new
    4,Wind,Di,new
    5,Snow,Ed,new
    """
  week_text = """
    date,day,time,id,title,artist,guests,song,category,mood,relaxed
    2027-01-12,tue,23:00,9,Hail,Ann,Bo,-,new,,song spacing 7h
    2027-01-12,tue,23:20,,,,,,new,,
    2027-01-12,tue,23:40,1,Rain,Ann,,,new,,
    2027-01-13,wed,00:00,2,Sun,Bo,,,new,,
    2027-01-13,wed,00:20,3,Moon,Cy,,,new,,
    2027-01-13,wed,00:40,4,Wind,Di,,,new,,
    """
  with_week(pattern_text, tracks_text, week_text, () => {
    result = run_command("{revise_week} --from '2027-01-13 00:00'")
    expect result.exit_code == 0
    expect result.stdout == """
      Week of 2027-01-11: 3 slots, 0 empty, 0 with a relaxed rule.

      Category  Songs  Artists  Slots  Most plays  Unplayed  Relaxed  Empty
      new           5        5      3           1         2        0      0

      No category is too thin.

      Worth checking
      - Nothing is known of the week before, so pass its playlists with --after.

      Changes
      - 2027-01-13 00:00: 2 -> 5 ("artist spacing 2h")

      """
    expect column_in("new", "id") == ["9", "", "1", "5", "3", "4"]
    expect (read_file("new") else "").lines()[..4] == week_text.lines()[..4]
  })
}

test "an aired row keeps its own spelling, in a slot that the pattern has lost" with scenarios {
  with_rows("tue 0-1: new", ["Rain,Ann,new", "Sun,Bo,new"], () => {
    write_file(
      "week",
      """
        Time;ID;Title;Artist;Category;Date;Relaxed;Remark
        7:30:00;1; Rain, Again ;ANN;Gone;2027-01-11;no such rule;a request
        06:00;;;;;2027-01-11;;
        """,
    )
    expect changes_in(run_command(revise_from_tuesday)).size == 1
    expect (read_file("new") else "").lines()[1..3] == [
      "2027-01-11,,06:00,,,,,,,,",
      `2027-01-11,,7:30:00,1," Rain, Again ",ANN,,,Gone,,no such rule`,
    ]
  })
}

test "an aired play has had its turn, and takes the library's current tags" with scenarios {
  (rule, rows) = each(
    ("", ["Rain,Ann,new", "Sun,Bo,new"]),
    ("firm: artist spacing 1h", ["Rain,Ann,old,,Cy", "Sun,Bo,new", "Snow,Cy,new"]),
  )
  with_rows("tue 0-1: new\n{rule}", rows.map(row => Text(row)), () => {
    write_file("week", "date,time,id,title,artist,category\n2027-01-11,23:30,1,Rain,Ann,new")
    expect changes_in(run_command(revise_from_tuesday))
      == ["- 2027-01-12 00:00: empty -> 2 (was empty)"]
  })
}

test "what's worth checking is the same however much has aired" with scenarios {
  pattern_text = "mon 0-1: early\nsun 0-1: late\nfirm: song spacing 8d"
  with_rows(pattern_text, songs("early", 2) + songs("late", 2) + songs("spare", 1), () => {
    _ = run_command("pattern tracks --start 2027-01-04 --out last")
    after = each("", " --after last")
    whole = run_command("{plan_week}{after}").stdout
    revised = run_command("{revise_from_tuesday}{after}").stdout
    expect revised.starts_with("Week of 2027-01-11: 1 slot, 0 empty")
    expect whole.cut_text("Worth checking").1 is some(remarks)
      and revised.ends_with("Worth checking{remarks}\nNo changes.\n")
  })
}

// --- Refusals ---

test "an aired row that doesn't say what played is refused" with scenarios {
  with_rows("mon-tue 0-1: new", ["Rain,Ann,new"], () => {
    write_file("week", "date,time,id\n2027-01-12,00:00,1\n2027-01-11,00:00,1")
    expect run_command(revise_from_tuesday)
      == refused("week, line 3: the title is blank, and a row that has aired needs one")
  })
}

test "--from has to leave a slot to plan, in a week that's kept" with scenarios {
  (from, problem) = each(
    ("2027-01-10 23:59", "--from isn't in the week of 2027-01-11"),
    ("2027-01-18 00:00", "--from isn't in the week of 2027-01-11"),
    ("2027-01-12 00:31", "--from is after the week's last slot"),
    ("2027-01-12", `--from: expected a time such as "2027-01-13 14:00"`),
  )
  with_rows("tue 0-1: new, new", ["Rain,Ann,new"], () => {
    write_file("week", "date,time,id")
    expect run_command("{revise_week} --from '{from}'") == refused(problem)
    unkept = run_command("pattern tracks --start 2027-01-11 --out new --from '2027-01-12 00:30'")
    expect unkept.exit_code == 2 and unkept.stderr.contains("--from needs --keep")
    expect read_file("new") is none

    expect run_command("{revise_week} --from '2027-01-12 00:30'").exit_code == 0
    expect column_in("new", "time") == ["00:30"]
  })
}
