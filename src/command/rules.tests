// The pattern's rules: how they're read, and which gives way.
import server/scenarios { read_file, run_command, write_file }
import ../helpers { library_text }
import ../main { column_in, plan_week, refused, summary_of, with_files, with_rows }

// --- Firm rules ---

test "a mood with a condition in it is refused, unless a track has it" with scenarios {
  with_rows("mon 0-1: new\nfirm: no sad after loud for new", ["Rain,Ann,new,sad;loud"], () => {
    problem = `no track has the mood "loud for new", and a mood rule takes no further condition`
    expect run_command(plan_week) == refused("pattern, line 2: {problem}")

    write_file("tracks", library_text(["Rain,Ann,new,loud for new"]))
    expect run_command(plan_week).exit_code == 0
  })
}

test "a comment doesn't switch a firm rule off" with scenarios {
  pattern_text = each(
    "mon 0-1: a, b\nfirm: no loud after calm\t# it's jarring",
    "mon 0-1: a, b # night\rfirm: no loud after calm\r",
  )
  with_rows(pattern_text, ["Rain,Ann,a,calm", "Sun,Bo,b,loud"], () => {
    expect run_command(plan_week).exit_code == 1
  })
}

test "a firm rule finds a mood that was typed or pasted oddly" with scenarios {
  moods = each("sad\u{200b}", "calm；sad", "\"calm\nsad\"")
  with_rows("mon 0-1: new\nfirm: no sad on mon", ["Rain,Ann,new,{moods}"], () => {
    expect run_command(plan_week).exit_code == 1
  })
}

// Only the cycle calm, plain, loud, loud fills this week, and the first retry doesn't find it.
test "a week with an empty slot is tried again, even after a retry that didn't help"
    with scenarios {
  pattern_text = """
    daily: new, new
    firm: song spacing 2h
    firm: no loud after calm
    firm: no loud on daily 06-07
    optional: repeat shift 0m over 1 day
    """
  rows: List<Text> = [
    "Song 1,Act1,new,loud",
    "Song 2,Act2,new,calm",
    "Song 3,Act3,new",
    "Song 4,Act4,new,loud",
  ]
  with_rows(pattern_text, rows, () => {
    result = run_command(plan_week)
    expect result.exit_code == 0
    expect summary_of(result)
      == ["Week of 2027-01-11: 336 slots, 0 empty, 0 with a relaxed rule.", "new 4 4 336 84 0 0 0"]
  })
}

test "room is made for a large category whose tracks all have one guest" with scenarios {
  rows: List<Text> = ["Rain,Ann,a", "Sun,Bo,a"]
  crowd = List.filled_by(201, n => "Song {n + 3},Act{n + 3},b,,Ann")
  with_rows("daily 06-07: a, b\nfirm: artist spacing 1h", rows + crowd, () => {
    result = run_command(plan_week)
    expect result.exit_code == 0
    expect result.stdout == """
      Week of 2027-01-11: 14 slots, 0 empty, 6 with a relaxed rule.

      Category  Songs  Artists  Slots  Most plays  Unplayed  Relaxed  Empty
      a             2        2      7           7         1        6      0
      b           201      201      7           1       194        0      0

      Too thin: a
      - "repeat shift 1h over 2 days" was relaxed in 6 of its slots.

      Worth checking
      - Nothing is known of the week before, so pass its playlists with --after.

      """
  })
}

// --- Optional and default rules ---

test "relaxed rules are listed beside the slot that needed them" with scenarios {
  pattern_text = """
    mon 23-01: new
    optional: artist spacing 2h
    optional: no slow after loud
    optional: song spacing 61m
    """
  with_rows(pattern_text, ["Rain,Ann,new"], () => {
    expect run_command(plan_week).exit_code == 0
    expect read_file("week") == """
      date,day,time,id,title,artist,guests,song,category,mood,relaxed
      2027-01-11,mon,23:00,1,Rain,Ann,,,new,,
      2027-01-12,tue,00:00,1,Rain,Ann,,,new,,artist spacing 2h; song spacing 61m

      """
  })
}

test "the optional rule that's listed first is the one that's relaxed" with scenarios {
  pattern_text = """
    mon 06-07: a, b
    optional: artist spacing 1h
    optional: no calm after calm
    """
  tracks_text = """
    id,title,artist,category,mood
    1,Rain,Ann,a,calm
    2,Sun,Ann,b,
    3,Moon,Bo,b,calm
    """
  with_files(pattern_text, tracks_text, () => {
    result = run_command(plan_week)
    expect result.exit_code == 0
    expect result.stdout == """
      Week of 2027-01-11: 2 slots, 0 empty, 1 with a relaxed rule.

      Category  Songs  Artists  Slots  Most plays  Unplayed  Relaxed  Empty
      b             2        2      1           1         1        1      0
      a             1        1      1           1         0        0      0

      Too thin: b
      - "artist spacing 1h" was relaxed in 1 of its slots.

      Worth checking
      - Nothing is known of the week before, so pass its playlists with --after.

      """
  })
}

test "a default rule gives way before any of the editor's" with scenarios {
  (hours, rival, relaxed) = each(
    ("mon 0-1: new, old", "Sun,Ann,old", "artist spacing 1h"),
    ("mon 0-1: new\ntue 0-1: old", "Rain,Cy,old", "repeat shift 1h over 2 days"),
  )
  rows: List<Text> = ["Rain,Ann,new,slow", rival, "Snow,Bo,old,slow"]
  with_rows("{hours}\noptional: no slow after slow", rows, () => {
    expect run_command(plan_week).exit_code == 0
    expect column_in("week", "id") == ["1", "2"] and column_in("week", "relaxed") == ["", relaxed]
  })
}

test "the default repeat shift gives way before the default artist spacing" with scenarios {
  rows: List<Text> = ["Rain,Bo,a", "Sun,Ann,b", "Rain,Cy,c", "Snow,Ann,c"]
  with_rows("mon 0-1: a\ntue 0-1: b, c", rows, () => {
    expect run_command(plan_week).exit_code == 0
    expect column_in("week", "relaxed") == ["", "", "repeat shift 1h over 2 days"]
  })
}
