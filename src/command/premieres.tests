// The premiere column.
import random
import server/scenarios { read_file, run_command, write_file }
import ../helpers { songs }
import ../main {
  changes_in, column_in, plan_week, refused, revise_from_tuesday, revise_week, with_files,
  with_rows, with_week,
}

// --- Holding a track until its time ---

test "a premiere that isn't a time is refused, and nothing is written" with scenarios {
  with_rows("fri 08-09: new, new", ["Rain,Ann,new", "Hail,Ed,new,,,2027-02-30"], () => {
    problem = `expected a premiere such as "2027-01-15 08:00" or "2027-01-15"`
    expect run_command(plan_week) == refused("tracks, line 3: {problem}")
    expect read_file("week") is none
  })
}

test "a single is held until Friday, and revising that week changes nothing" with scenarios {
  pattern_text = """
    mon 06-07: new
    tue 12-13: new
    wed 18-19: new
    fri 08-09: new
    """
  tracks_text = """
    id,title,artist,category,premiere
    1,Rain,Ann,new,
    2,Sun,Bo,new,2027-01-15 08:00
    3,Rain (Remix),Cy,new,2027-01-18
    """
  with_files(pattern_text, tracks_text, () => {
    result = run_command(plan_week)
    expect result.exit_code == 0
    expect result.stdout == """
      Week of 2027-01-11: 4 slots, 0 empty, 0 with a relaxed rule.

      Category  Songs  Artists  Slots  Most plays  Unplayed  Relaxed  Empty
      new           2        3      4           3         0        0      0

      No category is too thin.

      Worth checking
      - Nothing is known of the week before, so pass its playlists with --after.

      """
    expect column_in("week", "id") == ["1", "1", "1", "2"]

    again = run_command(revise_week)
    expect again.exit_code == 0 and read_file("new") == read_file("week")
    expect again.stdout == "{result.stdout}\nNo changes.\n"
  })
}

test "slots whose tracks are all held get their own line in the note" with scenarios {
  pattern_text = "mon-tue 08-09: new\nfri 08-09: new, new\nfirm: artist spacing 1h"
  with_rows(pattern_text, ["Rain,Ann,new,,,2027-01-15"], () => {
    result = run_command(plan_week)
    expect result.exit_code == 1
    expect result.stdout == """
      Week of 2027-01-11: 4 slots, 3 empty, 0 with a relaxed rule.

      Category  Songs  Artists  Slots  Most plays  Unplayed  Relaxed  Empty
      new           1        1      4           1         0        0      3

      Too thin: new
      - Every track was held in 2 of its slots, starting at 08:00 on 2027-01-11.
      - No track kept the firm rules in 1 of its slots, starting at 08:30 on 2027-01-15.
      - "artist spacing 1h" needs at least 2 artists, and it has 1.

      Worth checking
      - Nothing is known of the week before, so pass its playlists with --after.

      """
  })
}

test "a track can be pinned from its premiere on, and not before" with scenarios {
  with_rows("fri 08-09: new, new", ["Rain,Ann,new", "Hail,Ed,new,,,2027-01-15 08:30"], () => {
    expect run_command("{plan_week} --pin '2027-01-15 08:00=2'")
      == refused(`--pin "2027-01-15 08:00=2": that's before the track's premiere`)
    expect read_file("week") is none
    expect run_command("{plan_week} --pin '2027-01-15 08:30=2'").exit_code == 0
    expect column_in("week", "id") == ["1", "2"]
  })
}

test "a kept track that's too early goes, even if its slot stays empty" with scenarios {
  rows: List<Text> = ["Rain,Ann,new,sad,,2027-01-18"]
  with_rows("fri 08-09: new, old\nfirm: no sad on fri", rows, () => {
    write_file("week", "date,time,id\n2027-01-15,08:00,1\n2027-01-15,08:30,1")
    result = run_command(revise_week)
    expect result.exit_code == 1
      and changes_in(result) == [
        "- 2027-01-15 08:00: 1 -> empty (before its premiere)",
        "- 2027-01-15 08:30: 1 -> empty (wrong category)",
      ]
  })
}

test "a row that aired before its track's premiere stands" with scenarios {
  with_rows("mon-tue 0-1: new", ["Rain,Ann,new,,,2027-01-18", "Sun,Bo,new"], () => {
    write_file("week", "date,time,id,title,artist,category\n2027-01-11,00:00,1,Rain,Ann,new")
    expect run_command(revise_from_tuesday).exit_code == 0 and column_in("new", "id") == ["1", "2"]
  })
}

// --- The slot that a premiere gets ---

test "a premiere is the reason for any change in its slot" with scenarios {
  pattern_text = "fri 08-09: new, old, old, new"
  tracks_text = """
    id,title,artist,category,premiere
    1,Rain,Ann,new,
    3,Moon,Cy,old,
    4,Wind,Di,old,
    9,Hail,Ed,new,2027-01-15 08:01
    """
  week_text = """
    date,time,id
    2027-01-15,08:00,9
    2027-01-15,08:15,3
    2027-01-15,08:30,4
    2027-01-15,08:45,2
    """
  with_week(pattern_text, tracks_text, week_text, () => {
    result = run_command(revise_week)
    expect result.exit_code == 0
    expect result.stdout == """
      Week of 2027-01-11: 4 slots, 0 empty, 0 with a relaxed rule.

      Category  Songs  Artists  Slots  Most plays  Unplayed  Relaxed  Empty
      new           2        2      2           1         0        0      0
      old           2        2      2           1         0        0      0

      No category is too thin.

      Worth checking
      - Nothing is known of the week before, so pass its playlists with --after.

      Changes
      - 2027-01-15 08:00: 9 -> 1 (before its premiere)
      - 2027-01-15 08:45: 2 -> 9 (premiere)

      """
    expect column_in("new", "id") == ["1", "3", "4", "9"]
  })
}

test "premieres take slots in turn, and pass over a pin" with scenarios {
  pattern_text = "fri 06-07: new, new, new, new, new"
  tracks_text = """
    id,title,artist,category,premiere
    7,Rain,Ann,new,2027-01-15 06:00
    3,Moon,Cy,new,2027-01-15 06:00
    8,Sun,Bo,new,2027-01-15
    4,Wind,Di,new,-
    5,Snow,Ed,new,N/A
    """
  week_text = """
    date,time,id
    2027-01-15,06:48,5
    """
  with_week(pattern_text, tracks_text, week_text, () => {
    result = run_command("{revise_week} --pin '2027-01-15 06:12=4'")
    expect result.exit_code == 0
    expect result.stdout == """
      Week of 2027-01-11: 5 slots, 0 empty, 0 with a relaxed rule.

      Category  Songs  Artists  Slots  Most plays  Unplayed  Relaxed  Empty
      new           5        5      5           1         0        0      0

      No category is too thin.

      Worth checking
      - Nothing is known of the week before, so pass its playlists with --after.

      Changes
      - 2027-01-15 06:00: empty -> 8 (premiere)
      - 2027-01-15 06:12: empty -> 4 (pinned)
      - 2027-01-15 06:24: empty -> 7 (premiere)
      - 2027-01-15 06:36: empty -> 3 (premiere)

      """
    expect column_in("new", "id") == ["8", "4", "7", "3", "5"]
  })
}

test "a premiere relaxes an optional rule, and that's listed" with scenarios {
  pattern_text = """
    fri 08-10: new
    optional: no calm on fri 08-09
    """
  tracks_text = """
    id,title,artist,category,mood,premiere
    1,Rain,Ann,new,bright,
    2,Sun,Bo,new,bright,
    9,Hail,Ed,new,calm,2027-01-15
    """
  week_text = """
    date,time,id
    2027-01-15,08:00,1
    2027-01-15,09:00,2
    """
  with_week(pattern_text, tracks_text, week_text, () => {
    result = run_command(revise_week)
    expect result.exit_code == 0
    expect result.stdout == """
      Week of 2027-01-11: 2 slots, 0 empty, 1 with a relaxed rule.

      Category  Songs  Artists  Slots  Most plays  Unplayed  Relaxed  Empty
      new           3        3      2           1         1        1      0

      Too thin: new
      - "no calm on fri 08-09" was relaxed in 1 of its slots.

      Worth checking
      - Nothing is known of the week before, so pass its playlists with --after.

      Changes
      - 2027-01-15 08:00: 1 -> 9 (premiere)

      """
    expect column_in("new", "id") == ["9", "2"]
    expect column_in("new", "relaxed") == ["no calm on fri 08-09", ""]
  })
}

test "a premiere waits for a firm rule with the week before" with scenarios {
  rows: List<Text> = ["Rain,Ann,new,,,2027-01-11", "Sun,Bo,new"]
  with_rows("mon 0-2: new\nfirm: artist spacing 1h", rows, () => {
    write_file("last", "date,time,id,title,artist,category\n2027-01-10,23:30,9,Hail,Ann,new")
    write_file("week", "date,time,id\n2027-01-11,00:00,2\n2027-01-11,01:00,2")
    expect changes_in(run_command("{revise_week} --after last"))
      == ["- 2027-01-11 01:00: 2 -> 1 (premiere)"]
  })
}

test "a premiere waits if a kept track has the one artist that could part it from a pin"
    with scenarios {
  pattern_text = """
    mon 00-01: a, b, c, d
    mon 02-03: c
    firm: no loud after calm
    firm: artist spacing 1h
    """
  tracks_text = """
    id,title,artist,category,mood,premiere
    1,Rain,Ann,a,calm,
    2,Sun,Bo,b,,
    3,Moon,Cy,c,,
    4,Wind,Di,c,loud,2027-01-11
    5,Snow,Bo,d,,
    """
  week_text = """
    date,time,id
    2027-01-11,00:00,1
    2027-01-11,00:15,
    2027-01-11,00:30,3
    2027-01-11,00:45,5
    2027-01-11,02:00,3
    """
  with_week(pattern_text, tracks_text, week_text, () => {
    result = run_command("{revise_week} --pin '2027-01-11 00:00=1'")
    expect result.exit_code == 1
    expect result.stdout == """
      Week of 2027-01-11: 5 slots, 1 empty, 0 with a relaxed rule.

      Category  Songs  Artists  Slots  Most plays  Unplayed  Relaxed  Empty
      b             1        1      1           0         1        0      1
      a             1        1      1           1         0        0      0
      c             2        2      2           1         0        0      0
      d             1        1      1           1         0        0      0

      Too thin: b
      - No track kept the firm rules in 1 of its slots, starting at 00:15 on 2027-01-11.

      Worth checking
      - Nothing is known of the week before, so pass its playlists with --after.

      Changes
      - 2027-01-11 02:00: 3 -> 4 (premiere)

      """
  })
}

// --- Which premieres have aired ---

test "a premiere before the week gets no slot, but one that was missed before --from does"
    with scenarios {
  pattern_text = "fri 08-09: new, new, old"
  tracks_text = """
    id,title,artist,category,premiere
    1,Rain,Ann,new,
    2,Sun,Bo,new,
    3,Moon,Cy,old,
    8,Snow,Di,old,2027-01-10 23:00
    9,Hail,Ed,new,2027-01-15
    """
  week_text = """
    date,time,id,title,artist,category
    2027-01-15,08:00,1,Rain,Ann,new
    2027-01-15,08:20,2,Sun,Bo,new
    2027-01-15,08:40,3,Moon,Cy,old
    """
  with_week(pattern_text, tracks_text, week_text, () => {
    result = run_command("{revise_week} --from '2027-01-15 08:10'")
    expect result.exit_code == 0
    expect result.stdout == """
      Week of 2027-01-11: 2 slots, 0 empty, 0 with a relaxed rule.

      Category  Songs  Artists  Slots  Most plays  Unplayed  Relaxed  Empty
      new           3        3      1           1         2        0      0
      old           2        2      1           1         1        0      0

      No category is too thin.

      Worth checking
      - Nothing is known of the week before, so pass its playlists with --after.

      Changes
      - 2027-01-15 08:20: 2 -> 9 (premiere)

      """
    expect column_in("new", "id") == ["1", "9", "3"]
  })
}

test "a premiere that's still in line at --from gets its slot" with scenarios {
  rows: List<Text> = ["Rain,Ann,new", "Sun,Bo,new,,,2027-01-11", "Snow,Cy,new,,,2027-01-11"]
  with_rows("mon-wed 0-1: new", rows, () => {
    plays = List.filled_by(3, day => "2027-01-{11 + day},00:00,1,Rain,Ann,new\n")
    write_file("week", "date,time,id,title,artist,category\n{plays.join("")}")
    expect changes_in(run_command(revise_from_tuesday))
      == ["- 2027-01-12 00:00: 1 -> 2 (premiere)", "- 2027-01-13 00:00: 1 -> 3 (premiere)"]
  })
}

test "an album's premieres stay where they waited to, however many have aired" with scenarios {
  album = List.filled_by(3, n => "Track {n},Ann,new,,,2027-01-15")
  with_rows("fri 06-09: new, new, new\nfirm: artist spacing 1h", album + songs("new", 4), () => {
    expect run_command(plan_week).exit_code == 0
    ids = column_in("week", "id")
    expect [ids[0], ids[3], ids[6]] == ["1", "2", "3"]
    for time in column_in("week", "time") {
      expect run_command("{revise_week} --from '2027-01-15 {time}'").stdout
        .ends_with("No changes.\n")
    }
  })
}

test "a premiere that passed over a pin keeps its slot once the pin has aired" with scenarios {
  rows: List<Text> = [
    "Rain,Ann,new",
    "Sun,Bo,new,,,2027-01-15 08:00",
    "Moon,Cy,new,,,2027-01-15 08:00",
    "Wind,Di,new",
  ]
  with_rows("fri 08-09: new, new, new", rows, () => {
    expect run_command("{plan_week} --pin '2027-01-15 08:00=1'").exit_code == 0
    expect column_in("week", "id") == ["1", "2", "3"]

    result = run_command("{revise_week} --from '2027-01-15 08:10'")
    expect result.exit_code == 0 and result.stdout.ends_with("\n\nNo changes.\n")
    expect read_file("new") == read_file("week")
  })
}

test "a track that aired out of turn has had its premiere, and the other hasn't" with scenarios {
  tracks_text = """
    id,title,artist,category,premiere
    1,Rain,Ann,new,
    5,Snow,Ed,new,2027-01-15 08:00
    2,Sun,Bo,new,2027-01-15 08:00
    4,Wind,Di,new,
    """
  week_text = """
    date,time,id,title,artist,category
    2027-01-15,08:00,2,Sun,Bo,new
    2027-01-15,08:20,1,Rain,Ann,new
    2027-01-15,08:40,4,Wind,Di,new
    """
  with_week("fri 08-09: new, new, new", tracks_text, week_text, () => {
    result = run_command("{revise_week} --from '2027-01-15 08:10'")
    expect result.exit_code == 0 and changes_in(result) == ["- 2027-01-15 08:20: 1 -> 5 (premiere)"]
  })
}

test "a play before a track's time isn't its premiere, and a late one is" with scenarios {
  pattern_text = "mon 08-09: new\ntue 12-13: new\nwed 18-19: new\nfri 06-07: new, new"
  tracks_text = """
    id,title,artist,category,premiere
    1,Rain,Ann,new,
    2,Sun,Bo,new,2027-01-12
    3,Moon,Cy,new,2027-01-11
    4,Wind,Di,new,
    5,Snow,Ed,new,
    """
  week_text = """
    date,time,id,title,artist,category
    2027-01-11,08:00,2,Sun,Bo,new
    2027-01-12,12:00,1,Rain,Ann,new
    2027-01-13,18:00,3,Moon,Cy,new
    2027-01-15,06:00,4,Wind,Di,new
    2027-01-15,06:30,5,Snow,Ed,new
    """
  with_week(pattern_text, tracks_text, week_text, () => {
    result = run_command("{revise_week} --from '2027-01-15 00:00'")
    expect result.exit_code == 0 and changes_in(result) == ["- 2027-01-15 06:00: 4 -> 2 (premiere)"]
  })
}

// Each of six singles is out by 06:00, and any of them may have aired in each hour before that.
test "whatever aired, just the singles that haven't had a premiere get one, in turn" (seed: u32)
    with scenarios {
  var rng = random.new(seed)
  singles = List.filled_by(6, at => (rng.between(0, 6), at + 1))
  aired = List.filled_by(6, _ => rng.between(1, 6))
  rows = singles.map(((hour, id)) => "Song {id},Act {id},new,,,2027-01-11 {hour}:00")
  with_rows("mon 0-14: new", rows, () => {
    plays = List.filled_by(6, hour => "2027-01-11,{hour}:00,{aired[hour]},Rain,Ann,new\n")
    write_file("week", "date,time,id,title,artist,category\n{plays.join("")}")
    changes = changes_in(run_command("{revise_week} --from '2027-01-11 06:00'"))

    in_line = singles.sorted().filter(((hour, id)) => not aired[hour..].has(id))
    expect changes.filter(line => line.ends_with("(premiere)"))
      == List.filled_by(in_line.size, at => {
        "- 2027-01-11 {(6 + at).zero_pad(2)}:00: empty -> {in_line[at].1} (premiere)"
      })
  })
}
