// Spacing holds however a performer or a song is written.
import server/scenarios { run_command, write_file }
import ../main {
  changes_in, column_in, plan_after_last, plan_week, revise_week, summary_of, with_files, with_rows,
  with_week,
}

// Keeps a track half an hour before "Rain" by Bo and [Alexandros].
// Returns the changes that the firm rule makes.
fn changes_beside_bo(title: Str, artist: Str, rule: Str) -> List<Text> {
  var changes = List<Text>()
  rows: List<Text> = ["{title},{artist},a", "Rain,Bo,b,,[Alexandros]", "Moon,Cy,b"]
  with_rows("mon 06-07: a, b\nfirm: {rule}", rows, () => {
    write_file("week", "date,time,id\n2027-01-11,06:00,1\n2027-01-11,06:30,2")
    result = run_command(revise_week)
    expect result.exit_code == 0
    changes = changes_in(result)
  })

  changes
}

// --- Performers and guests ---

test "artist spacing holds however a name is punctuated" with scenarios {
  (first, second) = each(("Tyler, The Creator", "Tyler the Creator"), ("AC/DC", "AC-DC"))
  tracks_text = "id,title,artist,category\n1,Rain,\"{first}\",a\n2,Sun,{second},b\n"
  with_files("mon 0-1: a, b\nfirm: artist spacing 1h", tracks_text, () => {
    expect run_command(plan_week).exit_code == 1
  })
}

test "artist spacing counts each guest in a title" with scenarios {
  (title, guest) = each(
    ("Rain (with Bo feat. Cy)", "Bo"),
    ("Rain (feat. Cy (UK) & Bo)", "Bo"),
    ("Rain (feat. (G)I-DLE)", "(G)I-DLE"),
  )
  with_rows("mon 0-1: a, b\nfirm: artist spacing 1h", ["{title},Ann,a", "Sun,{guest},b"], () => {
    expect run_command(plan_week).exit_code == 1
  })
}

test "a guest is spaced in a script that leaves no space before \"feat.\"" with scenarios {
  first = each("雨feat.ミク,Ann,a", "雨,アンfeat.ミク,a")
  with_rows("mon 0-1: a, b\nfirm: artist spacing 1h", [first, "雪,ミク,b"], () => {
    expect run_command(plan_week).exit_code == 1
  })
}

test "artist spacing counts guests that are on separate lines of their cell" with scenarios {
  rows: List<Text> = ["Rain,Ann,a,,\"Bo\nCy\"", "Sun,Bo,b"]
  with_rows("mon 0-1: a, b\nfirm: artist spacing 1h", rows, () => {
    expect run_command(plan_week).exit_code == 1
  })
}

test "artist spacing counts a guest whatever follows \"feat\", and after \"versus\""
    with scenarios {
  (title, artist) = each(
    (each("Rain (feat:Bo)", "Wind (ft-Bo)", "Snow - feat：Bo", "Hail feat. [Alexandros]"), "Ann"),
    ("Mist", "Ann versus Bo"),
  )
  expect changes_beside_bo(title, artist, "artist spacing 1h")
    == [`- 2027-01-11 06:30: 2 -> 3 ("artist spacing 1h")`]
}

test "a word that only ends in \"ft\" credits nobody" with scenarios {
  expect changes_beside_bo("Fog (Soft-Bo)", "Ann", "artist spacing 1h").is_empty()
}

// --- Suffixes ---

test "strangers whose names end alike can share an hour" with scenarios {
  hour = List.filled(10, "new").join(", ")
  tracks_text = """
    id,title,artist,guests,category
    1,Rain,"Hank Williams, Jr.",,new
    2,Sun,"Sammy Davis, Jr.",,new
    3,Moon,Ann & His Orchestra,,new
    4,Wind,Bo and his orchestra,,new
    5,Snow,Cy & Friends,,new
    6,Hail,Friends,,new
    7,"Mist (feat. Ed Lee, SR)",Di,,new
    8,Frost,Fay,"Gus Ray, Sr.",new
    9,Dew,Ida & Her Orchestra,,new
    10,Fog,Joy & Her Orchestra feat. Kit,,new
    """
  with_files("mon 00-01: {hour}\nfirm: artist spacing 1h", tracks_text, () => {
    result = run_command(plan_week)
    expect result.exit_code == 0
    expect summary_of(result)
      == ["Week of 2027-01-11: 10 slots, 0 empty, 0 with a relaxed rule.", "new 10 10 10 1 0 0 0"]
  })
}

test "a suffix hides no performer of an earlier week, and stands for none" with scenarios {
  tracks_text = """
    id,title,artist,category
    1,Rain,Sammy Davis Jr,a
    2,Sun,Ann,b
    3,Moon,JR,c
    4,Wind,Kit,d
    5,Snow,"Hank Williams, Jr.",e
    """
  with_files("mon 00-01: a, b, c, d, e\nfirm: artist spacing 2h", tracks_text, () => {
    write_file(
      "last",
      """
        date,day,time,id,title,artist,guests,song,category,mood,relaxed
        2027-01-10,sun,23:20,7,Hail,"Sammy Davis, Jr.",,,a,,
        2027-01-10,sun,23:30,8,Mist,Ann & His Orchestra feat. Kit,,,a,,
        2027-01-10,sun,23:40,9,Frost,Cy feat. JR,,,a,,
        """,
    )
    expect run_command(plan_after_last).exit_code == 1
    expect column_in("week", "id") == ["", "", "", "", "5"]
  })
}

// --- Recordings of a song ---

test "song spacing holds whichever bracket or dash sets a recording apart" with scenarios {
  recording = each("Rain【Live】", "Rain \{Live}", "Rain -- Live", "Rain ― Live")
  with_rows("mon 0-1: a, b\nfirm: song spacing 1h", ["Rain,Ann,a", "{recording},Bo,b"], () => {
    expect run_command(plan_week).exit_code == 1
  })
}

test "song spacing holds for an ending in angle brackets, but a lone \"<\" starts none"
    with scenarios {
  title = each("Rain〈Live〉", "Rain《Live》", "Rain <Live>", "Rain <3 You")
  expect changes_beside_bo(title, "Ann", "song spacing 1h").join("")
    == if title == "Rain <3 You" { "" } else { `- 2027-01-11 06:30: 2 -> 3 ("song spacing 1h")` }
}

test "song spacing holds for a title that starts with a guest word and has a guest" with scenarios {
  rows: List<Text> = ["Ft. Worth Blues,Ann,a", "Ft. Worth Blues feat. Cy,Bo,b", "Moon,Di,b"]
  with_rows("mon 06-07: a, b\nfirm: song spacing 1h", rows, () => {
    write_file("week", "date,time,id\n2027-01-11,06:00,1\n2027-01-11,06:30,2")
    expect changes_in(run_command(revise_week))
      == [`- 2027-01-11 06:30: 2 -> 3 ("song spacing 1h")`]
  })
}

// --- Guests and endings in one title ---

test "a title's credit and its name each stop where their own endings start" with scenarios {
  pattern_text = """
    mon 06-07: a, b
    tue 08-09: a, b
    wed 10-11: a, b
    thu 12-13: a, b
    firm: artist spacing 1h
    firm: song spacing 1h
    """
  tracks_text = """
    id,title,artist,category
    1,Rain (feat - Bo),Ann,a
    2,Wind feat. Di & [Bo],Ann,a
    3,Sun <3 You <Live>,Ann,a
    4,Snow (feat. Cy - Bo),Ann,a
    5,Sun <3 You,Bo,b
    6,Moon,Ed,b
    """
  week_text = """
    date,time,id
    2027-01-11,06:00,1
    2027-01-11,06:30,5
    2027-01-12,08:00,2
    2027-01-12,08:30,5
    2027-01-13,10:00,3
    2027-01-13,10:30,5
    2027-01-14,12:00,4
    2027-01-14,12:30,5
    """
  with_week(pattern_text, tracks_text, week_text, () => {
    result = run_command(revise_week)
    expect result.exit_code == 0
    expect result.stdout == """
      Week of 2027-01-11: 8 slots, 0 empty, 0 with a relaxed rule.

      Category  Songs  Artists  Slots  Most plays  Unplayed  Relaxed  Empty
      a             4        1      4           1         0        0      0
      b             2        2      4           3         0        0      0

      No category is too thin.

      Worth checking
      - Nothing is known of the week before, so pass its playlists with --after.

      Changes
      - 2027-01-11 06:30: 5 -> 6 ("artist spacing 1h")
      - 2027-01-12 08:30: 5 -> 6 ("artist spacing 1h")
      - 2027-01-13 10:30: 5 -> 6 ("song spacing 1h")

      """
  })
}
