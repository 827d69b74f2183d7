const header = "id,title,artist,category\n"

test "a row becomes a track, whatever the order and case of the columns" {
  library = parse(
    "\u{feff}Mood,ID, Title ,Artist,Guests,Category,Year\r\n"
      + "Slow; Feel  Good,7, Rain (Live) ,Ann,Bo; Cy,New,1999\r\n,,,,,,\r\n"
  )
  expect library.ignored_columns == ["year"]
  expect library.tracks == [
    Track {
      id: "7",
      cells: ["7", "Rain (Live)", "Ann", "Bo; Cy", "", "New", "Slow; Feel  Good"],
      song: "rain",
      performers: ["ann", "bo", "cy", "bocy"],
      category: "new",
      moods: ["slow", "feel good"],
    },
  ]
}

test "the song column joins different titles, and parts equal ones" {
  library = parse("""
    id,title,artist,category,song
    1,Rain (On Me),Ann,new,
    2,Lluvia,Bo,new,Rain (On Me)
    3,Rain,Cy,new,Rain by Cy
    """)
  expect library.tracks.map(track => track.song) == ["rain", "rain", "rainbycy"]
}

expect parse("id;title;artist;category\n1;Yes, Sir;Ann;new").tracks[0].song == "yessir"
expect parse("id,title,artist,category,,\n1,Rain,Ann,new,,").tracks.size == 1

test "a mistake is reported with its line" {
  (text, line, message) = each(
    ("", 1, `there's no column named "id"`),
    ("id,title,category", 1, `there's no column named "artist"`),
    ("{header}1,Rain, ,new", 2, "the artist is blank"),
    ("{header}1,Rain,Ann,", 2, "the category is blank"),
    ("{header}1,Rain,Ann,new\n\n1,Sun,Bo,new", 4, `the id "1" is also on line 2`),
  )
  expect parse(text) fails Mistake { line, message }
}

expect parse("{header}1,Rain,Ann,new\n2,Yes, Sir,Bo,new") fails Mistake { line: 3, .. }
