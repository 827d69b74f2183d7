import random { Rng }

const header = "id,title,artist,category\n"

test "a row becomes a track, whatever the order and case of the columns" {
  library = parse(
    "\u{feff}Mood,ID, Title ,Artist,Guests,Category,Year\r\n"
      + "Slow; Feel  Good,7, Rain (Live) ,Ann,Bo; Cy,New,1999\r\n,,,,,,\r\n"
  )
  expect library.ignored_columns == ["year"]
  expect library.tracks == [
    Track {
      id: "7",
      cells: ["7", "Rain (Live)", "Ann", "Bo; Cy", "", "New", "Slow; Feel  Good"],
      song: "rain",
      performers: ["ann", "bo", "cy", "bocy"],
      category: "new",
      moods: ["slow", "feel good"],
    },
  ]
}

test "the song column joins different titles, and parts equal ones" {
  library = parse("""
    id,title,artist,category,song
    1,Rain (On Me),Ann,new,
    2,Lluvia,Bo,new,Rain (On Me)
    3,Rain,Cy,new,Rain by Cy
    """)
  expect library.tracks.map(track => track.song) == ["rain", "rain", "rainbycy"]
}

expect parse("id;title;artist;category\n1;Yes, Sir;Ann;new").tracks[0].song == "yessir"
expect parse("id,title,artist,category,,\n1,Rain,Ann,new,,").tracks.size == 1

// A row with nothing but fillers is a blank row.
expect parse("id,title,artist,guests,song,category\n,,,-,n/a,\n1,Rain,Ann,,,new").tracks.size == 1

test "a mistake is reported with its line" {
  (text, line, message) = each(
    ("", 1, `there's no column named "id"`),
    ("id,title,category", 1, `there's no column named "artist"`),
    ("{header}1,Rain, ,new", 2, "the artist is blank"),
    ("{header}1,Rain,Ann,", 2, "the category is blank"),
    ("{header}1,Rain,Ann,new\n\n1,Sun,Bo,new", 4, `the id "1" is also on line 2`),
  )
  expect parse(text) fails Mistake { line, message }
}

expect parse("{header}1,Rain,Ann,new\n2,Yes, Sir,Bo,new") fails Mistake { line: 3, .. }

// Writes some letters in capitals or at full width, and hides characters between others.
fn disguise(word: Str, edit rng: Rng) -> Text {
  var text = ""
  for char in word.chars {
    wide = Char.of(u32(Int(char) + 0xfee0)) else panic("each ASCII letter has a wide one")
    hidden = ["\u{200b}", "\u{ad}", "\u{200e}", "\u{feff}"][rng.below(4)]
    forms: List<Text> = ["{char}", "{char}".upper_ascii(), "{wide}", "{char}{hidden}"]
    text.add(forms[rng.below(forms.size)])
  }

  text
}

test "each tag and guest that a person would see in a cell is found" (seed: u16) {
  var rng = random.new(seed)
  gap = each(";", ", ", "；", "，", "、", "\n", "\r\n", ";\n")
  moods = ["calm", "sad"].map(mood => disguise(mood, edit rng)).join(gap)
  guests = ["bo", "cy"].map(guest => disguise(guest, edit rng)).join(gap)
  row = "1,Rain,Ann,{disguise("new", edit rng)},\"{moods}\",\"{guests}\""
  track = parse("id,title,artist,category,{disguise("mood", edit rng)},guests\n{row}").tracks[0]
  expect track.category == "new" and track.moods == ["calm", "sad"]
  expect track.performers[..3] == ["ann", "bo", "cy"]
}

// The planner relies on each track having a lead artist.
expect parse("{header}1,Rain,\u{200b},new").tracks[0].performers.size == 1

const fillers: List<Text> = ["-", "–", "—", "‐", "－", "-—–", "n/a", "none"]

test "a cell that holds more than a filler is read" {
  filler = each(fillers)
  cell = each("Bo; {filler}", "{filler}, Bo", "Bo ({filler})", "{filler}\nBo", "{filler} & Bo")
  track =
    parse("id,title,artist,category,guests,song\n1,Rain,Ann,new,\"{cell}\",\"{cell}\"").tracks[0]
  expect track.performers.has("bo") and track.song == titles.song_key(cell)
}

test "a name that's only like a filler is a name" {
  name = each("NA", "N.A.", "Noné", "None!", "No One", "Nonet", "!!!", "_", "-M-", "0")
  track = parse("id,title,artist,category,guests,song\n1,Rain,Ann,new,{name},{name}").tracks[0]
  expect track.performers.size > 1 and track.song != "rain"
}

test "a filler is blank under guests and song, and in no other cell that's copied" {
  (other, filler) = (each(fillers), each(fillers + ["N/A", "ＮＯ\u{200b}ne", "\u{200b}"]))
  row: List<Text> = [other, other, other, filler, filler, other, other]
  expect parse("{columns.join(",")}\n{row.join(",")}").tracks == [
    Track {
      id: other,
      cells: row,
      song: titles.song_key(other),
      performers: performers.performer_keys(other, "", ""),
      category: tags.tag_key(other),
      moods: [tags.tag_key(other)],
    },
  ]
}

fn with_premiere(cell: Str) -> Library {
  parse("id,title,artist,category, Premiere\n1,Rain,Ann,new,\n2,Sun,Bo,new,{cell}")
}

test "a premiere is a time, or a date alone for its midnight" {
  (cell, expected) = each(
    ("2027-01-15 08:00", "2027-01-15 08:00"),
    (" 2027-01-15  8:05:00 ", "2027-01-15 08:05"),
    ("2027-01-15", "2027-01-15 00:00"),
    ("0000-01-01", "0000-01-01 00:00"),
    ("9999-12-31 23:59", "9999-12-31 23:59"),
  )
  library = with_premiere(cell)
  expect library.tracks[1].premiere is some(minute) and calendar.minute_text(minute) == expected
  expect library.ignored_columns.is_empty()
}

test "a blank or a filler is no premiere" {
  expect with_premiere(each(fillers + ["", " ", "N/A"]))
    == parse("{header}1,Rain,Ann,new\n2,Sun,Bo,new")
}

test "any other premiere is a mistake" {
  cell = each(
    "2027-02-30",
    "2027-01-15 24:00",
    "2027-01-15 8",
    "2027-01-15 08:00 pm",
    "2027-01-15T08:00",
    "2027-01-15 -",
    "15/01/2027",
    "08:00",
    "soon",
  )
  expect with_premiere(cell) fails Mistake { line: 3, .. }
}
