// Small libraries and weeks for the tests.
import time { Date }
import ./brief { Brief }
import ./pattern
import ./tracks { Track }

pub const monday = Date { year: 2027, month: 1, day: 11 }

// Each row is "title,artist,category,mood,guests,premiere", and may leave out the last three. Ids
// count from 1.
pub fn library_text(rows: [Text]) -> Text {
  var text = "id,title,artist,category,mood,guests,premiere\n"
  for index, row in rows {
    text.add("{index + 1},{row}{",".repeat(5 - row.count(","))}\n")
  }

  text
}

pub fn library_of(rows: [Text]) -> List<Track> {
  (tracks.parse(library_text(rows)) catch e { panic("{e.message}") }).tracks
}

// Rows for `count` songs, each by an artist of its own.
pub fn songs(category: Str, count: Int, mood: Str = "") -> List<Text> {
  List.filled_by(
    count,
    n => "{category} {mood} song {n},{category} {mood} artist {n},{category},{mood}",
  )
}

pub fn brief_of(pattern_text: Str, rows: [Text]) -> Brief {
  wanted = pattern.parse(pattern_text) catch e { panic("{e.message}") }
  Brief { library: library_of(rows), history: [], slots: wanted.slots(monday), rules: wanted.rules }
}
