// The editor's library of tagged tracks.
import time { Date }
import ./calendar { Minute }
import ./mistake { Mistake }
import ./performers
import ./sheet { Row }
import ./tags
import ./titles

// The playlists copy these columns. The library may also have a `premiere`.
pub const columns: List<Text> = ["id", "title", "artist", "guests", "song", "category", "mood"]
pub const required_columns: List<Text> = ["id", "title", "artist", "category"]

// The song, performers, category and moods are keys, so == compares them.
pub data Track {
  id: Text,
  cells: List<Text>,  // The row's trimmed cell under each of `columns`, even if it's a filler.
  song: Text,
  performers: List<Text>,  // Keys for the lead artist, and then for everyone else credited.
  category: Text,
  moods: List<Text>,
  premiere: Minute? = none,
}

pub data Library { tracks: List<Track>, ignored_columns: List<Text> }

pub fn Track.title(self) -> Str { @cells[1] }

pub fn Track.is_held_at(self, minute: Minute) -> Bool {
  @premiere is some(first) and minute < first
}

// Doesn't read the premiere, which only the library has.
pub fn Track.from_row(row: Row) -> Track {
  title = row.required("title")
  song = row.trimmed_unless_filler("song")
  guests = row.trimmed_unless_filler("guests")
  Track {
    id: row.required("id"),
    cells: columns.map(column => Text(row.trimmed(column))),
    song: titles.song_key(if song.is_empty() { title } else { song }),
    performers: performers.performer_keys(row.required("artist"), guests, title),
    category: tags.tag_key(row.required("category")),
    moods: tags.tag_keys(row.trimmed("mood")),
  }
}

pub fn parse(text: Str) -> Library {
  file = sheet.parse(text, required_columns)
  var tracks = List<Track>(), lines_by_id = Map<Text, Int>()
  for row in file.rows {
    track = Track.from_row(row)
    if lines_by_id.get(track.id) is some(first) {
      fail Mistake { line: row.line, message: "the id \"{track.id}\" is also on line {first}" }
    }

    lines_by_id[track.id] = row.line
    tracks.push(Track { ..track, premiere: premiere_in(row) })
  }

  ignored_columns = file.columns.filter(column => not columns.has(column) and column != "premiere")
  Library { tracks, ignored_columns }
}

fn premiere_in(row: Row) -> Minute? {
  cell = row.trimmed_unless_filler("premiere")
  if cell.is_empty() { return none }
  if Date.parse(cell) is some(date) { return calendar.start_of(date) }
  message = `expected a premiere such as "2027-01-15 08:00" or "2027-01-15"`
  minute = calendar.parse_minute(cell) else fail Mistake { line: row.line, message }
  minute
}

pub fn positions_by_id(library: [Track]) -> Map<Text, Int> {
  Map.of(List.filled_by(library.size, at => at), at => (library[at].id, at))
}

pub fn count_songs(tracks: [Track]) -> Int { Set.of(tracks.map(track => track.song)).size }

// Counts lead artists only, since a guest doesn't make a track any easier to place.
pub fn count_artists(tracks: [Track]) -> Int {
  Set.of(tracks.map(track => track.performers[0])).size
}
