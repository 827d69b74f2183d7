// The playlist file, which is CSV with a row for each slot of the week.
import csv
import time { Date }
import ./calendar { Minute }
import ./mistake { Mistake }
import ./rules { Play }
import ./sheet { Row }
import ./titles
import ./tracks { Track }
import ./week { Entry, Week }

const columns: List<Text> = ["date", "day", "time"] + tracks.columns + ["relaxed"]

// The id is "" if the slot was left open.
pub data KeptRow { minute: Minute, id: Text }

// The playlist that a revision starts from, in order of time. Each aired row has its cells under
// `columns`.
pub data Kept {
  aired_rows: List<List<Text>> = [],
  aired_plays: List<Play> = [],
  later_rows: List<KeptRow> = [],
}

pub fn to_csv(aired_rows: [List<Text>], finished: Week) -> Text {
  // Cells are written unchanged, since an id has to match the library's.
  var writer = csv.Writer.for_programs(',', line_ending: :lf)
  writer.write_row(columns)
  for cells in aired_rows { writer.write_row(cells) }
  for entry in finished.entries {
    minute = entry.slot.minute
    writer.write_cell("{calendar.date_of(minute)}")
    writer.write_cell(calendar.day_name(minute))
    writer.write_cell(calendar.clock_text(minute))
    for cell in track_cells(entry) { writer.write_cell(cell) }
    writer.write_cell(entry.relaxed.map(rule => rule.text).join("; "))
    writer.end_row()
  }

  writer.take_text()
}

fn track_cells(entry: Entry) -> List<Text> {
  if entry.play is some(play) { return play.track.cells }
  tracks.columns.map(column => if column == "category" { entry.slot.category } else { "" })
}

// Reads the plays in an earlier week's playlist, which all have to be before `start`.
pub fn parse(text: Str, library: [Track], start: Date) -> List<Play> {
  positions = tracks.positions_by_id(library)
  var plays = List<Play>()
  for row in take sheet.parse(text, tracks.required_columns + ["date", "time"]).rows {
    if is_empty_slot(row) { continue }
    minute = minute_in(row)
    if minute >= calendar.start_of(start) {
      fail Mistake { line: row.line, message: "this play isn't before the week of {start}" }
    }

    plays.push(Play { minute, track: track_heard(row, library, positions) })
  }

  plays
}

// Rows before `from` have aired.
pub fn parse_kept(text: Str, library: [Track], start: Date, from: Minute?) -> Kept {
  positions = tracks.positions_by_id(library)
  var timed = List<(Minute, Row)>(), kept = Kept {}
  for row in sheet.parse(text, ["date", "time", "id"]).rows {
    minute = minute_in(row)
    if not calendar.is_in_week(minute, start) {
      fail Mistake { line: row.line, message: "this row isn't in the week of {start}" }
    }

    timed.push((minute, row))
  }

  timed.sort_by(((minute, _)) => minute)
  for (minute, row) in take timed {
    has_aired = from is some(first) and minute < first
    if not has_aired {
      kept.later_rows.push(KeptRow { minute, id: row.trimmed("id") })
      continue
    }

    kept.aired_rows.push(columns.map(column => Text(row.verbatim(column))))
    if is_empty_slot(row) { continue }
    track = track_heard(row, library, positions) catch e {
      fail Mistake { ..e, message: "{e.message}, and a row that has aired needs one" }
    }

    kept.aired_plays.push(Play { minute, track })
  }

  kept
}

fn is_empty_slot(row: Row) -> Bool {
  ["id", "title", "artist"].all(column => row.trimmed(column).is_empty())
}

fn track_heard(take row: Row, library: [Track], positions: Map<Text, Int>) -> Track {
  // Two listings of one play have to be equal, even if only one of them has fillers.
  row.clear_fillers()
  logged = Track.from_row(row)
  if positions.get(logged.id) is some(at) { retagged(logged, library[at]) } else { logged }
}

// The library may have better tags by now, unless it has given the id to another song.
fn retagged(logged: Track, current: Track) -> Track {
  // Nobody who was heard is forgotten, and a stranger's track can't change which song it was.
  claim every performer in logged.performers { result.performers.has(performer) }
  claim result.song == logged.song
    or any performer in logged.performers { current.performers.has(performer) }

  if not has_same_title(current, logged) { return logged }

  // New performers may be a corrected spelling or a cover that took the id, so both sets count.
  is_known = logged.performers.any(performer => current.performers.has(performer))
  dropped = logged.performers.filter(performer => not current.performers.has(performer))
  tags = if is_known { current } else { logged }
  Track { ..tags, performers: current.performers + dropped }
}

fn has_same_title(first: Track, second: Track) -> Bool {
  titles.song_key(first.title()) == titles.song_key(second.title())
}

fn minute_in(row: Row) -> Minute {
  date = Date.parse(row.trimmed("date"))
    else fail Mistake { line: row.line, message: "expected a date such as 2027-01-11" }
  of_day = calendar.parse_clock(row.trimmed("time"))
    else fail Mistake { line: row.line, message: "expected a time such as 06:30" }
  calendar.start_of(date) + of_day
}
