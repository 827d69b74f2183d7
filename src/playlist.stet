// The playlist file, which is CSV with a row for each slot of the week.
import csv
import ./calendar
import ./tracks
import ./week { Entry, Week }

const time_columns: List<Text> = ["date", "day", "time"]

pub fn to_csv(finished: Week) -> Text {
  // Cells are written unchanged, since an id has to match the library's.
  var writer = csv.Writer.for_programs(',', line_ending: :lf)
  writer.write_row(time_columns + tracks.columns + ["relaxed"])
  for entry in finished.entries {
    minute = entry.slot.minute
    writer.write_cell("{calendar.date_of(minute)}")
    writer.write_cell(calendar.day_name(minute))
    writer.write_cell(calendar.clock_text(minute))
    for cell in track_cells(entry) { writer.write_cell(cell) }
    writer.write_cell(entry.relaxed.map(rule => rule.text).join("; "))
    writer.end_row()
  }

  writer.take_text()
}

fn track_cells(entry: Entry) -> List<Text> {
  if entry.play is some(play) { return play.track.cells }
  tracks.columns.map(column => if column == "category" { entry.slot.category } else { "" })
}
