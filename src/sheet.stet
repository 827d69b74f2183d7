// Reads a CSV file that a person keeps in a spreadsheet, with its columns found by name.
import csv
import unicode
import ./mistake { Mistake }
import ./tags

// In the other columns, "-" or "None" may be a real title, name or tag.
const columns_with_fillers: List<Text> = ["guests", "song", "premiere"]

pub type Row { pub readonly line: Int, cells: Map<Text, Text> }

pub data Sheet { columns: List<Text>, rows: List<Row> }

// Returns a cell exactly as it's in the file, or "" if there's no such column.
pub fn Row.verbatim(self, column: Str) -> Str { @cells.get(column) else "" }

pub fn Row.trimmed(self, column: Str) -> Str { unicode.trim(@verbatim(column)) }

// Returns "" for a filler, in a column that takes them.
pub fn Row.trimmed_unless_filler(self, column: Str) -> Str {
  if @has_filler(column) { "" } else { @trimmed(column) }
}

// Returns a trimmed cell, and refuses a blank one.
pub fn Row.required(self, column: Str) -> Str {
  cell = @trimmed(column)
  if cell.is_empty() {
    fail Mistake { line: @line, message: "the {column} is blank" }
  }

  cell
}

pub fn Row.clear_fillers(edit self) {
  for column in columns_with_fillers {
    if @has_filler(column) { _ = @cells.swap_remove(column) }
  }
}

fn Row.has_filler(self, column: Str) -> Bool {
  columns_with_fillers.has(column) and tags.is_filler(@trimmed(column))
}

fn Row.is_blank(self) -> Bool {
  @cells.all((column, _) => @trimmed_unless_filler(column).is_empty())
}

// Leaves out blank rows.
pub fn parse(text: Str, required_columns: [Text]) -> Sheet {
  sheet = parse_csv(text) catch e { fail Mistake { line: e.line, message: "{e.kind.message()}" } }
  for column in required_columns {
    if not sheet.columns.has(column) {
      fail Mistake { line: 1, message: "there's no column named \"{column}\"" }
    }
  }

  sheet
}

fn parse_csv(text: Str) -> Sheet {
  // Only the header is asked, since a cell may be full of semicolons.
  var reader = csv.named_reader(text, csv.guess_separator(text.cut('\n').0))
  reader.rename_columns(name => tags.tag_key(name))
  var rows = List<Row>()
  while reader.next() {
    var cells = Map<Text, Text>()
    for index, cell in reader.row { cells[reader.names[index]] = cell }
    row = Row { line: reader.line, cells }
    if not row.is_blank() { rows.push(row) }
  }

  Sheet { columns: reader.names, rows }
}
