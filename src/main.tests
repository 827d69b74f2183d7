// These tests run the real main on a simulated machine. This file has the helpers for that, and the
// tests of reading and saving files. Those of each other subject are in command/.
import csv
import server/scenarios {
  CommandResult, check_all_or_nothing, check_concurrent, read_file, run_command, write_file,
}
import ./helpers { library_text }

// --- Running the command ---

pub const plan_week = "pattern tracks --start 2027-01-11 --out week"
pub const plan_next_week = "pattern tracks --start 2027-01-18 --after week --out next"
pub const plan_after_last = "{plan_week} --after last"
pub const revise_week = "pattern tracks --start 2027-01-11 --keep week --out new"
pub const revise_from_tuesday = "{revise_week} --from '2027-01-12 00:00'"

pub fn with_files(pattern_text: Str, tracks_text: Str, scene: fn()) {
  scenarios.run(
    main,
    autostart: false,
    files: [("pattern", pattern_text.bytes), ("tracks", tracks_text.bytes)],
    scene,
  )
}

// The rows are as for `library_text`.
pub fn with_rows(pattern_text: Str, rows: [Text], scene: fn()) {
  with_files(pattern_text, library_text(rows), scene)
}

pub fn with_week(pattern_text: Str, tracks_text: Str, week_text: Str, scene: fn()) {
  with_files(pattern_text, tracks_text, () => {
    write_file("week", week_text)
    scene()
  })
}

// --- Reading what it wrote ---

// Returns the rows of a playlist that was written, with its header.
pub fn rows_in(path: Str) -> List<List<Text>> {
  csv.rows(read_file(path) else panic("it was planned"), ',')
}

pub fn column_in(path: Str, name: Str) -> List<Text> {
  rows = rows_in(path)
  column = rows[0].find(name) else panic("a playlist has that column")
  rows[1..].map(row => row[column])
}

// Returns the note's first line, and its row for each category with the columns' padding taken out.
pub fn summary_of(result: CommandResult) -> List<Text> {
  sections = result.stdout.split_text("\n\n").list()
  [Text(sections[0])] + sections[1].lines()[1..].map(line => line.words().list().join(" "))
}

// Returns the lines that follow "Changes" in the note.
pub fn changes_in(result: CommandResult) -> List<Text> {
  (result.stdout.cut_text("\nChanges\n").1 else "").lines().map(line => Text(line))
}

pub fn refused(message: Str) -> CommandResult {
  CommandResult { exit_code: 2, stderr: "playlists: {message}\n" }
}

// --- Saving the playlist ---

test "the playlist has a row for each slot, even an empty one" with scenarios {
  with_rows("sun 23-24: new, old, gold", ["Rain,Ann,New,slow,Bo", "Sun,Cy,old"], () => {
    result = run_command(plan_week)
    expect result.exit_code == 1 and result.stderr == "playlists: 1 slot left empty\n"
    expect result.stdout.contains("Too thin: gold")
    expect read_file("week") == """
      date,day,time,id,title,artist,guests,song,category,mood,relaxed
      2027-01-17,sun,23:00,1,Rain,Ann,Bo,,New,slow,
      2027-01-17,sun,23:20,2,Sun,Cy,,,old,,
      2027-01-17,sun,23:40,,,,,,gold,,

      """
  })
}

test "a playlist that can't be written is reported" with scenarios {
  with_rows("mon 0-1: new", ["Rain,Ann,new"], () => {
    expect run_command("pattern tracks --start 2027-01-11 --out gone/week").exit_code == 3
  })
}

test "whatever fails, the playlist is the old one or the new one" with scenarios {
  with_rows("mon 0-1: new", ["Rain,Ann,new"], () => {
    write_file("week", "an earlier try")
    check_all_or_nothing(plan_week)
  })
}

test "two runs at once act as if one ran after the other" with scenarios {
  with_rows("mon 0-1: new", ["Rain,Ann,new"], () => {
    check_concurrent(plan_week, "pattern tracks --start 2027-01-18 --out week")
  })
}

// --- Bad input ---

test "bad input is refused, and nothing is written" with scenarios {
  with_rows("daily: new", ["Rain,,new"], () => {
    expect run_command(plan_week) == refused("tracks, line 2: the artist is blank")
    write_file("tracks", library_text(["Rain,Ann,new"]))
    expect run_command("gone tracks --start 2027-01-11 --out week")
      == refused("gone: no such file or folder")
    expect run_command("pattern tracks --start 2027-01-11 --out ./tracks")
      == refused("--out would overwrite tracks")
    expect run_command("pattern tracks --start 2027-01-11 --out pattern")
      == refused("--out would overwrite pattern")
    expect run_command("pattern tracks --start 9999-12-26 --out week").stderr.contains("too late")
    expect read_file("week") is none
  })
}

table Input | name: Str {
  pattern   | "pattern"
  tracks    | "tracks"
  history   | "week"
}

// Changes one byte of a valid file, or cuts the file off there.
test "damaged input is refused or planned, and never crashes" (
  input: Input,
  position: u16,
  new_byte: u8?,
) with scenarios {
  pattern_text = """
    sun-mon 23-01: a, b
    firm: artist spacing 1h for a
    firm: no sad on mon 00-01
    optional: repeat shift 2h over 9 days
    optional: at most 1 sad in a row
    """
  with_rows(pattern_text, ["Rain (ft. Bo),Ann,a,sad", "Sun,Bo & X,a", "Snow,Cy,b,,Di"], () => {
    expect run_command(plan_week).exit_code != 2
    var bytes = (read_file(input.name) else panic("it was written")).into_bytes()
    index = Int(position) % bytes.size
    if new_byte is some(byte) { bytes[index] = byte } else { bytes.truncate(index) }
    write_file(input.name, bytes)

    exit_code = run_command(plan_next_week).exit_code
    expect exit_code is 0 | 1 | 2
    expect (exit_code == 2) == (read_file("next") is none)
  })
}
