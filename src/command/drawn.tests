// Randomly drawn stations, compared with the model in station.tests and edits.tests.
import csv
import random
import server/scenarios { CommandResult, read_file, run_command, write_file }
import ../edits { Edits }
import ../main { changes_in, column_in, rows_in, with_files }
import ../station { Heard, Station, id_in }

fn with_station(made_up: Station, scene: fn()) {
  with_files(made_up.pattern_file(), made_up.tracks_file(), scene)
}

// --- New weeks ---

test "two weeks of a made-up station keep its pattern and its rules" (seed: u32) with scenarios {
  made_up = Station.draw(seed)
  with_station(made_up, () => {
    var heard = List<Heard>()
    check_week(made_up, 0, "", edit heard)
    check_week(made_up, 1, " --after week0", edit heard)
  })
}

test "a week depends on what was heard, and not on which files list it" (seed: u32) with scenarios {
  made_up = Station.draw(seed)
  with_station(made_up, () => {
    plan = "pattern tracks --start {made_up.date_at(7 * 1440)}"
    _ = run_command("pattern tracks --start {made_up.start} --out week")
    rows = rows_in("week")
    cut = 1 + Int(seed) % (rows.size - 1)
    write_file("start", rows[..cut].map(row => station.csv_line(row)).join(""))
    write_file("end", (rows[..1] + rows[cut..]).map(row => station.csv_line(row)).join(""))

    once = run_command("{plan} --after week --out once")
    for files in [["end", "start"], ["week", "week"], ["end", "week"]] {
      expect run_command("{plan} --after {files.join(" --after ")} --out again") == once
      expect read_file("again") == read_file("once")
    }
  })
}

// Plans a week, and compares all that was written with what the station expects of the tracks that
// were chosen. Adds those to `heard`.
fn check_week(made_up: Station, number: Int, options: Str, edit heard: List<Heard>) {
  start = made_up.date_at(number * 7 * 1440)
  result = run_command("pattern tracks --start {start} --out week{number}{options}")
  rows = csv.rows(read_file("week{number}") else panic("{result.stderr}"), ',')[1..]
  check_rows(made_up, made_up.slots(number), rows, result, edit heard)
  check_turns(made_up, number, heard, _ => false)
}

fn check_rows(
  made_up: Station,
  slots: [(Int, Text)],
  rows: [List<Text>],
  result: CommandResult,
  edit heard: List<Heard>,
) {
  wishes = made_up.all_wishes()
  expect rows.size == slots.size

  var thin = Set<Text>(), empty = List<(Int, Text)>(), relaxed_count = 0
  for at, (minute, category) in slots {
    recording = made_up.recording(id_in(rows[at])) else {
      expect rows[at] == made_up.time_cells(minute) + ["", "", "", "", "", category, "", ""]
      thin.add(category)
      empty.push((minute, category))
      continue
    }

    now = Heard { minute, recording }
    broken = wishes.filter(wish => made_up.is_broken(wish, heard, now))
    relaxed = broken.map(wish => wish.words()).join("; ")
    expect recording.category == category and not broken.any(wish => wish.is_firm)
    expect recording.is_out_at(minute)
    expect rows[at] == made_up.time_cells(minute) + recording.cells + [relaxed]
    heard.push(now)
    if not broken.is_empty() {
      thin.add(category)
      relaxed_count += 1
    }
  }

  expect result.exit_code == if empty.is_empty() { 0 } else { 1 }
  lines = result.stdout.lines()
  expect lines[0].ends_with(", {empty.size} empty, {relaxed_count} with a relaxed rule.")
  expect Set.of(lines.filter_map(line => line.strip_prefix("Too thin: ")).map(name => Text(name)))
    == thin
  for category in thin {
    minutes = empty.filter(slot => slot.1 == category).map(slot => slot.0)
    check_causes(made_up, category, minutes, result.stdout)
  }
}

// Checks what the note says of a thin category's empty slots, which start at these minutes.
fn check_causes(made_up: Station, category: Str, minutes: [Int], printed: Str) {
  pool = made_up.library.filter(recording => recording.category == category)
  if pool.is_empty() { return }

  held = minutes.filter(minute => not pool.any(recording => recording.is_out_at(minute)))
  shut = minutes.filter(minute => not held.has(minute))
  var expected = List<Text>()
  for (cause, slots) in [("Every track was held", held), ("No track kept the firm rules", shut)] {
    first = made_up.time_cells(slots.first() else continue)
    expected.push("- {cause} in {slots.size} of its slots, starting at {first[2]} on {first[0]}.")
  }

  findings = (printed.cut_text("Too thin: {category}\n").1 else "").cut_text("\n\n").0.lines()
  expect findings.filter(line => line.contains("starting at")).join("\n") == expected.join("\n")
  expect shut.is_empty() or made_up.all_wishes().any(wish => wish.is_firm)
}

// Checks that no song repeats where an unheard one could play. `heard` ends with this week's plays.
fn check_turns(made_up: Station, number: Int, heard: [Heard], is_fixed: fn(Heard) -> Bool) {
  start = number * 7 * 1440
  songs_this_week = heard.filter(play => play.minute >= start).map(play => play.recording.song)
  unheard = made_up.library.filter(other => heard.all(play => play.recording.song != other.song))
  for at, play in heard {
    may_be_premiere = play.recording.premiere is some(time) and time >= start
    if play.minute < start or may_be_premiere or is_fixed(play) { continue }
    if songs_this_week.count(song => song == play.recording.song) == 1 { continue }
    for other in unheard {
      if other.category == play.recording.category and other.is_out_at(play.minute) {
        expect made_up.would_clash(heard, at, other)
      }
    }
  }
}

// --- Fillers ---

test "fillers in any of the files change neither the week nor the note" (seed: u32) with scenarios {
  made_up = Station.draw(seed)
  var rng = random.new(seed)
  with_station(made_up, () => {
    _ = run_command("pattern tracks --start {made_up.start} --out week")
    week = read_file("week") else panic("it was planned")

    // Some of last week's tracks have been erased, and are only known by their rows in that week.
    var rows = csv.rows(made_up.tracks_file(), ',')
    for edit row in rows[1..] {
      if rng.below(3) == 0 { row.fill("") }
    }

    library = rows.map(row => station.csv_line(row)).join("")
    write_file("tracks", library)
    plan = "pattern tracks --start {made_up.date_at(7 * 1440)} --after week"
    plain = run_command("{plan} --out plain")

    write_file("tracks", station.with_fillers(library, edit rng))
    write_file("week", station.with_fillers(week, edit rng))
    write_file("copy", station.with_fillers(week, edit rng))
    expect run_command("{plan} --after copy --out filled") == plain
    expect choices_in("filled") == choices_in("plain")
  })
}

test "a premiere column of blanks and fillers changes nothing" (seed: u32) with scenarios {
  made_up = Station.draw(seed)
  var rng = random.new(seed)
  with_station(made_up, () => {
    plan = "pattern tracks --start {made_up.start}"
    plain = run_command("{plan} --out plain")

    var rows = csv.rows(made_up.tracks_file(), ',')
    for at, edit row in rows {
      row.push(if at == 0 { "premiere" } else { "" })
    }

    write_file(
      "tracks",
      station.with_fillers(rows.map(row => station.csv_line(row)).join(""), edit rng),
    )
    expect run_command("{plan} --out filled") == plain
      and choices_in("filled") == choices_in("plain")
  })
}

// Returns the columns that say what plays when, without those that copy the library's cells.
fn choices_in(path: Str) -> List<List<Text>> {
  ["date", "day", "time", "id", "relaxed"].map(name => column_in(path, name))
}

// --- Revisions and premieres ---

test "a made-up revision keeps the rules, and moves only what it has to" (seed: u32)
    with scenarios {
  var rng = random.new(seed)
  check_revision(Station.draw(seed), edit rng)
}

test "a made-up revision holds premieres, and gives each its slot" (seed: u32) with scenarios {
  var rng = random.new(seed)
  check_revision(Station.draw(seed).with_premieres(edit rng), edit rng)
}

test "made-up premieres are held and get their slots, and no revision moves them" (seed: u32)
    with scenarios {
  var rng = random.new(seed)
  made_up = Station.draw(seed).with_premieres(edit rng)
  with_station(made_up, () => {
    var heard = List<Heard>()
    check_week(made_up, 0, "", edit heard)
    check_week(made_up, 1, " --after week0", edit heard)

    made = Edits.afresh(made_up)
    if made.premieres() is some(premieres) {
      check_premieres(made, premieres, column_in("week0", "id"))
    }

    from = made_up.time(station.pick(edit rng, made.slots).0)
    revise = "pattern tracks --start {made_up.start} --keep week0 --out new --from '{from}'"
    expect run_command(revise).stdout.ends_with("\n\nNo changes.\n")
  })
}

fn check_revision(before: Station, edit rng: random.Rng) {
  with_station(before, () => {
    _ = run_command("pattern tracks --start {before.start} --out week")
    planned = rows_in("week")
    made = Edits.draw(before, planned[1..], edit rng)
    write_file("pattern", made.station.pattern_file())
    write_file("tracks", made.station.tracks_file())
    write_file("week", made.kept_file(planned[0], edit rng))

    pins = made.pins.map((minute, id) => " --pin '{made.station.time(minute)}={id}'").join("")
    revise = "pattern tracks --start {before.start} --from '{made.station.time(made.from)}'"
    result = run_command("{revise} --keep week --out new{pins}")
    if made.has_early_pin() {
      expect result.exit_code == 2
        and result.stderr.contains("premiere")
        and read_file("new") is none
      return
    }

    written = read_file("new") else {
      expect result.exit_code == 2 and made.may_refuse(result.stderr.split('"').list()[3])
      return
    }

    rows = csv.rows(written, ',')[1..]
    expect rows[..made.aired_rows.size] == made.aired_rows
    later = rows[made.aired_rows.size..]
    var heard = copy made.aired
    check_rows(made.station, made.slots, later, result, edit heard)
    check_turns(made.station, 0, heard, play => {
      play.minute < made.from
        or made.pins.has(play.minute)
        or made.kept.get(play.minute) == play.recording.cells[0]
    })

    ids = later.map(row => id_in(row))
    for at, (minute, _) in made.slots {
      if made.pins.get(minute) is some(id) { expect ids[at] == id }
    }

    // This holds even where the model can't say which slot a premiere gets.
    for recording in made.station.library.filter(recording => made.has_had_premiere(recording)) {
      expect not result.stdout.contains("-> {recording.cells[0]} (premiere)")
    }

    if made.premieres() is some(premieres) {
      check_premieres(made, premieres, ids)
      expect changes_in(result) == made.changes(ids, premieres, changes_in(result))
    }

    // A premiere would take back a slot that's no longer pinned.
    has_premieres = made.station.library.any(recording => recording.premiere is not none)
    again = run_command("{revise} --keep new --out again{if has_premieres { pins } else { "" }}")
    expect again.stdout.ends_with("\n\nNo changes.\n") and read_file("again") == written
  })
}

fn check_premieres(made: Edits, premieres: Map<Int, Text>, ids: [Text]) {
  for at, (minute, _) in made.slots {
    if premieres.get(minute) is some(id) { expect ids[at] == id }
  }
}
