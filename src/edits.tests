// A made-up revision of a station's week, and what README.md says has to come of it. Like the
// station, it shares no code with the program.
import random { Rng }
import ./station { Heard, Recording, Station, Wish, id_in, pick }

pub data Edits {
  station: Station,  // As it is now.
  from: Int,
  aired_rows: List<List<Text>>,
  aired: List<Heard>,
  slots: List<(Int, Text)>,  // Those still to be planned. No two share a minute.
  kept: Map<Int, Text>,      // The id in each later row, by minute.
  pins: Map<Int, Text>,
}

// Stands for planning the whole week, with nothing kept or pinned.
pub fn Edits.afresh(made_up: Station) -> Edits {
  Edits {
    station: made_up,
    from: 0,
    aired_rows: [],
    aired: [],
    slots: made_up.slots(0),
    kept: Map(),
    pins: Map(),
  }
}

// `rows` is the week that was planned for the station as it was before.
pub fn Edits.draw(before: Station, rows: [List<Text>], edit rng: Rng) -> Edits {
  now = before.changed(edit rng)
  slots = now.slots(0)
  aired_count = pick(edit rng, [0, rng.below(slots.size)])
  var edits = Edits {
    station: now,
    from: slots[aired_count].0,
    aired_rows: rows[..aired_count],
    aired: [],
    slots: slots[aired_count..],
    kept: Map(),
    pins: Map(),
  }

  for at, row in edits.aired_rows {
    recording = (now.recording(id_in(row)) else before.recording(id_in(row))) else continue
    edits.aired.push(Heard { minute: slots[at].0, recording })
  }

  for at, (minute, category) in slots[aired_count..] {
    if rng.below(12) > 0 { edits.kept[minute] = id_in(rows[aired_count + at]) }
    if rng.below(6) == 0 { edits.kept[minute] = pick(edit rng, ["", "{rng.below(17)}"]) }
    if rng.below(30) == 0 { edits.kept[minute + 1] = pick(edit rng, ["", "0"]) }

    suitable = now.library.filter(recording => recording.category == category)
    if rng.below(edits.slots.size) == 0 and rng.choice(suitable) is some(recording) {
      edits.pins[minute] = recording.cells[0]
    }
  }

  edits
}

pub fn Edits.kept_file(self, header: [Text], edit rng: Rng) -> Text {
  var rows = @aired_rows
    + @kept.map((minute, id) => @station.time_cells(minute) + [id] + List<Text>.filled(7, "?"))
  rng.shuffle(edit rows)
  station.csv_line(header) + rows.map(row => station.csv_line(row)).join("")
}

fn Edits.kept_in(self, minute: Int) -> Text { @kept.get(minute) else "" }

// Stands for a track that has nothing to do with any other.
const stranger = "stranger"

// Returns the first firm rule that's broken if the slots have these ids.
fn Edits.first_broken(self, ids: [Text]) -> Wish? {
  var heard = copy @aired
  for at, (minute, category) in @slots {
    if ids[at] == "" { continue }
    recording = @station.recording(ids[at])
      else Recording { cells: [], song: -1 - at, people: [], category, moods: [] }
    heard.push(Heard { minute, recording })
  }

  @station.all_wishes().first_where(wish => wish.is_firm and @is_ever_broken(wish, heard))
}

fn Edits.is_ever_broken(self, wish: Wish, heard: [Heard]) -> Bool {
  for at in @aired.size..heard.size {
    if @station.is_broken(wish, heard[..at], heard[at]) { return true }
  }

  false
}

// Says whether the pins break this rule if no other slot is filled.
pub fn Edits.may_refuse(self, rule: Str) -> Bool {
  pinned = @pins.filter_map((minute, id) => Heard { minute, recording: try @station.recording(id) })
  @station.all_wishes().any(wish => {
    wish.is_firm and wish.words() == rule and @is_ever_broken(wish, @aired + pinned)
  })
}

pub fn Edits.has_early_pin(self) -> Bool {
  @pins.any((minute, id) => @station.recording(id) is some(pinned) and not pinned.is_out_at(minute))
}

pub fn Edits.has_had_premiere(self, recording: Recording) -> Bool {
  @aired.any(heard => {
    heard.recording.cells[0] == recording.cells[0] and recording.is_out_at(heard.minute)
  })
}

// Returns the id in each unpinned slot that a premiere has to take, by minute. Returns none if that
// depends on whether open slots can be filled, which is left to examples.
pub fn Edits.premieres(self) -> Map<Int, Text>? {
  due = @station.library
    .filter(recording => recording.premiere is some(time) and time >= 0)
    .filter(recording => not @has_had_premiere(recording))
    .sorted_by(recording => recording.premiere else 0)
  if due.is_empty() { return Map<Int, Text>() }

  var waiting = copy due, waits = 0
  taken = try @take_turns(edit waiting, edit waits)
  if waits == 0 { @plain_turns(due) } else { taken }
}

// This is all there is to it, so long as no firm rule gets in the way.
fn Edits.plain_turns(self, due: [Recording]) -> Map<Int, Text> {
  var taken = Map<Int, Text>()
  for recording in due {
    id = recording.cells[0]
    for (minute, category) in @slots {
      if category != recording.category or not recording.is_out_at(minute) { continue }
      if taken.has(minute) or (@pins.get(minute) else id) != id { continue }
      taken[minute] = id
      break
    }
  }

  taken.retain((minute, _) => not @pins.has(minute))
  taken
}

fn Edits.take_turns(self, edit waiting: List<Recording>, edit waits: Int) -> Map<Int, Text>? {
  var taken = Map<Int, Text>(), ids = @slots.map(slot => Text(@pins.get(slot.0) else ""))
  if @first_broken(ids) is not none { return none }
  for at, (minute, category) in @slots {
    for recording in waiting {
      if ids[at] != "" { break }
      if recording.category != category or not recording.is_out_at(minute) { continue }
      ids[at] = recording.cells[0]
      if @first_broken(ids) is none {
        taken[minute] = ids[at]
      } else {
        parted = ids.map(id => if id == "" { Text(stranger) } else { id })
        if @first_broken(parted) is none { return none }
        ids[at] = ""
        waits += 1
      }
    }

    waiting.retain(recording => recording.cells[0] != ids[at] or not recording.is_out_at(minute))
  }

  taken
}

// Returns the list of changes that has to end the note, given the id that each slot now has and the
// lines that were printed.
pub fn Edits.changes(self, ids: [Text], premieres: Map<Int, Text>, printed: [Text]) -> List<Text> {
  var lines = List<Text>()
  for minute in Set.of(@kept.keys() + @slots.map(slot => slot.0)).keys().sorted() {
    slot = @slots.find_where(slot => slot.0 == minute)
    both = [@kept_in(minute), slot.map(at => ids[at]) else ""]
    if both[0] == both[1] { continue }
    start = "- {@station.time(minute)}: {both.map(id => if id == "" { "empty" } else { id }).join(" -> ")} ("
    given = printed.filter_map(line => line.strip_prefix(start)?.trim_suffix(")")).first() else ""
    reason = if slot is some(at) { @reason(ids, premieres, at, given) } else { "no such slot" }
    lines.push("{start}{reason})")
  }

  lines
}

fn Edits.reason(self, ids: [Text], premieres: Map<Int, Text>, at: Int, given: Str) -> Text {
  (minute, category) = @slots[at]
  if @pins.has(minute) { return "pinned" }
  if premieres.has(minute) { return "premiere" }
  if @kept_in(minute) == "" { return "was empty" }
  recording = @station.recording(@kept_in(minute)) else return "not in the library"
  if recording.category != category { return "wrong category" }
  if not recording.is_out_at(minute) { return "before its premiere" }
  if @could_stay(ids, premieres, at) { return "it could have stayed" }

  // Only pins, premieres and earlier kept tracks count against it. The others just part their
  // neighbors.
  var counted = List.filled_by(ids.size, other => {
    time = @slots[other].0
    counts = ids[other] == ""
      or @pins.has(time)
      or premieres.has(time)
      or (other < at and ids[other] == @kept_in(time))
    if counts { ids[other] } else { Text(stranger) }
  })

  counted[at] = @kept_in(minute)
  if @first_broken(counted) is some(wish) { return "\"{wish.words()}\"" }

  // The slots beside it may have been filled once it had gone, as NOTES.md says.
  var heard = copy @aired
  for other, id in counted {
    heard.push(Heard { minute: @slots[other].0, recording: @station.recording(id) else continue })
  }

  is_fair = @station.all_wishes().any(wish => {
    wish.is_firm and "\"{wish.words()}\"" == given and @is_ever_broken(wish, heard)
  })

  if is_fair { given } else { "no reason" }
}

// Says whether a kept track could be put back, with at most one new track changed or added near it.
fn Edits.could_stay(self, ids: [Text], premieres: Map<Int, Text>, at: Int) -> Bool {
  var restored = copy ids
  restored[at] = @kept_in(@slots[at].0)
  if @first_broken(restored) is none { return true }
  for other in max(at - 2, 0)..min(at + 3, ids.size) {
    (minute, category) = @slots[other]
    is_staying = @pins.has(minute) or (ids[other] != "" and ids[other] == @kept_in(minute))
    if other == at or is_staying or premieres.has(minute) { continue }
    for recording in @station.library.filter(recording => recording.category == category) {
      if not recording.is_out_at(minute) { continue }
      restored[other] = recording.cells[0]
      if @first_broken(restored) is none { return true }
    }

    restored[other] = ids[other]
  }

  false
}
