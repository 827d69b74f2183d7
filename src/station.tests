// A made-up music service, for testing the whole command. It writes the editor's two files, and
// knows from README.md alone what they mean. It shares no code with the program.
import csv
import random { Rng }
import time { Date }

const day_names: List<Text> = ["mon", "tue", "wed", "thu", "fri", "sat", "sun"]
const categories: List<Text> = ["new", "old gold", "rare"]
const moods: List<Text> = ["calm", "loud"]
const people: List<Text> = ["Ann", "AC/DC", "The-Dream", "Zoë", "Cy", "Di", "Ed", "Flo"]
const respelled: List<Text> = ["ANN", "AC-DC", "The Dream", "Zoe", "C.Y.", "Di!", "ed", "Flo"]
const suffixes: List<Text> = ["", "", "", ", Jr.", ", SR", " & Friends", " and Her Orchestra"]

// `cells` is the track's row, and the other fields are the truth behind it.
pub data Recording {
  cells: List<Text>,
  song: Int,
  people: List<Int>,
  category: Text,
  moods: List<Text>,
  premiere: Int? = none,
}

pub fn Recording.is_out_at(self, minute: Int) -> Bool { minute >= (@premiere else minute) }

// Minutes count from the start of the first week.
pub data Heard { minute: Int, recording: Recording }

data Hours { first_day: Int, days: Int, first_hour: Int, hours: Int }

type Meaning =
  | artist(minutes: Int)
  | song(minutes: Int)
  | shift(minutes: Int, days: Int)
  | ban(mood: Text, Hours)
  | follow(mood: Text, previous: Text)
  | run(mood: Text, most: Int)

pub data Wish { is_firm: Bool, meaning: Meaning, only_for: List<Text> = [] }

pub type Station {
  pub readonly start: Date,
  pub readonly library: List<Recording>,
  lines: List<(Hours, List<Text>)>,
  wishes: List<Wish>,
  premiere_cells: Map<Text, Text> = Map(),  // By id. If it's empty, there's no such column.
}

pub fn pick<T: Copy>(edit rng: Rng, items: [T]) -> T { items[rng.below(items.size)] }

fn some_of(edit rng: Rng, items: [Text]) -> List<Text> {
  rng.sample(items, rng.between(0, items.size))
}

pub fn Station.draw(seed: Int) -> Station {
  var rng = random.new(seed)
  lines = List.filled_by(rng.between(1, 3), _ => {
    (
      Hours.draw(edit rng),
      List.filled_by(pick(edit rng, [1, 2, 3, 7]), _ => pick(edit rng, categories)),
    )
  })

  var station = Station {
    start: Date.from_day_number(pick(edit rng, [-10, 19_775, 20_810]) + rng.below(7)),
    library: List.filled_by(rng.between(0, 16), id => Recording.draw(edit rng, id)),
    lines,
    wishes: [],
  }

  played = station.played_categories()
  station.wishes = List.filled_by(rng.between(0, 5), _ => Wish.draw(edit rng, played))
  station
}

// Returns the station after the editor has pulled or moved some tracks, and added firm rules.
pub fn Station.changed(self, edit rng: Rng) -> Station {
  var now = copy self
  now.library.retain(_ => rng.below(6) > 0)
  for edit recording in now.library {
    if rng.below(10) > 0 { continue }
    recording.category = pick(edit rng, categories)
    recording.cells[5] = recording.category
  }

  for _ in 0..rng.below(3) {
    now.wishes.push(Wish { ..Wish.draw(edit rng, @played_categories()), is_firm: true })
  }

  // These are the rules that can reach across an open slot.
  mood = pick(edit rng, moods)
  meanings: List<Meaning> = [:follow(mood, pick(edit rng, moods)), :run(mood, rng.between(1, 3))]
  for meaning in rng.sample(meanings, rng.below(3)) {
    now.wishes.insert(rng.between(0, now.wishes.size), Wish { is_firm: true, meaning })
  }

  if @premiere_cells.is_empty() { now } else { now.with_premieres(edit rng) }
}

// Returns the station after the editor has written or cleared some premieres.
pub fn Station.with_premieres(self, edit rng: Rng) -> Station {
  var now = copy self
  starts = (@slots(0) + @slots(1).first_items(3)).map(slot => slot.0)
  crowded = pick(edit rng, starts)
  for edit recording in now.library {
    id = copy recording.cells[0]
    if rng.below(2) == 0 { continue }
    near = pick(edit rng, [crowded, pick(edit rng, starts)])
    minute = pick(edit rng, [near, near, near + 1, near - 1, near - near % 1440, -1])
    recording.premiere = if rng.below(4) == 0 { none } else { minute }
    now.premiere_cells[id] = if recording.premiere is none {
      blank_cell(edit rng)
    } else if minute % 1440 == 0 {
      "{@date_at(minute)}"
    } else {
      @time(minute)
    }
  }

  now
}

pub fn Station.recording(self, id: Str) -> Recording? {
  @library.first_where(recording => recording.cells[0] == id)
}

fn Hours.draw(edit rng: Rng) -> Hours {
  Hours {
    first_day: rng.below(7),
    days: rng.between(1, 4),
    first_hour: pick(edit rng, [0, 6, 23]),
    hours: rng.between(1, 2),
  }
}

fn Recording.draw(edit rng: Rng, id: Int) -> Recording {
  song = rng.below(10)
  category = pick(edit rng, categories)
  tags = some_of(edit rng, moods)
  var on_it = rng.sample(List.filled_by(people.size, person => person), 2)
  names = on_it.map(person => {
    pick(edit rng, [people[person], respelled[person]]) + pick(edit rng, suffixes)
  })

  var title = pick(edit rng, ["Song {song}", "\"Song\", {song} (Live)", "=SONG\n{song} - Demo"])
  var artist = names[0], guests = "", song_cell = ""
  match rng.below(6) {
    0 => guests = names[1]
    1 => artist.add(" & {names[1]}")
    2 => title.add(" (feat. {names[1]})")
    3 => {
      title = "Canción"
      song_cell = "Song {song}"
      on_it.truncate(1)
    }
    else => on_it.truncate(1)
  }

  mood_cell = tags.join(pick(edit rng, ["; ", ","]))
  cells: List<Text> = ["{id}", title, artist, guests, song_cell, category.upper_ascii(), mood_cell]
  Recording { cells, song, people: on_it, category, moods: tags }
}

// Returns one of the ways to say that a track has no guests, or no song but its title.
fn blank_cell(edit rng: Rng) -> Text {
  match rng.below(3) {
    0 => ""
    1 => List.filled_by(rng.between(1, 3), _ => "{pick(edit rng, "-–—".char_list())}").join("")
    else => {
      word = pick(edit rng, ["n/a", "none"])
      word.char_list().map(char => pick(edit rng, ["{char}", "{char}".upper_ascii()])).join("")
    }
  }
}

// Writes a library or a playlist again, with fillers in most of the blank cells that take them.
pub fn with_fillers(text: Str, edit rng: Rng) -> Text {
  var rows = csv.rows(text, ',')
  header = copy rows[0]
  for edit row in rows {
    for at, column in header {
      if column is not "guests" | "song" | "premiere" or row[at] != "" { continue }
      space = pick(edit rng, ["", " ", "\t", "\u{a0}"])
      row[at] = "{space}{blank_cell(edit rng)}{space}"
    }
  }

  rows.map(row => csv_line(row)).join("")
}

fn Wish.draw(edit rng: Rng, played: [Text]) -> Wish {
  minutes = pick(edit rng, [0, 9, 30, 61, 720])
  mood = pick(edit rng, moods)
  meaning: Meaning = match rng.below(6) {
    0 => :artist(minutes)
    1 => :song(minutes * pick(edit rng, [1, 14]))
    2 => :shift(minutes, rng.between(1, 8))
    3 => :ban(mood, Hours.draw(edit rng))
    4 => :follow(mood, pick(edit rng, moods))
    else => :run(mood, rng.below(4))
  }

  is_spacing = meaning is :artist(_) | :song(_) | :shift(_, _)
  only_for = if is_spacing { some_of(edit rng, played) } else { List<Text>() }
  Wish { is_firm: rng.below(3) == 0, meaning, only_for }
}

// Returns the id in a row of a playlist.
pub fn id_in(row: [Text]) -> Text { row[3] }

pub fn csv_line(cells: [Text]) -> Text {
  cells.map(cell => "\"{cell.replace("\"", "\"\"")}\"").join(",") + "\n"
}

pub fn Station.tracks_file(self) -> Text {
  header = "id,title,artist,guests,song,category,mood"
  if @premiere_cells.is_empty() {
    return "{header}\n" + @library.map(recording => csv_line(recording.cells)).join("")
  }

  "premiere,{header}\n"
    + @library
      .map(recording => {
        csv_line([Text(@premiere_cells.get(recording.cells[0]) else "")] + recording.cells)
      })
      .join("")
}

pub fn Station.pattern_file(self) -> Text {
  hours = @lines.map(((hours, slots)) => "{hours.words()}: {slots.join(", ")}")
  rules = @wishes.map(wish => "{if wish.is_firm { "firm" } else { "optional" }}: {wish.words()}")
  (hours + rules).join("\n")
}

fn Hours.words(self) -> Text {
  last_day = day_names[(@first_day + @days - 1) % 7]
  "{day_names[@first_day]}-{last_day} {@first_hour}-{(@first_hour + @hours) % 24}"
}

pub fn Wish.words(self) -> Text {
  ending = if @only_for.is_empty() { "" } else { " for {@only_for.join(", ")}" }
  match @meaning {
    :artist(minutes) => "artist spacing {time_words(minutes)}{ending}"
    :song(minutes) => "song spacing {time_words(minutes)}{ending}"
    :shift(minutes, days) => "repeat shift {time_words(minutes)} over {days} days{ending}"
    :ban(mood, hours) => "no {mood} on {hours.words()}"
    :follow(mood, previous) => "no {mood} after {previous}"
    :run(mood, most) => "at most {most} {mood} in a row"
  }
}

fn time_words(minutes: Int) -> Text {
  if minutes % 1440 == 0 { return "{minutes / 1440}d" }
  if minutes % 60 == 0 { "{minutes / 60}h" } else { "{minutes}m" }
}

// `hour` counts from the start of a Monday.
fn Hours.has(self, hour: Int) -> Bool {
  for day in @first_day..@first_day + @days {
    if (hour - day * 24 - @first_hour).floor_mod(7 * 24) < @hours { return true }
  }

  false
}

fn Station.hour_since_monday(self, minute: Int) -> Int { (@start.weekday() - 1) * 24 + minute / 60 }

fn Station.categories_in(self, hour: Int) -> List<Text> {
  (_, slots) = @lines.last_where(((hours, _)) => hours.has(hour)) else return []
  slots
}

fn Station.played_categories(self) -> List<Text> {
  Set.of(List.filled_by(7 * 24, hour => @categories_in(hour)).flat_map(slots => slots)).keys()
}

// Returns the minute and the category of each slot in a week. The first week is 0.
pub fn Station.slots(self, week: Int) -> List<(Int, Text)> {
  var slots = List<(Int, Text)>()
  for top in week * 7 * 1440..(week + 1) * 7 * 1440 by 60 {
    wanted = @categories_in(@hour_since_monday(top))
    for at, category in wanted { slots.push((top + 60 * at / wanted.size, category)) }
  }

  slots
}

pub fn Station.date_at(self, minute: Int) -> Date {
  @start.plus_days(minute.floor_div(1440)) else panic("the calendar goes on")
}

pub fn Station.time_cells(self, minute: Int) -> List<Text> {
  date = @date_at(minute)
  clock = "{(minute.floor_mod(1440) / 60).zero_pad(2)}:{minute.floor_mod(60).zero_pad(2)}"
  ["{date}", day_names[date.weekday() - 1], clock]
}

pub fn Station.time(self, minute: Int) -> Text {
  cells = @time_cells(minute)
  "{cells[0]} {cells[2]}"
}

// Returns the default rules, and then the editor's.
pub fn Station.all_wishes(self) -> List<Wish> {
  shift = @default_wish(:shift(60, 2), meaning => meaning is :shift(_, _))
  shift + @default_wish(:artist(60), meaning => meaning is :artist(_)) + @wishes
}

fn Station.default_wish(self, take meaning: Meaning, is_alike: fn(Meaning) -> Bool) -> List<Wish> {
  played = @played_categories()
  var left = copy played
  for wish in @wishes {
    if is_alike(wish.meaning) { left.retain(category => not wish.is_for(category)) }
  }

  if left.is_empty() { return [] }
  [Wish { is_firm: false, meaning, only_for: if left == played { [] } else { left } }]
}

fn Wish.is_for(self, category: Str) -> Bool { @only_for.is_empty() or @only_for.has(category) }

pub fn Station.is_broken(self, wish: Wish, before: [Heard], now: Heard) -> Bool {
  tags = now.recording.moods
  match wish.meaning {
    :ban(mood, hours) => tags.has(mood) and hours.has(@hour_since_monday(now.minute))
    :follow(mood, previous) => tags.has(mood) and run_at_end(before, previous) > 0
    :run(mood, most) => tags.has(mood) and run_at_end(before, mood) >= most
    else => before.any(earlier => wish.is_repeat(earlier, now))
  }
}

// Says whether a recording would clash with a rule, on either side, in place of the play at `at`.
pub fn Station.would_clash(self, heard: [Heard], at: Int, recording: Recording) -> Bool {
  now = Heard { minute: heard[at].minute, recording }
  swapped = heard[..at] + [now] + heard[at + 1..]
  @all_wishes().any(wish => {
    // These are the most tracks that a mood rule looks back over.
    reach = match wish.meaning {
      :follow(_, _) => 1
      :run(_, most) => most
      else => 0
    }

    heard[at + 1..].any(later => wish.is_repeat(now, later))
      or List
        .filled_by(min(reach + 1, heard.size - at), step => at + step)
        .any(last => @is_broken(wish, swapped[..last], swapped[last]))
  })
}

fn run_at_end(before: [Heard], mood: Str) -> Int {
  before.size - 1 - (before.find_last_where(heard => not heard.recording.moods.has(mood)) else -1)
}

fn Wish.is_repeat(self, earlier: Heard, now: Heard) -> Bool {
  if not @is_for(earlier.recording.category) and not @is_for(now.recording.category) {
    return false
  }

  gap = now.minute - earlier.minute
  is_same_song = earlier.recording.song == now.recording.song
  match @meaning {
    :artist(minutes) =>
      gap < minutes and earlier.recording.people.any(person => now.recording.people.has(person))
    :song(minutes) => is_same_song and gap < minutes
    :shift(minutes, days) => is_same_song
      and List.filled_by(days, day => gap - (day + 1) * 1440).any(moved => moved.abs() < minutes)
    else => false
  }
}
