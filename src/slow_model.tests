// A slow model to compare the planner with, and worlds so small that rules often collide in them.
// It measures by the rules module, and not by the board's versions of the rules.
import ./board
import ./brief { Brief }
import ./calendar
import ./helpers { brief_of, library_of, monday }
import ./rules { Demand, Play, is_broken }
import ./tracks { Track }
import ./week { Week }

// --- Small worlds ---

type Name = a | b | c | d
pub type Group = x | y
type Mood = slow | loud

pub type SampleTrack {
  song: Name,
  artist: Name,
  guest: Name?,
  category: Group,
  mood: Mood?,
  premiere: Premiere,
}

table Premiere | cell: Str {
  blank        | ""
  filler       | "-"
  last_week    | "2027-01-10 23:00"
  on_a_slot    | "2027-01-11 23:20"
  midweek      | "2027-01-12 00:01"
  next_week    | "2027-01-18"
}

pub table SampleRule | text: Str {
  artist             | "artist spacing 40m"
  artist_in          | "artist spacing 2h for x"
  song               | "song spacing 1h"
  song_in            | "song spacing 25h for y"
  shift              | "repeat shift 30m over 2 days"
  ban                | "no slow on tue 00-01"
  sequence           | "no loud after slow"
  never_two          | "no slow after slow"
  run                | "at most 2 loud in a row"
  never_loud         | "at most 0 loud in a row"
}

pub type SampleTracks = List<SampleTrack> where it.size <= 12
pub type SampleRules = List<(SampleRule, Bool)> where it.size <= 5

fn rows_of(samples: [SampleTrack]) -> List<Text> {
  samples.map(track => {
    tags = "{track.mood?.name else ""},{track.guest?.name else ""}"
    "{track.song},{track.artist},{track.category},{tags},{track.premiere.cell}"
  })
}

pub fn sample_brief(samples: SampleTracks, earlier: SampleTracks, stated: SampleRules) -> Brief {
  lines =
    stated.map(((rule, is_firm)) => "{if is_firm { "firm" } else { "optional" }}: {rule.text}")
  var brief =
    brief_of("mon-tue 23-01: x, y, x\nmon 0-1: x, y\n{lines.join("\n")}", rows_of(samples))
  for at, track in library_of(rows_of(earlier)) {
    brief.history.push(Play { minute: calendar.start_of(monday) - 10 * (earlier.size - at), track })
  }

  brief
}

// --- How far a track bends the rules ---

// Adds up the minutes by which the play at `at` is too close to others, or counts its mood clashes.
pub fn bend(demand: Demand, plays: [Play], at: Int) -> Int {
  earlier_count = match demand {
    :spacing(_) => {
      return (
        plays[..at].sum(other => missing_minutes(demand, other, plays[at]))
          + plays[at + 1..].sum(other => missing_minutes(demand, plays[at], other))
      )
    }
    :not_during(_, _) => 0
    :not_after(_, _) => 1
    :longest_run(_, most) => most
  }

  var clashes = 0
  for last in at..min(at + earlier_count + 1, plays.size) {
    if is_broken(demand, plays[..last], plays[last]) { clashes += 1 }
  }

  clashes
}

fn missing_minutes(demand: Demand, earlier: Play, later: Play) -> Int {
  :spacing(spacing) = demand else return 0
  if not is_broken(demand, [earlier], later) { return 0 }
  gap = later.minute - earlier.minute
  apart = if spacing.of is :time_of_day(_) { min(gap % 1440, 1440 - gap % 1440) } else { gap }
  spacing.minutes - apart
}

// Returns all that would be heard with this track in the slot, and its position in that.
pub fn plays_with(finished: Week, slot: Int, track: Track) -> (List<Play>, Int) {
  before = finished.history + finished.entries[..slot].filter_map(entry => entry.play)
  after = finished.entries[slot + 1..].filter_map(entry => entry.play)
  (before + [Play { minute: finished.entries[slot].slot.minute, track }] + after, before.size)
}

pub fn is_out(track: Track, minute: Int) -> Bool { (track.premiere else minute) <= minute }

// Returns how far down the editor's list a track would have to go in one slot, with the rest of the
// week as it is: 0 if it keeps every rule, and none if it breaks a firm one or isn't out yet.
pub fn depth(finished: Week, slot: Int, track: Track) -> Int? {
  if not is_out(track, finished.entries[slot].slot.minute) { return none }
  (plays, at) = plays_with(finished, slot, track)
  var deepest = 0
  for index, rule in finished.rules {
    if bend(rule.demand, plays, at) == 0 { continue }
    if rule.is_firm { return none }
    deepest = index + 1
  }

  deepest
}

// Returns how far a track would bend each rule in one slot, starting with the last to give way.
pub fn bends(finished: Week, slot: Int, track: Track) -> List<Int> {
  (plays, at) = plays_with(finished, slot, track)
  finished.rules.reversed().map(rule => bend(rule.demand, plays, at))
}

// Returns a week's empty slots, and then all its bends of each rule from the last to give way.
pub fn flaws_in(brief: Brief, chosen: [Int?]) -> List<Int> {
  finished = Week.new(brief, chosen)
  plays = finished.history + finished.entries.filter_map(entry => entry.play)
  positions = List.filled_by(plays.size - brief.history.size, at => brief.history.size + at)
  [finished.empty_count()]
    + brief.rules.reversed().map(rule => positions.sum(at => bend(rule.demand, plays, at)))
}

// --- How long a track has rested ---

// Returns the minutes to the nearest play of a track's song, and to the nearest of this recording.
pub fn rest_among(plays: [Play], minute: Int, track: Track) -> (Int, Int) {
  of_song = plays.filter(play => play.track.song == track.song)
  of_recording = plays.filter(play => play.track == track)
  (nearest_of(of_song, minute), nearest_of(of_recording, minute))
}

fn nearest_of(plays: [Play], minute: Int) -> Int {
  plays.map(play => (play.minute - minute).abs()).min() else board.never_played
}
