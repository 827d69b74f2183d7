// A finished week. Nothing here trusts the planner: each track is checked against the rules as
// it's added, and that check is also what finds the relaxed rules to list beside it.
part promises

import ./brief { Brief }
import ./pattern { Slot }
import ./rules { Play, Rule, breaks, in_order, is_broken }
import ./tracks { Track }

// A slot and what it plays, with the optional rules that were relaxed for it. If `play` is none,
// the slot couldn't be filled.
pub data Entry { slot: Slot, play: Play?, relaxed: List<Rule> }

pub type Week {
  pub readonly rules: List<Rule>,
  pub readonly history: List<Play>,
  pub readonly entries: List<Entry> = [],
  heard: List<Play>,
}
  claim @heard == @history + plays_in(@entries) and in_order(@heard)

  // Each slot plays its own category at its own time.
  claim every entry in @entries {
    if entry.play is some(play) {
      play.minute == entry.slot.minute and play.track.category == entry.slot.category
    }
  }

  // No slot starts before its track's premiere.
  claim every entry in @entries {
    if entry.play is some(play) and play.track.premiere is some(premiere) {
      premiere <= entry.slot.minute
    }
  }

  // A rule is listed beside a slot exactly if the slot's track breaks it.
  claim every at, entry in @entries {
    lists_what_it_breaks(entry, @rules, @history + plays_in(@entries[..at]))
  }

  // A firm rule is never among them, so none is ever broken.
  claim every entry in @entries, rule in entry.relaxed { not rule.is_firm }

// A listener doesn't hear an empty slot, so the tracks on each side of it are neighbors.
spec fn plays_in(entries: [Entry]) -> [Play] { entries.filter_map(entry => entry.play) }

spec fn lists_what_it_breaks(entry: Entry, all: [Rule], heard: [Play]) -> Bool {
  play = entry.play else return entry.relaxed.size == 0
  entry.relaxed == all.filter(rule => breaks(rule.demand, heard, play))
}

// `chosen` has the position in the library of each slot's track. Panics if one of them breaks a
// firm rule, is in the wrong category or is before its premiere, which is a bug.
pub fn Week.new(brief: Brief, chosen: [Int?]) -> Week {
  require chosen.size == brief.slots.size
  require every at in 1..brief.history.size {
    brief.history[at - 1].minute <= brief.history[at].minute
  }

  claim result.rules == brief.rules and result.history == brief.history
  claim result.entries.size == brief.slots.size
  claim every at, entry in result.entries { entry.slot == brief.slots[at] }
  claim every at, entry in result.entries {
    entry.play?.track == chosen[at].map(track => brief.library[track])
  }

  claim every entry in result.entries {
    if entry.play is some(play) { brief.library.has(play.track) }
  }

  var week = Week { rules: brief.rules, history: brief.history, heard: brief.history }
  for at, slot in brief.slots {
    week.add(slot, chosen[at].map(track => brief.library[track]))
  }

  week
}

fn Week.add(edit self, slot: Slot, choice: Track?) {
  entry = if choice is some(track) {
    @checked_entry(slot, track)
  } else {
    Entry { slot, play: none, relaxed: [] }
  }

  spec before = @entries
  prove lists_what_it_breaks(entry, @rules, @history + plays_in(before))
  if entry.play is some(play) { @heard.push(play) }
  @entries.push(entry)
  prove every at in 0..=before.size { @entries[..at] == before[..at] }
}

fn Week.checked_entry(self, slot: Slot, track: Track) -> Entry {
  if track.category != slot.category { panic("a track was planned outside its category") }
  if track.is_held_at(slot.minute) { panic("a track was planned before its premiere") }
  if @heard.last() is some(last) and last.minute > slot.minute { panic("slots are out of order") }

  play = Play { minute: slot.minute, track }
  relaxed = @rules.filter(rule => is_broken(rule.demand, @heard, play))
  if relaxed.any(rule => rule.is_firm) { panic("the plan breaks a firm rule") }
  Entry { slot, play, relaxed }
}

pub fn Week.empty_count(self) -> Int { @entries.count(entry => entry.play is none) }
