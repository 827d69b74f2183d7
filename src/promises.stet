// What a listener can count on in a finished week, worded without the rules' own definitions.
part of week

import ./calendar
import ./rules

// Take any play of the week and any that was heard before it, even in an earlier week. If a
// performer or a song comes back too soon, or a song at the same time some days later, then the
// rule against that is an optional one, and is listed beside the slot.
pub proof fn no_repeat_goes_unreported(
  week: Week,
  at: Size,
  earlier: Play,
  days_later: Int,
  rule: Rule,
) {
  require at < week.entries.size and week.rules.has(rule)
  require week.history.has(earlier) or any before in 0..at { week.entries[before].play == earlier }
  claim if week.entries[at].play is some(later) and is_noticed(rule, earlier, later, days_later) {
    is_reported(week.entries[at], rule)
  }

  later = week.entries[at].play else return
  :spacing(spacing) = rule.demand else return
  if not is_noticed(rule, earlier, later, days_later) { return }
  prove rules.is_near_day(later.minute - earlier.minute, days_later, spacing.minutes)
    or spacing.of is not :time_of_day(_)
  prove rules.too_close(spacing, earlier, later)
}

spec fn is_noticed(rule: Rule, earlier: Play, later: Play, days_later: Int) -> Bool {
  :spacing(spacing) = rule.demand else return false
  gap = later.minute - earlier.minute
  is_same_song = earlier.track.song == later.track.song
  is_covered = spacing.categories.size == 0 or any category in spacing.categories {
    category == earlier.track.category or category == later.track.category
  }

  is_covered and match spacing.of {
    :artist => gap < spacing.minutes
      and any name in later.track.performers { earlier.track.performers.has(name) }
    :song => gap < spacing.minutes and is_same_song
    :time_of_day(days) => 1 <= days_later <= days
      and is_same_song
      and (gap - days_later * 24 * 60).abs() < spacing.minutes
  }
}

spec fn is_reported(entry: Entry, rule: Rule) -> Bool {
  not rule.is_firm and entry.relaxed.has(rule)
}

// The same goes for a mood in an hour that bans it.
pub proof fn no_banned_mood_goes_unreported(week: Week, at: Size, rule: Rule) {
  require at < week.entries.size and week.rules.has(rule)
  claim if rule.demand is :not_during(mood, hours)
      and hours.has(calendar.week_hour(week.entries[at].slot.minute))
      and plays_mood(week.entries[at], mood) {
    is_reported(week.entries[at], rule)
  }
}

// And for a mood that follows another, however many empty slots are between the two.
pub proof fn no_mood_change_goes_unreported(week: Week, before: Size, at: Size, rule: Rule) {
  require before < at < week.entries.size and week.rules.has(rule)
  require every between in before + 1..at { week.entries[between].play is none }
  claim if rule.demand is :not_after(mood, previous_mood)
      and plays_mood(week.entries[before], previous_mood)
      and plays_mood(week.entries[at], mood) {
    is_reported(week.entries[at], rule)
  }
}

// And for a stretch of slots that plays nothing but one mood, and too much of it.
pub proof fn no_long_run_goes_unreported(week: Week, first: Size, at: Size, rule: Rule) {
  require first <= at < week.entries.size and week.rules.has(rule)
  claim if rule.demand is :longest_run(mood, most)
      and plays_mood(week.entries[at], mood)
      and week.entries[first..at].all(entry => entry.play is none or plays_mood(entry, mood))
      and week.entries[first..at].count(entry => entry.play is not none) >= most {
    is_reported(week.entries[at], rule)
  }

  :longest_run(mood, most) = rule.demand else return
  if not week.entries[first..at].all(entry => entry.play is none or plays_mood(entry, mood)) {
    return
  }

  run = plays_in(week.entries[first..at])
  each_filled_slot_is_heard(week.entries[first..at])
  prove every play in run { play.track.moods.has(mood) }
}

spec fn plays_mood(entry: Entry, mood: Text) -> Bool {
  entry.play is some(play) and play.track.moods.has(mood)
}

proof fn each_filled_slot_is_heard(entries: [Entry]) {
  claim plays_in(entries).size == entries.count(entry => entry.play is not none)

  if entries.size > 0 { each_filled_slot_is_heard(entries[..entries.size - 1]) }
}
