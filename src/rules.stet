// What each kind of rule means. The spec functions are the definition, and `is_broken` is proved to
// agree with them. The planner has faster ways of its own, and is checked against this module.
import ./calendar { Minute, WeekHour, minutes_per_day }
import ./tracks { Track }

// A number as the editor writes it. The limit keeps sums of minutes far from overflowing.
pub type Amount = Int where 0 <= it <= 1_000_000
pub type Minutes = Int where 0 <= it <= 1_000_000 * minutes_per_day

pub data Rule { text: Text, is_firm: Bool, demand: Demand }

pub type Demand =
  | spacing(Spacing)
  | not_during(mood: Text, hours: List<WeekHour>)
  | not_after(mood: Text, previous_mood: Text)
  | longest_run(mood: Text, most: Amount)

// Two plays have to be at least `minutes` apart. If any categories are given, that only applies
// when one of the two plays is in one of them.
pub data Spacing { of: Subject, minutes: Minutes, categories: List<Text> }
  where of is not :time_of_day(_) or minutes <= minutes_per_day / 2

// `time_of_day` keeps a song away from the times at which it played on that many days before.
pub type Subject = artist | song | time_of_day(days: Amount)

pub data Play { minute: Minute, track: Track }

pub spec fn in_order(plays: [Play]) -> Bool {
  every i in 0..plays.size, j in i..plays.size { plays[i].minute <= plays[j].minute }
}

// Whether `play` breaks a rule, given all that was heard before it.
pub spec fn breaks(demand: Demand, heard: [Play], play: Play) -> Bool {
  match demand {
    :spacing(spacing) => any earlier in heard { too_close(spacing, earlier, play) }
    :not_during(mood, hours) =>
      play.track.moods.has(mood) and hours.has(calendar.week_hour(play.minute))
    :not_after(mood, previous_mood) => play.track.moods.has(mood)
      and heard.size > 0
      and heard[heard.size - 1].track.moods.has(previous_mood)
    :longest_run(mood, most) => play.track.moods.has(mood)
      and heard.size >= most
      and every at in heard.size - most..heard.size { heard[at].track.moods.has(mood) }
  }
}

pub spec fn too_close(spacing: Spacing, earlier: Play, later: Play) -> Bool {
  gap = later.minute - earlier.minute
  applies = spacing.categories.size == 0
    or spacing.categories.has(earlier.track.category)
    or spacing.categories.has(later.track.category)
  applies and match spacing.of {
    :artist => gap < spacing.minutes
      and any performer in earlier.track.performers { later.track.performers.has(performer) }
    :song => gap < spacing.minutes and earlier.track.song == later.track.song
    :time_of_day(days) => earlier.track.song == later.track.song
      and any day in 1..=days { is_near_day(gap, day, spacing.minutes) }
  }
}

pub spec fn is_near_day(gap: Int, day: Int, minutes: Int) -> Bool {
  day * 1440 - minutes < gap < day * 1440 + minutes
}

pub fn Demand.moods(self) -> List<Text> {
  match self {
    :spacing(_) => []
    :not_during(mood, _) | :longest_run(mood, _) => [mood]
    :not_after(mood, previous_mood) => [mood, previous_mood]
  }
}

pub fn Spacing.covers(self, category: Str) -> Bool {
  @categories.is_empty() or @categories.has(category)
}

// Plays that are at least this many minutes apart never break the rule.
pub fn Spacing.reach(self) -> Int {
  if @of is :time_of_day(days) { days * minutes_per_day + @minutes } else { @minutes }
}

// Returns how many minutes short two plays of one artist or song are, if they're `gap` apart.
pub fn Spacing.shortfall(self, gap: Int) -> Int {
  claim result >= 0
  claim (result > 0) == match @of {
    :artist | :song => gap < @minutes
    :time_of_day(days) => any day in 1..=days { is_near_day(gap, day, @minutes) }
  }

  :time_of_day(days) = @of else return max(@minutes - gap, 0)
  nearest_day = (gap + minutes_per_day / 2) / minutes_per_day
  prove is_near_day(gap, nearest_day, @minutes) == ((gap - nearest_day * 1440).abs() < @minutes)
  if not 1 <= nearest_day <= days { return 0 }
  max(@minutes - (gap - nearest_day * minutes_per_day).abs(), 0)
}

fn is_too_close(spacing: Spacing, earlier: Play, later: Play) -> Bool {
  claim result == too_close(spacing, earlier, later)

  if spacing.shortfall(later.minute - earlier.minute) == 0 { return false }
  if not spacing.covers(earlier.track.category) and not spacing.covers(later.track.category) {
    return false
  }

  match spacing.of {
    :artist => earlier.track.performers.any(performer => later.track.performers.has(performer))
    :song | :time_of_day(_) => earlier.track.song == later.track.song
  }
}

fn breaks_spacing(spacing: Spacing, heard: [Play], play: Play) -> Bool {
  proved require in_order(heard)
  claim result == any earlier in heard { too_close(spacing, earlier, play) }

  for earlier in reverse heard {
    if play.minute - earlier.minute >= spacing.reach() { return false }
    if is_too_close(spacing, earlier, play) { return true }
  }

  false
}

pub fn is_broken(demand: Demand, heard: [Play], play: Play) -> Bool {
  proved require in_order(heard)
  claim result == breaks(demand, heard, play)

  match demand {
    :spacing(spacing) => breaks_spacing(spacing, heard, play)
    :not_during(mood, hours) =>
      play.track.moods.has(mood) and hours.has(calendar.week_hour(play.minute))
    :not_after(mood, previous_mood) => play.track.moods.has(mood)
      and heard.last() is some(previous)
      and previous.track.moods.has(previous_mood)
    :longest_run(mood, most) => play.track.moods.has(mood)
      and heard.size >= most
      and heard.last_items(most).all(earlier => earlier.track.moods.has(mood))
  }
}
