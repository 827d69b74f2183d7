// Reads --pin, which puts a track in a slot by hand.
import unicode
import ./brief { Brief }
import ./calendar
import ./mistake { BadOption }
import ./planner { BadPin }
import ./tracks

// `option` is what the editor wrote, and `track` is a position in the library.
pub data Pin { option: Text, track: Int }

// Returns the pins by slot.
pub fn parse(options: [Text], brief: Brief) -> Map<Int, Pin> {
  positions = tracks.positions_by_id(brief.library)
  var pinned = Map<Int, Pin>()
  for option in options {
    (when, rest) = option.cut('=')
    (some(minute), some(id)) = (calendar.parse_minute(when), rest.map(id => unicode.trim(id)))
      else fail refusal(option, `expected a time and an id, such as "2027-01-15 08:00=107"`)
    slot = brief.slots.find_where(slot => slot.minute == minute)
      else fail refusal(option, "no slot that's still to be planned starts then")
    track = positions.get(id) else fail refusal(option, "no track has that id")
    category = brief.slots[slot].category
    if brief.library[track].category != category {
      fail refusal(option, "the track isn't in the slot's category, \"{category}\"")
    }

    if brief.library[track].is_held_at(minute) {
      fail refusal(option, "that's before the track's premiere")
    }

    if pinned.get(slot) is some(other) and other.track != track {
      fail refusal(option, "--pin \"{other.option}\" is for the same slot")
    }

    pinned[slot] = Pin { option, track }
  }

  pinned
}

pub fn explain(bad: BadPin, pinned: Map<Int, Pin>) -> BadOption {
  pin = pinned.get(bad.slot) else panic("the planner only refuses a pin")
  cause = if bad.is_across_gap { ", since no track was found for the slots before it" } else { "" }
  refusal(pin.option, "it breaks \"{bad.rule.text}\"{cause}")
}

fn refusal(option: Str, problem: Str) -> BadOption {
  BadOption { message: "--pin \"{option}\": {problem}" }
}
