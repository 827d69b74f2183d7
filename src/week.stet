// A finished week.
import ./pattern { Slot }
import ./tracks { Track }

// An entry with no track is a slot that couldn't be filled.
pub data Entry { slot: Slot, track: Track? }

pub type Week { pub readonly entries: List<Entry> }

pub fn Week.new(slots: [Slot], chosen: [Track?]) -> Week {
  require chosen.size == slots.size

  Week { entries: List.filled_by(slots.size, at => Entry { slot: slots[at], track: chosen[at] }) }
}

pub fn Week.empty_count(self) -> Int { @entries.count(entry => entry.track is none) }
