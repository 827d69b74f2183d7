// Turns the kept rows and the pins into what's asked of the planner, and afterwards says what
// changed and why.
import time { Date }
import ./brief { Brief }
import ./calendar { Minute }
import ./mistake { BadOption }
import ./pattern { Slot }
import ./pins { Pin }
import ./planner { Request, Revised }
import ./playlist { KeptRow }
import ./rules { Play }
import ./tracks
import ./week { Week }

pub type Reason =
  | no_such_slot
  | pinned
  | premiere
  | not_in_library
  | wrong_category
  | before_premiere
  | breaks(rule: Text)
  | was_empty

// An id is "" for no track.
pub data Change { minute: Minute, old_id: Text, new_id: Text, reason: Reason }

// A slot with its kept row, or either one without the other. If the row's id can't be asked for,
// `reason` says why.
type Place { minute: Minute, slot: Int?, kept_id: Text, reason: Reason? }

pub type Revision {
  places: List<Place> = [],  // In order of time.
  pub readonly requests: List<Request> = [],
}

// Reads --from, given all of the week's slots.
pub fn parse_from(option: Text?, slots: [Slot], start: Date) -> Minute? {
  claim if succeeds { (result is none) == (option is none) }

  text = try option
  from = calendar.parse_minute(text)
    else fail BadOption { message: "--from: expected a time such as \"2027-01-13 14:00\"" }

  if not calendar.is_in_week(from, start) {
    fail BadOption { message: "--from isn't in the week of {start}" }
  }

  if slots.all(slot => slot.minute < from) {
    fail BadOption { message: "--from is after the week's last slot" }
  }

  from
}

// Returns the brief for the part of the week that's still to be planned.
pub fn remainder(whole: Brief, aired: [Play], from: Minute?) -> Brief {
  slots = if from is some(first) {
    whole.slots.filter(slot => slot.minute >= first)
  } else {
    whole.slots
  }

  Brief { ..whole, history: whole.history + aired, slots, aired_count: aired.size }
}

// The rows are in order of time.
pub fn Revision.new(brief: Brief, rows: [KeptRow], pinned: Map<Int, Pin>) -> Revision {
  positions = tracks.positions_by_id(brief.library)
  (ids, spare_rows) = match_rows(brief.slots, rows)
  var revision = Revision {}
  for at, slot in brief.slots {
    (request, reason): (Request, Reason?) = match positions.get(ids[at]) {
      _ if pinned.get(at) is some(pin) => (:pinned(pin.track), :pinned)
      none => (:open, if ids[at].is_empty() { :was_empty } else { :not_in_library })
      some(track) if brief.library[track].category != slot.category => (:open, :wrong_category)
      some(track) if brief.library[track].is_held_at(slot.minute) => (:open, :before_premiere)
      some(track) => (:kept(track), none)
    }

    revision.requests.push(request)
    revision.places.push(Place { minute: slot.minute, slot: at, kept_id: ids[at], reason })
  }

  for row in spare_rows {
    revision.places.push(Place {
      minute: row.minute,
      slot: none,
      kept_id: row.id,
      reason: :no_such_slot,
    })
  }

  revision.places.sort_by(place => place.minute)
  revision
}

// Returns the kept id for each slot, and the rows that have no slot.
fn match_rows(slots: [Slot], rows: [KeptRow]) -> (List<Text>, List<KeptRow>) {
  var ids = List<Text>.filled(slots.size, ""), spare = List<KeptRow>(), next = 0
  for row in rows {
    while next < slots.size and slots[next].minute < row.minute { next += 1 }
    if next < slots.size and slots[next].minute == row.minute {
      ids[next] = row.id
      next += 1
    } else {
      spare.push(row)
    }
  }

  (ids, spare)
}

// `revised` has the planner's account of the kept tracks that it moved. Panics if that leaves one
// out, which is a bug.
pub fn Revision.changes(self, finished: Week, revised: Revised) -> List<Change> {
  // A slot or a row is listed exactly if it doesn't have the id that it had.
  claim result.map(change => (change.minute, change.old_id, change.new_id))
    == @places
      .map(place => (place.minute, place.kept_id, place.id_in(finished)))
      .filter(((_, old_id, new_id)) => old_id != new_id)

  var changes = List<Change>()
  for place in @places {
    new_id = place.id_in(finished)
    if new_id == place.kept_id { continue }
    reason = place.reason_given(revised) else panic("a track was moved for no reason")
    changes.push(Change { minute: place.minute, old_id: place.kept_id, new_id, reason })
  }

  changes
}

fn Place.reason_given(self, revised: Revised) -> Reason? {
  if @slot is some(slot) and revised.premieres.has(slot) { return :premiere }
  if @reason is not none { return @reason }
  rule = try revised.reasons.get(try @slot)
  :breaks(rule.text)
}

fn Place.id_in(self, finished: Week) -> Text {
  slot = @slot else return ""
  finished.entries[slot].play?.track.id else ""
}
