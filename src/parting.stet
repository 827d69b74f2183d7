// Kept tracks, pins and premieres with open slots between them would be neighbors if those stayed
// empty. Where that would break a firm mood rule, this finds a track to part them, or else gives
// one up.
part of planner

// A gap grows with each kept track that's given up at its end. This bounds the search, by how many
// of its last slots are tried again once they've failed.
const max_slots_retried = 4

// A stretch of tracks that breaks a rule unless one of the `open` slots in it is filled.
type Clash { rule: Rule, open: List<Int>, last_kept: Int?, last_premiere: Int?, end: Int }

// Returns what stays, and the rule for each slot whose kept track was given up.
fn Keeper.find_footing(edit self) -> (Footing, Map<Int, Rule>) {
  var given_up = Map<Int, Rule>()
  while @give_up_tracks(edit given_up, spared: none) is some(clash) {
    slot = clash.last_premiere
      else fail BadPin { slot: clash.end, rule: clash.rule, is_across_gap: true }

    // Nothing has to give way to a premiere that has lost its slot, so this starts again.
    _ = @premieres.swap_remove(slot)
    @lost_slots.add(slot)
    given_up.clear()
  }

  // A track may have gone because of one that was given up afterwards, so each gets a second try.
  var footing = @footing()
  for slot in 0..@requests.size {
    if not given_up.has(slot) { continue }
    var trial = copy given_up
    _ = trial.swap_remove(slot)
    if @give_up_tracks(edit trial, spared: slot) is some(clash) {
      if clash.last_kept == slot { given_up[slot] = clash.rule }
    } else {
      given_up = trial
      footing = @footing()
    }
  }

  (footing, given_up)
}

// Gives up one kept track at a time, since each may let others stay, until the rest can stand.
// Returns the clash if it comes to one that only a pin, a premiere or the spared track could end.
fn Keeper.give_up_tracks(edit self, edit given_up: Map<Int, Rule>, spared: Int?) -> Clash? {
  while @stand_without(given_up) is some(clash) {
    slot = clash.last_kept else return clash
    if slot == spared { return clash }
    given_up[slot] = clash.rule
  }

  none
}

// Sets up the board with what would stay, and the tracks that part it. Returns the first clash that
// can't be parted. One among pins and premieres comes last, as giving up a kept track may yet free
// a track for it.
fn Keeper.stand_without(edit self, given_up: Map<Int, Rule>) -> Clash? {
  @sift(given_up)
  @planner.board.close_gaps()
  var among_pins: Clash? = none
  for clash in @clashes().sorted_by(clash => clash.last_kept is not none) {
    if @part_at(clash.open) { continue }
    if clash.last_kept is not none { return clash }
    if among_pins is none { among_pins = clash }
  }

  among_pins
}

fn Keeper.footing(self) -> Footing {
  var footing = Footing {}
  for slot, is_staying in @is_staying {
    if not is_staying and @kept_in(slot) is some(ousted) { footing.ousted[slot] = ousted }
    track = @planner.board.track_in(slot) else continue
    if is_staying { footing.staying[slot] = track } else { footing.parting[slot] = track }
  }

  footing
}

fn Keeper.clashes(self) -> List<Clash> {
  var clashes = List<Clash>()
  for end, is_staying in @is_staying {
    if not is_staying { continue }
    for rule in @firm {
      start = max(@planner.board.start_of_clash(rule.demand, end) else continue, 0)
      slots = List.filled_by(end + 1 - start, at => start + at)
      clashes.push(Clash {
        rule,
        open: slots.filter(slot => not @is_staying[slot]),
        last_kept: slots.last_where(slot => @is_staying[slot] and @kept_in(slot) is not none),
        last_premiere: slots.last_where(slot => @premieres.has(slot)),
        end,
      })
    }
  }

  clashes
}

// Returns true if one of these open slots has a track now.
fn Keeper.part_at(edit self, open: [Int]) -> Bool {
  if @has_track(open) { return true }
  for slot in open {
    track = @last_parting.get(slot) else continue
    if @planner.keeps_firm_rules(slot, track) {
      @planner.board.place(slot, track)
      return true
    }
  }

  recent = open.last_items(max_slots_retried)
  hopeful = open.filter(slot => not @has_failed[slot] or recent.has(slot))

  // Other parting tracks may be exchanged to make room. A late slot may part the next clash too.
  @planner.is_movable = @is_staying.map(is_staying => not is_staying)
  for slot in reverse hopeful {
    _ = @planner.make_room(slot)
    if @planner.board.track_in(slot) is some(track) {
      @last_parting[slot] = track
      return true
    }
  }

  // Under several rules, it may take more than one track to get from one mood to the other.
  if hopeful.size > 1 { @planner.fill_all(hopeful) }
  if @has_track(hopeful) { return true }
  for slot in hopeful { @has_failed[slot] = true }
  false
}

fn Keeper.has_track(self, slots: [Int]) -> Bool {
  slots.any(slot => @planner.board.track_in(slot) is not none)
}
