// Narrows a category down to the tracks that are worth asking the rules about for a slot.
part of board

// Rules out the tracks that are held in a slot, and those that can't suit it better than one that
// has been offered for it.
type Sieve { slot: Int, is_any_held: Bool, is_outdone: List<Bool> }

// Offers the pool's contenders in order, those of unplayed songs first, until `offer` returns
// false.
pub fn Board.offer_contenders(self, slot: Int, pool: Pool, offer: fn(Int) -> Bool) {
  var sieve = @sieve_for(slot), played = List<Int>()
  wants_more = @offer_hopefuls(slot, pool, track => {
    // In a large pool most tracks are outdone, so that's the quicker thing to ask first.
    if @is_outdone(sieve, track) or @is_held_back(sieve, track) { return true }
    if @is_song_played(track) {
      played.push(track)
      return true
    }

    sieve.is_outdone[@kind_outdone_by(track)] = true
    offer(track)
  })

  if not wants_more { return }
  for track in played {
    if not @is_outdone(sieve, track) and not offer(track) { return }
  }
}

// Offers the pool's tracks in order, but if it's large, leaves out most of those that break a firm
// rule in this slot. Returns false as soon as `offer` does.
fn Board.offer_hopefuls(self, slot: Int, pool: Pool, offer: fn(Int) -> Bool) -> Bool {
  if not pool.is_large() or pool.firm.is_empty() { return pool.tracks.all(track => offer(track)) }

  obstacles = @obstacles(slot, pool, _ => false)
  var next = 0
  while obstacles.find_hopeful(pool, next, most: 0) is some(at) {
    if not offer(pool.tracks[at]) { return false }
    next = at + 1
  }

  true
}

fn Board.sieve_for(self, slot: Int) -> Sieve {
  Sieve {
    slot,
    is_any_held: @last_premiere is some(last) and @minute_of(slot) < last,
    is_outdone: List.filled(@kind_count, false),
  }
}

fn Board.is_held_back(self, sieve: Sieve, track: Int) -> Bool {
  sieve.is_any_held and @is_held(sieve.slot, track)
}

fn Board.is_outdone(self, sieve: Sieve, track: Int) -> Bool {
  kinds = @kinds[track]
  sieve.is_outdone[kinds.tone] or sieve.is_outdone[kinds.cast]
}

fn Board.is_song_played(self, track: Int) -> Bool {
  not @by_song[@cards[track].song].slots.is_empty()
}

// A track whose song is unplayed suits a slot at least as well as the others of its cast, and if
// its performers are unplayed too, as all the others of its tone.
fn Board.kind_outdone_by(self, track: Int) -> Int {
  is_unheard = @cards[track].performers.all(performer => @by_performer[performer].slots.is_empty())
  if is_unheard { @kinds[track].tone } else { @kinds[track].cast }
}
