// Finds what firm rules put in the way of a whole category's tracks at once. Asking about each of
// thousands takes too long when a week has to be searched for room. This only spares asking about
// tracks that are sure to fail, so the rules still decide about the rest.
part of board

// With no more tracks than this, it's quicker to ask about each.
const max_small_pool = 200

// A facet is a number for something that a firm rule can hold against a track: its song, a
// performer or a mood. The songs are numbered first, then the performers, and then the pool's
// moods. Only a track's first four are kept, since a whole category's are read for each slot.
type Facets = [u32; 4]

// The tracks of one category.
pub type Pool {
  pub readonly tracks: List<Int>,
  facets: List<Facets>,  // For each of those.
  category: Text,
  firm: List<Demand>,
  moods: List<Text>,  // Those that the firm rules name.
}

// For each facet, the slots that keep a track with that facet out. Slots that are a multiple of 32
// apart share a bit, so the bits may count too few slots, but never too many.
pub type Obstacles { by_facet: List<u32> }

pub fn Pool.is_large(self) -> Bool { @tracks.size > max_small_pool }

fn Board.performer_facet(self, performer: Int) -> Int { @by_song.size + performer }

fn Board.mood_facet(self, position: Int) -> Int { @performer_facet(@by_performer.size) + position }

pub fn Board.pool_of(self, category: Str, tracks: [Int], firm: [Demand]) -> Pool {
  moods = firm.flat_map(demand => demand.moods())
  facets = tracks.map(track => @facets_of(@cards[track], moods))
  Pool { tracks, facets, category, firm, moods }
}

fn Board.facets_of(self, card: Card, moods: [Text]) -> Facets {
  others = card.performers.map(performer => @performer_facet(performer))
    + card.moods.filter_map(mood => @mood_facet(try moods.find(mood)))

  // The song also fills any places that are left over, since a facet that's repeated adds nothing.
  var facets: Facets = [u32(card.song); 4]
  for at, facet in others.first_items(facets.size - 1) { facets[at + 1] = u32(facet) }
  facets
}

// The slot is vacant. A slot in the way that `is_stuck` counts as 32.
pub fn Board.obstacles(self, slot: Int, pool: Pool, is_stuck: fn(Int) -> Bool) -> Obstacles {
  var by_facet = List.filled(@mood_facet(pool.moods.size), u32(0))
  var probe = Card { ..@cards[@stranger()], category: pool.category }
  for demand in pool.firm {
    if demand is :spacing(spacing) {
      @for_each_too_close(spacing, slot, probe, @filled, (other, _) => {
        bits = bits_for(other, is_stuck(other))
        card = @card_in(other)
        if spacing.of is :artist {
          for performer in card.performers { by_facet[@performer_facet(performer)] |= bits }
        } else {
          by_facet[card.song] |= bits
        }
      })
    } else {
      for position, mood in pool.moods {
        probe.moods = [mood]
        @for_each_clash(demand, slot, probe, (other, _) => {
          by_facet[@mood_facet(position)] |= bits_for(other, is_stuck(other))
        })
      }
    }
  }

  Obstacles { by_facet }
}

fn bits_for(slot: Int, is_stuck: Bool) -> u32 {
  if is_stuck { u32.max_value() } else { u32(1) << slot.floor_mod(32) }
}

// Returns the first position in the pool, from `start` on, whose track may have no more than `most`
// slots in its way.
pub fn Obstacles.find_hopeful(self, pool: Pool, start: Int, most: Int) -> Int? {
  for at, facets in pool.facets[start..] {
    var bits = u32(0)
    for facet in facets { bits |= @by_facet[facet] }
    if bits == 0 or (most > 0 and bits.count_ones() <= most) { return start + at }
  }

  none
}
