// How far a branch can move before readers meet something unexplained.
import ./moves { Landing, Move, landings }
import ./outline { Section }
import ./places { Aim }

// The furthest safe move in one direction, and the place past it, unless the book ends there.
pub data Limit { furthest: Move, beyond: Landing? }

pub data Room { earlier: Limit, later: Limit, is_safe_throughout: Bool }

pub fn room_of(sections: [Section], head: Int) -> Room {
  (all, depth) = (landings(sections, head), sections[head].depth)
  (earlier, later) = (last_limit(all.reversed(), depth), last_limit(all, depth))
  between = all.filter(place => earlier.furthest.gap <= place.move.gap <= later.furthest.gap)
  Room { earlier, later, is_safe_throughout: between.all(place => place.is_safe()) }
}

fn last_limit(in_order: [Landing], depth: Int) -> Limit {
  last = in_order.find_last_where(place => place.is_safe()) else panic("staying put is safe")
  gap = in_order[last].move.gap
  safe = in_order.filter(place => place.is_safe())
  furthest = Aim { gap, depth }.nearest(safe) else panic("this gap has a safe place")

  // The place past the limit that breaks least shows best what's in the way.
  past = in_order[last..].filter(place => place.move.gap != gap)
  Limit { furthest: furthest.move, beyond: copy past.min_by(place => place.breaks.size) }
}

// Whether the sections in `from..to` all lie between the two limits.
pub fn Room.spans(self, from: Int, to: Int) -> Bool {
  @earlier.furthest.gap <= from and to <= max(@later.furthest.gap, @later.furthest.to)
}
