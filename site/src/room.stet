// How far a branch can move before readers meet something unexplained.
import ./moves { Landing, Move, as_depth, landings }
import ./outline { Section, branch_end, is_well_nested }
import ./places { Aim }

// The furthest safe move in one direction, and the place past it, unless the book ends there.
pub data Limit { furthest: Move, beyond: Landing? }

pub data Room { earlier: Limit, later: Limit, is_safe_throughout: Bool }

pub spec fn is_unsafe_place(sections: [Section], head: Int, place: Landing) -> Bool {
  place.move.from == head
    and place.move.fits(sections)
    and not place.move.adds_no_surprise(sections)
    and not place.is_safe()
}

pub fn room_of(sections: [Section], head: Int) -> Room {
  require 0 <= head < sections.size and is_well_nested(sections)
  claim never panics except [as_depth]
  spec first = result.earlier.furthest
  spec last = result.later.furthest

  // Both limits are safe places for this branch, one on each side of where it is.
  claim first.from == head and first.adds_no_surprise(sections) and first.gap <= head
  claim last.from == head and last.adds_no_surprise(sections) and head <= last.gap

  // No safe place lies beyond them.
  claim every move: Move {
    if move.from == head and move.adds_no_surprise(sections) { first.gap <= move.gap <= last.gap }
  }

  // What's shown to be in the way is an unsafe place past the limit, unless the book ends there.
  claim match result.earlier.beyond {
    none => first.gap == 0
    some(place) => is_unsafe_place(sections, head, place) and place.move.gap < first.gap
  }

  claim match result.later.beyond {
    none => max(last.gap, last.to) == sections.size
    some(place) => is_unsafe_place(sections, head, place) and place.move.gap > last.gap
  }

  claim result.is_safe_throughout == every move: Move {
    if move.from == head and move.fits(sections) and first.gap <= move.gap <= last.gap {
      move.adds_no_surprise(sections)
    }
  }

  (all, depth) = (landings(sections, head), sections[head].depth)
  proof a_branch_can_stay_or_go_to_either_end(sections, head, all)
  prove goes(all.reversed(), :up)
  (earlier, later) = (last_limit(all.reversed(), depth), last_limit(all, depth))
  prove earlier.ends(all, :up)
  prove later.ends(all, :down)
  between = all.filter(place => earlier.furthest.gap <= place.move.gap <= later.furthest.gap)
  prove every place in between { all.any(other => other.move == place.move) }
  prove every place in between {
    place.move.from == head
      and place.move.fits(sections)
      and place.is_safe() == place.move.adds_no_surprise(sections)
  }

  Room { earlier, later, is_safe_throughout: between.all(place => place.is_safe()) }
}

// Staying put is safe, so there's always a limit to find.
proof fn a_branch_can_stay_or_go_to_either_end(sections: [Section], head: Size, places: [Landing]) {
  require is_well_nested(sections) and head < sections.size
  require every move: Move {
    if move.from == head and move.fits(sections) { places.any(place => place.move == move) }
  }

  claim any place in places {
    place.move.gap == head and place.move.adds_no_surprise(sections)
  }

  claim any place in places { place.move.gap == 0 }
  claim any place in places { max(place.move.gap, place.move.to) == sections.size }

  end = branch_end(sections, head)
  stay = Move { from: head, to: end, gap: head, depth: sections[head].depth }
  to_start = Move { ..stay, gap: 0, depth: 0 }
  to_end = Move { ..stay, gap: if end < sections.size { sections.size } else { head }, depth: 0 }
  prove stay.adds_no_surprise(sections) and places.any(place => place.move == stay)
  prove to_start.fits(sections) and places.any(place => place.move == to_start)
  prove to_end.fits(sections) and places.any(place => place.move == to_end)
}

// The order in which the places are gone through.
type Sweep = up | down

spec fn is_past(gap: Int, other: Int, sweep: Sweep) -> Bool {
  if sweep == :down { gap > other } else { gap < other }
}

spec fn goes(places: [Landing], sweep: Sweep) -> Bool {
  every later in 0..places.size {
    every earlier in 0..later {
      not is_past(places[earlier].move.gap, places[later].move.gap, sweep)
    }
  }
}

// Whether the safe ones among these places end here, in this sweep.
spec fn Limit.ends(self, places: [Landing], sweep: Sweep) -> Bool {
  places.any(place => place.move == @furthest and place.is_safe())
    and (every place in places {
      if is_past(place.move.gap, @furthest.gap, sweep) {
        not place.is_safe() and @beyond is not none
      }
    })
    and if @beyond is some(place) {
      places.has(place) and is_past(place.move.gap, @furthest.gap, sweep)
    }
}

fn last_limit(in_order: [Landing], depth: Size) -> Limit {
  proved require in_order.any(place => place.is_safe())
  claim never panics
  claim every sweep: Sweep {
    if goes(in_order, sweep) { result.ends(in_order, sweep) }
  }

  last = in_order.find_last_where(place => place.is_safe()) else panic("staying put is safe")
  gap = in_order[last].move.gap
  safe = in_order.filter(place => place.is_safe())
  furthest = Aim { gap, depth }.nearest(safe) else panic("this gap has a safe place")

  // The place past the limit that breaks least shows best what's in the way.
  past = in_order[last..].filter(place => place.move.gap != gap)
  Limit {
    furthest: furthest.move,
    beyond: copy past.min_by(place => place.breaks.size + place.worsens.size),
  }
}

// Whether the sections in `from..to` all lie between the two limits.
pub fn Room.spans(self, from: Int, to: Int) -> Bool {
  @earlier.furthest.gap <= from and to <= max(@later.furthest.gap, @later.furthest.to)
}
