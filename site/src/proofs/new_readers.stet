// Proves that the ways in `is_exposed` are the only ones, and finds a reader for each.
part of new_readers

// `use` has its position from after the move.
pub proof fn trips_someone_up_just_if_exposed(
  sections: [Section],
  move: Move,
  moved: [Section],
  use: Use,
) {
  require move.fits(sections) and move.applied_to(sections) == moved

  spec origins = move.origins(sections.size)
  spec was = Use { ..use, at: move.origin(use.at) }
  claim (any skipped: List<Int> { trips_up(sections, moved, origins, skipped, use) })
    == (is_surprise(moved, 0, use) and is_exposed(sections, move, was))
  claim if is_surprise(moved, 0, use) {
    is_surprise(sections, 0, was) or is_exposed(sections, move, was)
  }

  if not 0 <= use.at < sections.size { return }
  prove every skipped: List<Int> {
    if trips_up(sections, moved, origins, skipped, use) {
      is_surprise(moved, 0, use) and is_exposed(sections, move, was)
    }
  } by {
    foresees(sections, move, moved, skipped, use)
    only_an_exposed_use_trips_anyone(sections, move, skipped, was)
  }

  if not is_surprise(moved, 0, use) { return }
  hastiest = skips(sections, move, was.at, -1)
  foresees(sections, move, moved, hastiest, use)
  prove every head in 0..sections.size {
    followed(origins, hastiest).has(head) == not holds(moved, head, use.at)
  } by {
    nesting_after(sections, move, head, use.at)
  }

  prove stumbles(moved, followed(origins, hastiest), use)
  prove if stumbles(sections, hastiest, was) { is_surprise(sections, 0, was) }
  if not is_exposed(sections, move, was) { return }

  if range_list(0, sections.size).first_where(at => is_lost(sections, move, at, was))
      is some(source) {
    a_lost_introduction_is_missed(sections, move, source, was)
    foresees(sections, move, moved, skips(sections, move, was.at, source), use)

    // This reader used to meet that introduction, and now meets none.
    prove trips_up(sections, moved, origins, skips(sections, move, was.at, source), use)
  } else {
    prove every at in 0..sections.size { not is_lost(sections, move, at, was) }

    // The use has left an optional branch, which this reader skips.
    prove trips_up(sections, moved, origins, hastiest, use)
  }
}

// These describe the moved book, by the positions that its sections have before the move.
spec fn will_hold(sections: [Section], move: Move, head: Int, at: Int) -> Bool {
  if move.from <= at < move.to and not (move.from <= head < move.to) {
    would_hold(sections, head, move.gap, move.depth)
  } else {
    holds(sections, head, at)
  }
}

spec fn will_precede(move: Move, source: Int, user: Int) -> Bool {
  match (move.from <= source < move.to, move.from <= user < move.to) {
    (true, false) => move.gap <= user
    (false, true) => source < move.gap
    else => source <= user
  }
}

spec fn will_be_read(sections: [Section], move: Move, skipped: [Int], at: Int) -> Bool {
  every head in 0..sections.size {
    if skipped.has(head) and sections[head].is_marked_optional {
      not will_hold(sections, move, head, at)
    }
  }
}

spec fn will_stumble(sections: [Section], move: Move, skipped: [Int], use: Use) -> Bool {
  0 <= use.at < sections.size
    and sections[use.at].relies_on.has(use.idea)
    and will_be_read(sections, move, skipped, use.at)
    and every source in 0..sections.size {
      if will_precede(move, source, use.at) and sections[source].introduces.has(use.idea) {
        not will_be_read(sections, move, skipped, source)
      }
    }
}

// The inverse of `Move.origin`.
spec fn arrival(move: Move, at: Int) -> Int {
  if move.from <= at < move.to { return move.destination() + at - move.from }
  if move.gap <= at < move.from { return at + (move.to - move.from) }
  if move.to <= at < move.gap { return at - (move.to - move.from) }
  at
}

proof fn foresees(sections: [Section], move: Move, moved: [Section], skipped: [Int], use: Use) {
  require move.fits(sections) and move.applied_to(sections) == moved
  require 0 <= use.at < sections.size

  spec origins = move.origins(sections.size)
  spec was = Use { ..use, at: move.origin(use.at) }
  claim stumbles(moved, followed(origins, skipped), use)
    == will_stumble(sections, move, skipped, was)

  prove every at in 0..sections.size {
    0 <= arrival(move, at) < sections.size
      and move.origin(arrival(move, at)) == at
      and 0 <= move.origin(at) < sections.size
      and arrival(move, move.origin(at)) == at
  }

  prove every head in 0..sections.size {
    every at in 0..sections.size {
      holds(moved, head, at) == will_hold(sections, move, move.origin(head), move.origin(at))
    }
  } by {
    nesting_after(sections, move, head, at)
  }

  prove every at in 0..sections.size {
    is_read(moved, followed(origins, skipped), at)
      == will_be_read(sections, move, skipped, move.origin(at))
  }

  prove every at in 0..sections.size {
    (at <= use.at) == will_precede(move, move.origin(at), was.at)
  }
}

// Someone skips all that they can, and still gets to `user` after the move and to `source` before
// it. A `source` of -1 stands for none.
spec fn skips(sections: [Section], move: Move, user: Int, source: Int) -> [Int] {
  claim every head in 0..sections.size {
    result.has(head) == not (will_hold(sections, move, head, user) or holds(sections, head, source))
  }

  range_list(0, sections.size)
    .filter(head => not (will_hold(sections, move, head, user) or holds(sections, head, source)))
}

// Whether this is an introduction that the move may take away from the use.
spec fn is_lost(sections: [Section], move: Move, source: Int, use: Use) -> Bool {
  0 <= source < sections.size
    and sections[source].introduces.has(use.idea)
    and if move.carries(use.at) {
      move.gap <= source < move.from
    } else {
      move.from <= source < move.to
    }
}

proof fn only_an_exposed_use_trips_anyone(
  sections: [Section],
  move: Move,
  skipped: [Int],
  use: Use,
) {
  require move.fits(sections)
  claim if will_stumble(sections, move, skipped, use) {
    stumbles(sections, skipped, use) or is_exposed(sections, move, use)
  }
}

proof fn a_lost_introduction_is_missed(sections: [Section], move: Move, source: Int, use: Use) {
  require move.fits(sections)
    and will_stumble(sections, move, skips(sections, move, use.at, -1), use)
  require is_exposed(sections, move, use) and is_lost(sections, move, source, use)

  spec skipped = skips(sections, move, use.at, source)
  claim will_stumble(sections, move, skipped, use)
  claim not stumbles(sections, skipped, use)
}
