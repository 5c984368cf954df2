// Choosing among the landing places that are on the screen.
import ./moves { Landing, Move, is_in_order, landings }
import ./outline { Row, Section, covers }

// The landings of the branch at `head`, apart from those that a fold hides.
pub fn visible_places(sections: [Section], rows: [Row], head: Int) -> List<Landing> {
  claim every place in result { place.is_safe() == place.move.adds_no_surprise(sections) }
  claim is_in_order(result)
  claim if covers(rows, sections.size) {
    every move: Move {
      result.any(place => place.move == move)
        == (move.from == head and move.fits(sections) and is_beside_a_row(sections, rows, move))
    }
  }

  landings(sections, head).filter(landing => is_visible(sections, rows, landing.move))
}

// Whether a place is at the very top, or else just under a row and at most one level inside it.
pub spec fn is_beside_a_row(sections: [Section], rows: [Row], move: Move) -> Bool {
  move.gap == 0 or any row in rows {
    row.end == move.gap and sections.get(row.at) is some(shown) and move.depth <= shown.depth + 1
  }
}

// A folded branch offers just one place inside itself, which is after its last child.
fn is_visible(sections: [Section], rows: [Row], move: Move) -> Bool {
  claim if covers(rows, sections.size) and move.gap <= sections.size {
    result == is_beside_a_row(sections, rows, move)
  }

  above = rows.partition_point(row => row.at < move.gap)
  if move.gap != (rows.get(above)?.at else sections.size) { return false }
  above == 0 or move.depth <= sections[rows[above - 1].at].depth + 1
}

// Where the author is pointing. The depth is only a wish, which is kept through gaps that lack it.
pub data Aim { gap: Int, depth: Int }

pub fn Aim.nearest(self, places: [Landing]) -> Landing? {
  claim match result {
    none => every place in places { place.move.gap != @gap }
    some(found) => places.has(found) and found.move.gap == @gap and every place in places {
      place.move.gap != @gap
        or (found.move.depth - @depth).abs() <= (place.move.depth - @depth).abs()
    }
  }

  in_gap = places.filter(place => place.move.gap == @gap)
  copy in_gap.min_by(place => (place.move.depth - @depth).abs())
}

pub type Nudge = earlier | later | shallower | deeper

pub fn Aim.nudged(self, places: [Landing], nudge: Nudge) -> Aim {
  depth = @nearest(places)?.move.depth else @depth
  gaps = places.map(place => place.move.gap)
  match nudge {
    :earlier => Aim { ..self, gap: gaps.last_where(gap => gap < @gap) else @gap }
    :later => Aim { ..self, gap: gaps.first_where(gap => gap > @gap) else @gap }
    :shallower => Aim { ..self, depth: depth - 1 }
    :deeper => Aim { ..self, depth: depth + 1 }
  }
}
