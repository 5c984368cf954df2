// Choosing among the landing places that are on the screen.
import ./moves { Landing, Move, landings }
import ./outline { Row, Section }

// The landings of the branch at `head`, apart from those that a fold hides.
pub fn visible_places(sections: [Section], rows: [Row], head: Int) -> List<Landing> {
  claim every place in result { place.is_safe() == place.move.adds_no_surprise(sections) }

  landings(sections, head).filter(landing => is_visible(sections, rows, landing.move))
}

// A folded branch offers just one place inside itself, which is after its last child.
fn is_visible(sections: [Section], rows: [Row], move: Move) -> Bool {
  above = rows.partition_point(row => row.at < move.gap)
  if move.gap != (rows.get(above)?.at else sections.size) { return false }
  above == 0 or move.depth <= sections[rows[above - 1].at].depth + 1
}

// Where the author is pointing. The depth is only a wish, which is kept through gaps that lack it.
pub data Aim { gap: Int, depth: Int }

pub fn Aim.nearest(self, places: [Landing]) -> Landing? {
  in_gap = places.filter(place => place.move.gap == @gap)
  copy in_gap.min_by(place => (place.move.depth - @depth).abs())
}

pub type Nudge = earlier | later | shallower | deeper

pub fn Aim.nudged(self, places: [Landing], nudge: Nudge) -> Aim {
  depth = @nearest(places)?.move.depth else @depth
  gaps = places.map(place => place.move.gap)
  match nudge {
    :earlier => Aim { ..self, gap: gaps.last_where(gap => gap < @gap) else @gap }
    :later => Aim { ..self, gap: gaps.first_where(gap => gap > @gap) else @gap }
    :shallower => Aim { ..self, depth: depth - 1 }
    :deeper => Aim { ..self, depth: depth + 1 }
  }
}
