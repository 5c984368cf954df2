// Moving a branch, and which of its landing places are safe.
import ./new_readers { exposed, is_exposed, trips_someone_up_just_if_exposed }
import ./outline {
  Section, branch_end, deepest_at, holds, is_well_nested, optional_around, would_hold,
}
import ./reading { Use, is_surprise, premature, unexplained }
import ./safety { trips_up }

// The branch in `from..to` goes just before the section that's now at `gap`, with its head at
// `depth`. If `gap` is `from`, it keeps its place in the reading order.
pub data Move { from: Size, to: Size, gap: Size, depth: Size }
  where from < to and (gap <= from or gap > to)

// Whether the section that's now at this position is part of the branch that moves.
pub fn Move.carries(self, at: Int) -> Bool { @from <= at < @to }

// Where the section that ends up at this position was before the move.
pub fn Move.origin(self, at: Int) -> Int {
  size = @to - @from
  start = if @gap <= @from { @gap } else { @gap - size }
  if start <= at < start + size { return @from + at - start }
  if @gap <= at < @to { return at - size }
  if @from <= at < @gap { return at + size }
  at
}

// The least and greatest depths at which the branch in `from..to` can land in a gap. Any shallower
// and it would adopt the section after it, and any deeper and it would have no parent.
fn depths_in_gap(sections: [Section], from: Int, to: Int, gap: Int) -> (Int, Int) {
  require 0 <= gap <= sections.size

  follower = if gap == from { to } else { gap }
  (sections.get(follower)?.depth else 0, deepest_at(sections, gap))
}

// Whether this moves a whole branch of these sections, to somewhere that it can go.
pub fn Move.fits(self, sections: [Section]) -> Bool {
  if @to > sections.size or @gap > sections.size { return false }
  (least, greatest) = depths_in_gap(sections, @from, @to, @gap)
  @to == branch_end(sections, @from) and least <= @depth <= greatest
}

pub fn Move.changes_nothing(self, sections: [Section]) -> Bool {
  @gap == @from and @depth == sections[@from].depth
}

// This would panic on a depth past 2^56. It's apart, so that a claim can allow just that panic.
pub fn as_depth(levels: Int) -> Size {
  proved require levels >= 0

  levels
}

// The depth of the section that ends up at this position.
fn Move.new_depth(self, sections: [Section], at: Int) -> Int {
  require 0 <= at < sections.size and @to <= sections.size and @gap <= sections.size

  origin = @origin(at)
  shift = if @from <= origin < @to { @depth - sections[@from].depth } else { 0 }
  sections[origin].depth + shift
}

// The head should end up just after the sections above the gap, less those that went with it.
pub spec fn Move.destination(self) -> Int {
  if @gap <= @from { @gap } else { @gap - (@to - @from) }
}

pub fn Move.applied_to(self, sections: [Section]) -> List<Section> {
  require @fits(sections)
  claim result.size == sections.size
  claim if is_well_nested(sections) { is_well_nested(result) }
  claim every at in 0..sections.size {
    result[at] == Section { ..sections[@origin(at)], depth: result[at].depth }
  }

  // The branch arrives whole and in order, with its head at the named gap and depth.
  spec start = @destination()
  claim every offset in 0..@to - @from {
    (was, now) = (sections[@from + offset], result[start + offset])
    now == Section { ..was, depth: now.depth }
      and now.depth - @depth == was.depth - sections[@from].depth
  }

  // With the branch left out, the book is just as it was.
  claim result[..start] + result[start + @to - @from..] == sections[..@from] + sections[@to..]

  List.filled_by(sections.size, at => Section {
    ..sections[@origin(at)],
    depth: as_depth(@new_depth(sections, at)),
  })
}

// Only what's around the moved branch changes. These are positions from after the move.
pub proof fn nesting_after(sections: [Section], move: Move, head: Size, at: Size) {
  require move.fits(sections) and head < sections.size and at < sections.size
  claim if move.applied_to(sections) returns moved {
    holds(moved, head, at)
      == if move.carries(move.origin(at)) and not move.carries(move.origin(head)) {
        would_hold(sections, move.origin(head), move.gap, move.depth)
      } else {
        holds(sections, move.origin(head), move.origin(at))
      }
  }
}

pub spec fn Move.goes_into(self, sections: [Section], head: Int) -> Bool {
  would_hold(sections, head, @gap, @depth) and not holds(sections, head, @from)
}

// The optional branches that the moved one would be inside, and isn't now.
pub fn Move.joined(self, sections: [Section]) -> List<Int> {
  require @fits(sections)
  claim every head: Int {
    result.has(head) == (@goes_into(sections, head) and sections[head].is_marked_optional)
  }

  now = optional_around(sections, @from, sections[@from].depth)
  optional_around(sections, @gap, @depth).filter(head => not now.has(head))
}

// The outermost of those.
pub fn Move.joins(self, sections: [Section]) -> Int? {
  require @fits(sections)
  claim if result is some(head) {
    @goes_into(sections, head) and sections[head].is_marked_optional
  }

  claim every head, section in sections {
    if section.is_marked_optional and @goes_into(sections, head) {
      result is some(outermost) and outermost <= head
    }
  }

  @joined(sections).min()
}

pub spec fn Move.goes_out_of(self, sections: [Section], head: Int) -> Bool {
  head < @from and holds(sections, head, @from) and not would_hold(sections, head, @gap, @depth)
}

// The outermost optional branch that the moved one is inside now, and wouldn't be.
pub fn Move.leaves(self, sections: [Section]) -> Int? {
  require @fits(sections)
  claim if result is some(head) {
    @goes_out_of(sections, head) and sections[head].is_marked_optional
  }

  claim every head, section in sections {
    if section.is_marked_optional and @goes_out_of(sections, head) {
      result is some(outermost) and outermost <= head
    }
  }

  after = optional_around(sections, @gap, @depth)
  optional_around(sections, @from, sections[@from].depth).filter(head => not after.has(head)).min()
}

// These uses in the moved book, by the positions that they have before the move.
fn Move.traced_back(self, uses: [Use]) -> List<Use> {
  uses.map(use => Use { ..use, at: @origin(use.at) })
}

// A move, with the uses that it would leave newly unexplained, and those that it would explain. It
// worsens a use that's already unexplained for some readers, if it would be for a new one.
pub data Landing { move: Move, breaks: List<Use>, worsens: List<Use>, mends: List<Use> }

pub fn Landing.is_safe(self) -> Bool { @breaks.is_empty() and @worsens.is_empty() }

// Each section's origin, in a book of this size.
pub spec fn Move.origins(self, size: Size) -> [Int] {
  claim result.size == size and every at in 0..size { result[at] == @origin(at) }

  range_list(0, size).map(at => @origin(at))
}

// Whether this move can be made, and keeps rule 1.
pub spec fn Move.adds_no_surprise(self, sections: [Section]) -> Bool {
  @fits(sections)
    and safety.adds_no_surprise(sections, @applied_to(sections), @origins(sections.size))
}

pub fn judge(sections: [Section], move: Move) -> Landing {
  require move.fits(sections)
  claim result.move == move
  claim result.is_safe() == move.adds_no_surprise(sections)

  moved = move.applied_to(sections)
  (before, after) = (unexplained(sections), move.traced_back(unexplained(moved)))
  breaks = without(after, before)
  worsens = without(exposed(sections, move, after), breaks)
  prove every use: Use {
    (any skipped: List<Int> {
      trips_up(sections, moved, move.origins(sections.size), skipped, use)
    })
      == (is_surprise(moved, 0, use)
        and is_exposed(sections, move, Use { ..use, at: move.origin(use.at) }))
  } by {
    trips_someone_up_just_if_exposed(sections, move, moved, use)
  }

  prove every use in unexplained(moved) {
    was = Use { ..use, at: move.origin(use.at) }
    is_surprise(sections, 0, was) or is_exposed(sections, move, was)
  } by {
    trips_someone_up_just_if_exposed(sections, move, moved, use)
  }

  prove (breaks.is_empty() and worsens.is_empty()) == every use in unexplained(moved) {
    not is_exposed(sections, move, Use { ..use, at: move.origin(use.at) })
  }

  Landing { move, breaks, worsens, mends: without(before, after) }
}

// Whether the move puts this use before every introduction, when it followed one.
pub fn Move.makes_premature(self, sections: [Section], use: Use) -> Bool {
  @traced_back(premature(@applied_to(sections))).has(use) and not premature(sections).has(use)
}

pub fn without(uses: [Use], others: [Use]) -> List<Use> {
  claim every use: Use { result.has(use) == (uses.has(use) and not others.has(use)) }

  left_out = Set.of(others)
  uses.filter(use => not left_out.has(use))
}

// The moves that take the branch at `head` to a gap, from the shallowest to the deepest.
pub fn moves_to(sections: [Section], head: Int, gap: Int) -> List<Move> {
  require 0 <= head < sections.size and 0 <= gap <= sections.size
  claim every move: Move {
    result.has(move) == (move.from == head and move.gap == gap and move.fits(sections))
  }

  claim every later in 0..result.size {
    every earlier in 0..later { result[earlier].depth < result[later].depth }
  }

  end = branch_end(sections, head)
  if head < gap <= end { return [] }

  (least, greatest) = depths_in_gap(sections, head, end, gap)
  var moves = List<Move>()
  for depth in least..=greatest {
    invariant every move: Move {
      moves.has(move)
        == (move.from == head
          and move.to == end
          and move.gap == gap
          and least <= move.depth < depth)
    }

    moves.push(Move { from: head, to: end, gap, depth: as_depth(depth) })
  }

  moves
}

// Places go down the book, and from shallow to deep within a gap. So none is there twice.
pub spec fn is_in_order(places: [Landing]) -> Bool {
  every later in 0..places.size {
    every earlier in 0..later { places[earlier].move.comes_before(places[later].move) }
  }
}

spec fn Move.comes_before(self, other: Move) -> Bool {
  @gap < other.gap or (@gap == other.gap and @depth < other.depth)
}

// Every place where the branch at `head` can land, from the top of the book down.
pub fn landings(sections: [Section], head: Int) -> List<Landing> {
  require 0 <= head < sections.size
  claim every landing in result { landing.is_safe() == landing.move.adds_no_surprise(sections) }
  claim every move: Move {
    result.any(landing => landing.move == move) == (move.from == head and move.fits(sections))
  }

  claim is_in_order(result)

  var found = List<Landing>()
  for gap in 0..sections.size + 1 {
    invariant is_in_order(found) and every landing in found { landing.move.gap < gap }
    invariant every move: Move {
      found.any(landing => landing.move == move)
        == (move.from == head and move.gap < gap and move.fits(sections))
    }

    found.append(moves_to(sections, head, gap).map(move => judge(sections, move)))
  }

  found
}
