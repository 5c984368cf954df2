// Proves what a move of several branches does to the outline's nesting.
part of group_moves

proof fn branches_are_apart(move: GroupMove, sections: [Section]) {
  require move.fits(sections)
  claim every later in 0..move.branches.size {
    every earlier in 0..later { move.branches[earlier].to <= move.branches[later].from }
  }
}

// A section that stays, just after some that are carried away, is no deeper than the first of them.
proof fn no_deeper_past_carried(move: GroupMove, sections: [Section], from: Int, at: Int) {
  require move.fits(sections) and 0 <= from <= at < sections.size and not move.carries(at)
  require every between in from..at { move.carries(between) }
  claim sections[at].depth <= sections[from].depth
  decreases at - from

  if from == at { return }
  if move.branches.first_where(branch => branch.from <= from < branch.to) is some(branch) {
    no_deeper_past_carried(move, sections, branch.to, at)
  }
}

proof fn stays_well_nested(move: GroupMove, sections: [Section], moved: Rearranged) {
  require move.fits(sections) and move.results_in(sections, moved)
  claim if is_well_nested(sections) { is_well_nested(moved.sections) }

  if not is_well_nested(sections) { return }
  prove every at in 0..sections.size {
    moved.sections[at].depth <= deepest_at(moved.sections, at)
  } by {
    skips_no_level(move, sections, moved, at)
  }
}

proof fn skips_no_level(move: GroupMove, sections: [Section], moved: Rearranged, at: Int) {
  require move.fits(sections) and move.results_in(sections, moved)
  require is_well_nested(sections) and 0 <= at < sections.size
  claim moved.sections[at].depth <= deepest_at(moved.sections, at)

  origin = moved.origins[at]
  if at == 0 {
    first = if move.carries(origin) { Int(move.anchor) } else { origin }
    prove every other in 0..first { move.carries(other) or moved.arrivals[other] > 0 }
    no_deeper_past_carried(move, sections, 0, first)
    if move.branches.first_where(branch => branch.from <= origin < branch.to) is some(branch) {
      prove moved.arrivals[branch.from] >= 0
      prove origin == branch.from
    }

    return
  }

  above = moved.origins[at - 1]
  prove every other in 0..sections.size {
    not (moved.arrivals[above] < moved.arrivals[other]
      and moved.arrivals[other] < moved.arrivals[origin])
  }

  if move.branches.first_where(branch => branch.from <= origin < branch.to) is some(branch) {
    if origin > branch.from {
      prove moved.arrivals[origin - 1] < moved.arrivals[origin]
      prove above == origin - 1
    } else if move.carries(above) {
      prove moved.sections[at - 1].depth >= sections[move.anchor].depth
    } else if move.side == :before {
      no_deeper_past_carried(move, sections, above + 1, move.anchor)
    } else {
      prove holds(sections, move.anchor, above)
    }
  } else if not move.carries(above) {
    no_deeper_past_carried(move, sections, above + 1, origin)
  } else {
    prove moved.sections[at - 1].depth >= sections[move.anchor].depth
    if move.side == :before {
      prove origin == move.anchor
    } else {
      no_deeper_past_carried(move, sections, branch_end(sections, move.anchor), origin)
    }
  }
}

proof fn something_no_deeper_stays(move: GroupMove, sections: [Section], from: Int, at: Int) {
  require move.fits(sections) and 0 <= from <= at < sections.size and not move.carries(at)
  claim any next in from..=at {
    not move.carries(next) and sections[next].depth <= sections[from].depth
  }

  decreases at - from

  if move.branches.first_where(branch => branch.from <= from < branch.to) is some(branch) {
    something_no_deeper_stays(move, sections, branch.to, at)
  }
}

// A branch gains no section, unless it's around the landing place. These are positions from before.
pub proof fn adopts_nothing(
  move: GroupMove,
  sections: [Section],
  moved: Rearranged,
  head: Size,
  at: Size,
) {
  require move.fits(sections) and move.results_in(sections, moved)
  require head < sections.size and at < sections.size
  require holds(moved.sections, moved.arrivals[head], moved.arrivals[at])
  claim holds(sections, head, at) or (move.carries(at) and move.lands_inside(sections, head))

  prove every other in 0..sections.size {
    if moved.arrivals[head] < moved.arrivals[other] <= moved.arrivals[at] {
      moved.sections[moved.arrivals[other]].depth > moved.sections[moved.arrivals[head]].depth
    }
  }

  if move.carries(head) {
    a_carried_branch_adopts_nothing(move, sections, moved, head, at)
    return
  }

  last = if move.carries(at) { move.anchor } else { at }
  if move.branches.first_where(branch => branch.from <= at < branch.to) is some(branch) {
    prove moved.arrivals[head] < moved.arrivals[branch.from] <= moved.arrivals[at]

    // The branch lands at the anchor's level, so whatever takes it in is around the anchor too.
    prove sections[head].depth < sections[move.anchor].depth and head < move.anchor
  }

  prove every other in head + 1..=last { sections[other].depth > sections[head].depth } by {
    something_no_deeper_stays(move, sections, other, last)
  }
}

proof fn a_carried_branch_adopts_nothing(
  move: GroupMove,
  sections: [Section],
  moved: Rearranged,
  head: Size,
  at: Size,
) {
  require move.fits(sections) and move.results_in(sections, moved)
  require head < sections.size and at < sections.size and move.carries(head)
  require moved.arrivals[head] <= moved.arrivals[at]
  require every other in 0..sections.size {
    if moved.arrivals[head] < moved.arrivals[other] <= moved.arrivals[at] {
      moved.sections[moved.arrivals[other]].depth > moved.sections[moved.arrivals[head]].depth
    }
  }

  claim holds(sections, head, at)

  prove moved.sections[moved.arrivals[head]].depth >= sections[move.anchor].depth

  if move.branches.first_where(branch => branch.from <= at < branch.to) is some(branch) {
    prove moved.arrivals[branch.from] <= moved.arrivals[head]
    prove branch.from <= head <= at
    prove every other in head + 1..=at {
      moved.arrivals[head] < moved.arrivals[other] <= moved.arrivals[at]
    }
  } else {
    gap = if move.side == :before { Int(move.anchor) } else { branch_end(sections, move.anchor) }
    something_no_deeper_stays(move, sections, gap, at)
    prove every other in gap..=at {
      move.carries(other) or moved.arrivals[head] < moved.arrivals[other] <= moved.arrivals[at]
    }
  }
}
