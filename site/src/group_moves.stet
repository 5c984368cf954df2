// Moving several branches at once, so that they land side by side in the book's order.
import ./moves { as_depth }
import ./outline { Section, branch_end, deepest_at, holds, is_well_nested, optional_around }
import ./rearranged { Rearranged, is_an_order }

part proofs/group_moves

pub data Branch { key from: Size, to: Size }

pub type Side = before | after

// The branches land just before or just after the branch at `anchor`, and at its level.
pub data GroupMove { branches: List<Branch>, side: Side, anchor: Size }

pub fn GroupMove.carries(self, at: Int) -> Bool {
  @branches.any(branch => branch.from <= at < branch.to)
}

// Whether these are whole branches of the sections, in order, and none of them has the anchor.
pub fn GroupMove.fits(self, sections: [Section]) -> Bool {
  @anchor < sections.size and not @carries(@anchor) and every index, branch in @branches {
    branch.from < sections.size
      and branch.to == branch_end(sections, branch.from)
      and (index == 0 or @branches[index - 1].to <= branch.from)
  }
}

// The branches at these heads, apart from any that's inside another.
pub fn outermost_branches(sections: [Section], heads: Set<Int>) -> List<Branch> {
  var branches = List<Branch>(), at = 0
  while at < sections.size {
    end = if heads.has(at) { branch_end(sections, at) } else { at + 1 }
    if heads.has(at) { branches.push(Branch { from: at, to: end }) }
    at = end
  }

  branches
}

pub fn GroupMove.section_count(self) -> Int { @branches.sum(branch => branch.to - branch.from) }

// Whether the section at `head` would be around the branches once they've landed.
pub spec fn GroupMove.lands_inside(self, sections: [Section], head: Int) -> Bool {
  head < @anchor and holds(sections, head, @anchor)
}

pub spec fn GroupMove.joins_nothing(self, sections: [Section]) -> Bool {
  every head, section in sections {
    every branch in @branches {
      if section.is_marked_optional and @lands_inside(sections, head) {
        holds(sections, head, branch.from)
      }
    }
  }
}

fn GroupMove.optional_around_landing(self, sections: [Section]) -> List<Int> {
  optional_around(sections, @anchor, sections[@anchor].depth)
}

// The outermost optional branch that a carried one would be inside, and isn't now.
pub fn GroupMove.joins(self, sections: [Section]) -> Int? {
  claim if result is none { @joins_nothing(sections) }

  @optional_around_landing(sections)
    .filter(head => {
      end = branch_end(sections, head)
      @branches.any(branch => not (head <= branch.from < end))
    })
    .min()
}

// The outermost optional branch that this one is inside now, and wouldn't be.
pub fn GroupMove.leaves(self, sections: [Section], branch: Branch) -> Int? {
  after = @optional_around_landing(sections)
  optional_around(sections, branch.from, sections[branch.from].depth)
    .filter(head => not after.has(head))
    .min()
}

// For each section, the head of the branch that carries it, if any does.
fn GroupMove.carriers(self, sections: [Section]) -> List<Int?> {
  proved require @fits(sections)
  claim result.size == sections.size
  claim every at, head in result { (head is none) == not @carries(at) }
  claim every branch in @branches {
    every at in branch.from..branch.to { result[at] == some(Int(branch.from)) }
  }

  proof branches_are_apart(self, sections)
  var heads: List<Int?> = List.filled(sections.size, none)
  for index, branch in @branches {
    invariant heads.size == sections.size
    invariant every at, head in heads {
      head is none or any done in 0..index { @branches[done].from <= at < @branches[done].to }
    }

    invariant every done in 0..index {
      every at in @branches[done].from..@branches[done].to {
        heads[at] == some(Int(@branches[done].from))
      }
    }

    for at in branch.from..branch.to { heads[at] = branch.from }
  }

  heads
}

// The sections that stay above the landing place come first, then those that move, then the rest.
pub spec fn GroupMove.stage(self, sections: [Section], at: Int) -> Int {
  if @carries(at) { return 1 }
  if at < @anchor or (@side == :after and holds(sections, @anchor, at)) { 0 } else { 2 }
}

// Whether the branches have landed whole and in order, at the anchor's level, while the other
// sections have kept their order and their depths.
pub spec fn GroupMove.results_in(self, sections: [Section], moved: Rearranged) -> Bool {
  moved.is_made_from(sections)
    and (every first in 0..sections.size {
      every second in 0..sections.size {
        (moved.arrivals[first] < moved.arrivals[second])
          == (@stage(sections, first) < @stage(sections, second)
            or (@stage(sections, first) == @stage(sections, second) and first < second))
      }
    })
    and (every at, section in sections {
      @carries(at) or moved.sections[moved.arrivals[at]].depth == section.depth
    })
    and every branch in @branches {
      every at in branch.from..branch.to {
        moved.sections[moved.arrivals[at]].depth - sections[@anchor].depth
          == sections[at].depth - sections[branch.from].depth
      }
    }
}

pub fn GroupMove.applied_to(self, sections: [Section]) -> Rearranged {
  require @fits(sections)
  claim @results_in(sections, result)
  claim if is_well_nested(sections) { is_well_nested(result.sections) }

  gap = if @side == :before { @anchor } else { branch_end(sections, @anchor) }
  carriers = @carriers(sections)
  stages = List.filled_by(sections.size, at => if carriers[at] is not none {
    1
  } else if at < gap {
    0
  } else {
    2
  })

  depths = List.filled_by(sections.size, at => {
    shift = carriers[at].map(head => sections[@anchor].depth - sections[head].depth) else 0
    as_depth(sections[at].depth + shift)
  })

  prove every at in 0..sections.size { stages[at] == @stage(sections, at) }
  moved = Rearranged(sections, in_order_of(stages), depths)
  prove @results_in(sections, moved)
  proof stays_well_nested(self, sections, moved)
  moved
}

// The positions, from the lowest stage to the highest, and in their own order within a stage.
fn in_order_of(stages: [Int]) -> List<Int> {
  claim is_an_order(result, stages.size)
  claim every later, second in result {
    every earlier in 0..later {
      first = result[earlier]
      stages[first] < stages[second] or (stages[first] == stages[second] and first < second)
    }
  }

  List.filled_by(stages.size, at => at).sorted_by(at => stages[at])
}
