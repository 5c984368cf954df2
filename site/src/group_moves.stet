// Moving several branches at once, so that they land side by side in the book's order.
import ./moves { as_depth }
import ./outline { Section, branch_end, holds, is_well_nested, optional_around }
import ./rearranged { Rearranged }

pub data Branch { key from: Size, to: Size }

pub type Side = before | after

// The branches land just before or just after the branch at `anchor`, and at its level.
pub data GroupMove { branches: List<Branch>, side: Side, anchor: Size }

pub fn GroupMove.carries(self, at: Int) -> Bool {
  @branches.any(branch => branch.from <= at < branch.to)
}

// Whether these are whole branches of the sections, in order, and none of them has the anchor.
pub fn GroupMove.fits(self, sections: [Section]) -> Bool {
  @anchor < sections.size and not @carries(@anchor) and every index, branch in @branches {
    branch.from < sections.size
      and branch.to == branch_end(sections, branch.from)
      and (index == 0 or @branches[index - 1].to <= branch.from)
  }
}

// The branches at these heads, apart from any that's inside another.
pub fn outermost_branches(sections: [Section], heads: Set<Int>) -> List<Branch> {
  var branches = List<Branch>(), at = 0
  while at < sections.size {
    end = if heads.has(at) { branch_end(sections, at) } else { at + 1 }
    if heads.has(at) { branches.push(Branch { from: at, to: end }) }
    at = end
  }

  branches
}

pub fn GroupMove.section_count(self) -> Int { @branches.sum(branch => branch.to - branch.from) }

// Whether the section at `head` would be around the branches once they've landed.
pub spec fn GroupMove.lands_inside(self, sections: [Section], head: Int) -> Bool {
  head < @anchor and holds(sections, head, @anchor)
}

fn GroupMove.optional_around_landing(self, sections: [Section]) -> List<Int> {
  optional_around(sections, @anchor, sections[@anchor].depth)
}

// The outermost optional branch that a carried one would be inside, and isn't now.
pub fn GroupMove.joins(self, sections: [Section]) -> Int? {
  claim if result is none {
    every head, section in sections {
      every branch in @branches {
        if section.is_marked_optional and @lands_inside(sections, head) {
          holds(sections, head, branch.from)
        }
      }
    }
  }

  @optional_around_landing(sections)
    .filter(head => {
      end = branch_end(sections, head)
      @branches.any(branch => not (head <= branch.from < end))
    })
    .min()
}

// The outermost optional branch that this one is inside now, and wouldn't be.
pub fn GroupMove.leaves(self, sections: [Section], branch: Branch) -> Int? {
  after = @optional_around_landing(sections)
  optional_around(sections, branch.from, sections[branch.from].depth)
    .filter(head => not after.has(head))
    .min()
}

// For each section, the head of the branch that carries it, if any does.
fn GroupMove.carriers(self, size: Size) -> List<Int?> {
  var heads: List<Int?> = List.filled(size, none)
  for branch in @branches {
    for at in branch.from..branch.to { heads[at] = branch.from }
  }

  heads
}

pub fn GroupMove.applied_to(self, sections: [Section]) -> Rearranged {
  require @fits(sections)
  claim result.is_made_from(sections)
  claim if is_well_nested(sections) { is_well_nested(result.sections) }

  gap = if @side == :before { @anchor } else { branch_end(sections, @anchor) }
  carriers = @carriers(sections.size)
  all = List.filled_by(sections.size, at => at)
  origins = all.filter(at => carriers[at] is none and at < gap)
    + all.filter(at => carriers[at] is not none)
    + all.filter(at => carriers[at] is none and at >= gap)

  Rearranged(sections, origins, List.filled_by(sections.size, at => {
    shift = carriers[at].map(head => sections[@anchor].depth - sections[head].depth) else 0
    as_depth(sections[at].depth + shift)
  }))
}
