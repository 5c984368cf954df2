// The two plans for mending a late introduction, each of which takes along whatever has to follow.
import ./group_moves { GroupMove, outermost_branches }
import ./moves { without }
import ./outline { Idea, Section, ancestors, branch_end }
import ./reading { Use, first_explanation, introductions, is_surprise, reaches, unexplained }
import ./safety { adds_no_surprise }

pub table Way | label: Str {
  earlier     | "Move the introduction earlier"
  later       | "Move the use later"
}

// `brought_by` has the idea that brought in each branch, by its head, apart from the first.
pub data Plan { move: GroupMove, brought_by: Map<Int, Idea>, mends: List<Use> }

pub type Refusal = goes_inside(head: Int) | carries(at: Int) | does_not_mend(Use) | surprises(Use)
pub type Proposal = offered(Plan) | refused(Refusal)

// `source` is the first introduction of the problem's idea.
pub fn propose(sections: [Section], problem: Use, source: Int, way: Way) -> Proposal {
  require 0 <= problem.at < source < sections.size
  claim if result is :offered(plan) {
    plan.move.fits(sections) and plan.move.joins_nothing(sections)
  }

  claim if result is :offered(plan) {
    moved = plan.move.applied_to(sections)
    adds_no_surprise(sections, moved.sections, moved.origins)
      and not is_surprise(moved.sections, 0, moved.arrived(problem))
  }

  block = block_of(sections, problem.at, source)
  (first, anchor, staying) = if way == :earlier {
    (source, block, problem.at)
  } else {
    (block, source, source)
  }

  (before, reach) = (unexplained(sections), reaches(sections))
  var heads = Set.of([first]), brought_by = Map<Int, Idea>()
  loop {
    branches = outermost_branches(sections, heads)
    move = GroupMove { branches, side: if way == :earlier { :before } else { :after }, anchor }
    if move.joins(sections) is some(head) { return :refused(:goes_inside(head)) }
    if move.carries(staying) { return :refused(:carries(staying)) }

    moved = move.applied_to(sections)
    after = moved.unexplained_uses()
    count = heads.size
    for use in without(after, before) {
      head = match way {
        :earlier => first_explanation(introductions(sections, use.idea), reach, use.at)
          else panic("this use is explained")
        :later => block_of(sections, use.at, source)
      }

      if heads.has(head) or move.carries(head) { continue }
      heads.add(head)
      brought_by[head] = use.idea
    }

    if heads.size > count { continue }
    if after.has(problem) { return :refused(:does_not_mend(problem)) }
    if moved.first_new_surprise(sections) is some(use) { return :refused(:surprises(use)) }
    return :offered(Plan { move, brought_by, mends: without(before, after) })
  }
}

// The head of the outermost optional branch around a section that doesn't hold `source`, or else
// the section itself.
fn block_of(sections: [Section], at: Int, source: Int) -> Int {
  ancestors(sections, at).last_where(
    head => sections[head].is_marked_optional and not (head <= source < branch_end(sections, head))
  ) else at
}
