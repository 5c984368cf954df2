// Why a use is unexplained, and one change that would mend it.
import ./moves { Landing, Move, judge, moves_to }
import ./outline { Idea, Section, ancestors, branch_end, holds }
import ./reading { Use, introductions, is_surprise }

// A case's value is the position of an introduction that doesn't help.
pub type Cause = never_introduced | introduced_later(Int) | only_optional(Int)

spec fn is_first_introduction(sections: [Section], at: Int, idea: Idea) -> Bool {
  0 <= at < sections.size
    and every other in 0..=at { sections[other].introduces.has(idea) == (other == at) }
}

// The use has to be unexplained, so any introduction before it is one that a reader can skip.
pub fn cause_of(sections: [Section], use: Use) -> Cause {
  claim match result {
    :never_introduced => every section in sections { not section.introduces.has(use.idea) }
    :introduced_later(at) => is_first_introduction(sections, at, use.idea) and at > use.at
    :only_optional(at) => is_first_introduction(sections, at, use.idea) and at <= use.at
  }

  // Required reading is never blamed for being optional.
  claim if is_surprise(sections, 0, use) and result is :only_optional(at) {
    any head in 0..=at {
      sections[head].is_marked_optional and holds(sections, head, at)
    }
  }

  first = introductions(sections, use.idea).first() else return :never_introduced
  if first > use.at { :introduced_later(first) } else { :only_optional(first) }
}

pub type Remedy = move(Landing) | make_required(head: Int) | introduce_here

pub fn remedy_for(sections: [Section], use: Use) -> Remedy {
  claim if result is :move(landing) {
    landing.move.adds_no_surprise(sections) and landing.move.joins(sections) is none
  }

  found = match cause_of(sections, use) {
    :never_introduced => none
    :introduced_later(source) => mending_move(sections, use, source)
    :only_optional(source) => unmarking(sections, use, source)
  }

  found else :introduce_here
}

// Tries the introduction just before the use, and then the use just after the introduction. The
// introduction stops short of any optional branch that it would join, and the use stays out of one.
fn mending_move(sections: [Section], use: Use, source: Int) -> Remedy? {
  var earlier = move_to(sections, source, use.at, sections[use.at].depth)
  if earlier is some(move) and move.joins(sections) is some(head) {
    earlier = move_to(sections, source, head, sections[head].depth)
  }

  later = move_to(sections, use.at, branch_end(sections, source), sections[source].depth)
  mending(sections, use, earlier) else mending(sections, use, later)
}

fn move_to(sections: [Section], head: Int, gap: Int, depth: Int) -> Move? {
  moves_to(sections, head, gap).first_where(move => move.depth == depth)
}

fn mending(sections: [Section], use: Use, candidate: Move?) -> Remedy? {
  move = try candidate
  if move.joins(sections) is not none { return none }
  landing = judge(sections, move)
  if landing.is_safe() and landing.mends.has(use) { :move(landing) } else { none }
}

// This is only offered if a single mark stands between the introduction and the use.
fn unmarking(sections: [Section], use: Use, source: Int) -> Remedy? {
  marks = (ancestors(sections, source) + [source]).filter(
    head => sections[head].is_marked_optional and branch_end(sections, head) <= use.at
  )
  [only] = marks else return none
  :make_required(only)
}
