// The harms that must never come to a reader or an author, worded from their side.
import ./book { Book }
import ./circles { Needs, is_need }
import ./empty_headings { keeping_headings, removing_headings }
import ./group_moves { GroupMove, adopts_nothing }
import ./moves { Move, judge, nesting_after }
import ./outline { Idea, Section, holds, is_parent, is_well_nested, would_be_parent }
import ./plans { Way, propose }
import ./prerequisites { Prerequisite, prerequisites }
import ./problems { remedy_for }
import ./reading { Use, can_explain, is_read, is_surprise, unexplained }
import ./room { room_of }
import ./safety { adds_no_surprise_by_id, holds_by_id_too, meets_unexplained, trips_up }

spec fn is_required(sections: [Section], at: Int) -> Bool {
  every head in 0..sections.size {
    if holds(sections, head, at) { not sections[head].is_marked_optional }
  }
}

pub proof fn optional_reading_never_satisfies_a_required_section(sections: [Section], use: Use) {
  require 0 <= use.at < sections.size and sections[use.at].relies_on.has(use.idea)
  require is_required(sections, use.at)
  require every source in 0..sections.size {
    if sections[source].introduces.has(use.idea) { not is_required(sections, source) }
  }

  claim unexplained(sections).has(use)
}

// Whichever optional branches someone skips, they meet nothing unexplained that wasn't reported.
pub proof fn no_reader_is_surprised(sections: [Section], skipped: [Int], use: Use) {
  require 0 <= use.at < sections.size and sections[use.at].relies_on.has(use.idea)
  require is_read(sections, skipped, use.at)
  claim unexplained(sections).has(use) or any source in 0..=use.at {
    is_read(sections, skipped, source) and sections[source].introduces.has(use.idea)
  }
}

// Each position is filled from a different one, so a move neither loses nor repeats a section.
pub proof fn a_move_loses_no_section(move: Move, size: Size, first: Size, second: Size) {
  require move.to <= size and move.gap <= size and first < size and second < size
  claim 0 <= move.origin(first) < size
  claim (move.origin(first) == move.origin(second)) == (first == second)
}

// No place is withheld unless the branch would be inside itself there, skip a level, or adopt the
// section below. This doesn't use the helper that `fits` shares with the code that lists the
// places.
pub proof fn a_branch_fits_wherever_an_outline_allows(sections: [Section], move: Move) {
  require move.to <= sections.size and move.gap <= sections.size

  spec is_whole_branch = every at in move.from..sections.size {
    holds(sections, move.from, at) == (at < move.to)
  }

  spec rest = sections[..move.from] + sections[move.to..]
  spec start = move.destination()
  spec skips_a_level = move.depth > if start == 0 { 0 } else { rest[start - 1].depth + 1 }
  spec adopts = start < rest.size and rest[start].depth > move.depth
  claim move.fits(sections) == (is_whole_branch and not skips_a_level and not adopts)
}

// A branch adopts no section and leaves none behind. These are positions from after the move.
pub proof fn only_the_moved_section_changes_parent(
  sections: [Section],
  move: Move,
  parent: Size,
  child: Size,
) {
  require move.fits(sections) and parent < sections.size and child < sections.size
  claim if move.applied_to(sections) returns moved {
    is_parent(moved, parent, child)
      == if child == move.destination() {
        would_be_parent(sections, move.origin(parent), move.gap, move.depth)
      } else {
        is_parent(sections, move.origin(parent), move.origin(child))
      }
  }
}

pub proof fn a_safe_move_never_spoils_a_sound_book(sections: [Section], move: Move, use: Use) {
  require unexplained(sections).is_empty()
  require move.fits(sections) and judge(sections, move).is_safe()
  claim not unexplained(move.applied_to(sections)).has(use)
}

// Someone who skips nothing, and met an idea in time, still does after a safe move. That's so even
// if the use was already a problem for other readers. `use` has its position from after the move.
pub proof fn a_safe_move_puts_no_use_before_its_introduction(
  sections: [Section],
  move: Move,
  use: Use,
  source: Size,
) {
  require move.fits(sections) and judge(sections, move).is_safe()
  require 0 <= use.at < sections.size and sections[move.origin(use.at)].relies_on.has(use.idea)
  require source <= move.origin(use.at) and sections[source].introduces.has(use.idea)
  claim if move.applied_to(sections) returns moved {
    any at in 0..=use.at { moved[at].introduces.has(use.idea) }
  }

  if move.applied_to(sections) returns moved {
    prove not trips_up(sections, moved, move.origins(sections.size), [], use)
  }
}

// Whatever is inside an optional branch after a problem's button has moved something was inside it
// before. These are positions from after the move.
pub proof fn a_button_puts_nothing_inside_optional_reading(
  sections: [Section],
  use: Use,
  head: Size,
  at: Size,
) {
  claim if remedy_for(sections, use) returns :move(landing) {
    landing.move.fits(sections)
      and if landing.move.applied_to(sections) returns moved {
        if holds(moved, head, at) and moved[head].is_marked_optional {
          holds(sections, landing.move.origin(head), landing.move.origin(at))
        }
      }
  }

  if remedy_for(sections, use) returns :move(landing) and head <= at < sections.size {
    nesting_after(sections, landing.move, head, at)
  }
}

// Whatever is inside an optional branch after a plan was inside it before. These are positions from
// after the plan.
pub proof fn a_plan_puts_nothing_inside_optional_reading(
  sections: [Section],
  problem: Use,
  source: Size,
  way: Way,
  head: Size,
  at: Size,
) {
  require 0 <= problem.at < source < sections.size
  claim if propose(sections, problem, source, way) returns :offered(plan) {
    if plan.move.applied_to(sections) returns moved {
      if holds(moved.sections, head, at) and moved.sections[head].is_marked_optional {
        holds(sections, moved.origins[head], moved.origins[at])
      }
    }
  }

  if propose(sections, problem, source, way) returns :offered(plan)
      and plan.move.applied_to(sections) returns moved
      and holds(moved.sections, head, at) {
    (was_head, was_at) = (moved.origins[head], moved.origins[at])
    adopts_nothing(plan.move, sections, moved, was_head, was_at)
    if plan.move.branches.first_where(branch => branch.from <= was_at < branch.to) is some(branch)
        and moved.sections[head].is_marked_optional
        and plan.move.lands_inside(sections, was_head) {
      prove sections[was_head].is_marked_optional
      prove holds(sections, was_head, branch.from)
    }
  }
}

// Removing a plan's empty headings takes no explanation from any reader. Nor is the problem got rid
// of by removing its section: that's still there, and everyone who reads it has met the idea.
pub proof fn a_plan_that_removes_headings_is_safe_and_mends_its_problem(
  book: Book,
  problem: Use,
  source: Size,
  way: Way,
  skipped_ids: List<Int>,
) {
  require 0 <= problem.at < source < book.sections.size
  require book.sections[problem.at].relies_on.has(problem.idea)

  spec id = book.sections[problem.at].id
  claim if propose(book.sections, problem, source, way) returns :offered(plan) {
    if plan.move.applied_to(book.sections) returns _
        and removing_headings(book, plan.move) returns outcome {
      adds_no_surprise_by_id(book.sections, outcome.book.sections)
        and outcome.book.sections.any(section => section.id == id)
        and not meets_unexplained(outcome.book.sections, skipped_ids, id, problem.idea)
    }
  }

  if propose(book.sections, problem, source, way) returns :offered(plan)
      and plan.move.applied_to(book.sections) returns moved {
    holds_by_id_too(book.sections, moved.sections, moved.origins)
    prove moved.sections[moved.arrivals[problem.at]].id == id
    prove not meets_unexplained(moved.sections, skipped_ids, id, problem.idea)
  }
}

spec fn lists_the_same_ideas(before: Book, after: Book, id: Int, idea: Idea) -> Bool {
  (any section in after.sections { section.id == id and section.introduces.has(idea) })
      == (any section in before.sections { section.id == id and section.introduces.has(idea) })
    and (any section in after.sections { section.id == id and section.relies_on.has(idea) })
      == (any section in before.sections { section.id == id and section.relies_on.has(idea) })
}

// After a plan, ticked or not, every idea is introduced and relied on by the same sections.
pub proof fn a_plan_leaves_every_idea_with_its_sections(
  book: Book,
  move: GroupMove,
  id: Int,
  idea: Idea,
) {
  require move.fits(book.sections)
  claim if keeping_headings(book, move) returns kept {
    lists_the_same_ideas(book, kept.book, id, idea)
  }

  claim if move.applied_to(book.sections) returns _
      and removing_headings(book, move) returns cleared {
    lists_the_same_ideas(book, cleared.book, id, idea)
  }
}

// Wherever the sections were put, one of a circle's uses would come before every introduction.
// `places` has each section's position in that order.
pub proof fn no_order_explains_a_circle(sections: [Section], use: Use, places: [Int]) {
  require places.size == sections.size and every later in 0..places.size {
    every earlier in 0..later { places[earlier] != places[later] }
  }

  claim if Needs(sections).circle_from(use) returns some(circle) {
    any need in circle {
      sections[need.user].relies_on.has(need.idea) and every source, section in sections {
        if section.introduces.has(need.idea) { places[source] > places[need.user] }
      }
    }
  }

  if Needs(sections).circle_from(use) returns some(circle) {
    prove every need in circle { is_need(sections, need) }

    // The section that's put first needs one that's put later.
    if circle.min_by(need => places[need.user]) is some(first) {
      prove circle.any(need => need.user == first.source)
      prove places[first.source] > places[first.user]
    }
  }
}

// The green bar runs beside the branch itself, and beside just what it can safely be moved past.
pub proof fn the_room_spans_what_can_be_passed(sections: [Section], head: Size, at: Size) {
  require is_well_nested(sections) and head < sections.size and at < sections.size
  claim if room_of(sections, head) returns found {
    found.spans(at, at + 1)
      == (holds(sections, head, at) or any move: Move {
        move.from == head
          and move.adds_no_surprise(sections)
          and (move.gap <= at < head or move.to <= at < move.gap)
      })
  }
}

// Someone who knows a chapter's prerequisites can open the book there, whatever they then skip.
pub proof fn the_prerequisites_are_enough(
  sections: [Section],
  head: Int,
  skipped: [Int],
  use: Use,
) {
  require holds(sections, head, use.at) and sections[use.at].relies_on.has(use.idea)
  require is_read(sections, skipped, use.at)
  claim prerequisites(sections, head).any(listed => listed.idea == use.idea)
    or any source in head..=use.at {
      is_read(sections, skipped, source) and sections[source].introduces.has(use.idea)
    }
}

// A chapter's note never sends a reader to optional reading, or to a section that's yet to come.
pub proof fn a_note_cites_only_required_reading(
  sections: [Section],
  head: Size,
  listed: Prerequisite,
) {
  require head < sections.size and sections[head].depth == 0
  require prerequisites(sections, head).has(listed)
  claim if listed.source is some(source) {
    0 <= source < head
      and is_required(sections, source)
      and sections[source].introduces.has(listed.idea)
  }
}

// Folding hides no problem and invents none, and nor does a note's "not yet explained".
pub proof fn a_branch_is_flagged_for_just_its_problems(
  sections: [Section],
  head: Size,
  idea: Idea,
) {
  require head < sections.size
  claim prerequisites(sections, head).any(listed => listed.idea == idea and listed.source is none)
    == any at in 0..sections.size {
      holds(sections, head, at) and is_surprise(sections, 0, Use { at, idea })
    }

  // What's outside a branch explains things for all of it, or for none of it.
  prove every at in 0..sections.size {
    every source in 0..head {
      if holds(sections, head, at) {
        can_explain(sections, source, at) == can_explain(sections, source, head)
      }
    }
  }
}

// Someone who keeps to the required reading can do without the ideas that a note sets apart.
pub proof fn the_main_prerequisites_are_enough(sections: [Section], head: Int, use: Use) {
  require holds(sections, head, use.at) and sections[use.at].relies_on.has(use.idea)
  require is_required(sections, use.at)
  claim prerequisites(sections, head)
      .any(listed => listed.idea == use.idea and not listed.is_only_for_optional_parts)
    or any source in head..=use.at {
      is_required(sections, source) and sections[source].introduces.has(use.idea)
    }
}
