// The book that a plan gives, with or without the headings that it leaves empty.
import ./book { Book }
import ./group_moves { GroupMove }
import ./outline { Idea, Section, holds }
import ./reading { Use, is_read, stumbles }
import ./safety { adds_no_surprise_by_id, positions_of }

part proofs/empty_headings

pub data Outcome { book: Book, removed_ids: Set<Int> }

pub fn keeping_headings(take book: Book, move: GroupMove) -> Outcome {
  require move.fits(book.sections)
  claim result.removed_ids.is_empty() and result.book.title == old book.title
  claim result.book.sections == move.applied_to(old book.sections).sections

  book.make_group_move(move)
  Outcome { book, removed_ids: Set() }
}

// A heading that lists an idea isn't empty, whatever has left it.
pub fn removing_headings(before: Book, move: GroupMove) -> Outcome {
  require move.fits(before.sections)
  spec moved = move.applied_to(before.sections).sections
  claim result.book.title == before.title
  claim result.book.sections == leaving_out(moved, result.removed_ids)

  // What goes had sections inside it before, and has none afterwards but those that go too.
  claim every at, section in before.sections {
    if result.removed_ids.has(section.id) { could_be_emptied(before.sections, at) }
  }

  claim keeps_nesting(moved, result.book.sections, result.removed_ids)
  claim adds_no_surprise_by_id(moved, result.book.sections)
  claim every at in 0..result.book.sections.size {
    not lingers(before.sections, result.book.sections, at)
  }

  origins = move.applied_to(before.sections).origins
  var book = keeping_headings(before, move).book, removed_ids = Set<Int>()
  spec start = book.sections

  // Going backward, a heading is judged after all that's inside it.
  for at, origin in reverse origins {
    invariant book.title == before.title
    invariant book.sections == leaving_out(start, removed_ids)
    invariant at <= book.sections.size
      and every other in 0..at { book.sections[other] == start[other] }
    invariant every other, section in before.sections {
      if removed_ids.has(section.id) { could_be_emptied(before.sections, other) }
    }

    invariant keeps_nesting(start, book.sections, removed_ids)
    invariant adds_no_surprise_by_id(start, book.sections)
    invariant every other in at..book.sections.size {
      not lingers(before.sections, book.sections, other)
    }

    is_left_empty = has_inside(before.sections, origin) and not has_inside(book.sections, at)
    if is_left_empty and not lists_ideas(book.sections[at]) {
      spec was = book.sections
      spec was_removed = removed_ids
      removed_ids.add(book.sections[at].id)
      book.remove_branch(at)
      proof leaves_out_one_more(start, was_removed, removed_ids, was, at)
      proof only_the_heading_is_unnested(was, book.sections, at)
      proof nobody_misses_the_heading(was, book.sections, at)
    }
  }

  Outcome { book, removed_ids }
}

// Positions shift as headings go, so these rules go by the sections' ids.
pub spec fn leaving_out(sections: [Section], ids: Set<Int>) -> [Section] {
  sections.filter(section => not ids.has(section.id))
}

// Whether this is a heading that has nothing of its own, but only the sections inside it.
spec fn could_be_emptied(sections: [Section], at: Int) -> Bool {
  holds(sections, at, at + 1)
    and sections[at].introduces.is_empty()
    and sections[at].relies_on.is_empty()
}

// Whether this heading has been left empty and is still there.
spec fn lingers(before: [Section], after: [Section], at: Int) -> Bool {
  require 0 <= at < after.size

  not holds(after, at, at + 1) and any origin, section in before {
    section.id == after[at].id and could_be_emptied(before, origin)
  }
}

pub spec fn is_inside(sections: [Section], head_id: Int, id: Int) -> Bool {
  any head, outer in sections {
    any at, inner in sections {
      outer.id == head_id and inner.id == id and holds(sections, head, at)
    }
  }
}

// Whether each section that's left is inside just the ones that it was.
pub spec fn keeps_nesting(before: [Section], after: [Section], removed_ids: Set<Int>) -> Bool {
  every head_id: Int {
    every id: Int {
      removed_ids.has(id) or is_inside(after, head_id, id) == is_inside(before, head_id, id)
    }
  }
}

fn has_inside(sections: [Section], head: Int) -> Bool {
  head + 1 < sections.size and sections[head + 1].depth > sections[head].depth
}

fn lists_ideas(section: Section) -> Bool {
  not section.introduces.is_empty() or not section.relies_on.is_empty()
}
