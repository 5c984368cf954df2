// The book that a plan gives, with or without the headings that it leaves empty.
import ./book { Book }
import ./group_moves { GroupMove }
import ./outline { Section }
import ./reading { Use, introductions }
import ./rearranged { optional_branches }

pub data Outcome { book: Book, removed_ids: Set<Int> }

pub fn keeping_headings(take book: Book, move: GroupMove) -> Outcome {
  require move.fits(book.sections)

  book.make_group_move(move)
  Outcome { book, removed_ids: Set() }
}

// The problem's own section stays, since deleting a use doesn't mend it.
pub fn removing_headings(before: Book, move: GroupMove, problem: Use) -> Outcome {
  require move.fits(before.sections)

  origins = move.applied_to(before.sections).origins
  var book = keeping_headings(before, move).book, removed_ids = Set<Int>()

  // Going backward, a heading is judged after all that's inside it, and all that could need it.
  for at, origin in reverse origins {
    is_left_empty = has_inside(before.sections, origin) and not has_inside(book.sections, at)
    if is_left_empty and origin != problem.at and not is_needed(book.sections, at) {
      removed_ids.add(book.sections[at].id)
      book.remove_branch(at)
    }
  }

  Outcome { book, removed_ids }
}

fn has_inside(sections: [Section], head: Int) -> Bool {
  head + 1 < sections.size and sections[head + 1].depth > sections[head].depth
}

// Whether some reader has only this heading to explain a later use. It's enough to try the one who
// skips every optional branch that has neither the heading nor the use.
fn is_needed(sections: [Section], heading: Int) -> Bool {
  if sections[heading].introduces.is_empty() { return false }

  is_in = optional_branches(sections)
  for idea in sections[heading].introduces {
    others = introductions(sections, idea).filter(source => source != heading)
    for user in heading + 1..sections.size {
      if not sections[user].relies_on.has(idea) { continue }
      meets_another = others.any(
        source => source <= user
          and is_in[source].all(head => is_in[heading].has(head) or is_in[user].has(head))
      )
      if not meets_another { return true }
    }
  }

  false
}
