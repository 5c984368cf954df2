// The problem whose plans the author is looking at. The book doesn't change until she takes one.
import widgets/toasts
import ./book { Book }
import ./carrying
import ./desk
import ./empty_headings { Outcome }
import ./plans { Plan }
import ./reading { Use }
import ./wording

// The plans are made from this copy of the book, and are only good for a book that's the same.
pub data Question { book: Book, problem: Use, source: Int }

pub var question: Question? = none

pub fn open(problem: Use, source: Int) {
  carrying.put_back()
  @question = Question { book: desk.book, problem, source }
}

pub fn close() { @question = none }

task close_on_change {
  run while @question is some(asked) and asked.book != desk.book

  close()
  toasts.show("The book has changed, so those plans no longer apply. Please try that again.")
}

// The book becomes the very one whose numbers the plan's card showed.
pub fn carry_out(plan: Plan, outcome: Outcome) {
  asked = @question.take() else return
  if not desk.is_up_to_date(asked.book) { return }
  if not desk.change(it => it = outcome.book) { return }

  // The branches are side by side, so whatever hides one of them hides them all.
  id = asked.book.sections[plan.move.branches[0].from].id
  report = wording.plan_report(asked.book.sections, plan, outcome.removed_ids.size)
  desk.report_move(id, report, :success)
}
