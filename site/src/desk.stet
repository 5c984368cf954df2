// The book that's open, and how its author is looking at it.
import json { Json }
import router
import storage
import extra/undo
import widgets/toasts
import ./book { Book }
import ./outline
import ./reading
import ./room { room_of }
import ./sample { sample_book }

// Earlier releases kept the book here. It's only read, and stands in until the first change.
live saved_earlier = storage.slot("book", sample_book())

// Only this area outlasts a crash. Undo mustn't erase what another tab has done.
live saved = storage.slot(
  "book",
  @saved_earlier.value,
  area: :unsent,
  shows_notice: false,
  on.outside_change: forget_book_history(),
)

pub live is_saved_book_unreadable =
  @saved.is_unreadable or (@saved.found is none and @saved_earlier.is_unreadable)

pub live is_unsaved = @saved.has_failed

task ask_before_losing_changes {
  run while @is_unsaved

  await router.ask_before_leaving("Leave without your latest changes?")
}

pub live book = @saved.value
pub live sections = @book.sections
pub live numbers = outline.numbers(@sections)
pub live unexplained = reading.unexplained(@sections)

// A section's number and title.
pub fn label(at: Int) -> Text { "{@numbers[at]} {@sections[at].name()}" }

data Folds is Json { folded_ids: List<Int> = [] }

live folds = storage.slot("folds", Folds {})
pub live rows = outline.visible_rows(@sections, @folds.value.folded_ids)

pub fn set_folded(id: Int, is_folded: Bool) {
  if @folds.value.folded_ids.has(id) == is_folded { return }
  @folds.change(it => {
    it.folded_ids.retain(other => other != id)
    if is_folded { it.folded_ids.push(id) }
  })
}

pub fn fold_chapters() {
  chapters = @sections.filter(section => section.depth == 0)
  @folds.set(Folds { folded_ids: chapters.map(chapter => chapter.id) })
}

pub fn unfold_all() { @folds.set(Folds {}) }

var selected_id: Int? = none

// The selected section's position. One that has been folded out of sight doesn't count.
pub live selected = @rows.first_where(row => row.id == @selected_id)?.at

// Finding the room tries every landing. Without the titles, it isn't done again as one is typed.
live untitled = @sections.map(section => outline.Section { ..section, title: "" })
pub live selected_room = @selected.map(at => room_of(@untitled, at))

// Unfolds whatever hides a section, and scrolls to it.
pub fn show(at: Int) {
  for head in outline.ancestors(@sections, at) { set_folded(@sections[head].id, false) }
  Window.scroll_into_view("section-{@sections[at].id}")
}

// Shows a section that has just been moved, gives its handle the focus, and says what happened.
pub fn report_move(id: Int, report: Str, kind: toasts.Kind) {
  show(@book.position(id) else panic("a section that's moved stays in the book"))
  Window.focus("grip-{id}")
  toasts.show(report, kind: kind)
}

pub fn select(at: Int) {
  @selected_id = @sections[at].id
  show(at)
}

// The focus may be in the section's editor, which is about to go.
pub fn deselect() {
  if @selected is some(at) { Window.focus("title-{@sections[at].id}") }
  @selected_id = none
}

const undo_steps = 200

var book_history = undo.History<Book>.new(max_steps: undo_steps)
pub live can_undo = @book_history.can_undo()
pub live can_redo = @book_history.can_redo()

// A title's keystrokes are one step of the book's history, which stays open for the next of them.
var is_book_step_open = false

// A title calls this as it takes the focus, since the last one may have been removed with no blur.
pub fn close_book_step() { @is_book_step_open = false }

fn forget_book_history() {
  @book_history.clear()
  close_book_step()
}

// Another tab may have saved since the author saw this book, even unheard if this one was asleep.
// This one then catches up, in place of acting.
pub fn is_up_to_date(take seen: Book) -> Bool {
  @saved.read_again()
  if @book == seen { return true }
  toasts.show("The book was changed in another tab. This is the latest, so please try that again.")
  false
}

// Every change to the book goes through here. It returns whether anything changed.
pub fn change(make_change: fn(edit Book), is_title_keystroke: Bool = false) -> ignorable Bool {
  if not is_up_to_date(@book) { return false }
  var changed = copy @book
  make_change(edit changed)
  if changed == @book { return false }

  if not (is_title_keystroke and @is_book_step_open) { @book_history.record(@book) }
  @is_book_step_open = is_title_keystroke
  @saved.set(changed)
  true
}

pub type Direction = undo | redo

pub fn travel_in_book(direction: Direction) {
  if not is_up_to_date(@book) { return }
  var version = copy @book
  has_moved = match direction {
    :undo => @book_history.undo(edit version)
    :redo => @book_history.redo(edit version)
  }

  if has_moved { @saved.set(version) }
  close_book_step()
}

// `add` returns the new section's position. The author goes straight to giving it a title.
pub fn add_section(add: fn(edit Book) -> Int) {
  var at = 0
  if not change(it => at = add(edit it)) { return }

  // Its id may once have been a folded section's.
  set_folded(@sections[at].id, false)
  select(at)
  Window.focus("section-title")
}

// The folds and the selection go, since the new book's ids have nothing to do with the old one's.
// Returns false if another tab's change got in the way.
pub fn replace(seen: Book, replacement: Book) -> Bool {
  if not is_up_to_date(seen) { return false }
  change(it => it = replacement)
  unfold_all()
  @selected_id = none
  true
}
