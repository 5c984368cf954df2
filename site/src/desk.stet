// The book that's open, and how its author is looking at it.
import ./book { Book }
import ./outline
import ./reading
import ./sample { sample_book }

pub var book = sample_book()
pub live sections = @book.sections
pub live numbers = outline.numbers(@sections)
pub live unexplained = reading.unexplained(@sections)

// The ids of the sections whose branches are folded.
var folded = List<Int>()
pub live rows = outline.visible_rows(@sections, @folded)

pub fn set_folded(id: Int, is_folded: Bool) {
  @folded.retain(other => other != id)
  if is_folded { @folded.push(id) }
}

pub fn fold_chapters() {
  @folded = @sections.filter(section => section.depth == 0).map(section => section.id)
}

pub fn unfold_all() { @folded = [] }

var selected_id: Int? = none

// The selected section's position. One that has been folded out of sight doesn't count.
pub live selected = @rows.first_where(row => row.id == @selected_id)?.at

// Selects a section, and brings it into view.
pub fn select(at: Int) {
  for head in outline.ancestors(@sections, at) { set_folded(@sections[head].id, false) }
  @selected_id = @sections[at].id
  Window.scroll_into_view("section-{@sections[at].id}")
}

pub fn deselect() { @selected_id = none }

// Every change to the book goes through here.
pub fn change(make_change: fn(edit Book)) {
  var changed = @book
  make_change(edit changed)
  @book = changed
}

// `add` returns the new section's position. The author goes straight to giving it a title.
pub fn add_section(add: fn(edit Book) -> Int) {
  var at = 0
  change(it => at = add(edit it))

  // Its id may once have been a folded section's.
  set_folded(@sections[at].id, false)
  select(at)
  Window.focus("section-title")
}
