// The book that's open, and how its author is looking at it.
import ./outline
import ./reading
import ./sample { sample_book }

pub var book = sample_book()
pub live sections = @book.sections
pub live numbers = outline.numbers(@sections)
pub live unexplained = reading.unexplained(@sections)

// The ids of the sections whose branches are folded.
var folded = List<Int>()
pub live rows = outline.visible_rows(@sections, @folded)

pub fn set_folded(id: Int, is_folded: Bool) {
  @folded.retain(other => other != id)
  if is_folded { @folded.push(id) }
}

pub fn fold_chapters() {
  @folded = @sections.filter(section => section.depth == 0).map(section => section.id)
}

pub fn unfold_all() { @folded = [] }
