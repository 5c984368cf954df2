// The rows of the Ideas table. Each stays with its idea through a rename, and so does the cursor.
import extra/data_table { Column }
import ./desk
import ./half_typed
import ./idea_index { IndexedIdea, index_of }
import ./outline { Idea }
import ./spelling { key_of }

pub helper idea_rows(columns: [Column]) {
  var row_ids = Map<Idea, Int>()
  live index = index_of(desk.book, @row_ids)
  pub live table = data_table.table(@index, idea => "{idea.row_id}", columns)

  task remember_rows {
    restart on desk.book

    @row_ids = Map.of(@index, idea => (idea.name, idea.row_id))
  }

  pub fn rename(idea: IndexedIdea, typed: Str, keeps_cursor: Bool) {
    if not desk.change(it => it.rename_idea(idea.name, typed)) { return }

    // Of two rows that merge, the one with the cursor stays.
    if keeps_cursor
        and desk.book.ideas().first_where(name => key_of(name) == key_of(typed)) is some(name) {
      _ = @row_ids.swap_remove(idea.name)
      @row_ids[name] = idea.row_id
    }

    if half_typed.take_pressed_name() is some(name) { turn_to_page_of(name) }
  }

  // A merge can sort a row on to another page.
  fn turn_to_page_of(name: Idea) {
    if @table.page.any(row => row.record.name == name) { return }
    rows = @table.matching_rows()
    at = rows.find_where(row => row.name == name) else return
    @table.show(@table.shown_query.with_page(at / (@table.page_size else return) + 1))
    Window.focus("idea-{rows[at].row_id}")
    Window.place_caret("idea-{rows[at].row_id}", name)
  }
}
