// The sheet on which the book is arranged.
import icons { Icon }
import ./desk
import ./landing_places { Gap }
import ./margin { Margin }
import ./drag_area { DraggableRows }

pub view Outline() {
  <section class="paper outline" aria-label="The book’s outline">
    <header>
      <input
        class="book-title"
        aria-label="Book title"
        placeholder="Untitled book"
        value={desk.book.title}
        on.input={desk.change(it => it.title = value, is_title_keystroke: true)}
        on.focus={desk.close_book_step()}
      />
      if not desk.unexplained.is_empty() {
        <button class="ghost small problem-count" on.click={show_problems()}>
          <Icon name={icons.triangle_alert}/>"{desk.unexplained.size} to mend"
        </button>
      }
      <FoldAll/>
    </header>
    <div class="column-names eyebrow" aria-hidden="true" hidden={desk.sections.is_empty()}>
      <span></span>
      <span>"Relies on"</span>
      <span>"Introduces"</span>
    </div>
    <div id="sections" style.--rows="{desk.rows.size}">
      <Margin/>
      <DraggableRows/>
    </div>
    <footer>
      <Gap at={desk.sections.size}/>
      if desk.sections.is_empty() {
        <p class="muted">
          "This book has no chapters yet. Add one, and list the ideas that it introduces and relies on."
        </p>
      }
      <button class="small" on.click={desk.add_section(it => it.add_inside(none))}>
        <Icon name={icons.plus}/>"Add a chapter"
      </button>
    </footer>
  </section>
}

fn show_problems() {
  desk.deselect()
  Window.focus("problems")
}

view FoldAll() {
  live is_any_open = desk.rows.any(row => row.fold == :open)

  <button
    class="ghost small"
    disabled={desk.rows.all(row => row.fold == :leaf)}
    on.click={if @is_any_open { desk.fold_chapters() } else { desk.unfold_all() }}
  >
    <Icon name={if @is_any_open { icons.chevrons_down_up } else { icons.chevrons_up_down }}/>
    if @is_any_open { "Fold all" } else { "Unfold all" }
  </button>
}
