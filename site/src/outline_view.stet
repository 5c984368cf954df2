// The sheet on which the book is arranged.
import icons { Icon }
import ./desk
import ./section_row { SectionRow }

pub view Outline() {
  <section class="paper outline" aria-label="The book’s outline">
    <header>
      <h2 class="book-title">{desk.book.name()}</h2>
      <FoldAll/>
    </header>
    <div class="column-names eyebrow" aria-hidden="true">
      <span></span>
      <span>"Relies on"</span>
      <span>"Introduces"</span>
    </div>
    <div class="sections">
      <ol>
        for row in desk.rows {
          <li><SectionRow row={row}/></li>
        }
      </ol>
    </div>
  </section>
}

view FoldAll() {
  live is_any_open = desk.rows.any(row => row.fold == :open)

  <button
    class="ghost small"
    disabled={desk.rows.all(row => row.fold == :leaf)}
    on.click={if @is_any_open { desk.fold_chapters() } else { desk.unfold_all() }}
  >
    <Icon name={if @is_any_open { icons.chevrons_down_up } else { icons.chevrons_up_down }}/>
    if @is_any_open { "Fold all" } else { "Unfold all" }
  </button>
}
