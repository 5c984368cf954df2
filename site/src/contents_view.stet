// The contents, set as a page of the book, to print or to copy.
import icons { Icon }
import widgets/toasts
import ./contents { Entry, as_markdown, entries }
import ./desk

pub view Contents() {
  live problems = desk.unexplained.size

  <div class="toolbar">
    if @problems > 0 {
      <p>"The book still has {@problems.with_noun("unexplained use", "unexplained uses")}."</p>
    }
    <button class="ghost" on.click={copy_contents()}>
      <Icon name={icons.clipboard}/>"Copy as Markdown"
    </button>
    <button class="primary" on.click={Window.print()}><Icon name={icons.printer}/>"Print"</button>
  </div>
  <article class="paper contents">
    <header>
      <h2>{desk.book.name()}</h2>
      <p class="eyebrow">"Table of contents"</p>
    </header>
    if desk.sections.is_empty() {
      <p class="muted">"Chapters that you add to the outline will be listed here."</p>
    }
    for entry in entries(desk.sections) {
      if entry.note is some(note) {
        <h3 class="entry"><Title entry={entry}/></h3>
        <p class="note">{note}</p>
      } else {
        <p class="entry" style.--depth="{entry.depth}"><Title entry={entry}/></p>
      }
    }
  </article>
}

view Title(entry: Entry) {
  <span class="entry-number">"{entry.number} "</span>
  <span>
    {entry.title} if entry.is_marked_optional { <i>" (optional)"</i> }
  </span>
}

action copy_contents() {
  skip if running

  if await Clipboard.write(as_markdown(desk.book)) {
    toasts.show("The contents were copied.", kind: :success)
  } else {
    toasts.show("This browser wouldn’t copy the contents.", kind: :error)
  }
}
