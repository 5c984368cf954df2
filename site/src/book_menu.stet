// Starting another book, and getting one into or out of the browser.
import browser
import icons { Icon }
import json
import storage
import uploads
import widgets/dialog
import widgets/menus
import ./book { Book }
import ./desk
import ./plain_text
import ./sample { sample_book }

pub view BookMenu() {
  var is_importing = false

  <menus.Menu class="ghost">
    view label() { "Book"<Icon name={icons.chevron_down}/> }
    <menus.MenuItem on.click={start_over(Book())}>"Start an empty book"</menus.MenuItem>
    <menus.MenuItem on.click={@is_importing = true}>"Paste or open an outline…"</menus.MenuItem>
    <menus.MenuItem on.click={download()}>"Download a copy"</menus.MenuItem>
    <menus.MenuItem on.click={start_over(sample_book())}>"Open the sample"</menus.MenuItem>
  </menus.Menu>
  if @is_importing { <ImportDialog on.close={@is_importing = false}/> }
  <dialog.ConfirmDialog/>
}

fn download() {
  Files.download(File([json.encode(desk.book)], "{desk.book.name()}.json"))
}

action start_over(replacement: Book) {
  skip if running

  _ = await offer_to_open(replacement)
}

// Asks first if there's work to lose, and returns whether the book was opened.
fn offer_to_open(replacement: Book) -> Bool {
  seen = copy desk.book
  if seen != Book() and seen != sample_book() {
    is_sure = await dialog.confirm(
      "Replace “{seen.name()}”?",
      detail: "This browser keeps one book. To keep this one too, download a copy first.",
      accept: "Replace it",
      decline: "Keep it",
      is_destructive: true,
    )
    if not is_sure { return false }
  }

  desk.replace(seen, replacement)
}

const example = """
  Title: A Handbook of Knots
  Rope
    Parts of a rope
      Introduces: bight, working end
    How rope is made (optional)
  Loops
    The bowline
      Relies on: working end
  """

// An outline may be written here, so it's kept until it has become the book.
live pasted = storage.slot<Text>("pasted", "", area: :unsent)

view ImportDialog(on.close) {
  var was_file_refused = false

  action import_outline() {
    skip if running

    if not await offer_to_open(plain_text.read_book(@pasted.value)) { return }
    @pasted.set("")
    await on.close()
  }

  action import_file(file: File) {
    skip if running

    imported = json.try_decode<Book>((await Files.read_text(file)) else "")
    @was_file_refused = imported is none
    if await offer_to_open(imported else return) { await on.close() }
  }

  <dialog.Dialog aria-label="Paste or open an outline" on.close={on.close()}>
    <form on.submit={import_outline()}>
      <h2>"Paste or open an outline"</h2>
      <label>
        "Your outline"
        <textarea
          autofocus
          placeholder={example}
          value={@pasted.value}
          on.input={@pasted.set(value)}
        ></textarea>
        <small>
          "Put each section on a line, and nest them by indenting or with Markdown headings. You can list the ideas now or later."
        </small>
      </label>
      if @was_file_refused {
        <p class="alert danger" role="alert">
          "That file isn’t a book that was downloaded from this page."
        </p>
      }
      <footer>
        <uploads.FileButton
          accept=".json"
          multiple={false}
          on.files={for file in value { import_file(file) }}
        >
          "Open a downloaded copy"
        </uploads.FileButton>
        <button type="button" on.click={on.close()}>"Cancel"</button>
        <button class="primary" disabled={@pasted.value.is_blank()}>"Use this outline"</button>
      </footer>
    </form>
  </dialog.Dialog>
}
