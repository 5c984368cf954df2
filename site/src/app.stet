import icons { Icon }
import widgets/shortcuts
import widgets/toasts
import widgets/tooltips
import ./desk
import ./keys
import ./landing_places { Verdict }
import ./editor { Editor }
import ./outline_view { Outline }
import ./problem_list { Overview }

view Page() {
  var listener = shortcuts.Listener()

  <div on.keydown={if @listener.press(event, keys.commands) is some(chosen) { keys.run(chosen) }}>
    <header class="top-bar">
      <h1><Icon name={icons.book_open_check}/><span>"Explain It Before Using It"</span></h1>
      <div class="tools"><UndoButtons/></div>
    </header>
    if desk.is_saved_book_unreadable {
      <p class="alert warning" role="alert">
        "The book that was saved in this browser couldn’t be read, so this is the sample."
      </p>
    }
    <main class="workspace">
      <Outline/>
      <aside class="paper">
        if desk.selected is some(at) {
          <Editor key={desk.sections[at].id} at={at}/>
        } else {
          <Overview/>
        }
      </aside>
    </main>
    <Verdict/>
    <toasts.ToastList/>
    <tooltips.Tooltips/>
  </div>
}

view UndoButtons() {
  <button
    class="ghost icon"
    aria-label="Undo"
    data-tip="Undo"
    disabled={not desk.can_undo}
    on.click={desk.travel(:undo)}
  >
    <Icon name={icons.undo_2}/>
  </button>
  <button
    class="ghost icon"
    aria-label="Redo"
    data-tip="Redo"
    disabled={not desk.can_redo}
    on.click={desk.travel(:redo)}
  >
    <Icon name={icons.redo_2}/>
  </button>
}
