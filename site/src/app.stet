import icons { Icon }
import widgets/shortcuts
import widgets/tabs
import widgets/toasts
import widgets/tooltips
import ./book_menu { BookMenu }
import ./carrying
import ./contents_view { Contents }
import ./desk
import ./ideas_view { IdeaTable }
import ./keys
import ./landing_places { Verdict }
import ./editor { Editor }
import ./outline_view { Outline }
import ./problem_list { Overview }
import ./reorder_dialog { ReorderDialog }
import ./reordering
import ./undo_keys

table Screen | label: Str {
  outline    | "Outline"
  ideas      | "Ideas"
  contents   | "Contents"
}

view Page() {
  var screen = Screen.outline
  var listener = shortcuts.Listener()
  live commands = keys.commands(@screen == :outline)

  fn press(key: KeyEvent) {
    if undo_keys.direction_of(key) is some(direction) {
      key.prevent_default()
      undo_keys.undo_or_redo(direction)
    } else if @listener.press(key, @commands) is some(chosen) {
      keys.run(chosen)
    }
  }

  <div on.keydown={press(event)} on.beforeinput={undo_keys.before_edit(event)}>
    <header class="top-bar">
      <h1><Icon name={icons.book_open_check}/><span>"Explain It Before Using It"</span></h1>
      <tabs.Tabs
        id="screens"
        aria-label="Screens"
        items={Screen.all}
        selected={@screen}
        on.select={
          carrying.put_back()
          @screen = value
          Window.scroll_to("screen")
        }
      >
        view label(choice) { {choice.label} }
      </tabs.Tabs>
      <div class="tools"><UndoButtons/><BookMenu/></div>
    </header>
    if desk.is_saved_book_unreadable {
      <p class="alert warning" role="alert">
        "The book that was saved in this browser couldn’t be read, so this is an older one or the sample."
      </p>
    }
    if desk.is_unsaved {
      <p class="alert danger unsaved" role="alert">
        "This browser couldn’t save your changes. To keep them, download a copy from the Book menu."
      </p>
    }
    <main id="screen">
      <tabs.Panel id="screens">
        match @screen {
          :outline => <Workspace/>
          :ideas => <IdeaTable
            on.open={
              @screen = :outline
              desk.select(value)
            }
          />
          :contents => <Contents/>
        }
      </tabs.Panel>
    </main>
    if reordering.question is some(question) { <ReorderDialog question={question}/> }
    <Verdict/>
    <toasts.ToastList/>
    <tooltips.Tooltips/>
  </div>
}

view Workspace() {
  <div class="workspace">
    <Outline/>
    <aside
      class="paper"
      class.editing={desk.selected is not none}
      class.carrying={carrying.head is not none}
    >
      match desk.selected {
        some(at) => <Editor key={desk.sections[at].id} at={at}/>
        none => <Overview/>
      }
    </aside>
  </div>
}

view UndoButtons() {
  <button
    class="ghost icon"
    aria-label="Undo"
    data-tip="Undo"
    disabled={not desk.can_undo}
    on.click={desk.travel_in_book(:undo)}
  >
    <Icon name={icons.undo_2}/>
  </button>
  <button
    class="ghost icon"
    aria-label="Redo"
    data-tip="Redo"
    disabled={not desk.can_redo}
    on.click={desk.travel_in_book(:redo)}
  >
    <Icon name={icons.redo_2}/>
  </button>
}
