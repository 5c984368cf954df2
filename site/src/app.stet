import icons { Icon }
import ./desk
import ./editor { Editor }
import ./outline_view { Outline }

view Page() {
  <div>
    <header class="top-bar">
      <h1><Icon name={icons.book_open_check}/><span>"Explain It Before Using It"</span></h1>
    </header>
    <main class="workspace">
      <Outline/>
      <aside class="paper">
        if desk.selected is some(at) { <Editor key={desk.sections[at].id} at={at}/> }
      </aside>
    </main>
  </div>
}
