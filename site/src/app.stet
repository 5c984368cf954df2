import icons { Icon }
import ./outline_view { Outline }

view Page() {
  <div>
    <header class="top-bar">
      <h1><Icon name={icons.book_open_check}/><span>"Explain It Before Using It"</span></h1>
    </header>
    <main class="workspace"><Outline/></main>
  </div>
}
