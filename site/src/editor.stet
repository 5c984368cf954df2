// The panel for the selected section. Each change is made at once, so there's nothing to submit.
import icons { Icon }
import ./desk
import ./idea_field { IdeaField }
import ./outline { ancestors, branch_end }
import ./problem_list { ProblemList }
import ./room_view { RoomToMove }

pub view Editor(at: Int) {
  section = desk.sections.get(at) else return
  unexplained = desk.unexplained.filter(use => use.at == at)

  <section class="editor" aria-label="Selected section">
    <header>
      <h2 class="eyebrow">
        "{if section.depth == 0 { "Chapter" } else { "Section" }} {desk.numbers[at]}"
      </h2>
      <button class="ghost icon small" aria-label="Close" on.click={desk.deselect()}>
        <Icon name={icons.x}/>
      </button>
    </header>
    <input
      id="section-title"
      aria-label="Section title"
      placeholder="Untitled"
      autocomplete="off"
      value={section.title}
      on.input={desk.change(it => it.retitle(at, value), is_title_keystroke: true)}
      on.focus={desk.close_book_step()}
    />
    // A book that another tab opens uses the same ids, and mustn't get a half-typed name.
    <IdeaField
      key={section.title}
      label="Introduces"
      ideas={section.introduces}
      on.change={desk.change(it => it.set_introduces(at, value))}
    />
    <IdeaField
      key={section.title}
      label="Relies on"
      ideas={section.relies_on}
      unexplained={unexplained.map(use => use.idea)}
      on.change={desk.change(it => it.set_relies_on(at, value))}
    />
    <ProblemList uses={unexplained}/>
    <OptionalSwitch at={at} is_marked={section.is_marked_optional}/>
    <RoomToMove at={at}/>
    <Buttons at={at}/>
  </section>
}

view OptionalSwitch(at: Int, is_marked: Bool) {
  marked_above =
    ancestors(desk.sections, at).first_where(head => desk.sections[head].is_marked_optional)

  <label>
    <input
      type="checkbox"
      role="switch"
      checked={is_marked}
      on.change={desk.change(it => it.mark_optional(at, checked))}
    />
    "Optional reading"
  </label>
  if marked_above is some(head) {
    <small class="muted">"It’s optional in any case, as part of {desk.numbers[head]}."</small>
  }
}

view Buttons(at: Int) {
  live inside = branch_end(desk.sections, at) - at - 1

  fn delete() {
    desk.change(it => it.remove_branch(at))
    desk.deselect()
  }

  <footer>
    <button class="small" on.click={desk.add_section(it => it.add_after(at))}>"Add after"</button>
    <button class="small" on.click={desk.add_section(it => it.add_inside(at))}>"Add inside"</button>
    <button class="ghost small delete" on.click={delete()}>
      if @inside == 0 { "Delete" } else { "Delete, with {@inside} inside" }
    </button>
  </footer>
}
