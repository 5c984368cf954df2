// A table of the book's ideas, in which they can be renamed.
import browser
import extra/data_table { column }
import ./chips { Role }
import ./desk
import ./idea_index { IndexedIdea, index_of }
import ./outline { Idea }
import ./spelling { key_of }
import ./steady_button { SteadyButton, focused_field }
import ./typing

// `on.open` is given the position of a section that the author wants to see.
pub view IdeaTable(on.open: Int) {
  live columns = [
    column("name", "Idea", width: 190),
    column("first_source", "Introduced in", width: 250, searchable: false),
    column("use_count", "Uses", width: 75, numeric: true, searchable: false),
    column("unexplained_count", "Unexplained", width: 125, numeric: true, searchable: false),
    column("timeline", "From cover to cover", sortable: false, has_data: false),
  ]
  var row_ids = Map<Idea, Int>()
  live index = index_of(desk.book, @row_ids)
  live ideas = data_table.table(@index, idea => "{idea.row_id}", @columns)

  // This name has been pressed, and is about to get the cursor.
  var pressed: Idea? = none

  task remember_rows {
    restart on desk.book

    @row_ids = Map.of(@index, idea => (idea.name, idea.row_id))
  }

  fn rename(idea: IndexedIdea, typed: Str, keeps_cursor: Bool) {
    if not desk.change(it => it.rename_idea(idea.name, typed)) { return }

    // Of two rows that merge, the one with the cursor stays.
    if keeps_cursor
        and desk.book.ideas().first_where(name => key_of(name) == key_of(typed)) is some(name) {
      _ = @row_ids.swap_remove(idea.name)
      @row_ids[name] = idea.row_id
    }

    if @pressed.take() is some(name) { follow(name) }
  }

  // A merge can sort a row on to another page.
  fn follow(name: Idea) {
    if @ideas.page.any(row => row.record.name == name) { return }
    rows = @ideas.matching_rows()
    at = rows.find_where(row => row.name == name) else return
    @ideas.show(@ideas.shown_query.with_page(at / (@ideas.page_size else return) + 1))
    Window.focus("idea-{rows[at].row_id}")
    Window.place_caret("idea-{rows[at].row_id}", name)
  }

  <section class="paper index" on.mount={keep_double_clicks_together()}>
    <header>
      <hgroup>
        <h2>"Index of ideas"</h2>
        <p class="muted">
          "Edit a name to change it everywhere. Give two ideas the same name to merge them."
        </p>
      </hgroup>
      <data_table.Search table={@ideas} label="Find an idea"/>
    </header>
    <data_table.Table
      table={@ideas}
      label="Index of ideas"
      empty="Ideas that you list under a section will appear here."
    >
      view cell(idea, field) {
        match field {
          "name" => <NameField
            id="idea-{idea.row_id}"
            name={idea.name}
            on.rename={rename(idea, value.typed, value.keeps_cursor)}
            on.mousedown={@pressed = idea.name}
            on.focus={@pressed = none}
          />
          "first_source" => <Sources positions={idea.sources} on.open={on.open(value)}/>
          "use_count" => "{idea.use_count}"
          "unexplained_count" => <span class.trouble={idea.unexplained_count > 0}>
            "{idea.unexplained_count}"
          </span>
          else => <Timeline idea={idea}/>
        }
      }
    </data_table.Table>
    <p class="legend muted">
      <span><i class="mark introduced"></i>"introduced"</span>
      <span><i class="mark relied_on"></i>"used"</span>
      <span><i class="mark unexplained"></i>"used unexplained"</span>
    </p>
    <data_table.Footer table={@ideas}/>
  </section>
}

// The first half of a double click may enter a name and move the rows. The second then selects the
// name that the first was on, in place of going to whatever is now under the pointer.
fn keep_double_clicks_together() {
  window.on_mousedown(event => {
    field = focused_field() else return
    if event.detail < 2 or field.is_same_node(event.target?.as<Node>()) { return }
    event.prevent_default()
    field.select()
  }, capture: true)
}

// Enter and Tab keep the cursor in the row.
data Renaming { typed: Text, keeps_cursor: Bool }

view NameField(name: Str, on.rename: Renaming, ...input) {
  var draft: Text = name

  // The row may come to hold another idea, which mustn't get a name that was meant for this one.
  task follow_name {
    restart on name

    @draft = name
  }

  fn rename(keeps_cursor: Bool) {
    typing.forget()
    if @draft == name { return }
    on.rename(Renaming { typed: @draft, keeps_cursor })

    // If the new name wasn't taken up, the field shows the old one again.
    @draft = name
  }

  <input
    class="name"
    aria-label="Rename {name}"
    value={edit @draft}
    on.keydown.enter={rename(true)}
    on.keydown.tab={rename(true)}
    on.blur={rename(false)}
    ...
  />
}

view Sources(positions: [Int], on.open: Int) {
  <span class="sources">
    if positions.is_empty() { <span class="trouble">"Nowhere"</span> }
    for at in positions {
      <SteadyButton class="link" shows={at} on.press={on.open(value)}>
        {desk.label(at)}
      </SteadyButton>
    }
  </span>
}

view Timeline(idea: IndexedIdea) {
  users = (idea.explained_users + idea.unexplained_users).sorted().map(
    at => desk.numbers[at] + if idea.unexplained_users.has(at) { " (unexplained)" } else { "" }
  )
  summary = if users.is_empty() { "Never used" } else { "Used in {users.join(", ")}" }

  <span class="timeline" role="img" aria-label={summary} tabindex="0" data-tip={summary}>
    <Marks positions={idea.explained_users} role={:relied_on}/>
    <Marks positions={idea.sources} role={:introduced}/>
    <Marks positions={idea.unexplained_users} role={:unexplained}/>
  </span>
}

view Marks(positions: [Int], role: Role) {
  for at in positions {
    percent = (F64(at) + 0.5) * 100.0 / F64(desk.sections.size)
    <i class="mark {role.name}" style.left="{percent}%" data-tip={desk.label(at)}></i>
  }
}
