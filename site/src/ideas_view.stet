// A table of the book's ideas, in which they can be renamed.
import extra/data_table { column }
import ./chips { Role }
import ./desk
import ./field_history
import ./half_typed { SteadyButton }
import ./idea_index { IndexedIdea }
import ./idea_rows { idea_rows }

// `on.open` is given the position of a section that the author wants to see.
pub view IdeaTable(on.open: Int) {
  live columns = [
    column("name", "Idea", width: 190),
    column("first_source", "Introduced in", width: 250, searchable: false),
    column("use_count", "Uses", width: 75, numeric: true, searchable: false),
    column("unexplained_count", "Unexplained", width: 125, numeric: true, searchable: false),
    column("timeline", "From cover to cover", sortable: false, has_data: false),
  ]
  live rows = idea_rows(@columns)

  <section class="paper index" on.mount={half_typed.keep_double_clicks_together()}>
    <header>
      <hgroup>
        <h2>"Index of ideas"</h2>
        <p class="muted">
          "Edit a name to change it everywhere. Give two ideas the same name to merge them."
        </p>
      </hgroup>
      <data_table.Search table={@rows.table} label="Find an idea"/>
    </header>
    <data_table.Table
      table={@rows.table}
      label="Index of ideas"
      empty="Ideas that you list under a section will appear here."
    >
      view cell(idea, field) {
        match field {
          "name" => <NameField
            id="idea-{idea.row_id}"
            name={idea.name}
            on.rename={@rows.rename(idea, value.typed, value.keeps_cursor)}
            on.mousedown={half_typed.press_name(idea.name)}
            on.focus={half_typed.end_name_press()}
          />
          "first_source" => <Sources positions={idea.sources} on.open={on.open(value)}/>
          "use_count" => "{idea.use_count}"
          "unexplained_count" => <span class.trouble={idea.unexplained_count > 0}>
            "{idea.unexplained_count}"
          </span>
          else => <Timeline idea={idea}/>
        }
      }
    </data_table.Table>
    <p class="legend muted">
      <span><i class="mark introduced"></i>"introduced"</span>
      <span><i class="mark relied_on"></i>"used"</span>
      <span><i class="mark unexplained"></i>"used unexplained"</span>
    </p>
    <data_table.Footer table={@rows.table}/>
  </section>
}

// Enter and Tab keep the cursor in the row.
data Renaming { typed: Text, keeps_cursor: Bool }

view NameField(name: Str, on.rename: Renaming, ...input) {
  var draft: Text = name

  // The row may come to hold another idea, which mustn't get a name that was meant for this one.
  task follow_name {
    restart on name

    @draft = name
  }

  fn rename(keeps_cursor: Bool) {
    field_history.forget()
    if @draft == name { return }
    on.rename(Renaming { typed: @draft, keeps_cursor })

    // If the new name wasn't taken up, the field shows the old one again.
    @draft = name
  }

  <input
    class="name"
    aria-label="Rename {name}"
    value={edit @draft}
    on.keydown.enter={rename(true)}
    on.keydown.tab={rename(true)}
    on.blur={rename(false)}
    ...
  />
}

view Sources(positions: [Int], on.open: Int) {
  <span class="sources">
    if positions.is_empty() { <span class="trouble">"Nowhere"</span> }
    for at in positions {
      <SteadyButton class="link" shows={at} on.press={on.open(value)}>
        {desk.label(at)}
      </SteadyButton>
    }
  </span>
}

view Timeline(idea: IndexedIdea) {
  users = (idea.explained_users + idea.unexplained_users).sorted().map(
    at => desk.numbers[at] + if idea.unexplained_users.has(at) { " (unexplained)" } else { "" }
  )
  summary = if users.is_empty() { "Never used" } else { "Used in {users.join(", ")}" }

  <span class="timeline" role="img" aria-label={summary} tabindex="0" data-tip={summary}>
    <Marks positions={idea.explained_users} role={:relied_on}/>
    <Marks positions={idea.sources} role={:introduced}/>
    <Marks positions={idea.unexplained_users} role={:unexplained}/>
  </span>
}

view Marks(positions: [Int], role: Role) {
  for at in positions {
    percent = (F64(at) + 0.5) * 100.0 / F64(desk.sections.size)
    <i class="mark {role.name}" style.left="{percent}%" data-tip={desk.label(at)}></i>
  }
}
