// A section's ideas as chips, with a field in which to add one or correct one.
import widgets/combobox
import ./desk
import ./outline { Idea }
import ./spelling { key_of }

fn as_options(ideas: [Idea]) -> List<combobox.Option> {
  ideas.map(idea => combobox.Option { value: idea, label: idea })
}

// MultiSelect always starts on its first option, and Enter takes that. So the first is the typed
// name itself, which editor.css hides, and it takes an arrow key or a click to reach a suggestion.
fn typed_then_suggested(typed: Str, suggested: [Idea]) -> List<combobox.Option> {
  if suggested.is_empty() { return [] }

  // Without the space, which the book trims, a name that's already a chip would be left out.
  [combobox.Option { value: " {typed}", label: typed }] + as_options(suggested)
}

pub view IdeaField(label: Str, ideas: [Idea], unexplained: [Idea] = [], on.change: List<Text>) {
  var typed = ""
  live suggested = desk.book.ideas().filter(idea => key_of(idea).contains(key_of(@typed)))

  <div class="idea-field">
    <span aria-hidden="true">{label}</span>
    <combobox.MultiSelect
      aria-label={label}
      placeholder="Add…"
      allows_custom={true}
      chosen={as_options(ideas)}
      options={typed_then_suggested(@typed, @suggested)}
      on.search={@typed = value}
      on.change={on.change(value.map(option => option.value))}
    >
      view chip(option) {
        <span class.unexplained={unexplained.has(option.value)}>{option.label}</span>
      }
    </combobox.MultiSelect>
  </div>
}
