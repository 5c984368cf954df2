import ./sketches { shape }

fn two_chapters() -> Book {
  var book = Book()
  book.retitle(book.add_inside(none), "A")
  book.retitle(book.add_inside(none), "B")
  book
}

test "sections are added past a whole branch, and removed with one" {
  var book = two_chapters()
  book.retitle(book.add_inside(0), "A1")
  book.retitle(book.add_inside(0), "A2")
  book.retitle(book.add_after(0), "C")
  expect shape(book.sections) == ["A", "  A1", "  A2", "C", "B"]
  book.remove_branch(0)
  expect shape(book.sections) == ["C", "B"]
}

test "an idea is the same however it's capitalized or spaced" {
  var book = two_chapters()
  book.set_introduces(0, [" Crème  fraîche ", "", "crème fraîche"])
  book.set_relies_on(1, ["CRÈME FRAÎCHE", "salt"])
  expect book.sections[0].introduces == ["Crème fraîche"]
  expect book.sections[1].relies_on == ["Crème fraîche", "salt"]
  expect book.ideas() == ["Crème fraîche", "salt"]
}

test "an idea that's only mentioned once can be respelled where it is" {
  var book = two_chapters()
  book.set_introduces(0, ["ph"])
  book.set_introduces(0, ["pH"])
  expect book.ideas() == ["pH"]
}

test "renaming an idea changes every mention, and can merge it with another" {
  var book = two_chapters()
  book.set_introduces(0, ["starter"])
  book.set_relies_on(1, ["leaven", "starter"])
  book.rename_idea("starter", "Levain")
  book.rename_idea("leaven", " ")
  expect book.sections[1].relies_on == ["leaven", "Levain"]
  book.rename_idea("leaven", "levain")
  expect book.sections[0].introduces == ["Levain"] and book.sections[1].relies_on == ["Levain"]
}

test "a saved book reads back, unless it's malformed" {
  expect json.try_decode<Book>(json.encode(two_chapters())) == two_chapters()
  expect json.try_decode<Book>(`{}`) is none
  expect json.try_decode<Book>(`{"sections":[{"id":1,"title":"A","depth":1}]}`) is none
  expect json.try_decode<Book>(`{"sections":[{"id":1,"title":"A"},{"id":1,"title":"B"}]}`) is none
}

test "any kind of space inside a name is just a space" {
  var book = two_chapters()
  book.set_introduces(0, ["cold proof"])
  book.set_relies_on(1, [each("cold\u{a0}proof", "cold \u{2009}proof", "cold\u{3000}proof")])
  expect book.ideas() == ["cold proof"]
}

test "a book that's read takes each idea's first spelling, and drops blanks and repeats" {
  book = json.decode<Book>("""
    \{"title":"Bread","sections":[
      \{"id":7,"title":"A","introduces":["Gluten"," cold  proof"," "]},
      \{"id":3,"title":"B","depth":1,"is_marked_optional":true,"relies_on":["gluten","GLUTEN","Cold proof"]}
    ]}
    """)
  ideas: List<Idea> = ["Gluten", "cold proof"]
  expect book.title == "Bread"
  expect book.sections == [
    Section { id: 7, title: "A", introduces: ideas },
    Section { id: 3, title: "B", depth: 1, is_marked_optional: true, relies_on: ideas },
  ]
}

test "a book is saved in the form that earlier releases used" {
  text = `{"title":"T","sections":[{"id":1,"title":"A","depth":0,"is_marked_optional":true,"introduces":["pH"],"relies_on":["x"]}]}`
  expect json.encode(json.decode<Book>(text)) == text
}

// What someone might type, and the idea that they'd mean by it. An accent makes a different idea.
table Name   | typed: Str                    | meant: Str {
  blank      | " \u{a0}"                     | ""
  plain      | "cold proof"                  | "cold proof"
  capitals   | "Cold PROOF"                  | "cold proof"
  spaced     | "\u{feff} cold\t\u{a0}proof " | "cold proof"
  unaccented | "pate"                        | "pate"
  accented   | "pâte"                        | "pâte"
  decomposed | "PA\u{302}TE"                 | "pâte"
  straight   | "'s'"                         | "'s'"
  curly      | "‘s’"                         | "'s'"
  mixed      | "’S'"                         | "'s'"
  unquoted   | "s"                           | "s"
}

type Chapter = Int where 0 <= it <= 1
type Edit = introduce(Chapter, List<Name>) | rely_on(Chapter, List<Name>) | rename(u8, Name)

fn meaning(idea: Idea) -> Text {
  match idea {
    "cold proof" | "Cold PROOF" => "cold proof"
    "pâte" | "PA\u{302}TE" => "pâte"
    "‘s’" | "’S'" => "'s'"
    else => idea
  }
}

fn meanings(names: [Name]) -> Set<Text> {
  Set.of(names.filter(name => name != :blank).map(name => "{name.meant}"))
}

test "after any edits, a book has the ideas that were meant, and reads back" (edits: List<Edit>) {
  // The model has what each chapter introduces, and then what it relies on.
  var book = two_chapters(), model = List.filled(4, Set<Text>())
  for step in edits {
    match step {
      :introduce(at, names) => {
        book.set_introduces(at, names.map(name => "{name.typed}"))
        model[2 * at] = meanings(names)
      }
      :rely_on(at, names) => {
        book.set_relies_on(at, names.map(name => "{name.typed}"))
        model[2 * at + 1] = meanings(names)
      }
      :rename(pick, name) => {
        idea = book.ideas().get(pick % 3) else continue
        book.rename_idea(idea, name.typed)
        for edit meant in model {
          if name != :blank and meant.swap_remove(meaning(idea)) { meant.add(name.meant) }
        }
      }
    }

    lists = book.sections.flat_map(section => [section.introduces, section.relies_on])
    expect lists.map(ideas => ideas.map(meaning).sorted())
      == model.map(meant => meant.keys().sorted())
    expect book.ideas().size == Set.of(book.ideas().map(meaning)).size

    // The page takes a book that reads back differently for one that another tab has changed.
    expect json.try_decode<Book>(json.encode(book)) == book
  }
}
