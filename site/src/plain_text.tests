import ./outline { Section, numbers }
import ./reading { unexplained }
import ./sketches { Seeds, grow, shape }

test "indentation nests sections, however uneven it is" {
  book = read_book("  A\r\n\n\t\tB\n    - C\nD\n * E")
  expect shape(book.sections) == ["A", "  B", "  C", "D", "  E"]
}

test "Markdown's headings nest, and lists go under them" {
  book = read_book("# A\n### B\n- C\n## D\n# #1 rule")
  expect shape(book.sections) == ["A", "  B", "    C", "  D", "#1 rule"]
}

test "a lone # heading above ## chapters is the book's title" {
  book = read_book("# My Book\n\n## 1. Rope\n### 1.1 Parts\n## 2. Loops")
  expect book.title == "My Book" and shape(book.sections) == ["Rope", "  Parts", "Loops"]
}

test "a title's heading may have the label too, and a chapter that has it isn't the title" {
  book = read_book(each("# Title: Knots", "# Knots") + "\n## Title: its page")
  expect book.title == "Knots" and shape(book.sections) == ["Title: its page"]
}

test "a # heading is a chapter if there's another, a title above it, or no ## straight after it" {
  (text, title, outline) = each(
    ("# Rope\n## Parts\n# Loops", "", "Rope;   Parts; Loops"),
    ("# Rope\n## Parts\n  # Loops", "", "Rope;   Parts; Loops"),
    ("Title: Knots\n# Rope\n## Parts", "Knots", "Rope;   Parts"),
    ("Preface\n# Rope\n## Parts", "", "Preface; Rope;   Parts"),
    ("# Rope\nIntroduces: lay\n## Parts", "", "Rope;   Parts"),
    ("# Rope\n### Parts\n## Care", "", "Rope;   Parts;   Care"),
    ("# Rope", "", "Rope"),
  )
  book = read_book(text)
  expect book.title == title and shape(book.sections).join("; ") == outline
}

test "the last of the titles at the top is the book's, and one further down is a section" {
  book = read_book("Title: Ropes\nTitle: Knots\nRope\nTitle: its page")
  expect book.title == "Knots" and shape(book.sections) == ["Rope", "Title: its page"]
}

test "a title, ideas and optional marks are read" {
  book = read_book(
    "Title: Knots\nRope: a primer (optional)\n Introduces: bight, lay\n relies on: Lay\nIntroduces: fid"
  )
  [section] = book.sections else panic("there should be one section")
  expect book.title == "Knots" and section.title == "Rope: a primer" and section.is_marked_optional
  expect section.introduces == ["bight", "lay", "fid"] and section.relies_on == ["lay"]
}

test "a no-break space after the optional mark doesn't hide it" {
  [section] = read_book("History (optional)\u{a0}").sections else panic("there should be one")
  expect section.title == "History" and section.is_marked_optional
}

test "a list from a word processor or a web page keeps its nesting and its ideas" {
  book = read_book(
    each(
      "•\tRope\n\t•\tLoops\n\t\t•\tRelies on: lay",
      "Rope\n\u{a0}\n\u{a0} Loops\n\u{a0} \u{a0} Relies on: lay",
    )
  )
  expect shape(book.sections) == ["Rope", "  Loops"] and unexplained(book.sections).size == 1
}

fn titles_in(line: Str) -> Text {
  read_book(line).sections.map(section => section.title).join("; ")
}

test "bold marks go in pairs, and other markup stays" {
  expect titles_in("**Rope** and **cord**") == "Rope and cord"
  expect titles_in("**Rope** ** cord") == "Rope ** cord"
  expect titles_in("***Rope*** __cord__") == "*Rope* __cord__"
  expect titles_in("**- Rope**") == "Rope"
  expect read_book("****").sections.is_empty()
  expect read_book("**Title:** Knots").title == "Knots"
}

test "a number goes only if it's a bullet, or the section's own with words after it" {
  for line in ["7. Rope", "12) Rope", "1 Rope", "# 1. Rope", "- 1 Rope", "7. 1 Rope"] {
    expect titles_in(line) == "Rope"
  }

  for title in [
    "1", "2 Rope", "10 Rope", "01 Rope", "1.1 Rope", "1.1. Rope", "1.Rope", ". Rope", "a) Rope",
  ] {
    expect titles_in(title) == title
  }

  for title in ["1.", "2. Rope", "1) Rope", "1.. Rope"] { expect titles_in("# {title}") == title }
  expect titles_in("1 1 Rope") == "1 Rope"
  expect titles_in("1 (optional)") == "1"
}

test "numbers don't nest sections, and a numbered line can list ideas" {
  book = read_book("1 Rope\n1.1 Parts\n3. Relies on: lay")
  expect shape(book.sections) == ["Rope", "1.1 Parts"] and book.sections[1].relies_on == ["lay"]
}

test "ideas with no section above them aren't dropped" {
  expect shape(read_book("Introduces: x").sections) == ["Introduces: x"]
}

test "any text can be read" (text: Text) {
  expect read_book(text).sections.size <= text.lines().size
}

table Title    | words: Str {
  plain        | "History"
  accented     | "Crème brûlée"
  wide         | "結び方の話"
  word_first   | "Optional extras"
  word_last    | "Salt is optional"
  mark_first   | "(Optional) reading"
  mark_inside  | "The (optional) whipping"
  other_aside  | "Salt (not optional)"
  measure      | "0.5 mm cord"
  count        | "100 useful knots"
  only_number  | "1"
  other_markup | "_Lay_, `twist` and *strand* counts"
}

table Gap  | text: Str {
  nothing  | ""
  space    | " "
  tab      | "\t"
  no_break | "\u{a0}"
}

table Space | text: Str {
  plain     | " "
  double    | "  "
  tab       | "\t"
  no_break  | "\u{a0}"
  mixed     | "\u{a0} "
  em        | "\u{2003}"
  wide      | "\u{3000}"
}

type Nesting = indents | bullets | dotted_list | bracketed_list | headings
type Titling = untitled | labeled | heading
type Numbering = unnumbered | bare | dotted
type Bold = nothing | names | phrases

// One author's way of writing an outline. Each bit of `capitals` is for a letter of a keyword.
data Habits {
  title: Title,
  titling: Titling,
  nesting: Nesting,
  numbering: Numbering,
  bold: Bold,
  capitals: u16,
  space: Space,
  margin: Gap,
  before_mark: Gap,
  after_mark: Gap,
}

fn Habits.spell(self, keyword: Str) -> Text {
  var spelled = ""
  for at in 0..keyword.size {
    letter = keyword[at..at + 1]
    spelled += if (@capitals >> at) & 1 == 1 { letter.upper_ascii() } else { letter }
  }

  spelled
}

fn Habits.stress(self, part: Bold, words: Str) -> Text {
  if @bold == part { "**{words}**" } else { words }
}

// A title is only written as a heading above chapters that are headings too.
fn Habits.has_title_heading(self) -> Bool { @titling == :heading and @nesting == :headings }

fn Habits.write_title(self, title: Str) -> Text {
  marker = if @has_title_heading() { "#" } else { @spell("title:") }
  "{@margin.text}\n{@margin.text}{marker}{@space.text}{@stress(:names, title)}\n{@margin.text}\n"
}

fn Habits.write(self, section: Section, number: Str) -> Text {
  indent = @space.text.repeat(section.depth)
  var text = match @nesting {
    :indents => indent
    :bullets => "{indent}-{@space.text}"
    :dotted_list => "{indent}1.{@space.text}"
    :bracketed_list => "{indent}12){@space.text}"
    :headings => "#".repeat(section.depth + if @has_title_heading() { 2 } else { 1 }) + @space.text
  }

  var phrase = match @numbering {
    :unnumbered => ""
    :bare => "{number}{@space.text}"
    :dotted => "{number}.{@space.text}"
  }

  phrase += @stress(:names, section.title)
  if section.is_marked_optional {
    phrase += "{@before_mark.text}{@spell("(optional)")}{@after_mark.text}"
  }

  text += @stress(:phrases, phrase)
  lines = [text, @list("introduces", section.introduces), @list("relies on", section.relies_on), ""]
  lines.join("{@margin.text}\n{@margin.text}")
}

fn Habits.list(self, keyword: Str, ideas: [Text]) -> Text {
  label = @stress(:names, @spell(keyword).replace(" ", @space.text))
  names = ideas.map(idea => @stress(:names, idea))
  "{@stress(:phrases, "{label}{@margin.text}:")}{@space.text}{names.join(", ")}"
}

test "an outline is read as its author meant it, however she writes" (
  seeds: Seeds,
  habits: Habits,
) {
  meant = grow(seeds).map(section => Section { ..section, id: 0, title: habits.title.words })
  numbered = numbers(meant)
  lines = List.filled_by(meant.size, at => habits.write(meant[at], numbered[at]))
  is_titled = habits.titling != :untitled and not meant.is_empty()
  title = if is_titled { habits.title.words } else { "" }
  book = read_book((if is_titled { habits.write_title(title) } else { "" }) + lines.join("\n"))
  expect book.title == title
  expect book.sections.map(section => Section { ..section, id: 0 }) == meant
}
