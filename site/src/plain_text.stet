// Reads an outline that was written elsewhere, as indented lines or as Markdown.
import unicode
import ./book { Book }
import ./outline { numbers }

const tab_width = 4
const heading_levels = 6

// A section is inside the nearest earlier one that has a lower rank.
data Heading { rank: Int, words: Text }
data OpenBranch { rank: Int, head: Int }

// Each line is a section, apart from the title and those that begin "Introduces:" or "Relies on:".
pub fn read_book(text: Str) -> Book {
  var headings = text.lines().map(line => read_heading(without_bold(line)))
  headings.retain(heading => not heading.words.is_blank())
  (title, title_lines) = read_title(headings)
  var book = Book(), open = List<OpenBranch>()
  book.title = title
  for heading in headings[title_lines..] {
    if read_ideas(edit book, heading.words) { continue }

    open.retain(branch => branch.rank < heading.rank)
    head = book.add_inside(open.last()?.head)
    open.push(OpenBranch { rank: heading.rank, head })
    unmarked = strip_optional_mark(heading.words)
    book.retitle(head, unmarked else heading.words)
    book.mark_optional(head, unmarked is not none)
  }

  for at, number in numbers(book.sections) {
    book.retitle(at, without_number(book.sections[at].title, number))
  }

  book
}

// Returns the book's title, and how many of the first lines it takes. Of several, the last wins.
fn read_title(headings: [Heading]) -> (Text, Int) {
  if starts_with_markdown_title(headings) {
    return (labeled_title(headings[0].words) else headings[0].words, 1)
  }

  var title = "", count = 0
  for heading in headings {
    title = labeled_title(heading.words) else break
    count += 1
  }

  (title, count)
}

fn labeled_title(words: Str) -> Text? {
  (label, title) = try split_label(words)
  if label == "title" { unicode.trim(title) } else { none }
}

// Markdown names a document by its only "#" heading, and gives its chapters "##".
fn starts_with_markdown_title(headings: [Heading]) -> Bool {
  [first, second, ..] = headings else return false
  first.rank == 1 and second.rank == 2 and headings.count(heading => heading.rank == 1) == 1
}

// The marks pair up from the left, so if one stays, it's the last.
fn without_bold(line: Str) -> Text {
  var parts = line.split_text("**").list()
  mark_count = parts.size - 1
  if mark_count % 2 == 1 { parts.insert(mark_count, "**") }
  parts.join("")
}

// Only the section's own number goes, since "3.5 mm cord" could be a title.
fn without_number(title: Str, number: Str) -> Text {
  [first, _, ..] = unicode.words(title) else return title
  if first == number or first == "{number}." { unicode.trim(title[first.size..]) } else { title }
}

// Returns none unless these words end in "(optional)", in any capitals.
fn strip_optional_mark(words: Str) -> Str? {
  (title, some(ending)) = unicode.trim(words).cut_last('(') else return none
  if ending.equals_no_case_ascii("optional)") { unicode.trim(title) } else { none }
}

// Markdown's headings outrank all other lines, which go by their indentation.
fn read_heading(line: Str) -> Heading {
  words = unicode.trim(line)
  marker = unicode.words(words).first() else ""
  rest = unicode.trim(words[marker.size..])
  if 1 <= marker.size <= heading_levels and marker.bytes.all(byte => byte == '#') {
    return Heading { rank: marker.size, words: rest }
  }

  (spaces, _) = unicode.split_prefix_where(line, char => char.is_space())
  indent = spaces.replace("\t", " ".repeat(tab_width)).char_count()
  is_bullet = marker is "-" | "*" | "+" | "•" or is_list_number(marker)
  Heading { rank: heading_levels + 1 + indent, words: if is_bullet { rest } else { words } }
}

fn is_list_number(word: Str) -> Bool {
  digits = (word.strip_suffix(".") else word.strip_suffix(")")) else return false
  not digits.is_empty() and digits.bytes.all(byte => byte.is_digit())
}

// Returns false if these words aren't a list of ideas, or if there's no section above them.
fn read_ideas(edit book: Book, words: Str) -> Bool {
  (label, listed) = split_label(words) else return false
  if book.sections.is_empty() { return false }
  names = listed.split(',').list().map(name => "{name}")
  last = book.sections.size - 1
  match label {
    "introduces" => book.set_introduces(last, book.sections[last].introduces + names)
    "relies on" => book.set_relies_on(last, book.sections[last].relies_on + names)
    else => return false
  }

  true
}

// What's before the first colon, in lower case and with single spaces, and what's after it.
fn split_label(words: Str) -> (Text, Str)? {
  (label, some(rest)) = words.cut(':') else return none
  (unicode.words(label).join(" ").lower_ascii(), rest)
}
