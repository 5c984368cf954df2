// The finished table of contents, as a reader would get it.
import ./book { Book }
import ./outline { Section, numbers }
import ./prerequisites { Prerequisite, prerequisites }

// Only a chapter has a note.
pub data Entry { key number: Text, title: Text, depth: Size, is_marked_optional: Bool, note: Text? }

pub fn entries(sections: [Section]) -> List<Entry> {
  numbered = numbers(sections)
  List.filled_by(sections.size, at => {
    section = sections[at]
    Entry {
      number: numbered[at],
      title: section.name(),
      depth: section.depth,
      is_marked_optional: section.is_marked_optional,
      note: if section.depth == 0 { note(prerequisites(sections, at), numbered) } else { none },
    }
  })
}

fn note(needed: [Prerequisite], numbered: [Text]) -> Text {
  main = cited(needed.filter(need => not need.is_only_for_optional_parts), numbered)
  extra = cited(needed.filter(need => need.is_only_for_optional_parts), numbered)
  match (main.is_empty(), extra.is_empty()) {
    (true, true) => "This chapter has no prerequisites."
    (false, true) => "This chapter builds on {main}."
    (true, false) => "Only this chapter’s optional reading has prerequisites: {extra}."
    (false, false) => "This chapter builds on {main}. Its optional reading also needs {extra}."
  }
}

// A list such as "starch (1.1), gluten (1.3) and crumb (not yet explained)".
fn cited(needed: [Prerequisite], numbered: [Text]) -> Text {
  var citations = needed.map(need => {
    place = if need.source is some(at) { numbered[at] } else { "not yet explained" }
    "{need.idea} ({place})"
  })

  last = citations.pop() else return ""
  if citations.is_empty() { last } else { "{citations.join(", ")} and {last}" }
}

pub fn as_markdown(book: Book) -> Text {
  var text = "# {escaped(book.name())}\n"
  for entry in entries(book.sections) {
    line = "{entry.number} {escaped(entry.title)}{if entry.is_marked_optional { " (optional)" } else { "" }}"
    text += match entry.note {
      some(words) => "\n## {line}\n> {escaped(words)}\n"
      none => "{"  ".repeat(entry.depth - 1)}- {line}\n"
    }
  }

  text
}

// A handbook's titles and ideas may well have characters that mean something in Markdown.
fn escaped(text: Str) -> Text {
  var safe: Text = text
  for sign in ["\\", "`", "*", "_", "[", "<", "&", "#"] { safe = safe.replace(sign, "\\{sign}") }
  safe
}
