// Names that differ only in their capitals or their spacing are one idea. A book spells it one way,
// so that the rules can compare ideas exactly.
import unicode
import ./outline { Idea }

pub fn tidy(name: Str) -> Text {
  unicode.words(unicode.trim(name)).map(word => "{word}").join(" ")
}

// Two names are the same idea if they have the same key.
pub fn key_of(name: Str) -> Text { unicode.name_key(tidy(name)) }

pub type Spellings { by_key: Map<Text, Idea> }

pub fn Spellings.new(known: [Idea]) -> Spellings {
  Spellings { by_key: Map.of(known, idea => (key_of(idea), idea)) }
}

// Turns names into ideas. A known idea keeps its spelling, and a new one's is remembered.
pub fn Spellings.spell(edit self, names: [Text]) -> List<Idea> {
  var ideas = List<Idea>()
  for typed in names {
    name = tidy(typed)
    if name.is_empty() { continue }
    idea = @by_key.get_or_insert(key_of(name), name)
    if not ideas.has(idea) { ideas.push(idea) }
  }

  ideas
}

pub fn spelled_as(known: [Idea], names: [Text]) -> List<Idea> {
  var spellings = Spellings(known)
  spellings.spell(names)
}
