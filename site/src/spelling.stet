// Names that differ only in their capitals, spacing or apostrophes are one idea. A book spells it
// one way, so that the rules can compare ideas exactly.
import unicode
import ./outline { Idea, Section }

fn tidy(name: Str) -> Text {
  unicode.words(unicode.trim(name)).map(word => "{word}").join(" ")
}

// Two names are the same idea if they have the same key.
pub fn key_of(name: Str) -> Text {
  unicode.name_key(tidy(name)).replace("’", "'").replace("‘", "'")
}

// Whether these are two spellings of one idea.
spec fn clash(one: Idea, other: Idea) -> Bool { one != other and key_of(one) == key_of(other) }

spec fn is_consistent(ideas: [Idea]) -> Bool {
  every one in ideas {
    every other in ideas { not clash(one, other) }
  }
}

pub spec fn mentions(sections: [Section], idea: Idea) -> Bool {
  any section in sections { section.introduces.has(idea) or section.relies_on.has(idea) }
}

pub spec fn spells_each_idea_one_way(sections: [Section]) -> Bool {
  every one: Idea {
    every other: Idea {
      if mentions(sections, one) and mentions(sections, other) { not clash(one, other) }
    }
  }
}

pub type Spellings { by_key: Map<Text, Idea> }
  claim every key, idea in @by_key { key_of(idea) == key }

pub spec fn Spellings.has(self, idea: Idea) -> Bool {
  any _, known in @by_key { known == idea }
}

pub fn Spellings.new(known: [Idea]) -> Spellings {
  claim if is_consistent(known) {
    every idea in known { result.has(idea) }
  }

  Spellings { by_key: Map.of(known, idea => (key_of(idea), idea)) }
}

// Whether these are the ideas that were named, with none added or left out. Blanks don't count.
pub spec fn are_named_by(ideas: [Idea], names: [Text]) -> Bool {
  (every idea in ideas {
    any name in names { is_name_for(name, idea) }
  })
    and every name in names {
      tidy(name).is_empty() or any idea in ideas { is_name_for(name, idea) }
    }
}

spec fn is_name_for(name: Text, idea: Idea) -> Bool {
  not tidy(name).is_empty() and key_of(tidy(name)) == key_of(idea)
}

// Turns names into ideas. A known idea keeps its spelling, and a new one's is remembered.
pub fn Spellings.spell(edit self, names: [Text]) -> List<Idea> {
  claim are_named_by(result, names)
  claim every idea in result { @has(idea) }
  claim every idea: Idea {
    if old @has(idea) { @has(idea) }
  }

  var ideas = List<Idea>()
  for typed in names {
    name = tidy(typed)
    if name.is_empty() { continue }
    idea = @by_key.get_or_insert(key_of(name), name)
    if not ideas.has(idea) { ideas.push(idea) }
  }

  ideas
}

pub fn spelled_as(known: [Idea], names: [Text]) -> List<Idea> {
  claim are_named_by(result, names)
  claim if is_consistent(known) { is_consistent(known + result) }

  var spellings = Spellings(known)
  spellings.spell(names)
}
