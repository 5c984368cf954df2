// Short ways to write or generate an outline, for the other tests.
import random
import ./group_moves { GroupMove, outermost_branches }
import ./outline { Idea, Section, ancestors, deepest_at }

// Each line is a section, indented by two spaces a level. After its one-word title, "?" marks it
// optional, "+x" introduces the idea x, and "<x" relies on it.
pub fn sketch(lines: [Str]) -> List<Section> {
  var sections = List<Section>()
  for id, line in lines {
    words = line.words().list()
    sections.push(Section {
      id,
      title: words[0],
      depth: (line.size - line.trim().size) / 2,
      is_marked_optional: words.has("?"),
      introduces: ideas_after("+", words),
      relies_on: ideas_after("<", words),
    })
  }

  sections
}

fn ideas_after(sign: Str, words: [Str]) -> List<Idea> {
  words.filter_map(word => "{try word.strip_prefix(sign)}")
}

// The titles, indented as `sketch` takes them.
pub fn shape(sections: [Section]) -> List<Text> {
  sections.map(section => "  ".repeat(section.depth) + section.title)
}

// There are only a few ideas, so that generated sections often share one.
pub type Topic = a | b | c

pub data Seed {
  depth: Int where 0 <= it <= 3,
  is_marked_optional: Bool,
  introduces: Topic?,
  relies_on: Set<Topic>,
}

pub type Seeds = List<Seed> where it.size <= 12

pub fn grow(seeds: [Seed]) -> List<Section> {
  var sections = List<Section>()
  for id, seed in seeds {
    sections.push(Section {
      id,
      title: "S{id}",
      depth: min(seed.depth, deepest_at(sections, id)),
      is_marked_optional: seed.is_marked_optional,
      introduces: Topic.all.filter(topic => seed.introduces == topic).map(topic => "{topic.name}"),
      relies_on: Topic.all.filter(topic => seed.relies_on.has(topic)).map(topic => "{topic.name}"),
    })
  }

  sections
}

// Any move of several branches that fits these sections.
pub fn group_move(sections: [Section], seed: u16) -> GroupMove? {
  if sections.is_empty() { return none }
  var rng = random.new(seed), heads = Set<Int>()
  anchor = rng.below(sections.size)
  for at in 0..sections.size {
    if rng.below(3) == 0 and at != anchor and not ancestors(sections, anchor).has(at) {
      heads.add(at)
    }
  }

  branches = outermost_branches(sections, heads)
  GroupMove { branches, side: if rng.below(2) == 0 { :before } else { :after }, anchor }
}
