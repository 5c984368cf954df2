// Which ideas a reader has met by the time that a section relies on them.
import ./outline { Idea, Section, branch_end, holds }

// The section at this position relies on this idea.
pub data Use { at: Int, idea: Idea }

// Whether a reader can skip the branch at `head`, and so miss `source` but still get to `user`.
spec fn separates(sections: [Section], head: Int, source: Int, user: Int) -> Bool {
  holds(sections, head, source)
    and sections[head].is_marked_optional
    and not holds(sections, head, user)
}

// Whether the section at `source` can explain things for the one at `user`. It mustn't come later,
// and it mustn't be in any optional branch that `user` is outside of.
pub spec fn can_explain(sections: [Section], source: Int, user: Int) -> Bool {
  0 <= source <= user < sections.size
    and every head in 0..sections.size { not separates(sections, head, source, user) }
}

// Whether someone who starts reading at `from` is sure to have met the idea in time.
pub spec fn is_explained(sections: [Section], from: Int, user: Int, idea: Idea) -> Bool {
  any source in 0..sections.size {
    from <= source and sections[source].introduces.has(idea) and can_explain(sections, source, user)
  }
}

pub spec fn is_surprise(sections: [Section], from: Int, use: Use) -> Bool {
  0 <= use.at < sections.size
    and sections[use.at].relies_on.has(use.idea)
    and not is_explained(sections, from, use.at, use.idea)
}

// Whether a reader gets to this section, having passed over the optional branches in `skipped`.
pub spec fn is_read(sections: [Section], skipped: [Int], at: Int) -> Bool {
  every head in 0..sections.size {
    if skipped.has(head) and sections[head].is_marked_optional { not holds(sections, head, at) }
  }
}

// Whether that reader meets this use unexplained.
pub spec fn stumbles(sections: [Section], skipped: [Int], use: Use) -> Bool {
  0 <= use.at < sections.size
    and sections[use.at].relies_on.has(use.idea)
    and is_read(sections, skipped, use.at)
    and every source in 0..=use.at {
      if sections[source].introduces.has(use.idea) { not is_read(sections, skipped, source) }
    }
}

// For each section, the position just past the last one that it can explain things for.
pub fn reaches(sections: [Section]) -> List<Int> {
  claim result.size == sections.size
  claim every source in 0..sections.size {
    every user in source..sections.size {
      can_explain(sections, source, user) == (user < result[source])
    }
  }

  var reach: List<Int> = List.filled(sections.size, sections.size)
  for head, section in sections {
    invariant reach.size == sections.size and every source in 0..sections.size {
      every user in source..sections.size {
        (user < reach[source])
          == every done in 0..head { not separates(sections, done, source, user) }
      }
    }

    if not section.is_marked_optional { continue }
    end = branch_end(sections, head)
    for inside in head..end { reach[inside] = min(reach[inside], end) }
  }

  reach
}

// The first of an idea's introductions that explains it for the section at `user`. `sources` has
// their positions in order, and `reach` is from `reaches`.
pub fn first_explanation(sources: [Int], reach: [Int], user: Int) -> Int? {
  sources.first_where(source => source <= user < reach[source])
}

// The ideas that a reader has met, each with the position at which it can no longer be counted on.
type Memory { known_until: Map<Idea, Int> = Map() }

fn Memory.knows(self, idea: Idea, at: Int) -> Bool {
  @known_until.get(idea) is some(end) and at < end
}

fn Memory.learn(edit self, ideas: [Idea], until: Int) {
  claim every idea: Idea {
    every at: Size {
      @knows(idea, at) == (old @knows(idea, at) or (ideas.has(idea) and at < until))
    }
  }

  for learned in ideas {
    @known_until[learned] = max(@known_until.get(learned) else 0, until)
  }
}

fn Memory.unknown(self, ideas: [Idea], at: Int) -> List<Use> {
  claim every use: Use {
    result.has(use) == (use.at == at and ideas.has(use.idea) and not @knows(use.idea, at))
  }

  ideas.filter(idea => not @knows(idea, at)).map(idea => Use { at, idea })
}

// The uses that would come as a surprise to someone who read only the sections in `from..to`.
pub fn unexplained_within(sections: [Section], from: Int, to: Int) -> List<Use> {
  require 0 <= from <= to <= sections.size
  claim every use: Use {
    result.has(use) == (from <= use.at < to and is_surprise(sections, from, use))
  }

  reach = reaches(sections)
  var memory = Memory {}, found = List<Use>()
  for at in from..to {
    invariant every idea: Idea {
      every user in at..to {
        memory.knows(idea, user) == any source in from..at {
          sections[source].introduces.has(idea) and user < reach[source]
        }
      }
    }

    invariant every use: Use {
      found.has(use) == (from <= use.at < at and is_surprise(sections, from, use))
    }

    memory.learn(sections[at].introduces, reach[at])
    prove every idea: Idea {
      memory.knows(idea, at) == is_explained(sections, from, at, idea)
    }

    found.append(memory.unknown(sections[at].relies_on, at))
  }

  found
}

// Every use in the book that comes before an introduction, in reading order.
pub fn unexplained(sections: [Section]) -> List<Use> {
  unexplained_within(sections, 0, sections.size)
}

// Whether a use comes before every introduction, and so surprises even someone who skips nothing.
pub spec fn is_premature(sections: [Section], use: Use) -> Bool {
  0 <= use.at < sections.size
    and sections[use.at].relies_on.has(use.idea)
    and every source in 0..=use.at { not sections[source].introduces.has(use.idea) }
}

pub fn premature(sections: [Section]) -> List<Use> {
  claim every use: Use { result.has(use) == is_premature(sections, use) }

  var memory = Memory {}, found = List<Use>()
  for at, section in sections {
    invariant every idea: Idea {
      every user in at..sections.size {
        memory.knows(idea, user) == any source in 0..at { sections[source].introduces.has(idea) }
      }
    }

    memory.learn(section.introduces, sections.size)
    found.append(memory.unknown(section.relies_on, at))
  }

  found
}

// The uses for which a branch depends on the rest of the book.
pub fn needs(sections: [Section], head: Int) -> List<Use> {
  require 0 <= head < sections.size
  claim every use: Use {
    result.has(use) == (holds(sections, head, use.at) and is_surprise(sections, head, use))
  }

  unexplained_within(sections, head, branch_end(sections, head))
}

// The positions of the sections that introduce an idea.
pub fn introductions(sections: [Section], idea: Idea) -> List<Int> {
  claim every at: Int {
    result.has(at) == (0 <= at < sections.size and sections[at].introduces.has(idea))
  }

  claim every later in 0..result.size {
    every earlier in 0..later { result[earlier] < result[later] }
  }

  var found = List<Int>()
  for at, section in sections {
    if section.introduces.has(idea) { found.push(at) }
  }

  found
}
