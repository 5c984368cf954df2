// What a chapter, or any other branch, needs from outside itself.
import ./outline { Idea, Section, holds, is_optional }
import ./reading { Use, is_surprise, needs, reaches }

pub data Prerequisite {
  key idea: Idea,
  // The first section that explains it in time for this branch, if any does.
  source: Int?,
  // Whether someone who skips the optional parts inside the branch can do without it.
  is_only_for_optional_parts: Bool,
}

// They're in the order that the branch first needs them.
pub fn prerequisites(sections: [Section], head: Int) -> List<Prerequisite> {
  require 0 <= head < sections.size
  claim every idea: Idea {
    result.any(listed => listed.idea == idea) == any at in 0..sections.size {
      holds(sections, head, at) and is_surprise(sections, head, Use { at, idea })
    }
  }

  (uses, reach) = (needs(sections, head), reaches(sections))
  ideas_of(uses).map(idea => Prerequisite {
    idea,
    source: first_source(sections, reach, head, idea),
    is_only_for_optional_parts: uses.all(
      use => use.idea != idea or is_optional_within(sections, head, use.at)
    ),
  })
}

fn ideas_of(uses: [Use]) -> List<Idea> {
  claim every idea: Idea { result.has(idea) == uses.any(use => use.idea == idea) }

  var ideas = List<Idea>()
  for use in uses {
    if not ideas.has(use.idea) { ideas.push(use.idea) }
  }

  ideas
}

fn first_source(sections: [Section], reach: [Int], head: Int, idea: Idea) -> Int? {
  for source in 0..head {
    if head < reach[source] and sections[source].introduces.has(idea) { return source }
  }

  none
}

// Only the marks below the head count, since whoever reads the branch has chosen not to skip it.
fn is_optional_within(sections: [Section], head: Int, at: Int) -> Bool {
  at > head and is_optional(sections[head + 1..], at - head - 1)
}
