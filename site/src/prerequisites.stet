// What a chapter, or any other branch, needs from outside itself.
import ./outline { Idea, Section, holds, is_optional }
import ./reading { Use, can_explain, first_explanation, introductions, is_surprise, needs, reaches }

pub data Prerequisite {
  key idea: Idea,
  // The first section that explains it in time for this branch, if any does.
  source: Int?,
  // Whether someone who skips the optional parts inside the branch can do without it.
  is_only_for_optional_parts: Bool,
}

// Whether a section before the branch introduces the idea, and is sure to have been read.
pub spec fn is_source(sections: [Section], source: Int, head: Int, idea: Idea) -> Bool {
  source < head and can_explain(sections, source, head) and sections[source].introduces.has(idea)
}

// Whether someone who reads the branch at `head` may skip the section at `at`.
pub spec fn is_in_optional_part(sections: [Section], head: Int, at: Int) -> Bool {
  any part in 0..sections.size {
    head < part and sections[part].is_marked_optional and holds(sections, part, at)
  }
}

// They're in the order that the branch first needs them.
pub fn prerequisites(sections: [Section], head: Int) -> List<Prerequisite> {
  require 0 <= head < sections.size
  claim every idea: Idea {
    result.any(listed => listed.idea == idea) == any at in 0..sections.size {
      holds(sections, head, at) and is_surprise(sections, head, Use { at, idea })
    }
  }

  claim every later in 0..result.size {
    every earlier in 0..later { result[earlier].idea != result[later].idea }
  }

  claim every listed in result {
    (if listed.source is some(source) { is_source(sections, source, head, listed.idea) })
      and every earlier in 0..(listed.source else head) {
        not is_source(sections, earlier, head, listed.idea)
      }
  }

  claim every listed in result {
    listed.is_only_for_optional_parts == every at in 0..sections.size {
      if holds(sections, head, at) and is_surprise(sections, head, Use { at, idea: listed.idea }) {
        is_in_optional_part(sections, head, at)
      }
    }
  }

  (uses, reach) = (needs(sections, head), reaches(sections))
  ideas_of(uses).map(idea => Prerequisite {
    idea,
    source: first_explanation(introductions(sections[..head], idea), reach, head),
    is_only_for_optional_parts: uses.all(
      use => use.idea != idea or is_optional_within(sections, head, use.at)
    ),
  })
}

fn ideas_of(uses: [Use]) -> List<Idea> {
  claim every idea: Idea { result.has(idea) == uses.any(use => use.idea == idea) }
  claim every later in 0..result.size {
    every earlier in 0..later { result[earlier] != result[later] }
  }

  var ideas = List<Idea>()
  for use in uses {
    if not ideas.has(use.idea) { ideas.push(use.idea) }
  }

  ideas
}

// Only the marks below the head count, since whoever reads the branch has chosen not to skip it.
fn is_optional_within(sections: [Section], head: Int, at: Int) -> Bool {
  require 0 <= head <= at < sections.size
  claim result == is_in_optional_part(sections, head, at)

  at > head and is_optional(sections[head + 1..], at - head - 1)
}
