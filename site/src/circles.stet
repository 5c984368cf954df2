// Sections that need each other, so that no order can explain all of their uses.
import ./outline { Idea, Section }
import ./reading { Use }

// The section at `user` relies on an idea that only the one at `source` introduces.
pub data Need { user: Int, idea: Idea, source: Int }

pub spec fn is_need(sections: [Section], need: Need) -> Bool {
  0 <= need.user < sections.size
    and need.user != need.source
    and sections[need.user].relies_on.has(need.idea)
    and is_sole_source(sections, need.source, need.idea)
}

spec fn is_sole_source(sections: [Section], source: Int, idea: Idea) -> Bool {
  0 <= source < sections.size
    and every at in 0..sections.size { sections[at].introduces.has(idea) == (at == source) }
}

// An idea that has several introductions maps to none.
fn sole_sources(sections: [Section]) -> Map<Idea, Int?> {
  claim every idea: Idea {
    if result.get(idea) is some(some(source)) { is_sole_source(sections, source, idea) }
  }

  var sources = Map<Idea, Int?>()
  for at, section in sections {
    invariant every idea: Idea {
      match sources.get(idea) {
        none => every other in 0..at { not sections[other].introduces.has(idea) }
        some(none) => true
        some(some(source)) => 0 <= source < at
          and every other in 0..at { sections[other].introduces.has(idea) == (other == source) }
      }
    }

    note_source(edit sources, section.introduces, at)
  }

  sources
}

fn note_source(edit sources: Map<Idea, Int?>, ideas: [Idea], at: Int) {
  claim every idea: Idea {
    was = (old sources).get(idea)
    sources.get(idea)
      == if not ideas.has(idea) {
        was
      } else if (was else at) == at {
        some(some(at))
      } else {
        some(none)
      }
  }

  for idea in ideas {
    if sources.get_or_insert(idea, at) != at { sources[idea] = none }
  }
}

// Each section's needs, from the earliest source on, and then in the order that it lists them.
pub type Needs { by_section: List<List<Need>> }
  claim every user, needs in @by_section {
    every need in needs { need.user == user }
  }

pub spec fn Needs.has(self, need: Need) -> Bool {
  0 <= need.user < @by_section.size and @by_section[need.user].has(need)
}

pub fn Needs.new(sections: [Section]) -> Needs {
  claim every need: Need {
    if result.has(need) { is_need(sections, need) }
  }

  sources = sole_sources(sections)
  var by_section = List<List<Need>>()
  for user, section in sections {
    var needs = List<Need>()
    for idea in section.relies_on {
      if sources.get(idea) is some(some(source)) and source != user {
        needs.push(Need { user, idea, source })
      }
    }

    by_section.push(needs.sorted_by(need => need.source))
  }

  Needs { by_section }
}

// Each need leads to the next one's section, and the last leads back to the first's.
pub spec fn is_circle(circle: [Need]) -> Bool {
  not circle.is_empty()
    and circle[circle.size - 1].source == circle[0].user
    and every step in 1..circle.size { circle[step - 1].source == circle[step].user }
}

// The shortest circle that begins with this use, if its introduction is late. Since each section's
// needs are tried in order, a tie goes to the earliest section at each step.
pub fn Needs.circle_from(self, use: Use) -> List<Need>? {
  claim if result is some(circle) {
    is_circle(circle)
      and circle[0].user == use.at
      and circle[0].idea == use.idea
      and every need in circle { @has(need) }
  }

  first =
    try @by_section[use.at].first_where(need => need.idea == use.idea and need.source > use.at)
  var reached_by: List<Need?> = List.filled(@by_section.size, none), waiting = Deque<Int>()
  reached_by[first.source] = first
  waiting.push_back(first.source)
  while reached_by[use.at] is none {
    invariant @lead_to_their_places(reached_by)

    for need in @by_section[try waiting.pop_front()] {
      if reached_by[need.source] is not none { continue }
      reached_by[need.source] = need
      waiting.push_back(need.source)
    }
  }

  var backward = List<Need>(), at = use.at
  loop {
    invariant at == (backward.last()?.user else use.at)
    invariant backward.is_empty() or backward[0].source == use.at
    invariant every need in backward { @has(need) }
    invariant every step in 1..backward.size { backward[step].source == backward[step - 1].user }

    need = reached_by[at] else panic("the search came this way")
    backward.push(need)
    if need == first { return backward.reversed() }
    at = need.user
  }
}

spec fn Needs.lead_to_their_places(self, reached_by: [Need?]) -> Bool {
  every at, found in reached_by {
    if found is some(need) { need.source == at and @has(need) }
  }
}
