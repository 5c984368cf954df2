// Sections that need each other, so that no order can explain all of their uses.
import ./outline { Idea, Section }
import ./reading { Use }

// The section at `user` relies on an idea that only the one at `source` introduces.
pub data Need { user: Int, idea: Idea, source: Int }

pub spec fn is_need(sections: [Section], need: Need) -> Bool {
  0 <= need.user < sections.size
    and need.user != need.source
    and sections[need.user].relies_on.has(need.idea)
    and is_sole_source(sections, need.source, need.idea)
}

spec fn is_sole_source(sections: [Section], source: Int, idea: Idea) -> Bool {
  0 <= source < sections.size
    and every at in 0..sections.size { sections[at].introduces.has(idea) == (at == source) }
}

// An idea that has several introductions maps to none.
fn sole_sources(sections: [Section]) -> Map<Idea, Int?> {
  claim every idea: Idea {
    if result.get(idea) is some(some(source)) { is_sole_source(sections, source, idea) }
  }

  var sources = Map<Idea, Int?>()
  for at, section in sections {
    for idea in section.introduces {
      if sources.get_or_insert(idea, at) != at { sources[idea] = none }
    }
  }

  sources
}

// Each section's needs, from the earliest source on, and then in the order that it lists them.
pub fn needs_by_section(sections: [Section]) -> List<List<Need>> {
  claim result.size == sections.size and every user, needs in result {
    every need in needs { need.user == user and is_need(sections, need) }
  }

  sources = sole_sources(sections)
  List.filled_by(sections.size, user => {
    sections[user].relies_on
      .filter_map(idea => Need { user, idea, source: try (try sources.get(idea)) })
      .filter(need => need.source != user)
      .sorted_by(need => need.source)
  })
}

// Each need leads to the next one's section, and the last leads back to the first's.
pub spec fn is_circle(circle: [Need]) -> Bool {
  not circle.is_empty()
    and circle[circle.size - 1].source == circle[0].user
    and every step in 1..circle.size { circle[step - 1].source == circle[step].user }
}

// The shortest circle that begins with this use, if its introduction is late. Since each section's
// needs are tried in order, a tie goes to the earliest section at each step.
pub fn circle_from(needs: [List<Need>], use: Use) -> List<Need>? {
  claim if result is some(circle) {
    is_circle(circle)
      and circle[0].user == use.at
      and circle[0].idea == use.idea
      and every need in circle { needs.any(listed => listed.has(need)) }
  }

  first = try needs[use.at].first_where(need => need.idea == use.idea and need.source > use.at)
  var reached_by: List<Need?> = List.filled(needs.size, none), waiting = Deque<Int>()
  reached_by[first.source] = first
  waiting.push_back(first.source)
  while reached_by[use.at] is none {
    for need in needs[try waiting.pop_front()] {
      if reached_by[need.source] is not none { continue }
      reached_by[need.source] = need
      waiting.push_back(need.source)
    }
  }

  var backward = List<Need>(), at = use.at
  loop {
    need = reached_by[at] else panic("the search came this way")
    backward.push(need)
    if need == first { return backward.reversed() }
    at = need.user
  }
}
