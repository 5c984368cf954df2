// The lines in the margin, which join each use to its introduction.
import ./outline { Idea, Row, Section }
import ./reading { first_explanation, reaches }

// `source` and `user` count the rows on the screen. A broken thread's introduction doesn't help.
pub data Thread { source: Int, user: Int, is_broken: Bool }

// Whether it enters or leaves a branch. `in_branch` says which rows are that branch's.
pub fn Thread.crosses(self, in_branch: [Bool]) -> Bool { in_branch[@source] != in_branch[@user] }

// Each use is joined to the first introduction that explains it, or else to the first of all.
pub fn threads_between(sections: [Section], rows: [Row]) -> List<Thread> {
  (reach, sources) = (reaches(sections), sources_by_idea(sections))
  var found = Set<Thread>()
  for at, section in sections {
    for idea in section.relies_on {
      candidates = sources.get(idea) else continue
      in_time = first_explanation(candidates, reach, at)
      (source, user) = (row_of(rows, in_time else candidates[0]), row_of(rows, at))
      if source != user {
        found.add(Thread { source, user, is_broken: in_time is none })
      }
    }
  }

  found.keys()
}

fn sources_by_idea(sections: [Section]) -> Map<Idea, List<Int>> {
  var sources = Map<Idea, List<Int>>()
  for at, section in sections {
    for idea in section.introduces { sources.get_or_insert(idea, []).push(at) }
  }

  sources
}

fn row_of(rows: [Row], at: Int) -> Int { rows.partition_point(row => row.end <= at) }
