import ./outline { visible_rows }
import ./reading { introductions, unexplained }
import ./sketches { Seeds, grow, sketch }

fn unfolded_threads(sections: [Section]) -> List<Thread> {
  threads_between(sections, visible_rows(sections, []))
}

test "a thread passes over an optional introduction for the first one that helps" {
  expect unfolded_threads(sketch(["A ? +x", "B <x", "C +x", "D +x", "E <x"])) == [
    Thread { source: 0, user: 1, is_broken: true },
    Thread { source: 2, user: 4, is_broken: false },
  ]
}

test "a section has a broken thread just if it has a problem with an introduced idea" (
  seeds: Seeds,
) {
  sections = grow(seeds)
  broken = unfolded_threads(sections).filter(thread => thread.is_broken)
  problems = unexplained(sections).filter(use => not introductions(sections, use.idea).is_empty())
  expect Set.of(broken.map(thread => thread.user)) == Set.of(problems.map(use => use.at))
}
