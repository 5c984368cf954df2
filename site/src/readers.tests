// A slow model of who meets what, for the other tests. It tries every reader.
import ./outline { Section }
import ./reading { Use }
import ./sketches { Seed }

// What someone meets unexplained, by section id, if they skip the branches with these ids.
pub fn met_unexplained(sections: [Section], skipped: [Int]) -> List<Use> {
  var known = List<Text>(), found = List<Use>(), skipping: Int? = none
  for section in sections {
    if skipping is some(depth) and section.depth > depth { continue }
    skipping = if skipped.has(section.id) { section.depth } else { none }
    if skipping is not none { continue }

    known.extend(section.introduces)
    for idea in section.relies_on {
      if not known.has(idea) { found.push(Use { at: section.id, idea }) }
    }
  }

  found
}

// Every choice of optional sections to skip.
pub fn all_readers(sections: [Section]) -> List<List<Int>> {
  var readers: List<List<Int>> = [[]]
  for section in sections {
    if section.is_marked_optional {
      readers.append(readers.map(skipped => skipped + [section.id]))
    }
  }

  readers
}

// Each optional section doubles the readers.
pub type FewSeeds = List<Seed> where it.size <= 7

// The uses, by section id, that someone meets unexplained only in the second book.
pub fn met_anew(before: [Section], after: [Section]) -> List<Use> {
  all_readers(before).flat_map(skipped => {
    already = met_unexplained(before, skipped)
    met_unexplained(after, skipped).filter(use => not already.has(use))
  })
}
