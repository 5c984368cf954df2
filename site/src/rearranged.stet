// A book's sections in another order, and what that changes for its readers.
import ./outline { Section, branch_end, holds }
import ./reading { Use, introductions, is_surprise, stumbles, unexplained }

// `origins` has where each of these sections was before, and `arrivals` is its inverse.
pub data Rearranged { sections: List<Section>, origins: List<Int>, arrivals: List<Int> }

// Whether it has each of the original sections once, with nothing changed but its depth.
pub spec fn Rearranged.is_made_from(self, original: [Section]) -> Bool {
  size = original.size
  @sections.size == size
    and @origins.size == size
    and @arrivals.size == size
    and every at in 0..size {
      0 <= @origins[at] < size
        and 0 <= @arrivals[at] < size
        and @origins[@arrivals[at]] == at
        and @arrivals[@origins[at]] == at
        and @sections[at] == Section { ..original[@origins[at]], depth: @sections[at].depth }
    }
}

// `depths` has the new depth of each section, in their original order.
pub fn Rearranged.new(original: [Section], take origins: List<Int>, depths: [Size]) -> Rearranged {
  var arrivals: List<Int> = List.filled(original.size, 0)
  for at, origin in origins { arrivals[origin] = at }

  sections = origins.map(origin => Section { ..original[origin], depth: depths[origin] })
  Rearranged { sections, origins, arrivals }
}

// From here on, each use and each section goes by its position from before.
pub spec fn Rearranged.arrived(self, use: Use) -> Use { Use { ..use, at: @arrivals[use.at] } }

pub fn Rearranged.unexplained_uses(self) -> List<Use> {
  unexplained(@sections).map(use => Use { ..use, at: @origins[use.at] })
}

// Whether someone who skips the same sections before and after would stumble on this use only
// after.
pub spec fn Rearranged.trips_up(self, original: [Section], skipped: [Int], use: Use) -> Bool {
  followed = range_list(0, original.size).filter(at => skipped.has(@origins[at]))
  0 <= use.at < original.size
    and stumbles(@sections, followed, @arrived(use))
    and not stumbles(original, skipped, use)
}

pub spec fn Rearranged.adds_no_surprise(self, original: [Section]) -> Bool {
  every skipped: List<Int> {
    every use: Use { not @trips_up(original, skipped, use) }
  }
}

// The first use that some reader would meet unexplained, and didn't before. There are too many
// readers to try, but one who skips more can only stumble more. So it's enough to try the one who
// skips all that they can and still gets to the use, and to an introduction that they used to meet.
pub fn Rearranged.first_new_surprise(self, original: [Section]) -> Use? {
  proved require @is_made_from(original)
  claim match result {
    none => @adds_no_surprise(original)
    some(use) => any skipped: List<Int> { @trips_up(original, skipped, use) }
  }

  (was_in, landed_in) = (optional_branches(original), optional_branches(@sections))
  is_in = @arrivals.map(at => landed_in[at].map(head => @origins[head]))
  copy @unexplained_uses().first_where(use => {
    sources = introductions(original, use.idea)
    in_time = sources.filter(source => @arrivals[source] <= @arrivals[use.at])
    has_left_optional = was_in[use.at].any(head => not is_in[use.at].has(head))
    has_left_optional
      or sources.any(
        met => met <= use.at
          and in_time.all(
            source => is_in[source].any(
              head => not is_in[use.at].has(head) and not was_in[met].has(head)
            )
          )
      )
  })
}

// For each section, the heads of the optional branches that have it.
fn optional_branches(sections: [Section]) -> List<List<Int>> {
  claim result.size == sections.size and every at, heads in result {
    every head: Int {
      heads.has(head) == (holds(sections, head, at) and sections[head].is_marked_optional)
    }
  }

  var found: List<List<Int>> = List.filled(sections.size, [])
  for head, section in sections {
    if not section.is_marked_optional { continue }
    for inside in head..branch_end(sections, head) { found[inside].push(head) }
  }

  found
}
