// A book's sections in another order, and what that changes for its readers.
import ./outline { Section, branch_end, holds }
import ./reading { Use, introductions, is_read, is_surprise, stumbles, unexplained }
import ./safety { adds_no_surprise, followed, trips_up }

part proofs/rearranged

// `origins` has where each of these sections was before, and `arrivals` is its inverse.
pub type Rearranged {
  pub readonly sections: List<Section>,
  pub readonly origins: List<Int>,
  pub readonly arrivals: List<Int>,
}
  claim @origins.size == @sections.size and @arrivals.size == @sections.size
  claim every at in 0..@sections.size {
    0 <= @origins[at] < @sections.size
      and 0 <= @arrivals[at] < @sections.size
      and @origins[@arrivals[at]] == at
      and @arrivals[@origins[at]] == at
  }

// Whether it has each of the original sections once, with nothing changed but its depth.
pub spec fn Rearranged.is_made_from(self, original: [Section]) -> Bool {
  @sections.size == original.size and every at, section in @sections {
    section == Section { ..original[@origins[at]], depth: section.depth }
  }
}

// Whether these are the positions in a book of this size, once each.
pub spec fn is_an_order(positions: [Int], size: Int) -> Bool {
  positions.size == size
    and (every at in 0..size { positions.has(at) })
    and every later, position in positions {
      0 <= position < size and every earlier in 0..later { positions[earlier] != position }
    }
}

// `depths` has the new depth of each section, in their original order.
pub fn Rearranged.new(original: [Section], take origins: List<Int>, depths: [Size]) -> Rearranged {
  proved require is_an_order(origins, original.size) and depths.size == original.size
  claim result.is_made_from(original) and result.origins == origins
  claim every at, depth in depths { result.sections[result.arrivals[at]].depth == depth }

  var arrivals: List<Int> = List.filled(original.size, 0)
  for at, origin in origins { arrivals[origin] = at }

  sections = origins.map(origin => Section { ..original[origin], depth: depths[origin] })
  Rearranged { sections, origins, arrivals }
}

// From here on, each use and each section goes by its position from before.
pub spec fn Rearranged.arrived(self, use: Use) -> Use { Use { ..use, at: @arrivals[use.at] } }

pub fn Rearranged.unexplained_uses(self) -> List<Use> {
  claim every use: Use {
    result.has(use) == (0 <= use.at < @sections.size and is_surprise(@sections, 0, @arrived(use)))
  }

  unexplained(@sections).map(use => Use { ..use, at: @origins[use.at] })
}

// Whether this is one of the uses on which rule 1 fails.
spec fn Rearranged.trips_someone_up(self, original: [Section], use: Use) -> Bool {
  0 <= use.at < @sections.size and any skipped: List<Int> {
    trips_up(original, @sections, @origins, skipped, @arrived(use))
  }
}

// The first use that some reader would meet unexplained, and didn't before. There are too many
// readers to try, but one who skips more can only stumble more. So it's enough to try the one who
// skips all that they can and still gets to the use, and to an introduction that they used to meet.
pub fn Rearranged.first_new_surprise(self, original: [Section]) -> Use? {
  proved require @is_made_from(original)
  claim match result {
    none => adds_no_surprise(original, @sections, @origins)
    some(use) => @trips_someone_up(original, use)
  }

  (was_in, landed_in) = (optional_branches(original), optional_branches(@sections))
  is_in = @arrivals.map(at => landed_in[at].map(head => @origins[head]))
  prove every at, heads in is_in {
    every head: Int { heads.has(head) == @ends_up_in(head, at) }
  }

  uses = @unexplained_uses()
  prove every use: Use {
    @trips_someone_up(original, use) == (uses.has(use) and @exposes(original, use))
  } by {
    trips_someone_up_just_if_exposed(self, original, use)
  }

  prove every use: Use {
    every skipped: List<Int> {
      if trips_up(original, @sections, @origins, skipped, use) {
        @trips_someone_up(original, Use { ..use, at: @origins[use.at] })
      }
    }
  }

  copy uses.first_where(use => @fails_a_hasty_reader(original, was_in, is_in, use))
}

spec fn is_optional_around(sections: [Section], head: Int, at: Int) -> Bool {
  holds(sections, head, at) and sections[head].is_marked_optional
}

spec fn Rearranged.ends_up_in(self, head: Int, at: Int) -> Bool {
  0 <= head < @arrivals.size and is_optional_around(@sections, @arrivals[head], @arrivals[at])
}

// The use has left optional reading, or someone who met an introduction can now miss them all.
spec fn Rearranged.exposes(self, original: [Section], use: Use) -> Bool {
  (any head in 0..original.size {
    is_optional_around(original, head, use.at) and not @ends_up_in(head, use.at)
  })
    or any met in 0..original.size {
      met <= use.at
        and original[met].introduces.has(use.idea)
        and @fails_readers_of(original, met, use)
    }
}

spec fn Rearranged.fails_readers_of(self, original: [Section], met: Int, use: Use) -> Bool {
  require original.size == @sections.size and 0 <= use.at < original.size

  every source, section in original {
    if section.introduces.has(use.idea) and @arrivals[source] <= @arrivals[use.at] {
      @can_be_missed(original, source, met, use.at)
    }
  }
}

// Whether someone who used to read `met`, and gets to `user` afterwards, can skip `source`.
spec fn Rearranged.can_be_missed(
  self,
  original: [Section],
  source: Int,
  met: Int,
  user: Int,
) -> Bool {
  any head in 0..original.size {
    @ends_up_in(head, source)
      and not @ends_up_in(head, user)
      and not is_optional_around(original, head, met)
  }
}

// Works out `exposes`. `was_in` and `is_in` have each section's optional branches, from before and
// after.
fn Rearranged.fails_a_hasty_reader(
  self,
  original: [Section],
  was_in: [List<Int>],
  is_in: [List<Int>],
  use: Use,
) -> Bool {
  proved require @is_made_from(original) and 0 <= use.at < original.size
  proved require was_in.size == original.size and every at, heads in was_in {
    every head: Int { heads.has(head) == is_optional_around(original, head, at) }
  }

  proved require is_in.size == original.size and every at, heads in is_in {
    every head: Int { heads.has(head) == @ends_up_in(head, at) }
  }

  claim result == @exposes(original, use)

  if was_in[use.at].any(head => not is_in[use.at].has(head)) { return true }
  sources = introductions(original, use.idea)
  in_time = sources.filter(source => @arrivals[source] <= @arrivals[use.at])
  for index, met in sources {
    invariant every done in 0..index {
      not (sources[done] <= use.at and @fails_readers_of(original, sources[done], use))
    }

    if met > use.at { continue }
    can_miss_all = in_time.all(
      source => is_in[source].any(head => not is_in[use.at].has(head) and not was_in[met].has(head))
    )
    prove every source in 0..original.size {
      is_in[source].any(head => not is_in[use.at].has(head) and not was_in[met].has(head))
        == @can_be_missed(original, source, met, use.at)
    }

    prove every source, section in original {
      in_time.has(source)
        == (section.introduces.has(use.idea) and @arrivals[source] <= @arrivals[use.at])
    }

    prove can_miss_all == @fails_readers_of(original, met, use)
    if can_miss_all { return true }
  }

  false
}

// For each section, the heads of the optional branches that have it.
fn optional_branches(sections: [Section]) -> List<List<Int>> {
  claim result.size == sections.size and every at, heads in result {
    every head: Int {
      heads.has(head) == (holds(sections, head, at) and sections[head].is_marked_optional)
    }
  }

  var found: List<List<Int>> = List.filled(sections.size, [])
  for head, section in sections {
    invariant found.size == sections.size and every at, heads in found {
      every other: Int {
        heads.has(other)
          == (other < head and holds(sections, other, at) and sections[other].is_marked_optional)
      }
    }

    if not section.is_marked_optional { continue }
    for inside in head..branch_end(sections, head) { found[inside].push(head) }
  }

  found
}
