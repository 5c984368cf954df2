// A book's sections in another order, and what that changes for its readers.
import ./outline { Section }

// `origins` has where each of these sections was before, and `arrivals` is its inverse.
pub data Rearranged { sections: List<Section>, origins: List<Int>, arrivals: List<Int> }

// Whether it has each of the original sections once, with nothing changed but its depth.
pub spec fn Rearranged.is_made_from(self, original: [Section]) -> Bool {
  size = original.size
  @sections.size == size and @origins.size == size and @arrivals.size == size and every at in 0..size {
    0 <= @origins[at] < size
      and 0 <= @arrivals[at] < size
      and @origins[@arrivals[at]] == at
      and @arrivals[@origins[at]] == at
      and @sections[at] == Section { ..original[@origins[at]], depth: @sections[at].depth }
  }
}

// `depths` has the new depth of each section, in their original order.
pub fn Rearranged.new(original: [Section], take origins: List<Int>, depths: [Size]) -> Rearranged {
  var arrivals: List<Int> = List.filled(original.size, 0)
  for at, origin in origins { arrivals[origin] = at }

  sections = origins.map(origin => Section { ..original[origin], depth: depths[origin] })
  Rearranged { sections, origins, arrivals }
}
