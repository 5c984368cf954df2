import random
import ./outline { deepest_at }
import ./readers { all_readers, met_anew, met_unexplained }
import ./sketches { shape, sketch }

// What's proposed for the first problem.
fn first_proposal(sections: [Section], way: Way) -> Proposal {
  problem = unexplained(sections)[0]
  propose(sections, problem, introductions(sections, problem.idea)[0], way)
}

fn after_plan(lines: [Str], way: Way) -> List<Text> {
  sections = sketch(lines)
  :offered(plan) = first_proposal(sections, way) else panic("it should be offered")
  shape(plan.move.applied_to(sections).sections)
}

test "going earlier brings the first explanation, and a parent brings its whole branch" {
  expect after_plan(["A <x", "B +y", "C +y", "D +x <y"], :earlier) == ["B", "D", "A", "C"]
  expect after_plan(["A <x", "B +y", "  C", "  D +x <y"], :earlier) == ["B", "  C", "  D", "A"]
}

test "a block stops short of the optional branch that holds the introduction" {
  lines: List<Str> = ["A ?", "  B ?", "    C ?", "      D <x", "  E", "  F +x"]
  expect after_plan(lines, :earlier) == ["A", "  F", "  B", "    C", "      D", "  E"]
  expect after_plan(lines, :later) == ["A", "  E", "  F", "  B", "    C", "      D"]
}

test "going later takes a section out of the introduction's branch, if it needs the use's" {
  expect after_plan(["A <x +y", "B +x", "  C <y", "  D"], :later) == ["B", "  D", "A", "C"]
}

test "an introduction inside the use's branch can come out of it, but can't be passed" {
  expect after_plan(["A <x", "  B +x"], :earlier) == ["B", "A"]
  expect first_proposal(sketch(["A <x", "  B +x"]), :later) == :refused(:carries(1))
}

test "an introduction that's optional by its own mark mends nothing in either way" {
  expect first_proposal(sketch(["A <x", "B ? +x"]), each(:earlier, :later))
    == :refused(:does_not_mend(Use { at: 0, idea: "x" }))
}

test "the outermost optional branch is named, and comes before the other reasons" {
  expect first_proposal(sketch(["A <x +y", "B ?", "  C ?", "    D +x <y"]), :later)
    == :refused(:goes_inside(1))
}

test "a chain through 300 sections is followed to its end, past 60 optional introductions" {
  optional = List.filled_by(60, _ => "Aside ? +spare")
  chain = List.filled_by(238, at => "Link +{at + 1} <{at}")
  sections = sketch((["A <238 <spare", "B +0"] + optional + chain).map(line => line[..]))
  :offered(plan) = first_proposal(sections, :earlier) else panic("it should be offered")
  expect plan.move.section_count() == 239 and plan.mends == [Use { at: 0, idea: "238" }]
}

// The rest is a model that follows "Plans" in README.md, and shares no code with the plans. In its
// books, a section's id is its position.
fn branch_of(sections: [Section], head: Int) -> List<Int> {
  var ids: List<Int> = [head]
  for section in sections[head + 1..] {
    if section.depth <= sections[head].depth { break }
    ids.push(section.id)
  }

  ids
}

// From the outermost.
fn optional_over(sections: [Section], at: Int) -> List<Int> {
  sections
    .filter(section => section.is_marked_optional and branch_of(sections, section.id).has(at))
    .map(section => section.id)
}

fn model_block(sections: [Section], at: Int, source: Int) -> Int {
  optional_over(sections, at).first_where(head => not branch_of(sections, head).has(source)) else at
}

fn anyone_stumbles(sections: [Section]) -> Set<Use> {
  Set.of(all_readers(sections).flat_map(skipped => met_unexplained(sections, skipped)))
}

fn model_book(sections: [Section], heads: [Int], gap: Int, depth: Int) -> List<Section> {
  landed = heads.flat_map(head => branch_of(sections, head).map(id => Section {
    ..sections[id],
    depth: sections[id].depth - sections[head].depth + depth,
  }))

  rest = sections.filter(section => not landed.any(other => other.id == section.id))
  rest.filter(section => section.id < gap) + landed + rest.filter(section => section.id >= gap)
}

fn compare_with_model(sections: [Section], problem: Use, source: Int, way: Way) {
  block = model_block(sections, problem.at, source)
  (gap, depth) = match way {
    :earlier => (block, sections[block].depth)
    :later => (source + branch_of(sections, source).size, sections[source].depth)
  }

  proposal = propose(sections, problem, source, way)
  entered = optional_over(sections, source)
    .first_where(head => head != source and not optional_over(sections, problem.at).has(head))
  if way == :later and entered is some(head) {
    expect proposal == :refused(:goes_inside(head))
    return
  }

  (before, staying) = (anyone_stumbles(sections), if way == :earlier { problem.at } else { source })
  var heads: List<Int> = [if way == :earlier { source } else { block }], added = List<(Int, Idea)>()
  loop {
    carried = heads.flat_map(head => branch_of(sections, head))
    if carried.has(staying) {
      expect proposal == :refused(:carries(staying))
      return
    }

    var next = Set.of(heads)
    for use in anyone_stumbles(model_book(sections, heads, gap, depth)) {
      if before.has(use) { continue }
      explainers = sections.filter(
        section => section.introduces.has(use.idea)
          and optional_over(sections, section.id).all(head => branch_of(sections, head).has(use.at))
      )
      head = if way == :earlier { explainers[0].id } else { model_block(sections, use.at, source) }
      if carried.has(head) { continue }
      next.add(head)
      added.push((head, use.idea))
    }

    if next.size == heads.size { break }
    all = next.keys().sorted()
    heads = all.filter(head => not all.any(other => branch_of(sections, other)[1..].has(head)))
  }

  book = model_book(sections, heads, gap, depth)
  (after, anew) = (anyone_stumbles(book), met_anew(sections, book))
  if after.has(problem) {
    expect proposal == :refused(:does_not_mend(problem))
  } else if not anew.is_empty() {
    expect proposal is :refused(:surprises(use)) and anew.has(use)
  } else {
    :offered(plan) = proposal else panic("it should be offered")
    expect plan.move.branches.map(branch => branch.from) == heads
    expect plan.move.applied_to(sections).sections == book
    expect Set.of(plan.mends) == Set.of(before.keys().filter(use => not after.has(use)))
    for head in heads {
      ideas = added.filter(((other, _)) => other == head).map(((_, idea)) => idea)
      expect if plan.brought_by.get(head) is some(idea) {
        ideas.has(idea)
      } else {
        ideas.is_empty()
      }
    }
  }
}

// Plans only grow along chains, so most of these uses are of an earlier section's own idea.
fn chained_book(seed: u16) -> List<Section> {
  var rng = random.new(seed), sections = List<Section>()
  for id in 0..9 {
    sections.push(Section {
      id,
      title: "S{id}",
      depth: min(rng.below(4), deepest_at(sections, id)),
      is_marked_optional: rng.below(5) == 0,
      introduces: Set.of(["{id}", "{rng.below(30)}"]).keys(),
      relies_on: Set.of([rng.below(id + 1), rng.below(20)])
        .keys()
        .filter(n => n < 10)
        .map(n => "{n}"),
    })
  }

  sections
}

test "each plan is offered or refused just as the model has it" (seed: u16) {
  sections = chained_book(seed)
  for problem in unexplained(sections) {
    source = introductions(sections, problem.idea).first() else continue
    if source < problem.at { continue }
    for way in Way.all { compare_with_model(sections, problem, source, way) }
  }
}
