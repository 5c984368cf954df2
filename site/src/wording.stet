// How sections, places and the effects of a move are put into words.
import ./moves { Landing, Move }
import ./outline { Section, numbers }
import ./plans { Plan, Refusal }
import ./reading { Use }

pub fn quoted(section: Section) -> Text { "“{section.name()}”" }

pub fn place_name(sections: [Section], move: Move) -> Text {
  above = sections[..move.gap].last_where(section => section.depth <= move.depth)
    else return "at the start of the book"
  "{if above.depth == move.depth { "after" } else { "first inside" }} {quoted(above)}"
}

// What a reader would lose by a move, or else gain.
pub fn consequence(sections: [Section], landing: Landing) -> Text {
  var warnings = List<Text>()
  if landing.breaks.first() is some(use) {
    warnings.push("{would_use(sections, use)} unexplained{and_more(landing.breaks)}.")
  }

  if landing.worsens.first() is some(use) {
    is_premature = landing.move.makes_premature(sections, use)
    how = if is_premature {
      "before even its optional introduction"
    } else {
      "unexplained for new readers"
    }

    warnings.push("{would_use(sections, use)} {how}{and_more(landing.worsens)}.")
  }

  if not landing.is_safe() { return warnings.join(" ") }

  use = landing.mends.first() else return "Nothing new is left unexplained."
  "{would_use(sections, use)} after it’s explained{and_more(landing.mends)}."
}

fn would_use(sections: [Section], use: Use) -> Text {
  "{quoted(sections[use.at])} would use {use.idea}"
}

fn and_more(uses: [Use]) -> Text {
  if uses.size == 1 { "" } else { " (and {uses.size - 1} more like it)" }
}

// A sentence on the optional reading that a move leaves, and then one on what it joins, if any.
pub fn optional_changes(sections: [Section], move: Move) -> List<Text> {
  var sentences = List<Text>()
  if move.leaves(sections) is some(head) { sentences.push(takes_it_out_of(sections[head])) }
  if move.joins(sections) is some(head) {
    sentences.push("This puts it inside {quoted(sections[head])}, which is optional.")
  }

  sentences
}

pub fn takes_it_out_of(branch: Section) -> Text {
  "This takes it out of {quoted(branch)}, which is optional."
}

// What the author is told once a move has been made. These are the sections from before it.
pub fn move_report(sections: [Section], landing: Landing) -> Text {
  var report = "{quoted(sections[landing.move.from])} is now {place_name(sections, landing.move)}."
  if not landing.mends.is_empty() { report += " {problem_count(landing.mends)} mended." }
  if not landing.breaks.is_empty() { report += " {problem_count(landing.breaks)} added." }
  if not landing.worsens.is_empty() { report += " {problem_count(landing.worsens)} made worse." }
  for sentence in optional_changes(sections, landing.move) { report += " {sentence}" }
  report
}

pub fn refusal_reason(sections: [Section], refusal: Refusal) -> Text {
  match refusal {
    :goes_inside(head) => "It would go inside {quoted(sections[head])}, which is optional."
    :carries(at) => "{quoted(sections[at])} would have to move too."
    :does_not_mend(use) => "{quoted(sections[use.at])} would still use {use.idea} unexplained."
    :surprises(use) => "{would_use(sections, use)} unexplained for new readers."
  }
}

// The words beside a plan's tick box. These are the sections from before the plan.
pub fn removal_offer(sections: [Section], ids: Set<Int>) -> Text {
  var headings = List<Text>()
  for at, number in numbers(sections) {
    if ids.has(sections[at].id) { headings.push("{number} {sections[at].name()}") }
  }

  "Remove what this leaves empty: {headings.join(", ")}"
}

// What the author is told once a plan has been carried out. These are the sections from before it.
pub fn plan_report(sections: [Section], plan: Plan, removed_count: Int) -> Text {
  moved = plan.move.section_count().with_noun("section", "sections")
  var report = "{moved} moved. {problem_count(plan.mends)} mended."
  if removed_count > 0 {
    report += " {removed_count.with_noun("empty heading", "empty headings")} removed."
  }

  for head in Set.of(plan.move.branches.filter_map(branch => plan.move.leaves(sections, branch))) {
    report += " This takes reading out of {quoted(sections[head])}, which is optional."
  }

  report
}

fn problem_count(uses: [Use]) -> Text { uses.size.with_noun("problem", "problems") }
