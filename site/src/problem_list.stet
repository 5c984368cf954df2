// The uses that a reader would trip over, each with a way to mend it.
import icons { Icon }
import widgets/toasts
import ./carrying
import ./circles { Needs }
import ./desk
import ./half_typed { SteadyButton }
import ./margin
import ./moves { Landing, judge }
import ./problems { Remedy, cause_of, remedy_for }
import ./reading { Use }
import ./reordering
import ./spelling { key_of }
import ./wording { consequence, optional_changes, place_name, quoted }

pub view Overview() {
  live count = desk.unexplained.size

  <section id="problems" tabindex="-1" class="overview" aria-label="Problems">
    if @count == 0 {
      <h2 class="all-clear">
        <Icon name={icons.circle_check}/>"Nothing is used before it’s explained"
      </h2>
    } else {
      <h2>{@count.with_noun("unexplained use", "unexplained uses")}</h2>
      <ProblemList uses={desk.unexplained}/>
    }
    <footer>
      <p>
        <strong>"Drag a section,"</strong>
        " or click its handle, and its safe landing places light up. Go sideways to nest it."
      </p>
      <p><strong>"Click a section"</strong>" to list its ideas, and to see how far it can move."</p>
      <p>
        <strong>"Threads in the margin"</strong>
        " run from an idea’s introduction to each use of it. A dashed one comes too late, or can be skipped."
        if margin.is_crowded {
          " With this many rows, select a section to see its solid ones."
        }
      </p>
    </footer>
  </section>
}

pub view ProblemList(uses: [Use]) {
  <ul class="problems">
    for index, use in uses key index {
      <li>
        <p><SectionLink at={use.at}/>" relies on "<b>{use.idea}</b>", "<Reason use={use}/></p>
        <Circle use={use}/>
        <RemedyButton use={use}/>
        <ReorderButton use={use}/>
      </li>
    }
  </ul>
}

view Reason(use: Use) {
  match cause_of(desk.sections, use) {
    :never_introduced => "which is never introduced."
    :introduced_later(at) => { "which isn’t introduced until "<SectionLink at={at}/>"." }
    :only_optional(at) => {
      "but its readers may have skipped "<SectionLink at={at}/>", which is optional."
    }
  }
}

// Hundreds of problems can share a circle of hundreds of steps, so these are worked out once.
live needs = Needs(desk.sections)
live labels = List.filled_by(desk.sections.size, at => desk.label(at))

view Circle(use: Use) {
  live found = @needs.circle_from(use)

  if @found is some(circle) {
    steps = circle.map(need => "needs {need.idea} from {@labels[need.source]}")
    <p class="circle" class.long={circle.size > 10}>
      "No order can explain all of these: {@labels[use.at]} {steps.join(", which ")}."
    </p>
  }
}

view SectionLink(at: Int) {
  <SteadyButton class="link" shows={at} on.press={desk.select(value)}>
    {desk.label(at)}
  </SteadyButton>
}

view RemedyButton(use: Use) {
  live remedy = remedy_for(desk.sections, use)

  <SteadyButton class="small remedy" shows={(@remedy, use)} on.press={apply(value.0, value.1)}>
    match @remedy {
      :move(
        landing
      ) => "Put {quoted(desk.sections[landing.move.from])} {place_name(desk.sections, landing.move)}"
      :make_required(head) => "Make {quoted(desk.sections[head])} required"
      :introduce_here => "Introduce {use.idea} in {desk.numbers[use.at]}"
    }
  </SteadyButton>
  if @remedy is :move(landing) {
    for sentence in optional_changes(desk.sections, landing.move) { <small>{sentence}</small> }
  }
}

view ReorderButton(use: Use) {
  if cause_of(desk.sections, use) is :introduced_later(_) {
    <SteadyButton
      class="small reorder"
      aria-haspopup="dialog"
      shows={use}
      on.press={reorder(value)}
    >
      "Reorder…"
    </SteadyButton>
  }
}

// A name that was entered by the press may have mended the problem, or respelled its idea.
fn as_it_is_now(problem: Use) -> Use? {
  desk.unexplained.first_where(
    use => use.at == problem.at and key_of(use.idea) == key_of(problem.idea)
  )
}

fn reorder(problem: Use) {
  use = as_it_is_now(problem) else return
  if cause_of(desk.sections, use) is :introduced_later(source) { reordering.open(use, source) }
}

fn apply(remedy: Remedy, problem: Use) {
  use = as_it_is_now(problem) else return
  match remedy {
    :move(landing) => land_if_safe(judge(desk.sections, landing.move))
    :make_required(head) => desk.change(it => it.mark_optional(head, false))
    :introduce_here =>
      desk.change(it => it.set_introduces(use.at, it.sections[use.at].introduces + [use.idea]))
  }
}

fn land_if_safe(landing: Landing) {
  if landing.is_safe() {
    carrying.land(landing)
  } else {
    reason = consequence(desk.sections, landing)
    toasts.show("Nothing moved, since that’s no longer safe. {reason}", kind: :warning)
  }
}
