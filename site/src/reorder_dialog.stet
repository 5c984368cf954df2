// Shows a problem's two plans side by side, each with its button or the reason that it has none.
import icons { Icon }
import widgets/dialog
import ./outline { Section, numbers }
import ./plans { Plan, Way, propose }
import ./reordering { Question }
import ./wording { quoted, refusal_reason, takes_it_out_of }

pub view ReorderDialog(question: Question) {
  sections = question.book.sections

  <dialog.Dialog class="reorder-dialog" aria-label="Reorder" on.close={reordering.close()}>
    // The focus starts here, so that a key that's held down can't take a plan.
    <header>
      <h2>"Reorder"</h2>
      <button class="ghost icon small" aria-label="Cancel" autofocus on.click={reordering.close()}>
        <Icon name={icons.x}/>
      </button>
    </header>
    <p>
      "{quoted(sections[question.problem.at])} relies on "
      <b>{question.problem.idea}</b>
      ", which isn’t introduced until {quoted(sections[question.source])}."
    </p>
    <div class="plans">
      for way in Way.all { <PlanCard question={question} way={way}/> }
    </div>
  </dialog.Dialog>
}

view PlanCard(question: Question, way: Way) {
  live proposal = propose(question.book.sections, question.problem, question.source, way)

  <section class="plan {way.name}" aria-labelledby="plan-{way.name}">
    <h3 id="plan-{way.name}">{way.label}</h3>
    match @proposal {
      :refused(refusal) => <p class="refusal">{refusal_reason(question.book.sections, refusal)}</p>
      :offered(plan) => {
        <Branches sections={question.book.sections} plan={plan}/>

        // The second half of a double click on "Reorder…" could fall here.
        <button class="primary" on.click={if event.click_count <= 1 { reordering.carry_out(plan) }}>
          {way.label}
        </button>
      }
    }
  </section>
}

view Branches(sections: [Section], plan: Plan) {
  moved = plan.move.applied_to(sections)
  (now, afterwards) = (numbers(sections), numbers(moved.sections))

  <ul>
    for branch in plan.move.branches {
      reason = plan.brought_by.get(branch.from).map(idea => ", for {idea}") else ""
      <li>
        {sections[branch.from].name()}
        <span class="muted">
          " ({now[branch.from]} to {afterwards[moved.arrivals[branch.from]]}{reason})"
        </span>
        if plan.move.leaves(sections, branch) is some(head) {
          <small>" {takes_it_out_of(sections[head])}"</small>
        }
      </li>
    }
  </ul>
}
