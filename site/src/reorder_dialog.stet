// Shows a problem's two plans side by side, each with its button or the reason that it has none.
import icons { Icon }
import widgets/dialog
import ./book { Book }
import ./clicks { click_of }
import ./empty_headings { keeping_headings, removing_headings }
import ./outline { Section, numbers }
import ./plans { Plan, Way, propose }
import ./reordering { Question }
import ./wording { quoted, refusal_reason, removal_offer, takes_it_out_of }

pub view ReorderDialog(question: Question) {
  sections = question.book.sections

  <dialog.Dialog class="reorder-dialog" aria-label="Reorder" on.close={reordering.close()}>
    // The focus starts here, so that a key that's held down can't take a plan.
    <header>
      <h2>"Reorder"</h2>
      <button class="ghost icon small" aria-label="Cancel" autofocus on.click={reordering.close()}>
        <Icon name={icons.x}/>
      </button>
    </header>
    <p>
      "{quoted(sections[question.problem.at])} relies on "
      <b>{question.problem.idea}</b>
      ", which isn’t introduced until {quoted(sections[question.source])}."
    </p>
    <div class="plans">
      for way in Way.all { <PlanCard question={question} way={way}/> }
    </div>
  </dialog.Dialog>
}

view PlanCard(question: Question, way: Way) {
  live proposal = propose(question.book.sections, question.problem, question.source, way)

  <section class="plan {way.name}" aria-labelledby="plan-{way.name}">
    <h3 id="plan-{way.name}">{way.label}</h3>
    match @proposal {
      :refused(refusal) => <p class="refusal">{refusal_reason(question.book.sections, refusal)}</p>
      :offered(plan) => <Offer question={question} way={way} plan={plan}/>
    }
  </section>
}

view Offer(question: Question, way: Way, plan: Plan) {
  var is_ticked = true
  live cleared = removing_headings(question.book, plan.move)
  live outcome = if @is_ticked { @cleared } else { keeping_headings(question.book, plan.move) }

  <Branches sections={question.book.sections} plan={plan} after={@outcome.book}/>
  if not @cleared.removed_ids.is_empty() {
    <label>
      <input type="checkbox" checked={edit @is_ticked}/>
      {removal_offer(question.book.sections, @cleared.removed_ids)}
    </label>
  }

  // The second half of a double click on "Reorder…" could fall here.
  <button
    class="primary"
    on.click={if click_of(event.click_count) != :repeated { reordering.carry_out(plan, @outcome) }}
  >
    {way.label}
  </button>
}

view Branches(sections: [Section], plan: Plan, after: Book) {
  (now, afterwards) = (numbers(sections), numbers(after.sections))

  <ul>
    for branch in plan.move.branches {
      reason = plan.brought_by.get(branch.from).map(idea => ", for {idea}") else ""
      arrival =
        after.position(sections[branch.from].id) else panic("a plan removes nothing that it moves")
      <li>
        {sections[branch.from].name()}
        <span class="muted">" ({now[branch.from]} to {afterwards[arrival]}{reason})"</span>
        if plan.move.leaves(sections, branch) is some(head) {
          <small>" {takes_it_out_of(sections[head])}"</small>
        }
      </li>
    }
  </ul>
}
