// Draws each thread as an arc across the outline's grid, so that no row has to be measured.
import ./carrying
import ./desk
import ./outline { branch_end }
import ./threads { Thread, threads_between }

// Beside more rows than this, the threads would run together if they were all drawn.
const most_rows_for_all_threads = 40

pub live is_crowded = desk.rows.size > most_rows_for_all_threads

pub view Margin() {
  live all = threads_between(desk.sections, desk.rows)
  live head = if carrying.head is none { desk.selected } else { carrying.head }
  live branch = @head.map(at => (at, branch_end(desk.sections, at)))
  live in_branch = desk.rows.map(row => @branch is some((from, to)) and from <= row.at < to)
  live drawn =
    @all.filter(thread => not @is_crowded or thread.is_broken or thread.crosses(@in_branch))

  for index, thread in @drawn key index {
    <span
      class="thread"
      class.broken={thread.is_broken}
      class.backward={thread.user < thread.source}
      class.taut={thread.crosses(@in_branch)}
      style.--first="{min(thread.source, thread.user) + 1}"
      style.--last="{max(thread.source, thread.user) + 1}"
      style.width="{width_percent(thread)}%"
    ></span>
  }
}

// A longer arc is always wider than those inside it, but never leaves the margin.
fn width_percent(thread: Thread) -> Int {
  span = (thread.user - thread.source).abs()
  8 + 92 * span / (span + 5)
}
