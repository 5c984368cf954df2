// The section that the author has picked up. The book doesn't change until it's put down.
import ./desk
import ./moves { Landing }
import ./outline { branch_end }
import ./places { Aim, Nudge, visible_places }
import ./wording

var carried_id: Int? = none
var aim: Aim? = none

pub live head = desk.rows.first_where(row => row.id == @carried_id)?.at
live end = @head.map(at => branch_end(desk.sections, at))

pub live offered: List<Landing> =
  @head.map(at => visible_places(desk.sections, desk.rows, at)) else []

pub live aimed: Landing? = if @aim is some(aim) { aim.nearest(@offered) } else { none }

// An aim is a position, which would mean something else in a changed book.
task put_back_on_change {
  restart on desk.book

  put_back()
}

task put_back_if_hidden {
  run while @carried_id is not none and @head is none

  put_back()
}

pub fn is_carried(at: Int) -> Bool {
  (some(from), some(to)) = (@head, @end) else return false
  from <= at < to
}

pub fn pick_up(at: Int) {
  @carried_id = desk.sections[at].id
  @aim = Aim { gap: at, depth: desk.sections[at].depth }
}

// The handle takes the focus, so that Enter puts the section down.
pub fn pick_up_by_handle(at: Int) {
  pick_up(at)
  Window.focus("grip-{desk.sections[at].id}")
}

pub fn aim_at(aim: Aim?) { @aim = aim }

pub fn nudge(direction: Nudge) {
  @aim = @aim.map(aim => aim.nudged(@offered, direction))
  Window.scroll_into_view("aimed-place")
}

pub fn put_back() { (@carried_id, @aim) = (none, none) }

pub fn put_down() {
  chosen = copy @aimed
  put_back()
  if chosen is some(landing) { land(landing) }
}

// An unsafe move is made too, since it may be the first of several, but the author is warned.
pub fn land(landing: Landing) {
  id = desk.sections[landing.move.from].id
  report = wording.move_report(desk.sections, landing)
  if not desk.change(it => it.make_move(landing.move)) { return }

  desk.report_move(id, report, if landing.is_safe() { :success } else { :warning })
}
