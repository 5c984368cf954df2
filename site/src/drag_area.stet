// Carrying a section with a mouse or a finger.
import browser
import page
import extra/sortable/dragging { Point }
import ./carrying
import ./desk
import ./half_typed
import ./landing_places { Gap }
import ./outline { Row }
import ./places { Aim }
import ./section_row { SectionRow }

// This is more than an indent, so that a hand that wanders doesn't change the depth.
const pixels_per_level = 32.0
const pixels_of_grace = 48.0

pub view DraggableRows() {
  var list: HTMLElement? = none
  var pressed_x = 0.0
  live drag = dragging.drag<Int>(
    on.lift: lift(value),
    on.follow: follow(),
    on.drop: carrying.put_down(),
    on.cancel: carrying.put_back(),
  )

  fn press(row: Row, event: PointerEvent, on_handle: Bool) {
    if not @drag.begin(row.id, event.handle, on_handle) { return }
    @pressed_x = event.client_x
    half_typed.press_row(event)
  }

  action lift(id: Int) {
    restart if running

    // The idea has to be in the book first, since a change would put the section back.
    if half_typed.enter_name() { _ = await Window.next_frame() }
    if not @drag.is_lifted { return }

    carrying.pick_up(desk.book.position(id) else return)
    if @list is some(element) { @drag.capture_in(element) }
    follow()
  }

  fn follow() { carrying.aim_at(aim_under(@drag.pointer, @pressed_x)) }

  task scroll_at_edges {
    run while @drag.is_lifted

    var last_frame = await Window.next_frame()
    loop {
      now = await Window.next_frame()
      if @list is some(element) { @drag.scroll_near_edges(element, now - last_frame) }
      last_frame = now
      follow()
    }
  }

  <ol on.mount={@list = element} on.touchmove={if @drag.is_lifted { event.prevent_default() }}>
    for row in desk.rows {
      <li>
        <Gap at={row.at}/>
        <div on.pointerdown={press(row, event, false)}>
          <SectionRow row={row} on.grab={press(row, value, true)}/>
        </div>
      </li>
    }
  </ol>
  if @drag.is_lifted and carrying.head is some(at) {
    <div class="paper ghost-row" style.left="{@drag.pointer.x}px" style.top="{@drag.pointer.y}px">
      {desk.sections[at].name()}
    </div>
  }
}

// The pointer's height chooses the gap, and how far it has gone sideways chooses the depth. It aims
// at nothing once it has left the outline.
fn aim_under(pointer: Point, pressed_x: F64) -> Aim? {
  head = try carrying.head
  if not is_near(pointer, try page.rect("#sections")) { return none }

  rows_above = desk.rows.partition_point(row => is_above(row, pointer))
  gap = desk.rows.get(rows_above)?.at else desk.sections.size
  levels = try ((pointer.x - pressed_x) / pixels_per_level).trunc().to_int()
  Aim {
    gap: if carrying.is_carried(gap - 1) { head } else { gap },
    depth: desk.sections[head].depth + levels,
  }
}

fn is_near(pointer: Point, box: page.Rect) -> Bool {
  -pixels_of_grace <= pointer.x - box.x <= box.width + pixels_of_grace
    and -pixels_of_grace <= pointer.y - box.y <= box.height + pixels_of_grace
}

fn is_above(row: Row, pointer: Point) -> Bool {
  page.rect("#section-{row.id}") is some(box) and box.y + box.height / 2.0 < pointer.y
}
