// Says how far the selected section can move, and what stops it.
import icons { Icon }
import ./carrying
import ./desk
import ./room { Limit }
import ./wording

pub view RoomToMove(at: Int) {
  found = desk.selected_room else return

  <section class="room" aria-label="Room to move">
    <header>
      <h3 class="eyebrow">"Room to move"</h3>
      <button class="link" on.click={carrying.pick_up_by_handle(at)}>"Show places"</button>
    </header>
    <div>
      <Icon name={icons.arrow_up_to_line}/><Bound limit={found.earlier} extreme={:earliest}/>
    </div>
    <div><Icon name={icons.arrow_down_to_line}/><Bound limit={found.later} extreme={:latest}/></div>
    if not found.is_safe_throughout { <small>"Some places in between aren’t safe."</small> }
  </section>
}

table Extreme | furthest: Str | further: Str | edge: Str {
  earliest    | "Earliest"    | "earlier"    | "start"
  latest      | "Latest"      | "later"      | "end"
}

view Bound(limit: Limit, extreme: Extreme) {
  <p>
    if limit.furthest.gap == limit.furthest.from {
      "No {extreme.further} than it is. "
    } else if limit.beyond is none {
      "{extreme.furthest}: at the {extreme.edge} of the book. "
    } else {
      "{extreme.furthest}: {wording.place_name(desk.sections, limit.furthest)}. "
    }
    if limit.beyond is some(place) {
      <small>"Any {extreme.further}, and {wording.consequence(desk.sections, place)}"</small>
    }
  </p>
}
