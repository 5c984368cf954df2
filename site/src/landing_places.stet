// What lights up while a section is being carried.
import icons { Icon }
import ./carrying
import ./desk
import ./moves { Landing }
import ./places { Aim }
import ./wording

// The places in the gap above the section at this position, with one for each depth.
pub view Gap(at: Int) {
  live here = carrying.offered.filter(place => place.move.gap == at)

  // Most of the line goes to the place that's nearest to the section's present depth.
  live usual =
    @here.min_by(place => (place.move.depth - desk.sections[place.move.from].depth).abs())?.move

  if not @here.is_empty() {
    <div class="gap">
      for place in @here key place.move.depth {
        <Place place={place} is_usual={place.move == @usual}/>
      }
    </div>
  }
}

fn safety(place: Landing) -> Str {
  if place.is_safe() { "Safe" } else { "Not safe" }
}

// The arrow keys reach every place, so Tab needn't.
view Place(place: Landing, is_usual: Bool) {
  live is_aimed = carrying.aimed?.move == place.move
  live name = wording.place_name(desk.sections, place.move)

  fn aim_here() {
    carrying.aim_at(Aim { gap: place.move.gap, depth: place.move.depth })
  }

  <button
    class="plain place"
    class.usual={is_usual}
    class.safe={place.is_safe()}
    style.--depth="{place.move.depth}"
    tabindex="-1"
    aria-label="{safety(place)}: {@name}"
    on.pointermove={aim_here()}
    on.click={
      aim_here()
      carrying.put_down()
    }
  ></button>
  if @is_aimed {
    <span id="aimed-place" class.safe={place.is_safe()} style.--depth="{place.move.depth}"></span>
  }
}

// Says what would happen if the section were put down now.
pub view Verdict() {
  <div role="status">
    if carrying.head is not none {
      <div class="paper verdict">
        <p><VerdictText/></p>
        <button class="small" on.click={carrying.put_back()}>"Cancel"</button>
      </div>
    }
  </div>
}

view VerdictText() {
  match carrying.aimed {
    none => "Let go here to leave it where it was."
    some(place) if place.move.changes_nothing(desk.sections) => {
      <strong>"Moving {wording.quoted(desk.sections[place.move.from])}"</strong>
      "Green lines are safe. Choose one, or use the arrow keys and Enter."
    }
    some(place) => {
      <strong class={if place.is_safe() { "is-safe" } else { "is-unsafe" }}>
        <Icon name={if place.is_safe() { icons.circle_check } else { icons.triangle_alert }}/>
        "{safety(place)} {wording.place_name(desk.sections, place.move)}"
      </strong>
      {wording.consequence(desk.sections, place)}
      for sentence in wording.optional_changes(desk.sections, place.move) { " {sentence}" }
    }
  }
}
