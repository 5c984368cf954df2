// One line of the outline.
import icons { Icon }
import ./carrying
import ./chips { Chip, role_of_use }
import ./clicks { click_of }
import ./desk
import ./outline { Fold, Row, Section, is_optional }
import ./prerequisites { prerequisites }
import ./reading { Use }

pub view SectionRow(row: Row, on.grab: PointerEvent) {
  section = desk.sections.get(row.at) else return
  is_selected = desk.selected == row.at

  <div
    id="section-{row.id}"
    class="section"
    class.selected={is_selected}
    class.carried={carrying.is_carried(row.at)}
    class.in-room={desk.selected_room?.spans(row.at, row.end) else false}
    class.chapter={section.depth == 0}
    class.optional={is_optional(desk.sections, row.at)}
    style.--depth="{section.depth}"
  >
    <div class="heading">
      <Grip row={row} name={section.name()} on.pointerdown={on.grab(event)}/>
      <FoldButton section={section} fold={row.fold}/>
      <button
        id="title-{row.id}"
        class="plain title"
        aria-pressed={is_selected}
        on.click={if is_selected { desk.deselect() } else { desk.select(row.at) }}
      >
        <span class="section-number">"{desk.numbers[row.at]} "</span>
        <span>
          {section.name()}
          if section.is_marked_optional { <small>" optional"</small> }
        </span>
      </button>
    </div>
    if row.fold == :folded {
      <Prerequisites head={row.at}/>
    } else {
      <Ideas section={section} at={row.at}/>
    }
  </div>
}

// A key puts the section down where the arrows have aimed.
view Grip(row: Row, name: Str, ...button) {
  live is_held = carrying.head == row.at

  fn press(is_by_key: Bool) {
    if not @is_held {
      carrying.pick_up_by_handle(row.at)
    } else if is_by_key {
      carrying.put_down()
    } else {
      carrying.put_back()
    }
  }

  <button
    id="grip-{row.id}"
    class="plain grip"
    aria-label="Move {name}"
    aria-pressed={@is_held}
    on.click={press(click_of(event.click_count) == :by_key)}
    ...
  >
    <Icon name={icons.grip_vertical}/>
  </button>
}

view FoldButton(section: Section, fold: Fold) {
  is_open = fold == :open

  if fold == :leaf {
    <span class="fold"></span>
  } else {
    <button
      class="plain fold"
      aria-label="{if is_open { "Fold" } else { "Unfold" }} {section.name()}"
      aria-expanded={is_open}
      on.click={desk.set_folded(section.id, is_open)}
    >
      <Icon name={icons.chevron_right}/>
    </button>
  }
}

view Ideas(section: Section, at: Int) {
  <div class="ideas relies-on" role="group" aria-label="Ideas relied on">
    for index, idea in section.relies_on key index {
      <Chip idea={idea} role={role_of_use(not desk.unexplained.has(Use { at, idea }))}/>
    }
  </div>
  <div class="ideas introduces" role="group" aria-label="Ideas introduced">
    for index, idea in section.introduces key index { <Chip idea={idea} role={:introduced}/> }
  </div>
}

view Prerequisites(head: Int) {
  live needed = prerequisites(desk.sections, head)

  <div class="ideas needs">
    <em>
      if @needed.is_empty() { "Needs nothing from outside" } else { "Needs" }
    </em>
    for need in @needed {
      <Chip idea={need.idea} role={role_of_use(need.source is not none)}/>
    }
  </div>
}
