// The keyboard's shortcuts, apart from those in undo_keys.stet.
import widgets/shortcuts { Command }
import ./carrying
import ./desk
import ./places { Nudge }

pub type Action = nudge(Nudge) | put_back | deselect

const while_carrying: List<Command<Action>> = [
  Command { id: :nudge(:earlier), label: "Aim earlier", keys: "up" },
  Command { id: :nudge(:later), label: "Aim later", keys: "down" },
  Command { id: :nudge(:shallower), label: "Aim a level out", keys: "left" },
  Command { id: :nudge(:deeper), label: "Aim a level in", keys: "right" },
  Command { id: :put_back, label: "Put it back", keys: "escape" },
]

// Closing a section gives the focus to its title, which the other screens don't draw.
const on_outline: List<Command<Action>> = [
  Command { id: Action.deselect, label: "Close the section", keys: "escape" },
]

pub fn commands(is_outline_shown: Bool) -> List<Command<Action>> {
  if carrying.head is not none { return while_carrying }
  if is_outline_shown { on_outline } else { [] }
}

pub fn run(chosen: Action) {
  match chosen {
    :nudge(direction) => carrying.nudge(direction)
    :put_back => carrying.put_back()
    :deselect => desk.deselect()
  }
}
