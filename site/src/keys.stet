// The keyboard. Each door answers to its letter, so the other keys come from late in the alphabet.
import widgets/shortcuts { Command }
import ./editor/draft
import ./lobby
import ./play

pub type Order = press(door: Size) | undo | redo | start_over | hint

pub const general: List<Command<Order>> = [
  Command { id: :undo, label: "Undo", keys: "z" },
  Command { id: :redo, label: "Redo", keys: "y" },
  Command { id: :start_over, label: "Restart", keys: "r" },
  Command { id: :hint, label: "Hint", keys: "t" },
]

// These work too, from habit, and aren't worth listing.
const habits: List<Command<Order>> = [
  Command { id: :undo, label: "Undo", keys: "mod+z" },
  Command { id: :redo, label: "Redo", keys: "mod+shift+z" },
]

live doors = List.filled_by(play.shift.plan.doorways.size, door => Command {
  id: Order.press(door),
  label: "Door {play.shift.door_name(door)}",
  keys: play.shift.plan.doorways[door].letter,
})

var listener = shortcuts.Listener()

pub fn hear(event: KeyEvent) {
  if lobby.is_editing { return hear_in_editor(event) }
  if lobby.is_checking { return }
  order = @listener.press(event, @doors + general + habits) else return
  match order {
    :press(door) => if not event.repeat { play.press(door) }
    :undo => play.step_back()
    :redo => play.step_forward()
    :start_over => play.start_over()
    :hint => play.ask_for_hint()
  }
}

fn hear_in_editor(event: KeyEvent) {
  commands = (general + habits).filter(command => command.id is :undo | :redo)
  order = @listener.press(event, commands) else return
  if order == :undo { draft.step_back() } else { draft.step_forward() }
}
