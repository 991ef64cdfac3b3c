// The keyboard's shortcuts.
import widgets/shortcuts { Command }
import ./state/aim { Direction }
import ./state/session

pub type Action = next_recipe | nudge(Direction) | hint | undo

pub fn all() -> List<Command<Action>> {
  [
    Command { id: :next_recipe, label: "Pick your next recipe", keys: "n" },
    Command { id: :nudge(:earlier), label: "Try an earlier start", keys: "left" },
    Command { id: :nudge(:later), label: "Try a later start", keys: "right" },
    Command { id: :hint, label: "Ask for a hint", keys: "h" },
    Command { id: :undo, label: "Undo your last booking", keys: "u" },
  ]
}

var listener = shortcuts.Listener()

// When there's nothing to book, the arrows are left to the morning's slider.
live available = all().filter(command => session.is_persons_turn or command.id == :undo)

pub fn press(key: KeyEvent) {
  match @listener.press(key, @available) else return {
    :next_recipe => aim.pick_next()
    :nudge(direction) => aim.nudge(direction)
    :hint => aim.take_hint()
    // There's no Redo, so a key that's held down only undoes once.
    :undo => if not key.repeat { session.undo() }
  }

  // With the focus on the start that's being tried, Enter books it.
  if aim.trial is some(trial) { Window.focus("start-{trial.move.start}") }
}
