// The keyboard's shortcuts. The help lists these same commands.
import widgets/shortcuts { Command, Listener }
import ./session

pub type Action = flip_spin | next_paddle | lift | drift | undo | swap | restart | hint

pub live commands = [
  Command { id: Action.flip_spin, label: "Switch the spin", keys: "s" },
  Command { id: Action.next_paddle, label: "Change paddle", keys: "p" },
  Command { id: Action.lift, label: "Lift the paddle", keys: "escape" },
  Command { id: Action.drift, label: "Drift", keys: "d" },
  Command { id: Action.undo, label: "Undo", keys: "z" },
  Command { id: Action.swap, label: "Swap", keys: "x" },
  Command { id: Action.restart, label: "Restart", keys: "r" },
  Command { id: Action.hint, label: "Hint", keys: "h" },
]

var listener = Listener()

pub fn press(event: KeyEvent) {
  // An Escape that has closed a dialog may still be held down.
  if event.key == "Escape" and event.repeat { return }

  if arrow_step(event.key) is some((across, down)) and not (event.alt or event.meta or event.ctrl) {
    event.prevent_default()
    session.nudge_paddle(across, down)
  } else if @listener.press(event, @commands) is some(action) {
    run(action)
  } else {
    return
  }

  // Enter should now make the stroke, and not press whichever button was last used.
  Window.focus("pond")
}

pub table arrow_step(key: Str) -> (F64, F64)? {
  "ArrowLeft"  => some((-1.0, 0.0))
  "ArrowRight" => some((1.0, 0.0))
  "ArrowUp"    => some((0.0, -1.0))
  "ArrowDown"  => some((0.0, 1.0))
  else         => none
}

fn run(action: Action) {
  match action {
    :flip_spin => session.flip_spin()
    :next_paddle => session.choose_next_size()
    :lift => session.lift_paddle()
    :drift => session.drift()
    :undo => session.undo()
    :swap => session.swap()
    :restart => session.restart()
    :hint => session.ask_for_hint()
  }
}
