// The workshop's shortcuts, which are the game's wherever it has the same thing to do.
import widgets/shortcuts { Command, Listener }
import ./bench
import ./hand
import ./keys { arrow_step }

pub type Action = next_color | next_paddle | flip_spin | lift | drift | undo

pub live commands = [
  Command { id: Action.next_color, label: "Change color", keys: "c" },
  Command { id: Action.next_paddle, label: "Change paddle", keys: "p" },
  Command { id: Action.flip_spin, label: "Switch the spin", keys: "s" },
  Command { id: Action.lift, label: "Lift", keys: "escape" },
  Command { id: Action.drift, label: "Add a drift", keys: "d" },
  Command { id: Action.undo, label: "Undo", keys: "z" },
]

var listener = Listener()

pub fn press(event: KeyEvent) {
  // An Escape that has closed a dialog may still be held down.
  if event.in_text_field or (event.key == "Escape" and event.repeat) { return }

  if arrow_step(event.key) is some((across, down)) and not (event.alt or event.meta or event.ctrl) {
    event.prevent_default()
    hand.nudge(across, down)
  } else if @listener.press(event, @commands) is some(action) {
    run(action)
  } else {
    return
  }

  // Enter should now work on the pond, and not press whichever button was last used.
  Window.focus("pond")
}

fn run(action: Action) {
  match action {
    :next_color => hand.choose_next_color()
    :next_paddle => hand.choose_next_size()
    :flip_spin => hand.flip_spin()
    :lift => hand.lift()
    :drift => bench.add(:drift)
    :undo => bench.undo()
  }
}
