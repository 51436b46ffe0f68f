// How a key press is handled, on either screen. The arrows aim, and each screen has its own
// commands.
import widgets/shortcuts { Command, Listener }

var listener = Listener()

pub fn press<Action: Copy>(
  event: KeyEvent,
  commands: [Command<Action>],
  run: fn(Action),
  nudge: fn(F64, F64),
) {
  // An Escape that has closed a dialog may still be held down.
  if event.in_text_field or (event.key == "Escape" and event.repeat) { return }

  if arrow_step(event.key) is some((across, down)) and not (event.alt or event.meta or event.ctrl) {
    event.prevent_default()
    nudge(across, down)
  } else if @listener.press(event, commands) is some(action) {
    run(action)
  } else {
    return
  }

  // Enter should now work on the pond, and not press whichever button was last used.
  Window.focus("pond")
}

table arrow_step(key: Str) -> (F64, F64)? {
  "ArrowLeft"  => some((-1.0, 0.0))
  "ArrowRight" => some((1.0, 0.0))
  "ArrowUp"    => some((0.0, -1.0))
  "ArrowDown"  => some((0.0, 1.0))
  else         => none
}
