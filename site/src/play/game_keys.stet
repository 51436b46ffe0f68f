// The game's shortcuts. The help lists these same commands.
import widgets/shortcuts { Command }
import ./keyboard
import ./session

pub type Action = flip_spin | next_paddle | lift | drift | undo | swap | restart | hint

pub live commands = [
  Command { id: Action.flip_spin, label: "Switch the spin", keys: "s" },
  Command { id: Action.next_paddle, label: "Change paddle", keys: "p" },
  Command { id: Action.lift, label: "Lift the paddle", keys: "escape" },
  Command { id: Action.drift, label: "Drift", keys: "d" },
  Command { id: Action.undo, label: "Undo", keys: "z" },
  Command { id: Action.swap, label: "Swap", keys: "x" },
  Command { id: Action.restart, label: "Restart", keys: "r" },
  Command { id: Action.hint, label: "Hint", keys: "h" },
]

pub fn press(event: KeyEvent) { keyboard.press(event, @commands, run, session.nudge) }

fn run(action: Action) {
  match action {
    :flip_spin => session.flip_spin()
    :next_paddle => session.choose_next_size()
    :lift => session.lift()
    :drift => session.drift()
    :undo => session.undo()
    :swap => session.swap()
    :restart => session.restart()
    :hint => session.ask_for_hint()
  }
}
