// The workshop's shortcuts, which are the game's wherever it has the same thing to do.
import widgets/shortcuts { Command }
import ./bench
import ./toolbox
import ./keyboard

pub type Action = next_color | next_paddle | flip_spin | lift | drift | undo

pub live commands = [
  Command { id: Action.next_color, label: "Change color", keys: "c" },
  Command { id: Action.next_paddle, label: "Change paddle", keys: "p" },
  Command { id: Action.flip_spin, label: "Switch the spin", keys: "s" },
  Command { id: Action.lift, label: "Lift", keys: "escape" },
  Command { id: Action.drift, label: "Add a drift", keys: "d" },
  Command { id: Action.undo, label: "Undo", keys: "z" },
]

pub fn press(event: KeyEvent) { keyboard.press(event, @commands, run, toolbox.nudge) }

fn run(action: Action) {
  match action {
    :next_color => toolbox.choose_next_color()
    :next_paddle => toolbox.choose_next_size()
    :flip_spin => toolbox.flip_spin()
    :lift => toolbox.lift()
    :drift => bench.add(:drift)
    :undo => bench.undo()
  }
}
