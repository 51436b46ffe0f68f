// Says how the game stands, and offers the natural thing to do next.
import ../play/address
import ../play/progress
import ../play/session
import ../play/travel
import ../rules/hint { Hint }

live message = if session.hint is some(hint) { advice(hint) } else { standing() }

fn advice(hint: Hint) -> Text {
  match hint {
    :play(:stroke(stroke)) =>
      "Hint: turn the gold {stroke.size}×{stroke.size} square {stroke.spin.name}."
    :play(:drift) => "Hint: drift, and let these eddies turn first."
    :turn_back => "Hint: undo your last move. No way to win from here was found."
  }
}

fn standing() -> Text {
  match session.verdict {
    none => "The water is turning…"
    some(:solved) if has_finished_course() =>
      "The water is still, and every picture is whole. Wild water lies ahead."
    some(:solved) => "The water is still, and the picture is whole."
    some(:missed) => "The water is still, with {misplaced_leaves()} out of place."
    some(:stirring) => "{session.water.eddies.size} eddies will turn on your next move."
    some(:unfinished) => "Calm water, with {misplaced_leaves()} out of place."
  }
}

fn has_finished_course() -> Bool {
  address.place is :drawn(_) and progress.first_unsolved is none
}

fn misplaced_leaves() -> Text {
  session.game.pond().misplaced_count(session.game.puzzle.target).with_noun("leaf", "leaves")
}

pub view Status() {
  <div class="standing" class.solved={session.verdict == :solved}>
    <p role="status">{@message}</p>
    if session.verdict == :solved {
      <button class="primary" on.click={travel.go_to_next()}>"Next pond"</button>
    } else if session.verdict == :missed {
      <button class="primary" on.click={session.restart()}>"Try again"</button>
    } else if session.aimed is not none and session.hand.grip == :placed {
      <button on.click={session.lift()}>"Lift"</button>
      <button class="primary" on.click={session.stroke()}>"Stroke"</button>
    }
  </div>
}
