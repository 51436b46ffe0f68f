import widgets/dialog
import widgets/shortcuts
import ../play/address
import ../play/game_keys
import ../play/layout { middle_of }
import ../play/workshop_keys
import ../rules/water { Beat, Water }
import ../rules/whirlpool { Whirlpool }
import ./dialog_header { DialogHeader }

// The diagrams are drawn by the game's own rules.
const example =
  Water(4, [:stroke(Whirlpool { left: 0, top: 0, size: 4, spin: :clockwise })]).settled().beats

pub view Help(on.close) {
  <dialog.Dialog aria-label="How to play" on.close={on.close()}>
    <DialogHeader title="How to play" on.close={on.close()}/>
    <p>
      "Arrange the leaves into the picture. A stroke turns a square by a quarter, and leaves "
      "smaller whirlpools in two of its corners, spinning the other way."
    </p>
    <div class="generations">
      <Generation beat={example[0]} caption="Your stroke turns."/>
      <Generation beat={example[1]} caption="Next move, its eddies turn."/>
      <Generation beat={example[2]} caption="Then theirs do, and die out."/>
    </div>
    <ul>
      <li>
        "Whirlpools act from "
        <b>"largest to smallest"</b>
        ", and the older first on a tie. " "Of two twins, the upper is older. "
        "The numbers on the water show the order, and mark two opposite corners of each square."
      </li>
      <li><b>"Drift"</b> " lets the eddies turn without a stroke, and it's free."</li>
      if not address.is_in_workshop {
        <li>
          <b>"Swap"</b>
          " exchanges your last two moves, if they could have been made in the other order."
        </li>
      }
      <li>
        "The picture is "
        <b>"judged only in calm water"</b>
        ". Until it's right, " "each stray leaf is framed in the color that belongs there."
      </li>
      <li>
        "The "
        <b>"forecast"</b>
        " shows where the leaves would settle. A good stroke " "usually clears crosses from it."
      </li>
    </ul>
    if address.is_in_workshop {
      <p class="muted">
        "In the workshop, pick a color to paint with, or a paddle to add a stroke. With a finger, tap "
        "to aim the paddle and then press Stroke. With the keyboard, the arrows aim and Enter places."
      </p>
      <div class="keys wide-only"><shortcuts.Sheet commands={workshop_keys.commands}/></div>
    } else {
      <p class="muted">
        "Click to stroke, and right-click to switch the spin. With a finger, tap to aim and then "
        "press Stroke or Lift. With the keyboard, the arrows aim, Enter strokes and Escape lifts."
      </p>
      <div class="keys wide-only"><shortcuts.Sheet commands={game_keys.commands}/></div>
    }
  </dialog.Dialog>
}

view Generation(beat: Beat, caption: Str) {
  <figure class="generation">
    <svg viewBox="-0.1 -0.1 4.2 4.2" aria-hidden="true">
      <path class="grid" d="M0 0H4V4H0ZM1 0V4M2 0V4M3 0V4M0 1H4M0 2H4M0 3H4"/>
      for order, whirlpool in beat.turns key order {
        middle = middle_of(whirlpool)
        width = F64(whirlpool.size) - 0.16
        <g class="whirlpool" transform="translate({middle.x} {middle.y})">
          <rect x={-width / 2.0} y={-width / 2.0} width={width} height={width} rx="0.3"/>
          <g transform="scale({F64(whirlpool.spin.sign()) * width / 6.0} {width / 6.0})">
            <path class="arrow" d="M0 1A1 1 0 1 1 1 0M0.55-0.35L1 0.1L1.4-0.4"/>
          </g>
        </g>
      }
    </svg>
    <figcaption>{caption}</figcaption>
  </figure>
}
