import icons { Icon }
import ../play/session
import ../rules/whirlpool { Spin }

pub view PaddlePicker() {
  live sizes = session.game.puzzle.paddle_sizes()

  <div class="picker" role="group" aria-label="Paddle">
    <span>"Paddle"</span>
    <div class="segmented">
      for size in @sizes {
        left = session.game.paddles_left(size)
        <button
          aria-label="{size} by {size} paddle, {left} left"
          aria-pressed={left > 0 and size == session.hand.paddle.size}
          disabled={left == 0 or session.is_over}
          on.click={session.choose_size(size)}
        >
          "{size}×{size}"
          <small>"{left} left"</small>
        </button>
      }
    </div>
  </div>
}

pub view SpinPicker(chosen: Spin, is_disabled: Bool, on.choose: Spin) {
  <div class="picker" role="group" aria-label="Spin">
    <span>"Spin"</span>
    <div class="segmented">
      for spin in Spin.all {
        label = if spin == :clockwise { "Clockwise" } else { "Counterclockwise" }
        <button
          aria-label={label}
          aria-pressed={spin == chosen}
          disabled={is_disabled}
          on.click={on.choose(spin)}
        >
          <SpinIcon spin={spin}/>
          <span class="wide-only">{label}</span>
        </button>
      }
    </div>
  </div>
}

pub view SpinIcon(spin: Spin) {
  <Icon name={if spin == :clockwise { icons.rotate_cw } else { icons.rotate_ccw }}/>
}

pub view Tools() {
  live is_at_start = session.game.moves.is_empty()

  <div class="tools stacked">
    <button disabled={session.water.is_calm()} on.click={session.drift()}>
      <Icon name={icons.waves}/>
      "Drift"
    </button>
    <button disabled={@is_at_start} on.click={session.undo()}>
      <Icon name={icons.undo_2}/>
      "Undo"
    </button>
    <button disabled={not session.can_swap} on.click={session.swap()}>
      <Icon name={icons.arrow_left_right}/>
      "Swap"
    </button>
    <button disabled={@is_at_start} on.click={session.restart()}>
      <Icon name={icons.rewind}/>
      "Restart"
    </button>
    <button disabled={session.is_over} on.click={session.ask_for_hint()}>
      <Icon name={icons.lightbulb}/>
      "Hint"
    </button>
  </div>
}
