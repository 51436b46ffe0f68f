import icons { Icon }
import ../play/session

pub view GameTools() {
  live is_at_start = session.game.moves.is_empty()

  <div class="tools stacked">
    <button disabled={session.water.is_calm()} on.click={session.drift()}>
      <Icon name={icons.waves}/>
      "Drift"
    </button>
    <button disabled={@is_at_start} on.click={session.undo()}>
      <Icon name={icons.undo_2}/>
      "Undo"
    </button>
    <button disabled={not session.can_swap} on.click={session.swap()}>
      <Icon name={icons.arrow_left_right}/>
      "Swap"
    </button>
    <button disabled={@is_at_start} on.click={session.restart()}>
      <Icon name={icons.rewind}/>
      "Restart"
    </button>
    <button disabled={session.is_over} on.click={session.ask_for_hint()}>
      <Icon name={icons.lightbulb}/>
      "Hint"
    </button>
  </div>
}
