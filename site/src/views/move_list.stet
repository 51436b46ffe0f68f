// The moves of the draft's solution, any of which can be removed.
import icons { Icon }
import ../play/bench
import ./pickers { SpinIcon }

pub view MoveList() {
  live count = bench.draft.moves.size

  task show_last_move {
    restart on @count

    Window.scroll("moves", 0, 1_000_000)
  }

  <section aria-label="The solution">
    <ol id="moves" tabindex="-1">
      for at, move in bench.draft.moves key at {
        <li>
          <b>"{at + 1}"</b>
          match move {
            :stroke(stroke) => {
              <SpinIcon spin={stroke.spin}/>
              <span>
                "{stroke.size}×{stroke.size} "
                <span class="sr-only">"{stroke.spin.name} "</span>
                <small>"col {stroke.left + 1}, row {stroke.top + 1}"</small>
              </span>
            }
            :drift => {
              <Icon name={icons.waves}/>
              <span>"Drift"</span>
            }
          }
          <button class="ghost icon" aria-label="Remove move {at + 1}" on.click={bench.remove(at)}>
            <Icon name={icons.x}/>
          </button>
        </li>
      }
    </ol>
    <p>
      "The solution"
      <small>"{bench.draft.strokes_left().with_noun("stroke", "strokes")} left"</small>
    </p>
  </section>
}
