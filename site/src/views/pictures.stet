// The picture that's wanted, beside the one that the water is heading for.
import icons { Icon }
import ../play/preferences
import ../play/session
import ./mosaic { Mosaic }

pub view Pictures() {
  <div class="pictures">
    <figure id="target">
      <Mosaic picture={session.game.puzzle.target} label="The picture to make"/>
      <figcaption>"The picture" <small>"to make in calm water"</small></figcaption>
    </figure>
    <figure id="forecast">
      if preferences.shows_forecast {
        <Forecast/>
      } else {
        <div class="veil"><Icon name={icons.eye_off}/></div>
        <figcaption>"No forecast" <small>"Read the water yourself"</small></figcaption>
      }
      <input
        type="checkbox"
        role="switch"
        aria-label="Show the forecast"
        checked={preferences.shows_forecast}
        on.change={preferences.toggle_forecast()}
      />
    </figure>
  </div>
}

view Forecast() {
  live settled =
    session.game.forecast(if session.aimed is some(stroke) { :stroke(stroke) } else { :drift })
  live misplaced = @settled.misplaced_count(session.game.puzzle.target)

  <Mosaic
    picture={@settled.picture()}
    wanted={session.game.puzzle.target}
    label="Where the leaves would settle"
  />
  <figcaption>
    if session.aimed is none { "Forecast" } else { "With this stroke" }
    <small class.whole={@misplaced == 0}>
      if @misplaced == 0 { "all in place" } else { "{@misplaced} out of place" }
    </small>
  </figcaption>
}
