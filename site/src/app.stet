import ./play/session
import ./views/controls { PaddlePicker, SpinPicker, Tools }
import ./views/status { Status }
import ./views/mosaic { Mosaic }
import ./views/pond_canvas { PondCanvas }

view Page() {
  <div class="millpond dark">
    <header>
      <h1>"Eddies " <i>"of"</i> " Eddies"</h1>
    </header>
    <main>
      <PondCanvas/>
      <hgroup>
        <h2>{session.level.name}</h2>
        <p class="advice">{session.level.advice}</p>
      </hgroup>
      <div class="pictures">
        <figure id="target">
          <Mosaic picture={session.game.puzzle.target} label="The picture to make"/>
          <figcaption>"The picture"</figcaption>
        </figure>
      </div>
      <div class="controls">
        <PaddlePicker/>
        <SpinPicker/>
        <Tools/>
        <Status/>
      </div>
    </main>
  </div>
}
