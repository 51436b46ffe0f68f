import icons { Icon }
import ./play/session
import ./views/controls { PaddlePicker, SpinPicker, Tools }
import ./views/status { Status }
import ./views/pictures { Pictures }
import ./views/pond_canvas { PondCanvas }
import ./views/pond_list { PondList }

view Page() {
  var is_choosing = false

  <title>"{session.level.name} · Eddies of Eddies"</title>
  <div class="millpond dark">
    <header>
      <h1>"Eddies " <i>"of"</i> " Eddies"</h1>
      <button class="ghost" aria-label="Ponds" on.click={@is_choosing = true}>
        <Icon name={icons.layout_grid}/>
        <span class="wide-only">"Ponds"</span>
      </button>
    </header>
    <main>
      <PondCanvas/>
      <hgroup>
        <p class="caption">{session.place.caption()}</p>
        <h2>{session.level.name}</h2>
        <p class="advice">{session.level.advice}</p>
      </hgroup>
      <Pictures/>
      <div class="controls">
        <PaddlePicker/>
        <SpinPicker/>
        <Tools/>
        <Status/>
      </div>
    </main>
    if @is_choosing { <PondList on.close={@is_choosing = false}/> }
  </div>
}
