import icons { Icon }
import widgets/dialog
import widgets/toasts
import ./levels/course
import ./play/address
import ./play/bench
import ./play/game_keys
import ./play/mine
import ./play/preferences
import ./play/progress
import ./play/session
import ./play/travel
import ./play/workshop_keys
import ./views/game_tools { GameTools }
import ./views/help { Help }
import ./views/pickers { PaddlePicker, SpinPicker }
import ./views/pictures { Pictures }
import ./views/pond_canvas { PondCanvas }
import ./views/pond_list { PondList }
import ./views/status { Status }
import ./views/workshop { Workshop }

// Whatever the handler, a pond is saved as solved only when it has just judged a game on that very
// pond to be won.
claim before progress.record_solved(level) { course.level_won_by returned some(level) }

// One of My ponds is deleted only after a yes.
claim before mine.delete(_) { dialog.confirm returned true }

// Another draft takes this one's place only after a yes, or if nothing would be lost.
claim before bench.replace_with(_) {
  dialog.confirm returned true or bench.can_spare_draft returned true
}

type Overlay = ponds | help

var overlay: Overlay? = none

view Page() {
  <div
    class="millpond dark"
    on.keydown={
      if address.is_in_workshop { workshop_keys.press(event) } else { game_keys.press(event) }
    }
  >
    <Masthead/>
    if address.is_in_workshop { <Workshop/> } else { <Play/> }
    if @overlay == :ponds { <PondList on.close={@overlay = none}/> }
    if @overlay == :help { <Help on.close={@overlay = none}/> }
    <dialog.ConfirmDialog/>
    <toasts.ToastList/>
  </div>
}

view Play() {
  live paddle_sizes = session.game.puzzle.paddle_sizes()

  <title>"{session.level.name} · Eddies of Eddies"</title>
  <main>
    <PondCanvas/>
    <hgroup>
      <p class="caption">{address.place.caption()}</p>
      <h2 dir="auto">{session.level.name}</h2>
    </hgroup>
    <p class="advice">{session.level.advice}</p>
    <Pictures/>
    <div class="controls">
      <PaddlePicker
        sizes={@paddle_sizes}
        count_left={size => session.game.paddles_left(size)}
        chosen={session.hand.paddle.size}
        is_disabled={session.is_over}
        on.choose={session.choose_size(value)}
      />
      <SpinPicker
        chosen={session.hand.paddle.spin}
        is_disabled={session.is_over}
        on.choose={session.choose_spin(value)}
      />
      <GameTools/>
      <Status/>
      <p class="tip">
        "Click to stroke. Right-click or " <kbd>"S"</kbd> " switches the spin."
      </p>
    </div>
  </main>
}

view Masthead() {
  <header>
    <h1>"Eddies " <i>"of"</i> " Eddies"</h1>
    <button class="ghost" aria-label="Ponds" on.click={@overlay = :ponds}>
      <Icon name={icons.layout_grid}/>
      <span class="wide-only">"Ponds"</span>
    </button>
    <button class="ghost" aria-label="How to play" on.click={@overlay = :help}>
      <Icon name={icons.circle_help}/>
      <span class="wide-only">"How to play"</span>
    </button>
    if address.is_in_workshop {
      <a class="button ghost" aria-label="Back to play" href={address.link_to(address.place)}>
        <Icon name={icons.arrow_left}/>
        <span class="wide-only">"Back to play"</span>
      </a>
    } else {
      <button class="ghost" aria-label="Copy link" on.click={travel.copy_link()}>
        <Icon name={icons.link}/>
        <span class="wide-only">"Copy link"</span>
      </button>
    }
    <button
      class="ghost icon"
      aria-label={if preferences.has_sound { "Turn sound off" } else { "Turn sound on" }}
      on.click={preferences.toggle_sound()}
    >
      <Icon name={if preferences.has_sound { icons.volume_2 } else { icons.volume_x }}/>
    </button>
  </header>
}
