import browser
import ../paint/scene { Scene }
import ../play/hand { is_plain_click, only_aims }
import ../play/session
import ../play/travel
import ../rules/whirlpool { Whirlpool }

// A hidden tab gets no frames, and shouldn't skip ahead when it's shown again.
const longest_frame_ms = 250.0

fn scene_at(time: F64) -> Scene {
  Scene {
    motion: session.motion,
    target: session.game.puzzle.target,
    is_at_rest: session.is_at_rest,
    aimed: session.aimed,
    hint: session.hint,
    seconds_since_win: session.seconds_since_win,
    time,
  }
}

fn animate(canvas: HTMLCanvasElement) {
  pen = canvas.get_context("2d") else return
  var last_frame = await Window.next_frame()
  loop {
    now = await Window.next_frame()
    seconds = (now - last_frame).clamp(0.0, longest_frame_ms) / 1000.0
    last_frame = now

    // For someone who has asked for less motion, the leaves lie still and each turn is a jump.
    is_still = Window.matches_media("(prefers-reduced-motion: reduce)")
    session.let_time_pass(if is_still { 1.0 } else { seconds })
    scene_at(if is_still { 0.0 } else { now / 1000.0 }).paint(pen)
  }
}

pub fn aim_in_words(stroke: Whirlpool) -> Text {
  "{stroke.size} by {stroke.size}, {stroke.spin.name}, "
    + "from column {stroke.left + 1} and row {stroke.top + 1}"
}

pub view PondCanvas() {
  // A finger can't hover to see what a stroke would do, so its taps only aim.
  var is_by_touch = false

  fn press(event: PointerEvent) {
    @is_by_touch = only_aims(event)
    session.press(event)
  }

  fn confirm(event: KeyEvent) {
    event.prevent_default()
    if event.repeat { return }
    if session.verdict == :solved { travel.go_to_next() } else { session.stroke() }
  }

  <canvas
    id="pond"
    role="button"
    aria-label="The millpond. The arrow keys aim, and Enter makes a stroke."
    aria-busy={not session.is_at_rest}
    tabindex="0"
    class.playable={not session.is_over}
    on.mount={await animate(element)}
    on.pointerdown={press(event)}
    on.pointermove={session.follow(event)}
    on.pointerleave={session.leave()}
    on.click={if is_plain_click(event) and not @is_by_touch { session.stroke() }}
    on.contextmenu.prevent={if not @is_by_touch { session.flip_spin() }}
    on.keydown={if event.key is "Enter" | " " { confirm(event) }}
  ></canvas>
  <p id="aim" class="sr-only" aria-live="polite">
    if session.aimed is some(stroke) and session.hand.grip == :placed { {aim_in_words(stroke)} }
  </p>
}
