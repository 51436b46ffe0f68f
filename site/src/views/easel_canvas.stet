import browser
import ../paint/easel { Easel }
import ../play/bench
import ../play/toolbox
import ../play/hand { is_plain_click, only_aims }
import ./pond_canvas { aim_in_words }

fn animate(canvas: HTMLCanvasElement) {
  pen = canvas.get_context("2d") else return
  loop {
    now = await Window.next_frame()
    time = if Window.matches_media("(prefers-reduced-motion: reduce)") { 0.0 } else { now / 1000.0 }

    // The strokes would only be in the way of painting.
    moves = if toolbox.tool == :paddle { bench.draft.moves } else { [] }
    Easel {
      picture: bench.draft.picture,
      moves,
      brushed: toolbox.brushed,
      aimed: toolbox.aimed,
      time,
    }.paint(pen)
  }
}

pub view EaselCanvas() {
  // The pointer that's down. A second finger is ignored, or a line would be painted between the
  // two.
  var held: Int? = none
  var is_by_touch = false

  // On a Mac, a press with Control held is a right click.
  fn press(event: PointerEvent) {
    @is_by_touch = only_aims(event)
    if (@held is some(id) and id != event.id) or event.button != 0 or event.ctrl { return }
    @held = event.id
    toolbox.press(event)
  }

  fn follow(event: PointerEvent) {
    if @held == event.id {
      toolbox.drag(event)
    } else if @held is none and not event.touch {
      toolbox.follow(event)
    }
  }

  fn release(event: PointerEvent) {
    if @held != event.id { return }
    @held = none
    toolbox.release()
  }

  fn confirm(event: KeyEvent) {
    event.prevent_default()
    if not event.repeat { toolbox.confirm() }
  }

  <canvas
    id="pond"
    class="playable"
    role="button"
    aria-label="Your picture. The arrow keys aim, and Enter paints or adds a stroke."
    tabindex="0"
    on.mount={await animate(element)}
    on.pointerdown={press(event)}
    on.pointermove={follow(event)}
    on.pointerup={release(event)}
    on.pointercancel={release(event)}
    on.pointerleave={toolbox.leave()}
    on.click={if is_plain_click(event) and not @is_by_touch { toolbox.stroke() }}
    on.contextmenu.prevent={if toolbox.tool == :paddle and not @is_by_touch { toolbox.flip_spin() }}
    on.keydown={if event.key is "Enter" | " " { confirm(event) }}
  ></canvas>
  <p id="aim" class="sr-only" aria-live="polite">
    if toolbox.hand.grip != :placed { return }
    if toolbox.aimed is some(stroke) { {aim_in_words(stroke)} }
    if toolbox.brushed is some(cell) {
      "Column {cell.column + 1}, row {cell.row + 1} is {bench.draft.picture.color_at(cell).name}"
    }
  </p>
}
