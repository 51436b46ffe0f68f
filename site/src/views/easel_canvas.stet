import browser
import ../paint/easel { Easel }
import ../play/bench
import ../play/hand
import ../play/paddle { is_plain_click, only_aims }

fn animate(canvas: HTMLCanvasElement) {
  pen = canvas.get_context("2d") else return
  loop {
    now = await Window.next_frame()
    time = if Window.matches_media("(prefers-reduced-motion: reduce)") { 0.0 } else { now / 1000.0 }
    Easel { picture: bench.draft.picture, brushed: hand.brushed, aimed: hand.aimed, time }.paint(
      pen
    )
  }
}

pub view EaselCanvas() {
  // The pointer that's down. A second finger is ignored, or a line would be painted between the
  // two.
  var held: Int? = none
  var is_by_touch = false

  // On a Mac, a press with Control held is a right click.
  fn press(event: PointerEvent) {
    @is_by_touch = only_aims(event)
    if (@held is some(id) and id != event.id) or event.button != 0 or event.ctrl { return }
    @held = event.id
    hand.press(event)
  }

  fn follow(event: PointerEvent) {
    if @held == event.id {
      hand.drag(event)
    } else if @held is none and not event.touch {
      hand.hover(event)
    }
  }

  fn release(event: PointerEvent) {
    if @held != event.id { return }
    @held = none
    hand.release()
  }

  <canvas
    id="pond"
    class="playable"
    role="button"
    aria-label="Your picture"
    tabindex="0"
    on.mount={await animate(element)}
    on.pointerdown={press(event)}
    on.pointermove={follow(event)}
    on.pointerup={release(event)}
    on.pointercancel={release(event)}
    on.pointerleave={if hand.paddle.grip == :hovering { hand.lift() }}
    on.click={if is_plain_click(event) and not @is_by_touch { hand.stroke() }}
    on.contextmenu.prevent={if hand.tool == :paddle and not @is_by_touch { hand.flip_spin() }}
  ></canvas>
}
