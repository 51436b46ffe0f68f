import browser
import ../paint/scene { paint_scene }
import ../play/layout { point_at }
import ../play/session

fn animate(canvas: HTMLCanvasElement) {
  pen = canvas.get_context("2d") else return
  loop {
    now = await Window.next_frame()
    paint_scene(pen, session.game.pond(), now / 1000.0)
  }
}

pub view PondCanvas() {
  // A finger can't hover to see what a stroke would do, so its taps only aim.
  var is_by_touch = false

  fn aim(event: PointerEvent) {
    @is_by_touch = event.touch or event.pen
    point = point_at(event.x, event.y, event.width, session.game.side())
    session.hold_paddle(point, if @is_by_touch { :placed } else { :hovering })
  }

  // The second half of a double click isn't a stroke, and nor is a press that's dragged away.
  fn click(event: PointerEvent) {
    is_on_pond = 0.0 <= event.x <= event.width and 0.0 <= event.y <= event.height
    if is_on_pond and not @is_by_touch and event.click_count <= 1 { session.stroke() }
  }

  <canvas
    id="pond"
    role="application"
    aria-label="The millpond"
    tabindex="0"
    class.playable={not session.is_over}
    on.mount={await animate(element)}
    on.pointerdown={aim(event)}
    on.pointermove={aim(event)}
    on.pointerleave={if session.paddle.grip == :hovering { session.lift_paddle() }}
    on.click={click(event)}
    on.contextmenu.prevent={if not @is_by_touch { session.flip_spin() }}
  ></canvas>
}
