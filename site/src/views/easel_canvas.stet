// The workshop's canvas, on which a drag also paints.
import browser
import ../paint/easel { Easel }
import ../play/bench
import ../play/toolbox
import ./aiming_canvas { AimingCanvas }
import ./frame { next_frame }

fn animate(canvas: HTMLCanvasElement) {
  pen = canvas.get_context("2d") else return
  loop {
    time = (await next_frame()).time()

    // The strokes would only be in the way of painting.
    moves = if toolbox.tool == :paddle { bench.draft.moves } else { [] }
    Easel {
      picture: bench.draft.picture,
      moves,
      brushed: toolbox.brushed,
      aimed: toolbox.aimed,
      time,
    }.paint(pen)
  }
}

pub view EaselCanvas() {
  // The pointer that's down. A second finger is ignored, or a line would be painted between the
  // two.
  var held: Int? = none

  // On a Mac, a press with Control held is a right click.
  fn press(event: PointerEvent) {
    if (@held is some(id) and id != event.id) or event.button != 0 or event.ctrl { return }
    @held = event.id
    toolbox.press(event)
  }

  fn follow(event: PointerEvent) {
    if @held == event.id {
      toolbox.drag(event)
    } else if @held is none and not event.touch {
      toolbox.follow(event)
    }
  }

  fn release(event: PointerEvent) {
    if @held != event.id { return }
    @held = none
    toolbox.release()
  }

  <AimingCanvas
    grip={toolbox.hand.grip}
    aimed={toolbox.aimed}
    aria-label="Your picture. The arrow keys aim, and Enter paints or adds a stroke."
    class="playable"
    on.mount={await animate(element)}
    on.pointerdown={press(event)}
    on.pointermove={follow(event)}
    on.pointerup={release(event)}
    on.pointercancel={release(event)}
    on.pointerleave={toolbox.leave()}
    on.plain_click={toolbox.stroke()}
    on.right_click={if toolbox.tool == :paddle { toolbox.flip_spin() }}
    on.confirm={toolbox.confirm()}
  >
    if toolbox.brushed is some(cell) {
      "Column {cell.column + 1}, row {cell.row + 1} is {bench.draft.picture.color_at(cell).name}"
    }
  </AimingCanvas>
}
