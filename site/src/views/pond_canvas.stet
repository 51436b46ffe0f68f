import browser
import ../paint/scene { paint_scene }
import ../play/session

fn animate(canvas: HTMLCanvasElement) {
  pen = canvas.get_context("2d") else return
  loop {
    now = await Window.next_frame()
    paint_scene(pen, session.game.pond(), now / 1000.0)
  }
}

pub view PondCanvas() {
  <canvas id="pond" role="img" aria-label="The millpond" on.mount={await animate(element)}></canvas>
}
