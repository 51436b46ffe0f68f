// Paints one frame of the pond, from the water up.
import browser
import ../rules/pond { Pond }
import ./leaves { Sprite, paint_leaf }
import ./millpond

pub fn paint_scene(pen: CanvasRenderingContext2D, pond: Pond, time: F64) {
  millpond.begin_frame(pen, pond.side)
  millpond.paint_water(pen, pond.side, time)
  millpond.paint_bank(pen, pond.side)
  for number, leaf in pond.leaves {
    (x, y) = (F64(leaf.cell.column) + 0.5, F64(leaf.cell.row) + 0.5)
    paint_leaf(pen, bobbing(Sprite { color: leaf.color, x, y, angle: 0.0 }, number, time))
  }
}

// Each leaf lies at an angle of its own, and rocks on the water out of step with the others.
fn bobbing(sprite: Sprite, number: Int, time: F64) -> Sprite {
  phase = F64(number) * 2.4
  Sprite {
    ..sprite,
    x: sprite.x + 0.012 * (time * 0.8 + phase).sin(),
    y: sprite.y + 0.015 * (time * 1.1 + phase * 1.7).sin(),
    angle: sprite.angle + phase + 0.06 * (time * 0.6 + phase).sin(),
  }
}
