// Where each leaf is drawn, as it bobs on the water or rides a whirlpool.
import math { pi }
import ../play/layout { middle_of }
import ../play/motion { Motion, Turn }
import ../rules/picture { Color }

// A leaf as it's drawn. Its middle is at `x` and `y`, which are measured in cells.
pub data Sprite { color: Color, x: F64, y: F64, angle: F64, scale: F64 = 1.0 }

pub fn leaf_sprites(motion: Motion, time: F64) -> List<Sprite> {
  List.filled_by(motion.pond.leaves.size, number => {
    leaf = motion.pond.leaves[number]
    resting = Sprite {
      color: leaf.color,
      x: F64(leaf.cell.column) + 0.5,
      y: F64(leaf.cell.row) + 0.5,
      angle: F64(motion.quarters[number]) * pi / 2.0,
    }

    turn = motion.turns.first_where(it => it.is_under_way() and it.whirlpool.covers(leaf.cell))
    bobbing(if turn is some(ridden) { riding(resting, ridden) } else { resting }, number, time)
  })
}

// How far a turn has gone, in radians clockwise. It starts and stops gently.
pub fn angle_of(turn: Turn) -> F64 {
  eased = (1.0 - (turn.progress * pi).cos()) / 2.0
  F64(turn.whirlpool.spin.sign()) * eased * pi / 2.0
}

// The whirlpool draws its leaves inward as it turns, so that its corners clear their neighbors.
fn riding(sprite: Sprite, turn: Turn) -> Sprite {
  (middle, angle) = (middle_of(turn.whirlpool), angle_of(turn))
  (x, y, cos, sin) = (sprite.x - middle.x, sprite.y - middle.y, angle.cos(), angle.sin())
  pull = 1.0 - 0.2 * (2.0 * angle).sin().abs()
  Sprite {
    color: sprite.color,
    x: middle.x + (x * cos - y * sin) * pull,
    y: middle.y + (x * sin + y * cos) * pull,
    angle: sprite.angle + angle,
    scale: pull,
  }
}

// Each leaf lies at an angle of its own, and rocks on the water out of step with the others.
fn bobbing(sprite: Sprite, number: Int, time: F64) -> Sprite {
  phase = F64(number) * 2.4
  Sprite {
    ..sprite,
    x: sprite.x + 0.012 * (time * 0.8 + phase).sin(),
    y: sprite.y + 0.015 * (time * 1.1 + phase * 1.7).sin(),
    angle: sprite.angle + phase + 0.06 * (time * 0.6 + phase).sin(),
  }
}
