// Paints one frame of the pond, from the water up.
import browser
import ../play/motion { Motion }
import ./leaves { paint_leaf }
import ./millpond
import ./sprites { leaf_sprites }

pub fn paint_scene(pen: CanvasRenderingContext2D, motion: Motion, time: F64) {
  side = motion.pond.side
  millpond.begin_frame(pen, side)
  millpond.paint_water(pen, side, time)
  millpond.paint_bank(pen, side)
  for sprite in leaf_sprites(motion, time) { paint_leaf(pen, sprite) }
}
