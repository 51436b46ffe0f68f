// Paints one frame of the workshop's pond, which shows the picture as it's being made.
import browser
import ../play/motion { Motion }
import ../rules/picture { Picture }
import ../rules/pond { Pond }
import ../rules/whirlpool { Cell, Whirlpool }
import ./leaves { paint_leaf }
import ./millpond
import ./sprites { leaf_sprites }
import ./swirls

pub data Easel { picture: Picture, brushed: Cell?, aimed: Whirlpool?, time: F64 }

pub fn Easel.paint(self, pen: CanvasRenderingContext2D) {
  side = @picture.side()
  millpond.begin_frame(pen, side)
  millpond.paint_water(pen, side, @time)
  millpond.paint_bank(pen, side)
  for sprite in leaf_sprites(Motion(Pond(@picture)), @time) { paint_leaf(pen, sprite) }
  if @brushed is some(cell) { swirls.paint_brush(pen, cell) }
  if @aimed is some(stroke) { swirls.paint_aim(pen, stroke, @time) }
}
