// Paints one frame of the workshop's pond, which shows the picture as it's being made.
import browser
import ../play/motion { Motion }
import ../rules/picture { Picture }
import ../rules/pond { Pond }
import ../rules/water { Move }
import ../rules/whirlpool { Cell, Whirlpool }
import ./leaves { paint_leaf }
import ./millpond
import ./outlines { Outline, outlines_of }
import ./sprites { leaf_sprites }
import ./swirls
import ./tags { tags_of }

// `moves` are those to mark on the picture.
pub data Easel { picture: Picture, moves: List<Move>, brushed: Cell?, aimed: Whirlpool?, time: F64 }

pub fn Easel.paint(self, pen: CanvasRenderingContext2D) {
  side = @picture.side()
  millpond.begin_frame(pen, side)
  millpond.paint_water(pen, side, @time)
  millpond.paint_bank(pen, side)
  for sprite in leaf_sprites(Motion(Pond(@picture)), @time) { paint_leaf(pen, sprite) }
  @paint_moves(pen)
  if @brushed is some(cell) { swirls.paint_brush(pen, cell) }
  if @aimed is some(stroke) { swirls.paint_aim(pen, stroke, @time) }
}

fn Easel.paint_moves(self, pen: CanvasRenderingContext2D) {
  numbered = numbered_outlines(@moves)
  for (_, outline) in numbered { swirls.paint_outline(pen, outline, @time) }
  swirls.paint_tags(pen, tags_of(numbered))
}

// Each stroke has the number that it has in the list of moves.
fn numbered_outlines(moves: [Move]) -> List<(Int, Outline)> {
  var strokes = List<Whirlpool>(), numbers = List<Int>()
  for at, move in moves {
    :stroke(stroke) = move else continue
    strokes.push(stroke)
    numbers.push(at + 1)
  }

  outlines = outlines_of(strokes)
  List.filled_by(outlines.size, at => (numbers[at], outlines[at]))
}
