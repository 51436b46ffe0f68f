// Paints one frame of the pond, from the water up.
import browser
import ../play/motion { Motion }
import ../rules/hint { Hint }
import ../rules/picture { Picture }
import ../rules/water { Beat }
import ../rules/whirlpool { Whirlpool }
import ./celebration
import ./leaves { paint_leaf }
import ./millpond
import ./outlines { Outline, outlines_of }
import ./species { species_of }
import ./sprites { leaf_sprites }
import ./swirls
import ./tags { Tag, tags_of }

// `time` is in seconds, and only moves what's there for show.
pub data Scene {
  motion: Motion,
  target: Picture,
  is_at_rest: Bool,
  aimed: Whirlpool?,
  hint: Hint?,
  seconds_since_win: F64,
  time: F64,
}

pub fn Scene.paint(self, pen: CanvasRenderingContext2D) {
  side = @motion.pond.side
  turning = @motion.turns.filter(turn => turn.is_under_way())
  waiting = @motion.waiting()
  millpond.begin_frame(pen, side)
  millpond.paint_water(pen, side, @time)
  if @is_at_rest and waiting.is_empty() { @paint_wanted_colors(pen) }
  for eddy in waiting { swirls.paint_patch(pen, eddy) }
  for turn in turning { swirls.paint_vortex(pen, turn) }
  millpond.paint_bank(pen, side)
  @paint_leaves(pen)
  for turn in turning { swirls.paint_foam(pen, turn) }
  if @is_at_rest {
    @paint_next_move(pen)
  } else {
    for eddy in waiting { swirls.paint_waiting_eddy(pen, eddy, @time) }
  }
}

fn Scene.paint_leaves(self, pen: CanvasRenderingContext2D) {
  (side, age) = (@motion.pond.side, @seconds_since_win)
  sprites = leaf_sprites(@motion, @time)
  if age == 0.0 {
    for sprite in sprites { paint_leaf(pen, sprite) }
  } else {
    for sprite in sprites { celebration.paint_glow(pen, sprite, side, age) }
    for sprite in sprites { paint_leaf(pen, celebration.blooming(sprite, side, age)) }
    celebration.paint_fireflies(pen, side, age, @time)
  }
}

// In calm water, each leaf that's out of place is framed in the color that belongs there.
fn Scene.paint_wanted_colors(self, pen: CanvasRenderingContext2D) {
  pen.line_width = 0.035
  for leaf in @motion.pond.leaves {
    if leaf.is_placed_in(@target) { continue }
    wanted = species_of(@target.color_at(leaf.cell))
    pen.fill_style = wanted.tint
    pen.stroke_style = wanted.rim
    pen.begin_path()
    pen.round_rect(F64(leaf.cell.column) + 0.05, F64(leaf.cell.row) + 0.05, 0.9, 0.9, 0.16)
    pen.global_alpha = 0.3
    pen.fill()
    pen.global_alpha = 1.0
    pen.stroke()
  }
}

fn Scene.paint_next_move(self, pen: CanvasRenderingContext2D) {
  eddies = @eddy_outlines()
  for outline in eddies { swirls.paint_outline(pen, outline, @time) }
  if @hint is some(:play(:stroke(hinted))) { swirls.paint_hint(pen, hinted, @time) }
  if @aimed is some(stroke) { swirls.paint_aim(pen, stroke, @time) }
  swirls.paint_tags(pen, @order_tags(eddies))
}

// The aim has no say in these, so they keep their colors and lines as the paddle moves.
fn Scene.eddy_outlines(self) -> List<Outline> { outlines_of(Beat(@motion.waiting(), :drift).turns) }

// Numbers the next move's whirlpools in the order that they'll act, unless there's only a stroke.
fn Scene.order_tags(self, eddies: [Outline]) -> List<Tag> {
  if eddies.is_empty() { return [] }
  stroke = @aimed else return tags_of(List.filled_by(eddies.size, at => (at + 1, eddies[at])))
  turns = Beat(@motion.waiting(), :stroke(stroke)).turns
  var numbers = List.filled_by(turns.size, at => at + 1)

  // An eddy that's just like the stroke is older, so the stroke is the last of them.
  stroke_at = turns.find_last_where(turn => turn == stroke) else panic("a stroke has a turn")
  stroke_number = numbers.remove(stroke_at)

  // The eddies have first choice of place.
  aim = Outline { square: stroke, tint: "white", inset: swirls.inset_of(stroke) }
  tags_of(List.filled_by(eddies.size, at => (numbers[at], eddies[at])) + [(stroke_number, aim)])
}
