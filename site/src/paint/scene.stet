// Paints one frame of the pond, from the water up.
import browser
import ../play/layout { Point, middle_of }
import ../play/motion { Motion }
import ../rules/hint { Hint }
import ../rules/picture { Picture }
import ../rules/water { Beat }
import ../rules/whirlpool { Whirlpool }
import ./celebration
import ./leaves { paint_leaf }
import ./millpond
import ./species { species_of }
import ./sprites { leaf_sprites }
import ./swirls

// `time` is in seconds, and only moves what's there for show.
pub data Scene {
  motion: Motion,
  target: Picture,
  is_at_rest: Bool,
  aimed: Whirlpool?,
  hint: Hint?,
  seconds_since_win: F64,
  time: F64,
}

pub fn Scene.paint(self, pen: CanvasRenderingContext2D) {
  side = @motion.pond.side
  turning = @motion.turns.filter(turn => turn.is_under_way())
  waiting = @motion.waiting()
  millpond.begin_frame(pen, side)
  millpond.paint_water(pen, side, @time)
  if @is_at_rest and waiting.is_empty() { @paint_wanted_colors(pen) }
  for eddy in waiting { swirls.paint_patch(pen, eddy) }
  for turn in turning { swirls.paint_vortex(pen, turn) }
  millpond.paint_bank(pen, side)
  @paint_leaves(pen)
  for turn in turning { swirls.paint_foam(pen, turn) }
  for eddy in waiting { swirls.paint_waiting_eddy(pen, eddy, @time) }
  if @is_at_rest { @paint_next_move(pen) }
}

fn Scene.paint_leaves(self, pen: CanvasRenderingContext2D) {
  (side, age) = (@motion.pond.side, @seconds_since_win)
  sprites = leaf_sprites(@motion, @time)
  if age == 0.0 {
    for sprite in sprites { paint_leaf(pen, sprite) }
  } else {
    for sprite in sprites { celebration.paint_glow(pen, sprite, side, age) }
    for sprite in sprites { paint_leaf(pen, celebration.blooming(sprite, side, age)) }
    celebration.paint_fireflies(pen, side, age, @time)
  }
}

// In calm water, each leaf that's out of place is framed in the color that belongs there.
fn Scene.paint_wanted_colors(self, pen: CanvasRenderingContext2D) {
  pen.line_width = 0.035
  for leaf in @motion.pond.leaves {
    if leaf.is_placed_in(@target) { continue }
    wanted = species_of(@target.color_at(leaf.cell))
    pen.fill_style = wanted.tint
    pen.stroke_style = wanted.rim
    pen.begin_path()
    pen.round_rect(F64(leaf.cell.column) + 0.05, F64(leaf.cell.row) + 0.05, 0.9, 0.9, 0.16)
    pen.global_alpha = 0.3
    pen.fill()
    pen.global_alpha = 1.0
    pen.stroke()
  }
}

fn Scene.paint_next_move(self, pen: CanvasRenderingContext2D) {
  if @hint is some(:play(:stroke(hinted))) { swirls.paint_hint(pen, hinted, @time) }
  if @aimed is some(stroke) { swirls.paint_aim(pen, stroke, @time) }
  for label in @order_labels() { swirls.paint_label(pen, label.text, label.middle) }
}

data Label { text: Text, middle: Point }

// Numbers the next move's whirlpools in the order that they'll act. Those with the same middle
// share a label.
fn Scene.order_labels(self) -> List<Label> {
  beat = Beat(@motion.waiting(), if @aimed is some(stroke) { :stroke(stroke) } else { :drift })
  if beat.turns.size < 2 { return [] }
  var labels = List<Label>()
  for before, whirlpool in beat.turns {
    middle = middle_of(whirlpool)
    if labels.find_where(label => label.middle == middle) is some(at) {
      labels[at].text.add(",{before + 1}")
    } else {
      labels.push(Label { text: "{before + 1}", middle })
    }
  }

  labels
}
