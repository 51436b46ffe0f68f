// The marks for whirlpools: the square that each one turns, and arrows for its spin.
import browser
import math { tau }
import ../play/layout { middle_of }
import ../play/motion { Turn }
import ../rules/whirlpool { Cell, Whirlpool }
import ./outlines { Outline }
import ./sprites { angle_of }
import ./tags { Tag, tag_width }

const foam = "#b8f1f5"
const sunlight = "#ffc53d"
const deep_water = "rgb(4 24 32 / 0.8)"

// The water is brighter where an eddy waits. This goes under the leaves, so as not to dull them.
pub fn paint_patch(pen: CanvasRenderingContext2D, eddy: Whirlpool) {
  trace_square(pen, eddy)
  pen.fill_style = "rgb(70 190 220 / 0.3)"
  pen.fill()
}

// An eddy that waits while others turn. It has no number yet.
pub fn paint_waiting_eddy(pen: CanvasRenderingContext2D, eddy: Whirlpool, time: F64) {
  trace_square(pen, eddy)
  stroke_with_edge(pen, foam, 0.022)
  paint_arrows(pen, eddy, F64(eddy.spin.sign()) * time * 0.9, foam, 0.045)
}

pub fn paint_outline(pen: CanvasRenderingContext2D, outline: Outline, time: F64) {
  (square, inset) = (outline.square, outline.inset)
  width = F64(square.size) - 2.0 * inset
  pen.begin_path()
  pen.round_rect(F64(square.left) + inset, F64(square.top) + inset, width, width, 0.06)
  stroke_with_edge(pen, outline.tint, 0.045)
  paint_arrows(pen, square, F64(square.spin.sign()) * time * 0.9, outline.tint, 0.045)
}

pub fn paint_aim(pen: CanvasRenderingContext2D, stroke: Whirlpool, time: F64) {
  for eddy in stroke.shed() { paint_future_eddy(pen, eddy) }
  trace_square(pen, stroke)
  stroke_with_edge(pen, "white", 0.05)
  paint_arrows(pen, stroke, F64(stroke.spin.sign()) * time * 0.6, "white", 0.065)
}

pub fn paint_hint(pen: CanvasRenderingContext2D, stroke: Whirlpool, time: F64) {
  // It lies just outside the square, so that it still shows when the paddle is lined up with it.
  width = F64(stroke.size) + 0.14
  pen.begin_path()
  pen.round_rect(F64(stroke.left) - 0.07, F64(stroke.top) - 0.07, width, width, 0.4)
  stroke_with_edge(pen, sunlight, 0.1 + 0.02 * (time * 3.0).sin())
}

pub fn paint_brush(pen: CanvasRenderingContext2D, cell: Cell) {
  pen.begin_path()
  pen.round_rect(F64(cell.column) + 0.02, F64(cell.row) + 0.02, 0.96, 0.96, 0.18)
  stroke_with_edge(pen, "white", 0.05)
}

// Where a stroke that hasn't been made yet would leave an eddy.
fn paint_future_eddy(pen: CanvasRenderingContext2D, eddy: Whirlpool) {
  trace_square(pen, eddy)
  pen.set_line_dash([0.1, 0.13])
  stroke_with_edge(pen, foam, 0.025)
  pen.set_line_dash(List<F64>())
}

// The hollow in the water under a whirlpool that's turning, and the ring that spreads from it.
pub fn paint_vortex(pen: CanvasRenderingContext2D, turn: Turn) {
  (middle, radius) = (middle_of(turn.whirlpool), F64(turn.whirlpool.size) * 0.62)
  pen.save()
  pen.translate(middle.x, middle.y)
  pen.global_alpha = (turn.progress * tau / 2.0).sin()
  hollow = pen.create_radial_gradient(0, 0, 0, 0, 0, radius)
  hollow.add_color_stop(0.0, "rgb(0 10 18 / 0.9)")
  hollow.add_color_stop(0.75, "rgb(60 170 190 / 0.55)")
  hollow.add_color_stop(1.0, "rgb(60 170 190 / 0)")
  pen.fill_style = hollow
  pen.fill_rect(-radius, -radius, 2.0 * radius, 2.0 * radius)
  pen.restore()
}

// Streaks of foam that spiral in over the leaves of a whirlpool that's turning.
pub fn paint_foam(pen: CanvasRenderingContext2D, turn: Turn) {
  (middle, radius) = (middle_of(turn.whirlpool), F64(turn.whirlpool.size) * 0.52)
  pen.save()
  pen.translate(middle.x, middle.y)
  pen.rotate(angle_of(turn) * 2.0)
  pen.scale(1, turn.whirlpool.spin.sign())
  pen.global_alpha = 0.55 * (turn.progress * tau / 2.0).sin()
  pen.fill_style = foam
  for _ in 0..5 {
    pen.rotate(tau / 5.0)
    pen.begin_path()
    pen.move_to(radius, 0)
    pen.quadratic_curve_to(radius * 0.75, radius * 0.75, 0, radius * 0.45)
    pen.quadratic_curve_to(radius * 0.7, radius * 0.66, radius, 0)
    pen.fill()
  }

  pen.restore()
}

// Each is a disk with one square corner, which lies on the outline. The corners all go first, since
// one may reach as far as the next disk.
pub fn paint_tags(pen: CanvasRenderingContext2D, tags: [Tag]) {
  for tag in tags {
    reach = tag.corner.outward * tag_width / 2.0
    pen.fill_style = tag.tint
    pen.fill_rect(tag.middle.x, tag.middle.y, reach, reach)
  }

  for tag in tags { paint_disk(pen, tag) }
}

fn paint_disk(pen: CanvasRenderingContext2D, tag: Tag) {
  // Browsers won't draw a font that's a fraction of a unit high, so this is drawn large and shrunk.
  pen.save()
  pen.translate(tag.middle.x, tag.middle.y)
  pen.scale(0.01, 0.01)
  radius = 50.0 * tag_width
  pen.begin_path()
  pen.arc(0, 0, radius, 0, tau)
  pen.fill_style = tag.tint
  pen.fill()
  pen.font = "600 28px system-ui, sans-serif"
  pen.fill_style = "#06222b"
  pen.text_align = :center
  pen.fill_text("{tag.number}", 0, 10, max_width: 1.6 * radius)
  pen.restore()
}

// A smaller square is drawn further in, so that it stays clear of the edges of a larger one.
pub fn inset_of(whirlpool: Whirlpool) -> F64 { 0.13 - 0.04 * F64(whirlpool.size - 2) }

fn trace_square(pen: CanvasRenderingContext2D, whirlpool: Whirlpool) {
  inset = inset_of(whirlpool)
  width = F64(whirlpool.size) - 2.0 * inset
  pen.begin_path()
  pen.round_rect(F64(whirlpool.left) + inset, F64(whirlpool.top) + inset, width, width, 0.3)
}

fn paint_arrows(
  pen: CanvasRenderingContext2D,
  whirlpool: Whirlpool,
  angle: F64,
  color: Str,
  thickness: F64,
) {
  (middle, radius) = (middle_of(whirlpool), F64(whirlpool.size) * 0.27 - 0.1)
  pen.save()
  pen.translate(middle.x, middle.y)
  pen.rotate(angle)

  // A counterclockwise arrow is a clockwise one in a mirror.
  pen.scale(1, whirlpool.spin.sign())
  pen.begin_path()
  for _ in 0..2 {
    pen.rotate(tau / 2.0)
    pen.move_to(0, -radius)
    pen.arc(0, 0, radius, -tau / 4.0, 0)
    pen.move_to(radius - 0.13, -0.11)
    pen.line_to(radius, 0.02)
    pen.line_to(radius + 0.11, -0.13)
  }

  stroke_with_edge(pen, color, thickness)
  pen.restore()
}

// The dark edge keeps a pale line clear over a pale leaf.
fn stroke_with_edge(pen: CanvasRenderingContext2D, color: Str, thickness: F64) {
  pen.stroke_style = deep_water
  pen.line_width = thickness + 0.04
  pen.stroke()
  pen.stroke_style = color
  pen.line_width = thickness
  pen.stroke()
}
