// Everything under and around the leaves: the water, its grid and the stone bank.
import browser
import math { tau }
import random
import ../play/layout { bank_cells, canvas_cells }

const stones_per_side = 15

// Matches the canvas to the screen's pixels, clears it, and has the pen measure in cells from the
// grid's top left corner.
pub fn begin_frame(pen: CanvasRenderingContext2D, side: Int) {
  pixels = (F64(pen.canvas.client_width) * window.device_pixel_ratio).to_int_clamped(1, 2000)
  if pen.canvas.width != pixels or pen.canvas.height != pixels {
    pen.canvas.width = pixels
    pen.canvas.height = pixels
  }

  pen.reset_transform()
  pen.clear_rect(0, 0, pixels, pixels)
  scale = F64(pixels) / canvas_cells(side)
  pen.scale(scale, scale)
  pen.translate(bank_cells(side), bank_cells(side))
  pen.line_cap = :round
  pen.line_join = :round
}

pub fn paint_water(pen: CanvasRenderingContext2D, side: Int, time: F64) {
  (width, shore) = (F64(side), bank_cells(side) * 0.6)
  depth =
    pen.create_radial_gradient(width * 0.4, width * 0.3, 0, width / 2.0, width / 2.0, width * 0.8)
  depth.add_color_stop(0, "#145563")
  depth.add_color_stop(1, "#082a36")
  pen.fill_style = depth
  pen.begin_path()
  pen.round_rect(-shore, -shore, width + 2.0 * shore, width + 2.0 * shore, shore * 2.0)
  pen.fill()
  paint_glimmer(pen, side, time)
  paint_grid(pen, side)
}

// Slow waves of light, which cross the pond between the rows of leaves.
fn paint_glimmer(pen: CanvasRenderingContext2D, side: Int, time: F64) {
  pen.stroke_style = "rgb(150 230 235 / 0.06)"
  pen.line_width = 0.07
  for wave in 0..=side * 2 {
    phase = F64(wave) * 2.4
    pen.begin_path()
    for step in 0..=side * 5 {
      x = F64(step) / 5.0
      swell = (x * 1.7 + phase + time * 0.5).sin() + (x * 3.1 - phase - time * 0.7).sin() / 2.0
      pen.line_to(x, F64(wave) / 2.0 + swell * 0.08)
    }

    pen.stroke()
  }
}

fn paint_grid(pen: CanvasRenderingContext2D, side: Int) {
  pen.stroke_style = "rgb(190 240 240 / 0.11)"
  pen.line_width = 0.014
  pen.begin_path()
  for line in 0..=side {
    pen.move_to(line, 0)
    pen.line_to(line, side)
    pen.move_to(0, line)
    pen.line_to(side, line)
  }

  pen.stroke()
}

pub fn paint_bank(pen: CanvasRenderingContext2D, side: Int) {
  // The seed is fixed so that each frame has the same stones.
  var rng = random.new(7)
  middle = F64(side) / 2.0
  reach = middle + bank_cells(side) * 0.6
  spacing = 2.0 * reach / F64(stones_per_side)
  for edge in 0..4 {
    for stone in 0..stones_per_side {
      pen.save()
      pen.translate(middle, middle)
      pen.rotate(F64(edge) * tau / 4.0)

      // A corner's stone lies aslant and further in, which rounds the corner off.
      inset = if stone == 0 { spacing * 0.2 } else { 0.0 }
      pen.translate(F64(stone) * spacing - reach + inset, inset - reach)
      pen.rotate(if stone == 0 { -tau / 8.0 } else { (rng.float() - 0.5) * 0.3 })
      pen.scale(spacing * (0.5 + rng.float() * 0.1), bank_cells(side) * (0.28 + rng.float() * 0.07))
      paint_stone(pen, 130.0 + rng.float() * 70.0, 21.0 + rng.float() * 9.0)
      pen.restore()
    }
  }
}

fn paint_stone(pen: CanvasRenderingContext2D, hue: F64, lightness: F64) {
  pen.fill_style = "hsl({hue} 12% {lightness - 6.0}%)"
  pen.begin_path()
  pen.round_rect(-1, -1, 2, 2, 0.8)
  pen.fill()
  pen.fill_style = "hsl({hue} 10% {lightness}%)"
  pen.begin_path()
  pen.round_rect(-0.9, -0.85, 1.75, 1.5, 0.7)
  pen.fill()
}
