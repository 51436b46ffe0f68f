// What the pond does once the picture is whole. `age` is the seconds since the water came to rest.
import browser
import math { pi, tau }
import ./species { species_of }
import ./sprites { Sprite }

const firefly_count = 26

// How far the celebration has got at a leaf, from 0 to 1. It spreads out from the pond's middle.
fn bloom_at(sprite: Sprite, side: Int, age: F64) -> F64 {
  distance = (sprite.x - F64(side) / 2.0).hypot(sprite.y - F64(side) / 2.0)
  ((age - distance * 0.14) / 0.8).clamp(0.0, 1.0)
}

// The leaves swing upright on a passing wave, and the lily pads draw back to let the picture show.
pub fn blooming(sprite: Sprite, side: Int, age: F64) -> Sprite {
  bloom = bloom_at(sprite, side, age)
  eased = (1.0 - (bloom * pi).cos()) / 2.0
  tilt = (sprite.angle + pi).floor_mod(tau) - pi
  growth = if sprite.color == :green { -0.3 } else { 0.08 }
  Sprite {
    ..sprite,
    angle: tilt * (1.0 - eased),
    scale: sprite.scale * (1.0 + growth * eased + 0.25 * (bloom * pi).sin()),
  }
}

pub fn paint_glow(pen: CanvasRenderingContext2D, sprite: Sprite, side: Int, age: F64) {
  if sprite.color == :green { return }
  tint = species_of(sprite.color).tint
  glow = pen.create_radial_gradient(sprite.x, sprite.y, 0.2, sprite.x, sprite.y, 0.95)
  glow.add_color_stop(0, tint)
  glow.add_color_stop(1, "{tint}00")
  pen.global_alpha = 0.6 * bloom_at(sprite, side, age)
  pen.fill_style = glow
  pen.fill_rect(sprite.x - 1.0, sprite.y - 1.0, 2, 2)
  pen.global_alpha = 1.0
}

pub fn paint_fireflies(pen: CanvasRenderingContext2D, side: Int, age: F64, time: F64) {
  middle = F64(side) / 2.0
  for number in 0..firefly_count {
    phase = F64(number) * 2.4
    reach = middle * (0.8 + 0.24 * (phase * 3.0 + time * 0.4).sin())
    bearing = phase + time * 0.12 * phase.cos()
    (x, y) = (middle + reach * bearing.cos(), middle + reach * bearing.sin())
    light = pen.create_radial_gradient(x, y, 0, x, y, 0.2)
    light.add_color_stop(0.12, "rgb(255 250 200)")
    light.add_color_stop(0.25, "rgb(255 225 110 / 0.4)")
    light.add_color_stop(1.0, "rgb(255 225 110 / 0)")
    pen.global_alpha = min(age / 2.0, 1.0) * (0.55 + 0.45 * (time * 1.7 + phase * 5.0).sin())
    pen.fill_style = light
    pen.fill_rect(x - 0.2, y - 0.2, 0.4, 0.4)
  }

  pen.global_alpha = 1.0
}
