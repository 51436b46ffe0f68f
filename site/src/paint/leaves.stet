import browser
import ./species { species_of }
import ./sprites { Sprite }

pub fn paint_leaf(pen: CanvasRenderingContext2D, sprite: Sprite) {
  species = species_of(sprite.color)
  outline = Path2D(species.outline)

  // The shadow falls the same way however the leaf is turned.
  pen.save()
  place(pen, Sprite { ..sprite, x: sprite.x + 0.035, y: sprite.y + 0.06 })
  pen.fill_style = "rgb(1 16 22 / 0.4)"
  pen.fill(outline)
  pen.restore()

  pen.save()
  place(pen, sprite)
  pen.fill_style = species.tint
  pen.fill(outline)

  // One half is a little darker, as if the leaf were folded along its middle.
  fold = pen.create_linear_gradient(-50, 0, 50, 0)
  fold.add_color_stop(0.0, "rgb(255 255 255 / 0.13)")
  fold.add_color_stop(0.5, "rgb(255 255 255 / 0)")
  fold.add_color_stop(0.5, "rgb(40 0 20 / 0.1)")
  fold.add_color_stop(1.0, "rgb(40 0 20 / 0.02)")
  pen.fill_style = fold
  pen.fill(outline)

  pen.stroke_style = species.shade
  pen.line_width = 1.8
  pen.stroke(Path2D(species.veins))
  pen.restore()
}

fn place(pen: CanvasRenderingContext2D, sprite: Sprite) {
  pen.translate(sprite.x, sprite.y)
  pen.rotate(sprite.angle)
  pen.scale(sprite.scale / 100.0, sprite.scale / 100.0)
}
