import ../paint/species { species_of }
import ../rules/picture { Picture }

// A small copy of a picture, with a tile for each leaf. Tiles that differ from `wanted` are
// crossed.
pub view Mosaic(picture: Picture, label: Str, wanted: Picture? = none) {
  side = picture.side()

  <svg class="mosaic" viewBox="0 0 {side} {side}" role="img" aria-label={label}>
    for row, colors in picture.rows key row {
      for column, color in colors key column {
        species = species_of(color)
        <g data-color={color.name} transform="translate({column}.5 {row}.5) scale(0.01)">
          <rect x="-47" y="-47" width="94" height="94" rx="18" fill={species.tint}/>
          if wanted is some(other) and other.rows[row][column] != color {
            <path class="cross" d="M-22-22L22 22M-22 22L22-22"/>
          } else {
            <path d={species.outline} transform="scale(0.62)" fill={species.shade} opacity="0.45"/>
          }
        </g>
      }
    }
  </svg>
}
