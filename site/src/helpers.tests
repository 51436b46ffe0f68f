// Ways to read the page back, as a player would see it.
import test_tabs { BrowserTab, TestColor, becomes_true, css, open_blank_tab, wait }

// Frames are slow in a test's browser, and nothing that's tested depends on how many there are.
pub fn open_pond(address: Str = "/") -> BrowserTab {
  tab = open_blank_tab()
  tab.set_frame_rate(5)
  tab.visit(address)
  wait(400ms)
  tab
}

// A distance from the edge of the grid, in cells, as pixels from the edge of the canvas.
pub fn pixels(canvas_width: F64, side: Int, cells: F64) -> F64 {
  canvas_width * (0.065 + 0.87 * cells / F64(side))
}

// Points the mouse at the middle of a square.
pub fn aim_at(tab: BrowserTab, size: Int, left: Int, top: Int, side: Int = 7) {
  (width, half) = (tab.bounding_box(css("#pond")).width, F64(size) / 2.0)
  x = pixels(width, side, F64(left) + half)
  tab.point_at(css("#pond"), x, pixels(width, side, F64(top) + half))
}

// Clicks a square, and gives the water time to come to rest.
pub fn stroke_at(tab: BrowserTab, size: Int, left: Int, top: Int, side: Int = 7) {
  aim_at(tab, size, left, top, side: side)
  tab.pointer_down()
  tab.pointer_up()
  let_water_rest(tab)
}

pub fn let_water_rest(tab: BrowserTab) {
  expect becomes_true(30s, () => tab.attribute(css("#pond"), "aria-busy") != "true")
}

pub fn status(tab: BrowserTab) -> Text { tab.texts(css(".standing p")).join("") }

const inks = [
  (".", "green", 38, 105, 79),
  ("R", "red", 229, 72, 77),
  ("O", "orange", 245, 143, 51),
  ("G", "gold", 251, 212, 75),
  ("W", "white", 241, 243, 230),
  ("V", "violet", 164, 120, 236),
]

fn nearest_letter(color: TestColor) -> Text {
  nearest = inks.min_by(((_, _, r, g, b)) => {
    (color.r - r).abs() + (color.g - g).abs() + (color.b - b).abs()
  })

  (nearest else panic("there are inks")).0
}

// The leaves that are painted on the canvas, in the letters of a level's drawing. A vein or a mark
// may cross any one pixel, so several in each cell get a vote.
pub fn painted_leaves(tab: BrowserTab, side: Int) -> Text {
  width = tab.bounding_box(css("#pond")).width
  rows = List.filled_by(side, row => {
    List
      .filled_by(side, column => {
        votes = [(0.36, 0.42), (0.64, 0.42), (0.5, 0.66)].map(((x, y)) => {
          across = pixels(width, side, F64(column) + x)
          nearest_letter(tab.color_at(css("#pond"), across, pixels(width, side, F64(row) + y)))
        })

        if votes[1] == votes[2] { votes[1] } else { votes[0] }
      })
      .join("")
  })

  rows.join(" ")
}

// The tiles of the small picture inside `selector`, in the same letters.
pub fn tiles(tab: BrowserTab, selector: Str, side: Int) -> Text {
  rows = List.filled_by(side, row => {
    List
      .filled_by(side, column => {
        tile = css("{selector} g[transform^='translate({column}.5 {row}.5)']")
        name = tab.attribute(tile, "data-color") else ""
        (inks.first_where(ink => ink.1 == name) else panic("no such color")).0
      })
      .join("")
  })

  rows.join(" ")
}
