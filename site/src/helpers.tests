// Ways to work the page and read it back, as a player would. Columns and rows count from 0.
import json
import test_tabs { BrowserTab, TestColor, becomes_true, css, open_blank_tab, wait }
import ./levels/draft { Draft }
import ./rules/water { Move }

pub const heart = ".RR.RR. RWRRRRR RWRRRRR RRRRRRR .RRRRR. ..RRR.. ...R..."
pub const jumbled_heart = ".RR.RR. RWRRRRR RWRRRRR RRRRRRR .RRR... ..RRRR. ...RR.."

pub const warning = "Your changes couldn't be saved on this device. Dismiss"
pub const two_waiting = "2 eddies will turn on your next move."
pub const won = "The water is still, and the picture is whole."

pub fn lost(misplaced: Int) -> Text { "The water is still, with {misplaced} leaves out of place." }

pub fn calm(misplaced: Int) -> Text { "Calm water, with {misplaced} leaves out of place." }

// Frames are slow in a test's browser, and nothing that's tested depends on how many there are.
pub fn open_pond(
  address: Str = "/",
  width: Int = 1280,
  height: Int = 800,
  browser: Str = "tab",
) -> BrowserTab {
  tab = open_blank_tab(browser: browser)
  tab.resize(width, height)
  tab.set_frame_rate(5)
  tab.visit(address)
  wait(400ms)
  tab
}

// A distance from the edge of the grid, in cells, as pixels from the edge of the canvas.
pub fn pixels(canvas_width: F64, side: Int, cells: F64) -> F64 {
  canvas_width * (0.065 + 0.87 * cells / F64(side))
}

// Points the mouse at the middle of a square.
pub fn aim_at(tab: BrowserTab, size: Int, left: Int, top: Int, side: Int = 7) {
  (width, half) = (tab.bounding_box(css("#pond")).width, F64(size) / 2.0)
  x = pixels(width, side, F64(left) + half)
  tab.point_at(css("#pond"), x, pixels(width, side, F64(top) + half))
}

// Clicks a square, and gives the water time to come to rest.
pub fn stroke_at(tab: BrowserTab, size: Int, left: Int, top: Int, side: Int = 7) {
  aim_at(tab, size, left, top, side: side)
  tab.pointer_down()
  tab.pointer_up()
  let_water_rest(tab)
}

pub fn open_workshop(width: Int = 1280, height: Int = 800) -> BrowserTab {
  open_pond("/?workshop", width: width, height: height)
}

// The picture that's on the workshop's canvas.
pub fn draft_picture(tab: BrowserTab, side: Int = 7) -> Text {
  wait(400ms)
  painted_leaves(tab, side)
}

pub fn paint_cell(tab: BrowserTab, column: Int, row: Int, side: Int = 7) {
  stroke_at(tab, 1, column, row, side: side)
}

// Plays these moves, or adds them in the workshop. It leaves the paddle lifted, and the water at
// rest.
pub fn make_moves(tab: BrowserTab, moves: [Move], side: Int = 7) {
  for move in moves {
    if move is :stroke(stroke) {
      tab.click(css("[aria-label^='{stroke.size} by {stroke.size} paddle']"))
      tab.click(if stroke.spin == :clockwise { "Clockwise" } else { "Counterclockwise" })
      stroke_at(tab, stroke.size, stroke.left, stroke.top, side: side)
    } else {
      tab.click(css(".tools button", text: "Drift"))
    }
  }

  tab.press("escape")
  let_water_rest(tab)
}

// `keys` has a space between one key's name and the next.
pub fn press_all(tab: BrowserTab, keys: Str) {
  for key in keys.words() { tab.press(key) }
}

// Opens the workshop on a draft that was saved earlier.
pub fn open_draft(draft: Draft, width: Int = 1280, height: Int = 800) -> BrowserTab {
  tab = open_workshop(width: width, height: height)
  tab.store(:local, "eddies-draft", json.encode(draft))
  tab
}

pub fn let_water_rest(tab: BrowserTab) {
  expect becomes_true(30s, () => tab.attribute(css("#pond"), "aria-busy") != "true")
}

// Makes each move that's hinted at, until the game is over.
pub fn follow_hints(tab: BrowserTab) {
  while tab.is_enabled("Hint") {
    tab.click("Hint")
    tab.click(if status(tab).contains("drift") { "Drift" } else { "Stroke" })
  }

  let_water_rest(tab)
}

pub fn status(tab: BrowserTab) -> Text { tab.texts(css(".standing p")).join("") }

// Clicks a button, and gives the water time to come to rest.
pub fn status_after(tab: BrowserTab, button: Str) -> Text {
  tab.click(button)
  let_water_rest(tab)
  status(tab)
}

pub fn forecast(tab: BrowserTab) -> Text { tab.texts(css("#forecast figcaption")).join("") }

// The label of what's chosen under Paint, Paddle or Spin.
pub fn chosen(tab: BrowserTab, picker: Str) -> Text? {
  pressed = css("[aria-label={picker}] [aria-pressed=true]")
  if tab.count(pressed) == 0 { none } else { tab.attribute(pressed, "aria-label") }
}

// Whether the canvas has a line of this color at a point, which is given in cells.
pub fn has_line_at(tab: BrowserTab, x: F64, y: F64, color: TestColor, side: Int = 7) -> Bool {
  width = tab.bounding_box(css("#pond")).width
  [-1.0, 0.0, 1.0].any(off => {
    seen = tab.color_at(css("#pond"), pixels(width, side, x) + off, pixels(width, side, y) + off)
    difference(seen, color) < 40
  })
}

data Ink { letter: Text, name: Text, color: TestColor }

const inks = [
  Ink { letter: ".", name: "green", color: TestColor { r: 38, g: 105, b: 79 } },
  Ink { letter: "R", name: "red", color: TestColor { r: 229, g: 72, b: 77 } },
  Ink { letter: "O", name: "orange", color: TestColor { r: 245, g: 143, b: 51 } },
  Ink { letter: "G", name: "gold", color: TestColor { r: 251, g: 212, b: 75 } },
  Ink { letter: "W", name: "white", color: TestColor { r: 241, g: 243, b: 230 } },
  Ink { letter: "V", name: "violet", color: TestColor { r: 164, g: 120, b: 236 } },
]

pub fn difference(a: TestColor, b: TestColor) -> Int {
  (a.r - b.r).abs() + (a.g - b.g).abs() + (a.b - b.b).abs()
}

// The leaves that are painted on the canvas, in the letters of a level's drawing.
pub fn painted_leaves(tab: BrowserTab, side: Int) -> Text {
  width = tab.bounding_box(css("#pond")).width
  rows = List.filled_by(side, row => {
    List.filled_by(side, column => painted_leaf(tab, width, side, column, row)).join("")
  })

  rows.join(" ")
}

// A vein or a mark may cross any one pixel, so this looks on until one is plainly a leaf's color.
fn painted_leaf(tab: BrowserTab, width: F64, side: Int, column: Int, row: Int) -> Text {
  for step in 0..20 {
    (angle, reach) = (F64(step) * 2.4, 0.08 + F64(step) * 0.01)
    x = pixels(width, side, F64(column) + 0.5 + reach * angle.cos())
    y = pixels(width, side, F64(row) + 0.5 + reach * angle.sin())
    seen = tab.color_at(css("#pond"), x, y)
    if inks.first_where(ink => difference(ink.color, seen) < 25) is some(ink) { return ink.letter }
  }

  "?"
}

// The tiles of the small picture inside `selector`, in the same letters.
pub fn tiles(tab: BrowserTab, selector: Str, side: Int) -> Text {
  rows = List.filled_by(side, row => {
    List
      .filled_by(side, column => {
        tile = css("{selector} g[transform^='translate({column}.5 {row}.5)']")
        name = tab.attribute(tile, "data-color") else ""
        (inks.first_where(ink => ink.name == name) else panic("no such color")).letter
      })
      .join("")
  })

  rows.join(" ")
}

// The picture that has these rows at its top, and is green below.
pub fn topped(rows: Str, side: Int = 7) -> Text {
  given = rows.words().list()
  List.filled_by(side, at => "{given.get(at) else ""}".pad_end(side, fill: '.')).join(" ")
}
