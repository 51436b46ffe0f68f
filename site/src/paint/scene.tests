import codec
import test_tabs { TestColor, css, wait }
import ../helpers {
  aim_at, has_line_at, let_water_rest, make_moves, open_pond, painted_leaves, pixels, status,
  stroke_at,
}
import ../levels/course
import ../levels/level { clockwise }
import ../rules/helpers as strokes { whirl }
import ../rules/water { Move, Water }
import ../rules/whirlpool { Cell, Spin }
import ./helpers as paints { cells_of, foam, pink }

with test_tabs

const white = TestColor { r: 255, g: 255, b: 255 }

test "the square under the mouse is outlined, until the mouse leaves" {
  tab = open_pond()
  aim_at(tab, 3, 1, 2)
  wait(400ms)
  expect has_line_at(tab, 2.0, 2.09, white) and has_line_at(tab, 3.91, 4.0, white)
  tab.hover("Ponds")
  wait(400ms)
  expect not has_line_at(tab, 2.0, 2.09, white)
}

test "a clockwise stroke's eddies are marked at its top left and bottom right, until they turn" {
  tab = open_pond("/?pond=3")
  stroke_at(tab, 3, 1, 3)
  tab.hover("Ponds")
  wait(400ms)
  expect painted_leaves(tab, 7) == "..RRRRR .RWRW.. RRRRRR. R.WRRRR .WRWW.. ..WWW.. .GWWWG."

  // Each has its number on a disk in two of its corners, and these points are on the disks' rims.
  expect has_line_at(tab, 1.43, 3.27, foam) and has_line_at(tab, 2.57, 4.73, foam)
  expect has_line_at(tab, 2.43, 4.27, pink) and has_line_at(tab, 3.57, 5.73, pink)
  for tint in [foam, pink] {
    expect not has_line_at(tab, 2.43, 3.27, tint) and not has_line_at(tab, 1.43, 4.27, tint)
  }

  tab.click("Drift")
  let_water_rest(tab)
  expect painted_leaves(tab, 7) == "..RRRRR .RWRW.. RRRRRR. RWRRRRR ..WWW.. ..WWW.. .GWWWG."
  expect not has_line_at(tab, 1.43, 3.27, foam) and tab.is_disabled("Drift")
}

test "a leaf that's out of place is framed in the color that belongs there" {
  tab = open_pond()
  red = TestColor { r: 255, g: 107, b: 111 }
  expect has_line_at(tab, 5.5, 4.05, red)
  expect not has_line_at(tab, 6.5, 4.05, red)
}

test "the water glows between the leaves of a finished picture, until that's undone" {
  tab = open_pond()
  gap = pixels(tab.bounding_box(css("#pond")).width, 7, 3.0)
  stroke_at(tab, 3, 4, 4)
  wait(3s)
  expect tab.color_at(css("#pond"), gap, gap).r > 100
  tab.click("Undo")
  let_water_rest(tab)
  expect tab.color_at(css("#pond"), gap, gap).r < 60
}

test "the arrows and the dashed eddies of an aimed stroke follow its spin" {
  tab = open_pond()
  tab.set_reduced_motion(true)
  aim_at(tab, 3, 2, 0)
  wait(400ms)

  // In still water a clockwise arrow runs from the top to the right, and the other from the bottom.
  along_top_row = [0.5, 0.56, 0.62, 0.68, 0.74]
  expect has_line_at(tab, 4.0, 1.0, white) and not has_line_at(tab, 4.0, 2.0, white)
  expect along_top_row.any(y => has_line_at(tab, 3.87, y, foam))
  tab.press("s")
  wait(400ms)
  expect has_line_at(tab, 4.0, 2.0, white) and not has_line_at(tab, 4.0, 1.0, white)
  expect along_top_row.any(y => has_line_at(tab, 3.13, y, foam))
  expect not along_top_row.any(y => has_line_at(tab, 3.87, y, foam))
}

test "the numbers put an aimed stroke after eddies of its size, and before smaller ones" {
  puzzle = course.levels[0].puzzle()
  var motion = Motion(puzzle.start)
  _ = motion.advance(Water(7, [clockwise(4, 0, 0)]).beats, 1.0)
  var scene = Scene {
    motion,
    target: puzzle.target,
    is_at_rest: true,
    aimed: whirl(:clockwise, 3, 0, 0),
    hint: none,
    seconds_since_win: 0.0,
    time: 0.0,
  }

  expect numbered_cells(scene) == [(1, 0, 0), (1, 2, 2), (2, 1, 1), (2, 3, 3), (3, 0, 0), (3, 2, 2)]
  scene.aimed = whirl(:clockwise, 4, 3, 3)
  expect numbered_cells(scene) == [(1, 3, 3), (1, 6, 6), (2, 0, 0), (2, 2, 2), (3, 1, 1), (3, 3, 3)]
}

test "an aimed stroke is numbered after an eddy that's just like it" {
  scene = scene_after([clockwise(4, 0, 0)], whirl(:counterclockwise, 3, 0, 0))
  tags = scene.order_tags(scene.eddy_outlines())
  expect tags.filter(tag => tag.tint == "white").map(tag => tag.number) == [3, 3]
}

fn numbered_cells(scene: Scene) -> List<(Int, Int, Int)> {
  cells_of(scene.order_tags(scene.eddy_outlines()))
}

fn scene_after(moves: [Move], aimed: Whirlpool?) -> Scene {
  puzzle = course.levels[14].puzzle()
  motion = Motion.after(puzzle.start, Water(8, moves).beats)
  Scene {
    motion,
    target: puzzle.target,
    is_at_rest: true,
    aimed,
    hint: none,
    seconds_since_win: 0.0,
    time: 0.0,
  }
}

test "on pond 15, each of six eddies has its own color and line, and its number in two corners" {
  scene = scene_after(course.levels[14].solution[..2], none)
  corners = [(1, 3), (0, 4), (2, 4), (1, 5), (5, 3), (4, 4)]
  expect numbered_cells(scene) == List.filled_by(12, at => {
    ((column, row), step) = (corners[at / 2], at % 2 * 2)
    (at / 2 + 1, column + step, row + step)
  })

  outlines = scene.eddy_outlines()
  expect Set.of(outlines.map(outline => outline.tint)).size == 6

  // The third shares its top and bottom with the second and the sixth, and the fourth its sides
  // with the first.
  for (a, b) in [(1, 2), (2, 5), (0, 3)] {
    expect (outlines[a].inset - outlines[b].inset).abs() > 0.1
  }
}

test "whatever is waiting, the numbers are the order in which the rules would act" (
  squares: [(u8, u8, u8, Spin); 4],
) {
  strokes = squares.map(((size, left, top, spin)) => {
    width = 3 + Int(size) % 3
    Whirlpool { left: Int(left) % (9 - width), top: Int(top) % (9 - width), size: width, spin }
  })

  scene = scene_after(strokes[..3].map(stroke => Move.stroke(stroke)), strokes[3])
  turns = Beat(scene.motion.waiting(), :stroke(strokes[3])).turns
  cells = numbered_cells(scene)
  expect cells.size == 2 * turns.size
  for (number, column, row) in cells { expect turns[number - 1].covers(Cell { column, row }) }
}

const tangle: List<Move> = [clockwise(5, 0, 0), clockwise(4, 1, 2), clockwise(3, 1, 1)]

// A number's disk is 0.4 of a cell wide.
fn expect_none_covered(tags: [Tag]) {
  for at, tag in tags {
    for other in tags[..at] {
      expect (tag.middle.x - other.middle.x).hypot(tag.middle.y - other.middle.y) >= 0.4
    }
  }
}

test "among fourteen eddies on pond 15, each number shows twice, and none covers another" {
  for aimed in [none, some(whirl(:clockwise, 3, 1, 1))] {
    scene = scene_after(tangle, aimed)
    tags = scene.order_tags(scene.eddy_outlines())
    expect tags.map(tag => tag.number).sorted()
      == List.filled_by(if aimed is none { 28 } else { 30 }, at => at / 2 + 1)
    expect_none_covered(tags)
  }

  for (number, column, row) in numbered_cells(scene_after(tangle, none)) {
    if number == 9 { expect 2 <= column <= 3 and 2 <= row <= 3 }
    if number == 13 { expect 1 <= column <= 2 and 1 <= row <= 2 }
  }
}

// These strokes leave fourteen eddies, which is the most there can be, and keep them close
// together.
test "in any crowd, each number shows twice in its square, and none is covered" (
  squares: [(u8, u8, Spin); 4],
) {
  for sizes in [[5, 4, 3], [5, 4, 4], [5, 5, 3], [5, 5, 5]] {
    strokes = List.filled_by(4, at => {
      (left, top, spin) = squares[at]
      Whirlpool { left: Int(left) % 3, top: Int(top) % 3, size: sizes.get(at) else 3, spin }
    })

    moves = strokes[..3].map(stroke => Move.stroke(stroke))
    for aimed in [none, some(strokes[3])] { expect_all_marked(scene_after(moves, aimed)) }
  }
}

test "in a crowd that leaves an aim no room to spare, each number still shows twice" {
  moves = [5, 4, 3].map(size => clockwise(size, 3, 3))
  expect_all_marked(scene_after(moves, whirl(:clockwise, 3, each(2..=5), each(2..=5))))
}

fn expect_all_marked(scene: Scene) {
  tags = scene.order_tags(scene.eddy_outlines())
  expect_none_covered(tags)
  move = if scene.aimed is some(stroke) { Move.stroke(stroke) } else { Move.drift }
  for at, square in Beat(scene.motion.waiting(), move).turns {
    (size, slack) = (F64(square.size), 0.000001)
    spots = tags
      .filter(tag => tag.number == at + 1)
      .map(tag => (tag.middle.x - F64(square.left), tag.middle.y - F64(square.top)))

    // Both disks lie wholly in the square.
    expect spots.size == 2
    for (x, y) in spots { expect min(x, y) >= 0.2 and max(x, y) <= size - 0.2 }

    // Each is in its corner's half of the square, unless an aim has taken the last room there.
    if scene.aimed is none {
      expect spots.any(((x, y)) => x + y <= size + slack)
      expect spots.any(((x, y)) => x + y >= size - slack)
    }
  }
}

test "the numbers that have room on their lines stay there, whichever others have none" {
  scene = scene_after(tangle, none)
  spots = scene.order_tags(scene.eddy_outlines()).filter(tag => tag.number is 9 | 13 | 14)
  expect spots.map(tag => "{tag.number}: {tag.middle.x.to_fixed(2)} {tag.middle.y.to_fixed(2)}")
    == [
      "9: 2.47 2.47", "9: 3.53 3.53", "13: 1.47 1.47", "14: 3.13 3.43", "13: 2.79 2.79",
      "14: 2.81 2.21",
    ]
}

// In the second crowd, one tag's square corner reaches as far as another's number.
test "in a crowd, every disk is painted whole" {
  set_time_limit(120s)
  moves: List<Move> = each(tangle, [tangle[0], clockwise(4, 1, 0), clockwise(3, 1, 0)])
  tab = open_pond("/?pond=15")
  tab.set_reduced_motion(true)
  make_moves(tab, moves, side: 8)
  wait(400ms)
  expect status(tab) == "14 eddies will turn on your next move."
  scene = scene_after(moves, none)
  for tag in scene.order_tags(scene.eddy_outlines()) {
    rgb = codec.from_hex(tag.tint[1..]) else panic("a tint is written in hex")
    tint = TestColor { r: rgb[0], g: rgb[1], b: rgb[2] }
    for (across, down) in [(-0.125, -0.125), (0.125, -0.125), (-0.125, 0.125), (0.125, 0.125)] {
      expect has_line_at(tab, tag.middle.x + across, tag.middle.y + down, tint, side: 8)
    }
  }
}
