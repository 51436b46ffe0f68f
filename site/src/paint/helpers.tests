import test_tabs { TestColor }
import ./tags { Tag }

// The colors of the first two outlines.
pub const foam = TestColor { r: 184, g: 241, b: 245 }
pub const pink = TestColor { r: 255, g: 158, b: 210 }

// Each tag's number, with the column and row that it's in.
pub fn cells_of(tags: [Tag]) -> List<(Int, Int, Int)> {
  tags.map(tag => (tag.number, cell_line(tag.middle.x), cell_line(tag.middle.y))).sorted()
}

fn cell_line(cells: F64) -> Int { cells.floor().to_int() else -1 }
