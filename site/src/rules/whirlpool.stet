// One whirlpool: the square that it turns, where it carries a leaf, and what it leaves behind.
// A paddle stroke and an eddy are the same thing here, and differ only in what starts them.

import ./brief

// A single cell has nothing to turn, so this is where eddies die out.
pub const smallest_size = 2

// Columns count from the left and rows from the top, both from 0.
pub data Cell { column: Int, row: Int }

pub fn Cell.is_within(self, side: Int) -> Bool { 0 <= @column < side and 0 <= @row < side }

pub type Spin = clockwise | counterclockwise

pub table Spin.opposite(self) -> Spin {
  :clockwise        => :counterclockwise
  :counterclockwise => :clockwise
}

pub fn Spin.sign(self) -> Int {
  if self == :clockwise { 1 } else { -1 }
}

pub data Whirlpool { left: Int, top: Int, size: Int, spin: Spin } where size >= smallest_size

pub fn Whirlpool.covers(self, cell: Cell) -> Bool {
  claim result == is_inside(self, cell)

  @left <= cell.column < @left + @size and @top <= cell.row < @top + @size
}

pub fn Whirlpool.is_within(self, side: Int) -> Bool {
  // A square fits exactly when its first and last cells are in the pond, so it may touch the bank.
  claim result
    == (Cell { column: @left, row: @top }.is_within(side)
      and @left + @size - 1 < side
      and @top + @size - 1 < side)

  // A saved stroke may hold any numbers, so this adds none that could overflow.
  @size <= side and 0 <= @left <= side - @size and 0 <= @top <= side - @size
}

pub fn Whirlpool.overlaps(self, other: Whirlpool) -> Bool {
  claim every cell: Cell {
    result or not (is_inside(self, cell) and is_inside(other, cell))
  }

  spec shared = Cell { column: max(@left, other.left), row: max(@top, other.top) }
  claim if result { is_inside(self, shared) and is_inside(other, shared) }

  max(@left, other.left) < min(@left + @size, other.left + other.size)
    and max(@top, other.top) < min(@top + @size, other.top + other.size)
}

pub fn Whirlpool.reversed(self) -> Whirlpool { Whirlpool { ..self, spin: @spin.opposite() } }

// How far a cell is to the right of the whirlpool's middle, and how far below it, in half cells.
spec fn offset(whirlpool: Whirlpool, cell: Cell) -> (Int, Int) {
  (
    2 * (cell.column - whirlpool.left) + 1 - whirlpool.size,
    2 * (cell.row - whirlpool.top) + 1 - whirlpool.size,
  )
}

spec fn is_inside(whirlpool: Whirlpool, cell: Cell) -> Bool {
  (across, down) = offset(whirlpool, cell)
  across.abs() < whirlpool.size and down.abs() < whirlpool.size
}

// Where a leaf that's in `cell` ends up.
pub fn Whirlpool.carry(self, cell: Cell) -> Cell {
  // Inside the square it's a quarter turn about the middle, and outside nothing moves.
  spec from = offset(self, cell)
  spec turned = if @spin == :clockwise { (-from.1, from.0) } else { (from.1, -from.0) }
  claim if @covers(cell) { offset(self, result) == turned } else { result == cell }
  claim @covers(result) == @covers(cell)

  if not @covers(cell) { return cell }
  (across, down, last) = (cell.column - @left, cell.row - @top, @size - 1)
  match @spin {
    :clockwise => Cell { column: @left + last - down, row: @top + across }
    :counterclockwise => Cell { column: @left + down, row: @top + last - across }
  }
}

// The eddies that are left once this has turned, with the older one first. They sit in two opposite
// corners: top left and bottom right after a clockwise turn, and the other two otherwise.
pub fn Whirlpool.shed(self) -> List<Whirlpool> {
  claim result == brief.eddies_of(self)
  claim result.size == if @size == 2 { 0 } else { 2 }
  claim every eddy in result { eddy.size == @size - 1 and eddy.spin != @spin }
  claim every eddy in result { is_in_corner(eddy, self) }
  claim if result.size == 2 {
    result[0].top < result[1].top and result[0].left != result[1].left
  }

  claim if result.size == 2 { (result[0].left == @left) == (@spin == :clockwise) }

  if @size == smallest_size { return [] }
  (size, spin) = (@size - 1, @spin.opposite())
  (upper_left, lower_left) = match @spin {
    :clockwise => (@left, @left + 1)
    :counterclockwise => (@left + 1, @left)
  }

  [
    Whirlpool { left: upper_left, top: @top, size, spin },
    Whirlpool { left: lower_left, top: @top + 1, size, spin },
  ]
}

spec fn is_in_corner(inner: Whirlpool, outer: Whirlpool) -> Bool {
  (inner.left == outer.left or inner.left + inner.size == outer.left + outer.size)
    and (inner.top == outer.top or inner.top + inner.size == outer.top + outer.size)
}
