fn at(column: Int, row: Int) -> Cell { Cell { column, row } }

const stroke = Whirlpool { left: 2, top: 1, size: 4, spin: :clockwise }

test "a clockwise turn carries the corners right, down, left and up" {
  expect stroke.carry(at(2, 1)) == at(5, 1)
  expect stroke.carry(at(5, 1)) == at(5, 4)
  expect stroke.carry(at(5, 4)) == at(2, 4)
  expect stroke.carry(at(2, 4)) == at(2, 1)
}

test "a counterclockwise turn carries the top edge to the left edge" {
  expect stroke.reversed().carry(at(3, 1)) == at(2, 3)
}

test "cells just outside the square stay put" {
  cell = each(at(1, 1), at(6, 1), at(2, 0), at(2, 5))
  expect stroke.carry(cell) == cell
}

test "the spin decides which corners get the eddies" {
  expect stroke.shed() == [
    Whirlpool { left: 2, top: 1, size: 3, spin: :counterclockwise },
    Whirlpool { left: 3, top: 2, size: 3, spin: :counterclockwise },
  ]
  expect stroke.reversed().shed() == [
    Whirlpool { left: 3, top: 1, size: 3, spin: :clockwise },
    Whirlpool { left: 2, top: 2, size: 3, spin: :clockwise },
  ]
}

test "the smallest eddy sheds nothing" { expect Whirlpool { ..stroke, size: 2 }.shed().is_empty() }
