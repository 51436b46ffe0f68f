// The leaves on the pond, and how whirlpools move them.
import ./picture { Color, Picture }
import ./whirlpool { Cell, Whirlpool }

pub data Leaf { color: Color, cell: Cell }

// A leaf keeps its place in the list for good, and only its cell changes.
pub type Pond { pub readonly side: Size, pub readonly leaves: List<Leaf> }
  // There are as many leaves as cells, none has left the pond, and no two share a cell.
  claim @leaves.size == @side * @side
  claim every leaf in @leaves { leaf.cell.is_within(@side) }
  claim every j in 0..@leaves.size {
    every i in 0..j { @leaves[i].cell != @leaves[j].cell }
  }

// A pond whose leaves already make the picture.
pub fn Pond.new(picture: Picture) -> Pond {
  claim result.shows(picture)

  side = picture.side()
  leaves = List.filled_by(side * side, i => {
    cell = Cell { column: i % side, row: i / side }
    Leaf { color: picture.color_at(cell), cell }
  })

  Pond { side, leaves }
}

pub fn Pond.shows(self, picture: Picture) -> Bool {
  claim result
    == (@side == picture.rows.size
      and every leaf in @leaves { picture.rows[leaf.cell.row][leaf.cell.column] == leaf.color })

  @side == picture.side() and @leaves.all(leaf => leaf.is_placed_in(picture))
}

pub fn Leaf.is_placed_in(self, picture: Picture) -> Bool { picture.color_at(@cell) == @color }

pub fn Pond.misplaced_count(self, picture: Picture) -> Int {
  require @side == picture.side()
  claim (result == 0) == @shows(picture)
  claim result == @leaves.count(leaf => picture.rows[leaf.cell.row][leaf.cell.column] != leaf.color)

  @leaves.count(leaf => not leaf.is_placed_in(picture))
}

// What the leaves look like now.
pub fn Pond.picture(self) -> Picture {
  claim @shows(result)

  var rows = List.filled(@side, List.filled(@side, Color.green))
  for done, leaf in @leaves {
    invariant every i in 0..done {
      rows[@leaves[i].cell.row][@leaves[i].cell.column] == @leaves[i].color
    }

    rows[leaf.cell.row][leaf.cell.column] = leaf.color
  }

  Picture { rows }
}

pub fn Pond.turn(edit self, whirlpool: Whirlpool) {
  require whirlpool.is_within(@side)
  claim @side == old @side

  // Every leaf is still there, with its color, where the whirlpool has carried it.
  claim every i, leaf in old @leaves {
    @leaves[i] == Leaf { color: leaf.color, cell: whirlpool.carry(leaf.cell) }
  }

  @leaves = @leaves.map(leaf => Leaf { ..leaf, cell: whirlpool.carry(leaf.cell) })
}

// Where a leaf that's in `cell` ends up after each of `turns` in order.
pub spec fn destination(turns: [Whirlpool], cell: Cell) -> Cell {
  if turns.is_empty() { cell } else { destination(turns[1..], turns[0].carry(cell)) }
}

// The pond after each of `turns` in order.
pub fn Pond.after(self, turns: [Whirlpool]) -> Pond {
  require turns.all(whirlpool => whirlpool.is_within(@side))
  claim result.side == @side
  claim every i, leaf in @leaves {
    result.leaves[i] == Leaf { color: leaf.color, cell: destination(turns, leaf.cell) }
  }

  var pond = copy self
  for done, whirlpool in turns {
    invariant every i, leaf in @leaves {
      pond.leaves[i].color == leaf.color
        and destination(turns[done..], pond.leaves[i].cell) == destination(turns, leaf.cell)
    }

    pond.turn(whirlpool)
  }

  pond
}

// The pond that `turns` would change into this one.
pub fn Pond.before(self, turns: [Whirlpool]) -> Pond {
  require turns.all(whirlpool => whirlpool.is_within(@side))
  claim result.side == @side
  claim every i, leaf in result.leaves {
    @leaves[i] == Leaf { color: leaf.color, cell: destination(turns, leaf.cell) }
  }

  var pond = copy self, remaining = turns.size
  while remaining > 0 {
    // The turns that have been run backward so far would carry each leaf to where it was.
    invariant every i, leaf in pond.leaves {
      @leaves[i] == Leaf { color: leaf.color, cell: destination(turns[remaining..], leaf.cell) }
    }

    remaining -= 1
    pond.turn(turns[remaining].reversed())
  }

  pond
}
