// A pond as it stands in the workshop, which may not be fit to play yet.
import json { Json }
import unicode
import ../rules/picture { Color, Picture }
import ../rules/puzzle { Puzzle, stroke_sizes }
import ../rules/water { Move, Water }
import ../rules/whirlpool { Cell }
import ./name { Name }

pub const sides = [7, 8]
pub const paddle_sizes = [3, 4, 5]
pub const most_strokes = 4

pub type Draft {
  pub readonly name: Name,
  pub readonly picture: Picture,
  pub readonly moves: List<Move>,
}
  claim is_within_limits(@picture, @moves)

pub Draft is Json

fn is_within_limits(picture: Picture, moves: [Move]) -> Bool {
  sides.has(picture.side())
    and moves.all(move => fits(move, picture.side()))
    and moves.count(move => move != :drift) <= most_strokes
}

fn fits(move: Move, side: Int) -> Bool {
  match move {
    :stroke(stroke) => paddle_sizes.has(stroke.size) and stroke.is_within(side)
    :drift => true
  }
}

pub fn Draft.blank() -> Draft {
  Draft {
    name: "",
    picture: Picture { rows: List.filled(7, List.filled(7, Color.green)) },
    moves: [],
  }
}

// It's none unless the workshop could hold such a draft.
pub fn Draft.of(name: Str, picture: Picture, moves: [Move]) -> Draft? {
  if not is_within_limits(picture, moves) { return none }
  Draft { name: try Name.of(name), picture, moves }
}

pub fn Draft.side(self) -> Size { @picture.side() }

pub fn Draft.puzzle(self) -> Puzzle { Puzzle(@picture, @moves) }

// The name that the pond gets when it's finished.
pub fn Draft.title(self) -> Text {
  trimmed = unicode.trim(@name)
  if trimmed.is_empty() { "Untitled" } else { trimmed }
}

pub fn Draft.rename(edit self, name: Name) { @name = name }

pub fn Draft.paint(edit self, cell: Cell, color: Color) {
  require cell.is_within(@side())
  claim @name == old @name and @moves == old @moves and @side() == old @side()
  claim every other: Cell {
    if other.is_within(@side()) {
      @picture.color_at(other) == if other == cell { color } else { old @picture.color_at(other) }
    }
  }

  @picture.rows[cell.row][cell.column] = color
}

pub fn Draft.allows_side(self, side: Int) -> Bool {
  sides.has(side) and @moves.all(move => move.is_within(side))
}

// Does nothing if a stroke wouldn't fit.
pub fn Draft.resize(edit self, side: Size) {
  claim @name == old @name and @moves == old @moves
  claim @side()
    == if (side == 7 or side == 8) and @moves.all(move => move.is_within(side)) {
      side
    } else {
      old @side()
    }

  claim every cell: Cell {
    if cell.is_within(@side()) {
      @picture.color_at(cell)
        == if cell.is_within(old @side()) { old @picture.color_at(cell) } else { Color.green }
    }
  }

  if not @allows_side(side) { return }
  rows = List.filled_by(side, row => {
    List.filled_by(side, column => {
      cell = Cell { column, row }
      if cell.is_within(@side()) { @picture.color_at(cell) } else { Color.green }
    })
  })

  @picture = Picture { rows }
}

pub fn Draft.strokes_left(self) -> Int { most_strokes - stroke_sizes(@moves).size }

pub fn Draft.allows(self, move: Move) -> Bool {
  match move {
    :stroke(_) => fits(move, @side()) and @strokes_left() > 0
    :drift => not Water(@side(), @moves).is_calm()
  }
}

// Does nothing if the move isn't allowed.
pub fn Draft.add(edit self, move: Move) {
  if @allows(move) { @moves.push(move) }
}

pub fn Draft.remove(edit self, at: Size) {
  require at < @moves.size

  _ = @moves.remove(at)
}
