import ../levels/course
import ../levels/level { clockwise }
import ./helpers { drawing }

const green = "....... ....... ....... ....... ....... ....... ......."
const one_red = "R...... ....... ....... ....... ....... ....... ......."

const on_red = clockwise(3, 0, 0)
const on_green = clockwise(3, 4, 4)

fn said_of(picture: Str, moves: [Move]) -> Text? {
  flaw_in(Puzzle(drawing(picture), moves))?.message()
}

test "a solution has to end with a stroke, before anything else is said" {
  expect said_of(green, []) == "End with a stroke."
  expect said_of(one_red, [on_red, :drift]) == "End with a stroke."
  expect said_of(green, [:drift, on_red, :drift]) == "End with a stroke."
}

test "the earliest drift on calm water is named, even if the picture is whole before it" {
  expect said_of(green, [:drift, :drift, on_red]) == "Move 1 drifts on calm water."
  expect said_of(one_red, [on_red, :drift, on_green, :drift, :drift, :drift, on_green])
    == "Move 5 drifts on calm water."
}

test "a pond has to begin jumbled, by color" {
  expect said_of(green, [on_red, :drift, on_green]) == "The leaves already show the picture."
  expect said_of(one_red, [on_green]) == "The leaves already show the picture."
}

test "the earliest win is named, and a picture that's whole among eddies isn't one" {
  expect said_of(one_red, [on_red, :drift, on_green, :drift, on_green])
    == "The picture is whole after move 2."
  expect said_of(one_red, [on_red, on_green, on_green]) is none
}

test "no drawn pond has a flaw" {
  expect flaw_in(course.levels[each(0..course.levels.size)].puzzle()) is none
}
