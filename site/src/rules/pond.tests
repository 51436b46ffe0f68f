import ./helpers { drawing, whirl }

const start = "ROG. .W.. V... ...R"

test "a turn rotates its square and leaves the rest" {
  var pond = Pond(drawing(start))
  pond.turn(whirl(:clockwise, 3, 0, 0))
  expect pond.picture().letters() == "V.R. .WO. ..G. ...R"
}

test "the order of overlapping turns matters" {
  pond = Pond(drawing(start))
  (first, second) = (whirl(:clockwise, 2, 0, 0), whirl(:counterclockwise, 2, 1, 1))
  expect pond.after([first, second]).picture().letters() == ".RG. W... VO.. ...R"
  expect pond.after([second, first]).picture().letters() == ".RG. .O.. VW.. ...R"
}

test "turns can be run backward" {
  pond = Pond(drawing(start))
  turns = [
    whirl(:clockwise, 4, 0, 0), whirl(:counterclockwise, 3, 1, 0), whirl(:clockwise, 2, 1, 1),
  ]
  expect pond.before(turns) != pond
  expect pond.before(turns).after(turns) == pond
}

test "leaves of one color can stand in for each other" {
  picture = drawing("RR. RR. ..G")
  pond = Pond(picture)
  expect pond.after([whirl(:clockwise, 2, 0, 0)]).shows(picture)
  expect pond.after([whirl(:clockwise, 2, 1, 1)]).misplaced_count(picture) == 4
}
