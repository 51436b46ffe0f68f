// The widest paddle, which sets off fifteen whirlpools.
import ./level { Level, clockwise, counterclockwise }

pub const levels: List<Level> = [
  Level {
    name: "Rainbow",
    advice: "One stroke, fourteen eddies. Find the middle of the storm.",
    solution: [counterclockwise(5, 2, 0)],
    drawing: """
      ..RRRR..
      .ROOOOR.
      ROGGGGOR
      OGVVVVGO
      GV....VG
      V......V
      WW....WW
      WWW..WWW
      """,
  },
  Level {
    name: "Owl",
    advice: "Start a storm, and then tidy its edge.",
    solution: [counterclockwise(5, 1, 0), clockwise(3, 1, 4)],
    drawing: """
      O.....O
      OOOOOOO
      WWWOWWW
      WVWOWVW
      WWWGWWW
      OROOORO
      .OG.GO.
      """,
  },
  Level {
    name: "Snail",
    advice: "A snail wouldn't hurry between its strokes.",
    solution: [counterclockwise(4, 4, 1), :drift, counterclockwise(5, 1, 3)],
    drawing: """
      ..OOO..W
      .OGGGO.W
      OGRRGO.W
      OGRGGOWV
      OGROOOWW
      .OGGGWW.
      WWWWWWW.
      ........
      """,
  },
  Level {
    name: "Crown",
    advice: "Three wide strokes, with no time to rest.",
    solution: [clockwise(4, 3, 3), counterclockwise(4, 1, 1), counterclockwise(4, 4, 0)],
    drawing: """
      R..VV..R
      G..GG..G
      GG.GG.GG
      GGGGGGGG
      GRGVVGRG
      GGGGGGGG
      OOOOOOOO
      WWWWWWWW
      """,
  },
  Level {
    name: "Waterwheel",
    advice: "Four strokes, and all that the pond has taught you.",
    solution: [
      clockwise(5, 0, 3), counterclockwise(4, 4, 3), clockwise(3, 2, 1), clockwise(3, 2, 0),
    ],
    drawing: """
      ..OOOO..
      .O.GG.O.
      O..GG..O
      OGGRRGGO
      OGGRRGGO
      O..GG..O
      WO.GG.OW
      VWOOOOWV
      """,
  },
]
