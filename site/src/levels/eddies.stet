// A wider paddle, whose eddies shed eddies of their own.
import ./level { Level, clockwise, counterclockwise }

pub const levels: List<Level> = [
  Level {
    name: "Goldfish",
    advice: "A 4 sheds two 3s, and those shed four 2s. One stroke does all of this.",
    solution: [clockwise(4, 0, 3)],
    drawing: """
      ...RR..
      R..OOO.
      RROOOVO
      .ROOOOO
      RROWWWO
      R..WWW.
      ...R...
      """,
  },
  Level {
    name: "Duckling",
    advice: "You have two sizes of paddle. On a tie, an old eddy turns before your new stroke.",
    solution: [counterclockwise(4, 3, 1), clockwise(3, 2, 0)],
    drawing: """
      .GGG...
      OGVG...
      .GGG..G
      ..GGGGG
      .GGWWGG
      .GGGGG.
      ..O.O..
      """,
  },
  Level {
    name: "Butterfly",
    advice: "Two wide strokes have crumpled these wings. Which comes first?",
    solution: [counterclockwise(4, 0, 2), clockwise(4, 2, 0)],
    drawing: """
      ..W.W..
      VV.G.VV
      VRVGVRV
      .VVGVV.
      .OOGOO.
      OWOGOWO
      OO...OO
      """,
  },
  Level {
    name: "Fox",
    advice: "Three small strokes, each landing in the wake of the one before.",
    solution: [clockwise(3, 4, 4), counterclockwise(3, 2, 3), counterclockwise(3, 3, 1)],
    drawing: """
      O.....O
      OO...OO
      OROOORO
      OVOOOVO
      WOOOOOW
      .WWOWW.
      ..WVW..
      """,
  },
  Level {
    name: "The Mill",
    advice: "The widest paddle needn't come first.",
    solution: [clockwise(3, 0, 2), clockwise(4, 2, 0), clockwise(3, 2, 3)],
    drawing: """
      ...R.W.
      ..RRRW.
      .RRRRR.
      RRRRRRR
      .WGWWW.
      .WWWOW.
      .WWWOW.
      """,
  },
]
