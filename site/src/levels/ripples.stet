// The small paddle, whose eddies last for one move.
import ./level { Level, clockwise, counterclockwise }

pub const levels: List<Level> = [
  Level {
    name: "Heart",
    advice: "One stroke will mend this. Aim at the jumbled corner, and turn it clockwise.",
    solution: [clockwise(3, 4, 4)],
    drawing: """
      .RR.RR.
      RWRRRRR
      RWRRRRR
      RRRRRRR
      .RRRRR.
      ..RRR..
      ...R...
      """,
  },
  Level {
    name: "Daisy",
    advice: "This one needs the other spin, which leaves its eddies in the other two corners.",
    solution: [counterclockwise(3, 3, 4)],
    drawing: """
      ...W...
      .W.W.W.
      ..GGG..
      WWGOGWW
      ..GGG..
      .W.W.W.
      ...W...
      """,
  },
  Level {
    name: "Toadstool",
    advice: "Two strokes, well apart. The first one's eddies turn as you make the second.",
    solution: [clockwise(3, 1, 3), counterclockwise(3, 4, 0)],
    drawing: """
      ..RRR..
      .RWRRR.
      RRRRWRR
      RWRRRRR
      ..WWW..
      ..WWW..
      .GWWWG.
      """,
  },
  Level {
    name: "Sailboat",
    advice: "These strokes overlap. Make the second while the first one's eddies are waiting.",
    solution: [counterclockwise(3, 1, 0), clockwise(3, 3, 1)],
    drawing: """
      ...R...
      ..WO...
      .WWOG..
      WWWOGG.
      ...O...
      VVVVVVV
      .VVVVV.
      """,
  },
  Level {
    name: "Tulip",
    advice: "Timing counts. Drift between your strokes, and let the eddies finish first.",
    solution: [clockwise(3, 3, 2), :drift, clockwise(3, 4, 4)],
    drawing: """
      .R.R.R.
      .RRRRR.
      .RROOR.
      ..RRR..
      G..G..G
      .G.G.G.
      ..GGG..
      """,
  },
]
