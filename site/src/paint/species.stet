// Each color has a shape of its own too, so that nobody has to tell leaves apart by color alone.
import ../rules/picture { Color }

// `rim` is a color that stands out on the water.
// `outline` and `veins` are SVG paths, in a box that runs from -50 to 50 each way.
pub data Species {
  name: Literal,
  tint: Literal,
  shade: Literal,
  rim: Literal,
  outline: Literal,
  veins: Literal,
}

pub table species_of(color: Color) -> Species {
  :green  => lily_pad
  :red    => maple
  :orange => oak
  :gold   => ginkgo
  :white  => poplar
  :violet => redbud
}

const lily_pad = Species {
  name: "lily pad",
  tint: "#26694f",
  shade: "#1a503f",
  rim: "#4cb98a",
  outline: "M0-5L9-37A38 38 0 1 1-9-37Z",
  veins: "M0 0V30M0 0L23 20M0 0L-23 20M0 0L29-8M0 0L-29-8",
}

const maple = Species {
  name: "maple",
  tint: "#e5484d",
  shade: "#a32637",
  rim: "#ff6b6f",
  outline: "M0-50Q10-38 15-24Q28-33 43-33Q41-18 33-6Q43 0 50 10Q38 19 25 20Q29 29 30 40Q14 38 3 30L2 48H-2L-3 30Q-14 38-30 40Q-29 29-25 20Q-38 19-50 10Q-43 0-33-6Q-41-18-43-33Q-28-33-15-24Q-10-38 0-50Z",
  veins: "M0 32V-36M0 16L32-23M0 16L-32-23M0 18L37 9M0 18L-37 9M0 20L21 32M0 20L-21 32",
}

const oak = Species {
  name: "oak",
  tint: "#f58f33",
  shade: "#b85a1a",
  rim: "#ffa24d",
  outline: "M0-49C11-49 15-40 14-31C34-43 43-22 26-11C49-14 49 12 27 15C39 28 22 39 3 38L2 50H-2L-3 38C-22 39-39 28-27 15C-49 12-49-14-26-11C-43-22-34-43-14-31C-15-40-11-49 0-49Z",
  veins: "M0 40V-38M0-6L24-25M0-6L-24-25M0 12L32 0M0 12L-32 0M0 29L21 23M0 29L-21 23",
}

const ginkgo = Species {
  name: "ginkgo",
  tint: "#fbd44b",
  shade: "#c59a22",
  rim: "#fbd44b",
  outline: "M0-27L6-44C30-44 47-27 49 0C38 20 13 22 3 35L2 49H-2L-3 35C-13 22-38 20-49 0C-47-27-30-44-6-44Z",
  veins: "M0 34Q3 0 13-34M0 34Q-3 0-13-34M0 34Q8 6 31-23M0 34Q-8 6-31-23M0 34Q12 12 39-3M0 34Q-12 12-39-3",
}

const poplar = Species {
  name: "poplar",
  tint: "#f1f3e6",
  shade: "#aebbab",
  rim: "#f1f3e6",
  outline: "M0-50C10-36 37-24 37 6C37 26 19 37 3 39L2 50H-2L-3 39C-19 37-37 26-37 6C-37-24-10-36 0-50Z",
  veins: "M0 40V-36M0 27Q16 21 27 7M0 27Q-16 21-27 7M0 10Q14 3 21-12M0 10Q-14 3-21-12M0-8L11-23M0-8L-11-23",
}

const redbud = Species {
  name: "redbud",
  tint: "#a478ec",
  shade: "#6a44b0",
  rim: "#b992fa",
  outline: "M0-48C14-32 45-20 45 11C45 37 17 45 3 29L2 49H-2L-3 29C-17 45-45 37-45 11C-45-20-14-32 0-48Z",
  veins: "M0 30V-35M0 24Q15 6 19-18M0 24Q-15 6-19-18M0 24Q20 18 34 3M0 24Q-20 18-34 3",
}
