// The hills, from the easiest to the hardest.
import ./hill { Hill, Patch, streak }
import ./vector { Vector }

pub const hills: List<Hill> = [
  Hill {
    name: "Home Slope",
    advice: "The drift makes a big base. Save the sunny side for a small head.",
    seed: 11,
    throws: 8,
    site: Vector(80.0, 143.0),
    bumpiness: 0.45,
    drifts: [streak(46.0, 76.0, 28.0, 8.0)],
    sun: [
      streak(120.0, 56.0, 38.0, 3.6), streak(100.0, 108.0, 20.0, 2.4),
      Patch(16.0, 140.0, 30.0, 3.0),
    ],
    trees: [Vector(14.0, 100.0), Vector(146.0, 124.0)],
    carrot: Vector(80.0, 62.0),
    scarf: Vector(44.0, 66.0),
    hat: Vector(118.0, 54.0),
  },
  Hill {
    name: "Molehills",
    advice: "Every bump has its own idea. A firm push holds its line better than a gentle one.",
    seed: 41,
    throws: 7,
    site: Vector(100.0, 143.0),
    bumpiness: 1.2,
    mounds: [
      Patch(50.0, 40.0, 14.0, 2.6), Patch(104.0, 36.0, 14.0, 2.6), Patch(80.0, 76.0, 14.0, 2.6),
      Patch(136.0, 90.0, 14.0, 2.6), Patch(42.0, 98.0, 14.0, 2.6),
    ],
    drifts: [streak(120.0, 76.0, 24.0, 8.0)],
    sun: [streak(78.0, 68.0, 40.0, 3.8), Patch(20.0, 70.0, 26.0, 3.0)],
    trees: [Vector(22.0, 132.0)],
    carrot: Vector(86.0, 44.0),
    scarf: Vector(120.0, 60.0),
    hat: Vector(100.0, 72.0),
  },
  Hill {
    name: "Fir Wood",
    advice: "A small ball slips between the trunks, but it won't stay small. Plan for how wide it will get.",
    seed: 37,
    throws: 6,
    site: Vector(62.0, 143.0),
    bumpiness: 0.7,
    drifts: [streak(102.0, 72.0, 26.0, 8.0)],
    sun: [streak(36.0, 70.0, 38.0, 3.8), Patch(134.0, 132.0, 32.0, 3.0)],
    trees: [
      Vector(56.0, 36.0), Vector(98.0, 32.0), Vector(18.0, 62.0), Vector(80.0, 78.0),
      Vector(128.0, 70.0), Vector(108.0, 108.0), Vector(28.0, 116.0),
    ],
    carrot: Vector(38.0, 54.0),
    scarf: Vector(104.0, 62.0),
    hat: Vector(68.0, 52.0),
  },
  Hill {
    name: "The Knoll",
    advice: "The knoll turns every ball aside, so two of your three will have to share a way down.",
    seed: 23,
    throws: 6,
    site: Vector(80.0, 143.0),
    bumpiness: 0.6,
    mounds: [Patch(80.0, 56.0, 24.0, 5.0)],
    drifts: [streak(114.0, 80.0, 26.0, 7.0)],
    sun: [
      streak(40.0, 60.0, 40.0, 3.4), streak(62.0, 112.0, 18.0, 2.0), Patch(144.0, 134.0, 28.0, 3.0),
    ],
    trees: [Vector(80.0, 55.0), Vector(16.0, 130.0)],
    carrot: Vector(54.0, 84.0),
    scarf: Vector(118.0, 62.0),
    hat: Vector(30.0, 44.0),
  },
  Hill {
    name: "South Face",
    advice: "The sun is on nearly all of it. Roll your base first, while there's still snow to be had.",
    seed: 58,
    throws: 5,
    site: Vector(76.0, 143.0),
    bumpiness: 0.9,
    mounds: [Patch(96.0, 50.0, 16.0, 2.6)],
    drifts: [streak(112.0, 80.0, 20.0, 5.0)],
    sun: [
      streak(40.0, 66.0, 46.0, 3.0), streak(116.0, 60.0, 44.0, 3.2), streak(78.0, 90.0, 30.0, 2.2),
    ],
    trees: [Vector(60.0, 50.0), Vector(138.0, 122.0)],
    carrot: Vector(76.0, 70.0),
    scarf: Vector(110.0, 80.0),
    hat: Vector(44.0, 66.0),
  },
]
