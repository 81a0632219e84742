// A skeleton in a dark suit, with a top hat and a cup of tea.
import ../../rules/shape { Shape }
import ../kit { hand, puffs, shoe }
import ../pen { box, disc, dot, follow, line, oval, patch, solid, tube, twice }
import ../sketch { Limb, PartSketch, Sketch, arm, eye, hat, leg }

pub fn sketch() -> Sketch {
  limb = holding_arm()
  Sketch { head: head(), middle: middle(limb), legs: legs(), limb, hat_size: 110 }
}

fn head() -> PartSketch {
  socket = [oval(:ink, 0, 0, 28, 31), dot(:white, -4, 4, 9)]
  PartSketch {
    side: follow(
      "M 0 -238 C 70 -238 112 -198 112 -148 C 112 -116 96 -98 74 -92"
        + " L 72 -62 Q 70 -38 42 -36 Q 32 -34 32 -20 L 32 0"
    ),
    paint: :white,
    markings: [
      solid(:coat, "M -110 -38 Q 0 -30 110 -38 L 110 20 L -110 20"),
      box(:white, 0, -15, 30, 16, corner: 7),
      patch(:ink, "M 0 -124 Q 18 -100 10 -95 L 0 -99 L -10 -95 Q -18 -100 0 -124"),
      line("M -56 -76 Q 0 -54 56 -76"),
      line("M 0 -79 L 0 -51"),
      line("M -66 -216 L -52 -202 L -58 -192"),
    ] + twice([line("M 20 -80 L 21 -53"), line("M 40 -84 L 42 -58")]),
    attachments: eye(46, -150, socket).pair() + [hat(:top_hat, -232).in_front()],
  }
}

fn holding_arm() -> Limb {
  bones = bone(0, 0, 58, 92) + bone(66, 100, 118, 106)
  Limb { empty: arm("arm", 90, 76, bones).ending(136, 106, hand(:white)) }
}

fn middle(limb: Limb) -> PartSketch {
  ribs = [
    tube(:white, "M 0 78 Q 50 88 84 70", 17, 13),
    tube(:white, "M 0 112 Q 54 126 90 106", 17, 13),
    tube(:white, "M 0 146 Q 50 162 84 142", 17, 13),
    tube(:white, "M 0 180 Q 40 196 68 180", 17, 13),
  ]

  spine = [17.0, 43.0, 222.0, 247.0, 272.0, 297.0].map(y => box(:white, 0, y, 30, 18, corner: 7))
  PartSketch {
    side: follow("M 32 0 C 32 30 60 36 86 46 C 118 58 116 110 110 160 C 104 220 80 250 80 310"),
    markings: twice(ribs) + spine + [tube(:white, "M 0 70 L 0 192", 24, 18)],
    attachments: [limb.holding(:teacup), limb.holding(:lollipop).on_left()],
  }
}

fn legs() -> PartSketch {
  pelvis = solid(
    :white,
    "M 0 30 C 20 30 30 10 54 14 C 84 22 62 66 30 72 Q 14 92 0 80 Q -14 92 -30 72"
      + " C -62 66 -84 22 -54 14 C -30 10 -20 30 0 30",
  )
  bones = bone(0, 0, 22, 92) + bone(22, 108, 10, 180)
  PartSketch {
    side: follow("M 80 0 C 80 30 96 40 94 70 C 92 104 40 108 0 106"),
    markings: [box(:white, 0, 14, 30, 18, corner: 7), pelvis] + twice([oval(:coat, 30, 50, 11, 9)]),
    attachments: leg("leg", 46, 76, bones).ending(10, 222, shoe(:red)).pair(),
  }
}

fn bone(x1: F64, y1: F64, x2: F64, y2: F64) -> List<Shape> {
  length = (x2 - x1).hypot(y2 - y1)
  (dx, dy) = (8.0 * (y2 - y1) / length, 8.0 * (x1 - x2) / length)
  shaft = "M {x1} {y1} L {x2} {y2}"
  knobs = [
    (x1 + dx, y1 + dy, 11.0),
    (x1 - dx, y1 - dy, 11.0),
    (x2 + dx, y2 + dy, 11.0),
    (x2 - dx, y2 - dy, 11.0),
  ]
  [tube(:white, shaft, 19, 19)]
    + puffs(:white, knobs)
    + [Shape { ..tube(:white, shaft, 15, 15), style: :patch(:white) }]
}
