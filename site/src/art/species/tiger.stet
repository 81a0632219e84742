// A tiger at a party, with a balloon and a slice of cake.
import ../../rules/shape { Shape }
import ../kit { round_eye }
import ../pen { disc, dot, follow, line, oval, patch, solid, tube, twice }
import ../sketch { Limb, PartSketch, Sketch, arm, eye, hat, leg, trim }

pub fn sketch() -> Sketch {
  limb = holding_arm()
  Sketch { head: head(), middle: middle(limb), legs: legs(), limb, hat_size: 115 }
}

fn head() -> PartSketch {
  whiskers = [line("M 0 0 L 96 -14"), line("M 0 12 L 98 18")]
  ear = [disc(:coat, 10, -14, 38), disc(:pink, 12, -16, 20)]
  PartSketch {
    side: follow(
      "M 0 -230 C 76 -230 116 -196 120 -146 L 142 -122 L 124 -112 L 138 -88 L 112 -82"
        + " C 90 -46 56 -50 56 0"
    ),
    markings: [oval(:pink, 0, -64, 17, 22)]
      + twice([
        oval(:white, 29, -92, 37, 28),
        stripe(126, -152, -44),
        stripe(118, -182, -34),
        stripe(76, -24, -48),
      ])
      + [
        solid(:pink, "M -20 -126 Q 0 -134 20 -126 Q 12 -104 0 -104 Q -12 -104 -20 -126"),
        patch(:ink, "M -32 -204 Q 0 -216 32 -204 Q 0 -198 -32 -204"),
      ],
    attachments: trim("ear", 82, -200, ear).pair()
      + eye(47, -158, round_eye(24)).pair()
      + trim("whiskers", 46, -98, whiskers).in_front().pair()
      + [hat(:party_hat, -230).in_front()],
  }
}

fn holding_arm() -> Limb {
  foreleg = [
    tube(:coat, "M 0 0 Q 50 100 122 96", 56, 42),
    patch(:ink, "M 22 74 L 56 58 L 34 88"),
    patch(:ink, "M 66 110 L 84 78 L 82 116"),
  ]

  Limb { empty: arm("arm", 92, 84, foreleg).ending(134, 96, paw()) }
}

fn middle(limb: Limb) -> PartSketch {
  PartSketch {
    side: follow("M 56 0 C 56 30 90 36 106 66 C 130 120 122 180 118 220 C 114 260 104 276 104 310"),
    markings: [
      oval(:light_coat, 0, 178, 62, 114),
      line("M -20 102 L -10 118 L 0 104 L 10 118 L 20 102"),
    ]
      + twice([
        stripe(96, 44, -62), stripe(128, 104, -62), stripe(134, 158, -60), stripe(130, 212, -56),
        stripe(120, 268, -60),
      ]),
    attachments: [limb.holding(:balloon), limb.holding(:cake).on_left()],
  }
}

fn legs() -> PartSketch {
  tail = [
    tube(:coat, "M 0 0 C 90 90 170 70 150 -34", 30, 26),
    tube(:ink, "M 152 -20 L 150 -34", 26, 26),
    patch(:ink, "M 70 66 L 84 42 L 90 72"),
    patch(:ink, "M 146 50 L 128 28 L 158 34"),
  ]

  haunch = [
    tube(:coat, "M 0 0 Q 26 90 8 190", 88, 52),
    stripe(49, 72, -50),
    stripe(46, 116, -44),
    stripe(41, 156, -36),
  ]
  foot = [
    solid(:light_coat, "M -28 0 C -44 -62 76 -68 74 0"),
    line("M 24 0 L 22 -20"),
    line("M 50 0 L 46 -20"),
  ]

  PartSketch {
    side: follow("M 104 0 C 104 30 110 50 104 76 C 94 112 40 120 0 118"),
    markings: twice([stripe(116, 24, -66), stripe(112, 68, -54)]),
    attachments: [trim("tail", 84, 70, tail)]
      + leg("leg", 56, 64, haunch).ending(8, 234, foot).pair(),
  }
}

fn paw() -> List<Shape> {
  [disc(:light_coat, 0, 0, 25), line("M 8 -8 L 23 -8"), line("M 8 8 L 23 8")]
}

// A stripe that starts at an edge and comes to a point.
fn stripe(x: F64, y: F64, length: F64) -> Shape {
  patch(:ink, "M {x} {y - 12.0} L {x + length} {y + 6.0} L {x} {y + 12.0}")
}
