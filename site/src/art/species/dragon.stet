// A dragon with a marshmallow to toast, and some treasure.
import ../../rules/shape { Shape }
import ../kit { hand, round_eye }
import ../pen { box, disc, dot, follow, line, oval, solid, star, tube, twice }
import ../sketch { Limb, PartSketch, Sketch, arm, crest, eye, leg, trim }

pub fn sketch() -> Sketch {
  limb = holding_arm()
  Sketch { head: head(), middle: middle(limb), legs: legs(), limb, hat_size: 90 }
}

fn head() -> PartSketch {
  horn = [
    tube(:cream, "M 0 6 Q 44 -30 26 -92", 40, 8),
    line("M 8 -34 L 36 -22"),
    line("M 20 -56 L 40 -52"),
  ]
  frill = [
    solid(:gold, "M -10 -30 L 70 -52 Q 46 -26 74 -6 Q 44 4 56 34 L -10 26"),
    line("M 0 0 L 54 -8"),
  ]
  PartSketch {
    side: follow(
      "M 0 -236 C 56 -236 88 -206 88 -164 Q 88 -140 104 -122 C 124 -90 104 -58 72 -50"
        + " Q 48 -42 48 -16 L 48 0"
    ),
    markings: [
      box(:light_coat, 0, -14, 52, 70),
      line("M -26 -20 L 26 -20"),
      oval(:light_coat, 0, -96, 98, 50),
      line("M -74 -92 Q 0 -56 74 -92"),
      solid(:gold, "M 0 -236 L 13 -208 L 0 -196 L -13 -208"),
    ] + twice([oval(:ink, 30, -118, 8, 11), solid(:white, "M 30 -77 L 44 -54 L 52 -83")]),
    attachments: trim("frill", 80, -166, frill).pair()
      + crest("horn", 48, -220, horn).pair()
      + eye(42, -172, round_eye(24)).pair(),
  }
}

fn holding_arm() -> Limb {
  short_arm = [tube(:coat, "M 0 0 Q 50 80 112 76", 50, 34)]
  Limb { empty: arm("arm", 92, 150, short_arm).ending(126, 76, hand(:coat)) }
}

fn middle(limb: Limb) -> PartSketch {
  wing = [
    solid(:gold, "M 0 10 L 90 -74 L 186 -40 Q 150 -30 152 4 Q 116 -6 104 30 Q 60 10 20 60"),
    line("M 90 -74 L 152 4"),
    line("M 90 -74 L 104 30"),
    tube(:dark_coat, "M 0 10 L 90 -74", 20, 14),
  ]

  PartSketch {
    side: follow("M 48 0 C 48 60 128 100 128 210 C 128 256 116 274 116 310"),
    markings: [
      solid(
        :light_coat,
        "M -26 -10 L 26 -10 C 26 90 96 170 66 330 L -66 330 C -96 170 -26 90 -26 -10",
      ),
    ] + plates([(24, 28), (66, 38), (112, 52), (160, 65), (210, 72), (260, 74)]),
    attachments: trim("wing", 70, 104, wing).pair()
      + [limb.holding(:marshmallow), limb.holding(:jewel).on_left()],
  }
}

fn legs() -> PartSketch {
  tail = [
    solid(:gold, "M 60 40 L 96 20 L 100 62"),
    solid(:gold, "M 104 56 L 116 16 L 140 44"),
    tube(:coat, "M 0 0 C 70 110 176 90 168 -14", 70, 16),
    solid(:gold, "M 166 -58 L 194 -6 L 168 -14 L 142 -2"),
  ]

  claws = List.filled_by(3, i => {
    x = 4.0 + F64(i) * 27.0
    solid(:white, "M {x - 11.0} 0 Q {x - 8.0} -22 {x} -22 Q {x + 8.0} -22 {x + 15.0} 0")
  })

  haunch = [
    tube(:coat, "M 0 0 Q 36 70 12 180", 96, 54),
    dot(:dark_coat, 36, 76, 10),
    dot(:dark_coat, 20, 104, 7),
  ]
  PartSketch {
    side: follow("M 116 0 C 116 90 64 130 0 130"),
    markings: [solid(:light_coat, "M -70 -10 L 70 -10 C 60 130 -60 130 -70 -10")]
      + plates([(16, 64), (54, 50)]),
    attachments: [trim("tail", 76, 84, tail).on_left()]
      + leg("leg", 60, 70, haunch)
        .ending(12, 228, [solid(:coat, "M -30 0 C -44 -66 76 -70 76 0")] + claws)
        .pair(),
  }
}

// The lines across its belly. Each is a height and a half width.
fn plates(rows: [(F64, F64)]) -> List<Shape> {
  rows.map(((y, half)) => line("M {-half} {y} Q 0 {y + 16.0} {half} {y}"))
}
