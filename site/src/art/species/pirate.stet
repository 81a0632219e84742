// A pirate with a hook, a wooden leg and a sword.
import ../kit { hand, round_eye }
import ../pen { box, disc, dot, follow, line, oval, solid, tube, twice }
import ../sketch { Attachment, Limb, PartSketch, Sketch, arm, eye, hat, leg, trim }

pub fn sketch() -> Sketch {
  limb = holding_arm()
  Sketch { head: head(), middle: middle(limb), legs: legs(), limb, hat_size: 105 }
}

fn head() -> PartSketch {
  PartSketch {
    side: follow(
      "M 0 -226 C 60 -226 92 -196 92 -146 Q 116 -126 104 -104 Q 116 -76 90 -66"
        + " Q 92 -38 62 -36 Q 50 -30 50 -14 L 50 0"
    ),
    paint: :skin,
    markings: [
      solid(
        :orange,
        "M -130 -156 Q -60 -96 0 -122 Q 60 -96 130 -156 L 130 -44 L 62 -36"
          + " Q 50 -10 24 -22 Q 0 0 -24 -22 Q -50 -10 -62 -36 L -130 -44",
      ),
      solid(:ink, "M -42 -92 Q 0 -84 42 -92 C 30 -42 -30 -42 -42 -92"),
      box(:white, -12, -79, 18, 18),
      box(:gold, 8, -79, 18, 18),
      line("M -100 -140 L 80 -206"),
      oval(:nose, 0, -124, 20, 17),
    ],
    attachments: [
      trim("earring", 92, -152, [disc(:gold, 18, 24, 14), disc(:skin, 6, 0, 18)]),
      trim("ear", 92, -152, [disc(:skin, 6, 0, 18)]).on_left(),
      eye(38, -160, round_eye(22)),
      eye(38, -158, [oval(:ink, 0, 0, 25, 22)]).on_left(),
      hat(:pirates_hat, -204).in_front(),
    ],
  }
}

fn holding_arm() -> Limb {
  sleeve = [tube(:coat, "M 0 0 Q 50 100 100 96", 54, 44), box(:gold, 110, 95, 24, 58, corner: 8)]
  Limb { empty: arm("arm", 96, 80, sleeve).ending(138, 94, hand(:skin)) }
}

fn middle(limb: Limb) -> PartSketch {
  hook = [tube(:steel, "M 0 0 L 16 -6 C 62 0 58 -72 16 -52", 13, 6), oval(:slate, -2, 0, 15, 23)]

  PartSketch {
    side: follow("M 50 0 C 50 28 80 32 100 46 C 130 70 126 130 124 180 C 122 240 112 270 112 310"),
    paint: :white,
    markings: List.filled_by(5, i => box(:navy, 0, 66.0 + F64(i) * 42.0, 140, 18))
      + [
        solid(:skin, "M -70 -10 L 70 -10 C 50 50 -50 50 -70 -10"),
        box(:brown, 0, 274, 280, 36),
        box(:gold, 0, 274, 54, 48),
        box(:brown, 0, 274, 28, 24),
      ]
      + twice([
        solid(:coat, "M 56 10 Q 26 130 66 320 L 160 320 L 160 10"),
        solid(:dark_coat, "M 54 14 L 96 70 L 44 140 Q 42 70 54 14"),
        disc(:gold, 70, 170, 9),
        disc(:gold, 76, 216, 9),
      ]),
    attachments: [
      limb.holding(:sword),
      Attachment { ..limb.holding(:nothing), name: "hook" }.ending(128, 94, hook).on_left(),
    ],
  }
}

fn legs() -> PartSketch {
  breeches = solid(:navy, "M -42 -10 L 42 -10 L 48 100 L 30 88 L 16 104 L 0 88 L -16 104 L -36 90")
  boot = [
    solid(:slate, "M -26 0 L -26 -66 L 24 -66 L 24 -40 C 66 -48 86 -26 84 0"),
    box(:brown, -1, -68, 66, 24),
    box(:gold, 24, -26, 18, 20),
  ]

  peg = [tube(:brass, "M 6 110 L 6 214", 28, 14), box(:brown, 6, 106, 56, 34, corner: 12)]
  PartSketch {
    side: follow("M 112 0 C 112 30 114 50 106 76 C 96 106 40 112 0 110"),
    paint: :navy,
    markings: [box(:gold, -54, 50, 42, 38), line("M -82 42 L -68 42"), line("M -82 58 L -68 58")]
      + [line("M 0 26 L 0 110")],
    attachments: [
      leg("boot", 56, 70, [tube(:white, "M 6 60 L 6 170", 38, 34), breeches]).ending(6, 228, boot),
      leg("wooden leg", 56, 70, peg + [breeches])
        .ending(6, 228, [box(:brown, 0, -9, 28, 18)])
        .on_left(),
    ],
  }
}
