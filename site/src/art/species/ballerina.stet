// A ballerina on her toes, with a wand and a flower.
import ../kit { hand, puffs, round_eye }
import ../pen { box, disc, dot, follow, line, solid, star, tube, twice }
import ../sketch { Limb, PartSketch, Sketch, arm, crest, eye, hat, leg, trim }

pub fn sketch() -> Sketch {
  limb = holding_arm()
  Sketch { head: head(), middle: middle(limb), legs: legs(), limb, hat_size: 95 }
}

fn head() -> PartSketch {
  bun = puffs(:ink, [(-24, -42, 28), (0, -60, 28), (24, -42, 28), (0, -26, 34)])
  lashes = round_eye(21) + [line("M 15 -15 L 25 -23"), line("M 20 -6 L 32 -10")]
  ear = [disc(:skin, 4, 0, 17), disc(:gold, 8, 26, 10)]
  PartSketch {
    side: follow(
      "M 0 -236 C 62 -236 96 -196 96 -142 C 96 -84 60 -58 40 -48 Q 30 -42 30 -24 L 30 0"
    ),
    paint: :skin,
    markings: twice([
      solid(:ink, "M 0 -250 L 120 -250 L 110 -136 Q 30 -156 0 -206"),
      dot(:coat, 60, -102, 13),
    ])
      + [
        line("M -9 -112 Q 0 -102 9 -112"),
        solid(:white, "M -30 -90 Q 0 -84 30 -90 C 20 -58 -20 -58 -30 -90"),
        box(:coat, 0, -18, 160, 14),
      ],
    attachments: trim("ear", 94, -128, ear).pair()
      + eye(37, -138, lashes).pair()
      + [hat(:tiara, -232, over: bun).in_front(), crest("bun", 0, -232, bun).in_front()],
  }
}

fn holding_arm() -> Limb {
  slender = [tube(:skin, "M 0 0 Q 60 110 136 86", 32, 20)]
    + puffs(:light_coat, [(12, -6, 24), (30, 14, 22), (12, 34, 22)])
  Limb { empty: arm("arm", 82, 76, slender).ending(146, 84, hand(:skin)) }
}

fn middle(limb: Limb) -> PartSketch {
  PartSketch {
    side: follow("M 30 0 C 30 34 60 36 80 48 C 108 68 100 130 90 180 C 80 230 72 260 72 310"),
    markings: [
      solid(:skin, "M -70 -10 L 70 -10 L 66 44 C 60 110 -60 110 -66 44"),
      solid(:light_coat, "M -38 86 Q 0 102 38 86 L 14 266 L -14 266"),
      line("M -32 122 L 26 160 L -21 200 L 16 240"),
      line("M 32 122 L -26 160 L 21 200 L -16 240"),
      box(:dark_coat, 0, 278, 260, 26),
    ],
    attachments: [limb.holding(:wand), limb.holding(:flower).on_left()],
  }
}

fn legs() -> PartSketch {
  tights = [tube(:light_coat, "M 0 0 Q 14 80 4 164", 52, 22), line("M -6 134 L 17 148 L -6 160")]

  slipper = [tube(:coat, "M -2 -54 Q 10 -34 6 -12", 32, 22), disc(:white, 4, -50, 7)]
  PartSketch {
    side: follow(
      "M 72 0 C 72 34 120 36 164 66 Q 172 94 146 94 Q 144 122 116 110 Q 104 136 72 118"
        + " Q 46 140 24 122 Q 12 132 0 132"
    ),
    paint: :light_coat,
    markings: [
      solid(
        :coat,
        "M -150 -10 L 150 -10 L 146 50 Q 140 80 106 70 Q 88 98 58 80 Q 30 106 0 86"
          + " Q -30 106 -58 80 Q -88 98 -106 70 Q -140 80 -146 50",
      ),
    ] + twice([line("M 26 30 L 34 62"), line("M 62 32 L 84 56")]),
    attachments: leg("leg", 36, 84, tights).ending(4, 214, slipper).pair(),
  }
}
