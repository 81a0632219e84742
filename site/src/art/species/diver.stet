// A deep-sea diver in a brass helmet and flippers, who has caught a fish and an anchor.
import ../kit { hand, round_eye }
import ../pen { box, disc, dot, follow, line, oval, solid, star, tube, twice }
import ../sketch { Limb, PartSketch, Sketch, arm, crest, eye, leg, trim }

pub fn sketch() -> Sketch {
  limb = holding_arm()
  Sketch { head: head(), middle: middle(limb), legs: legs(), limb, hat_size: 115 }
}

fn head() -> PartSketch {
  air_hose = [
    tube(:slate, "M 0 -20 C 0 -74 70 -70 84 -36", 18, 18),
    box(:brass, 0, -8, 50, 34),
    disc(:sky, 112, -34, 10),
    disc(:sky, 136, -60, 15),
    disc(:sky, 108, -76, 7),
  ]

  PartSketch {
    side: follow(
      "M 0 -244 C 66 -244 118 -198 118 -138 C 118 -96 96 -66 72 -52"
        + " Q 80 -34 66 -28 Q 54 -24 54 -12 L 54 0"
    ),
    paint: :brass,
    markings: [
      box(:coat, 0, -6, 220, 44),
      box(:brass, 0, -40, 220, 24),
      disc(:gold, 0, -144, 86),
      disc(:sky, 0, -144, 69),
      oval(:skin, 0, -138, 56, 58),
      solid(:white, "M -20 -108 Q 0 -82 20 -108"),
    ]
      + twice([
        solid(:brown, "M 0 -128 C 20 -138 30 -116 48 -126 C 44 -100 10 -104 0 -114"),
        dot(:ink, 55, -199, 4),
        dot(:ink, 55, -89, 4),
        dot(:ink, 77, -144, 4),
        dot(:ink, 36, -40, 4),
      ])
      + [oval(:nose, 0, -132, 12, 10), dot(:ink, 0, -221, 4), dot(:ink, 0, -67, 4)],
    attachments: eye(23, -160, round_eye(16)).pair()
      + trim("porthole", 112, -140, [box(:gold, 6, 0, 34, 70, corner: 12)]).pair()
      + [crest("air hose", 0, -240, air_hose)],
  }
}

fn holding_arm() -> Limb {
  sleeve = [tube(:coat, "M 0 0 Q 56 96 114 94", 56, 44), line("M 34 84 Q 52 76 60 58")]
  Limb { empty: arm("arm", 94, 78, sleeve).ending(138, 90, hand(:slate)) }
}

fn middle(limb: Limb) -> PartSketch {
  PartSketch {
    side: follow("M 54 0 C 54 24 80 28 98 42 C 130 68 126 130 122 180 C 118 240 108 270 108 310"),
    markings: [
      solid(:brass, "M -130 20 L 130 20 C 110 130 -110 130 -130 20"),
      dot(:ink, 0, 86, 5),
      disc(:steel, 0, 170, 42),
      disc(:white, 0, 170, 32),
      tube(:red, "M 0 170 L 17 152", 10, 5),
      box(:brown, 0, 262, 300, 30),
      box(:gold, 0, 262, 40, 42),
    ] + twice([dot(:ink, 42, 80, 5), dot(:ink, 78, 60, 5), box(:slate, 70, 262, 36, 48)]),
    attachments: [limb.holding(:fish), limb.holding(:anchor).on_left()],
  }
}

fn legs() -> PartSketch {
  trouser = [
    tube(:coat, "M 0 0 Q 18 90 10 176", 78, 56),
    oval(:dark_coat, 12, 96, 21, 26),
    box(:brass, 10, 184, 64, 18),
  ]

  flipper = [
    solid(
      :navy,
      "M -20 -46 L 22 -46 Q 70 -40 128 -44 Q 112 -28 132 -20 Q 112 -12 124 0 L -12 0"
        + " Q -30 -14 -20 -46",
    ),
    line("M 40 -28 L 104 -28"),
    line("M 40 -16 L 104 -12"),
  ]

  PartSketch {
    side: follow("M 108 0 C 108 30 114 50 106 78 C 96 110 40 116 0 114"),
    markings: [line("M 0 30 L 0 114"), star(:pink, 58, 56, 28)],
    attachments: leg("leg", 56, 66, trouser).ending(10, 234, flipper).pair(),
  }
}
