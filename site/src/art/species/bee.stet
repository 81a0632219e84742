// A bee in wellingtons, with a pot of honey and an umbrella.
import ../../rules/shape { Shape }
import ../kit { hand, round_eye }
import ../pen { box, disc, dot, follow, line, oval, solid, tube, twice }
import ../sketch { Limb, PartSketch, Sketch, arm, crest, eye, leg, trim }

pub fn sketch() -> Sketch {
  limb = holding_arm()
  Sketch { head: head(), middle: middle(limb), legs: legs(), limb, hat_size: 110 }
}

fn head() -> PartSketch {
  feeler = [tube(:slate, "M 0 8 C 0 -50 30 -90 70 -76", 10, 8), disc(:coat, 76, -72, 19)]
  PartSketch {
    side: follow(
      "M 0 -232 C 70 -232 114 -190 114 -136 C 114 -84 76 -56 52 -46 Q 40 -40 40 -22 L 40 0"
    ),
    markings: [
      solid(:slate, "M -130 -170 Q -50 -226 0 -184 Q 50 -226 130 -170 L 130 -250 L -130 -250"),
      solid(:slate, "M -110 -54 Q 0 -24 110 -54 L 110 20 L -110 20"),
      line("M -44 -96 Q 0 -50 44 -96"),
      disc(:orange, 0, -112, 11),
    ] + twice([dot(:pink, 76, -102, 16)]),
    attachments: crest("feeler", 36, -224, feeler).pair() + eye(46, -148, round_eye(31)).pair(),
  }
}

fn holding_arm() -> Limb {
  thin_arm = [tube(:slate, "M 0 0 Q 60 80 116 62", 20, 16)]
  Limb { empty: arm("arm", 96, 170, thin_arm).ending(126, 60, hand(:white)) }
}

fn middle(limb: Limb) -> PartSketch {
  wings = [
    tube(:sky, "M 0 10 L 96 26", 14, 62),
    tube(:sky, "M 0 0 L 110 -42", 16, 88),
    line("M 30 -12 L 116 -44"),
    line("M 76 -29 L 112 -18"),
  ]

  PartSketch {
    side: follow("M 40 0 C 40 40 122 70 122 190 C 122 250 104 270 104 310"),
    markings: [110.0, 180.0, 250.0].map(y => stripe(y)) + [
      solid(
        :cream,
        "M -100 20 L -60 -10 L 60 -10 L 100 20 Q 84 78 52 62 Q 28 92 0 70 Q -28 92 -52 62 Q -84 78 -100 20",
      ),
    ],
    attachments: trim("wing", 70, 104, wings).pair()
      + [limb.holding(:honey_pot), limb.holding(:umbrella).on_left()],
  }
}

fn legs() -> PartSketch {
  wellington = [
    solid(:green, "M -24 0 L -24 -84 L 24 -84 L 22 -42 C 62 -46 78 -24 76 0"),
    box(:white, 0, -82, 56, 16),
    box(:slate, 26, -5, 104, 10),
  ]

  thin_leg = [tube(:slate, "M 0 0 Q 44 70 24 178", 22, 18)]
  PartSketch {
    side: follow("M 104 0 C 104 70 60 130 0 144"),
    markings: [stripe(14), stripe(80)],
    attachments: [trim("sting", 0, 134, [solid(:steel, "M -16 0 L 0 62 L 16 0")])]
      + leg("leg", 58, 70, thin_leg).ending(26, 228, wellington).pair(),
  }
}

fn stripe(y: F64) -> Shape {
  solid(
    :slate,
    "M -150 {y - 14.0} Q 0 {y + 20.0} 150 {y - 14.0} L 150 {y + 18.0} Q 0 {y + 52.0} -150 {y + 18.0}",
  )
}
