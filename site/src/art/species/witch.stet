// A witch in striped stockings, with a broom and a potion.
import ../kit { hand, round_eye }
import ../pen { box, disc, dot, follow, line, solid, star, tube, twice }
import ../sketch { Limb, PartSketch, Sketch, arm, eye, hat, leg, trim }

pub fn sketch() -> Sketch {
  limb = holding_arm()
  Sketch { head: head(), middle: middle(limb), legs: legs(), limb, hat_size: 105 }
}

fn head() -> PartSketch {
  hair = [
    tube(:orange, "M 0 0 Q 10 70 44 128", 40, 12),
    tube(:orange, "M 0 0 Q 30 60 72 94", 40, 12),
    tube(:orange, "M 0 0 Q 40 40 84 50", 40, 12),
  ]

  nose = [
    solid(:green, "M 0 -12 Q 44 -10 74 26 Q 30 28 0 18 C -18 14 -18 -12 0 -12"),
    disc(:green, 36, -5, 6),
  ]
  PartSketch {
    side: follow("M 0 -216 C 56 -216 88 -186 88 -138 C 88 -76 36 -66 36 -22 L 36 0"),
    paint: :green,
    markings: [
      solid(:ink, "M -46 -94 Q 0 -80 40 -88 C 24 -46 -32 -50 -46 -94"),
      box(:white, -10, -79, 16, 17),
      line("M -30 -42 Q 0 -20 30 -42"),
      dot(:pink, -62, -118, 13),
    ],
    attachments: trim("hair", 70, -176, hair).pair()
      + eye(35, -152, round_eye(22)).pair()
      + [trim("nose", 0, -120, nose).in_front(), hat(:witchs_hat, -198).in_front()],
  }
}

fn holding_arm() -> Limb {
  sleeve = [
    tube(:green, "M 70 80 L 130 92", 20, 18),
    solid(:coat, "M -10 -24 Q 50 30 112 62 L 98 84 L 104 108 L 86 116 L 82 142 Q 20 90 -20 20"),
  ]

  Limb { empty: arm("arm", 84, 76, sleeve).ending(140, 92, hand(:green)) }
}

fn middle(limb: Limb) -> PartSketch {
  PartSketch {
    side: follow("M 36 0 C 36 30 66 34 88 52 C 116 78 108 130 100 180 C 94 230 86 260 86 310"),
    markings: twice([solid(:dark_coat, "M 0 44 L 30 -10 L 110 20 L 56 94")]) + [
      disc(:gold, 0, 46, 12),
      star(:gold, -46, 144, 22),
      star(:gold, 44, 128, 15),
      star(:gold, 24, 196, 19),
      star(:gold, -40, 212, 12),
      box(:dark_coat, 0, 272, 260, 34),
      box(:gold, 0, 272, 52, 46),
      box(:dark_coat, 0, 272, 26, 22),
    ],
    attachments: [limb.holding(:potion), limb.holding(:broom).on_left()],
  }
}

fn legs() -> PartSketch {
  stocking = [tube(:white, "M 0 0 L 0 164", 32, 32)]
    + List.filled_by(5, i => box(:red, 0, 18.0 + F64(i) * 30.0, 32, 15, corner: 1))
  boot = [
    solid(:slate, "M -22 -62 L 22 -62 L 20 -36 Q 80 -14 100 -54 C 112 -4 50 2 6 -6 L 4 0 L -20 0"),
    disc(:gold, 100, -56, 8),
    box(:gold, 14, -26, 18, 18),
  ]

  PartSketch {
    side: follow("M 86 0 C 86 40 130 80 152 138 L 114 124 L 94 148 L 62 126 L 32 150 L 0 128"),
    markings: [
      box(:green, 62, 78, 44, 40),
      line("M 34 70 L 46 70"),
      line("M 34 86 L 46 86"),
      star(:gold, -60, 84, 20),
      star(:gold, -8, 44, 13),
    ],
    attachments: leg("leg", 46, 92, stocking).ending(0, 206, boot).pair(),
  }
}
