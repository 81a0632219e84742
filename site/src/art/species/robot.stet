// A tin robot on springs and wheels, with a spanner and a bright idea.
import ../../rules/shape { Shape }
import ../pen { box, disc, dot, follow, line, oval, solid, tube, twice }
import ../sketch { Limb, PartSketch, Sketch, arm, crest, eye, leg, trim }

pub fn sketch() -> Sketch {
  limb = holding_arm()
  Sketch {
    head: head(),
    middle: middle(limb),
    legs: legs(),
    limb,
    hat_size: 115,
    has_flat_head: true,
  }
}

fn head() -> PartSketch {
  lens = [
    disc(:steel, 0, 0, 32), disc(:gold, 0, 0, 22), dot(:ink, 0, 0, 10), dot(:white, -4, -4, 3),
  ]
  aerial = [
    line("M 0 -16 L -14 -28 L 14 -40 L -14 -52 L 0 -62"),
    disc(:red, 0, -76, 16),
    oval(:steel, 0, 0, 34, 20),
  ] + twice([line("M 28 -90 Q 38 -76 28 -62"), line("M 42 -98 Q 58 -76 42 -54")])

  ear = [tube(:gold, "M 10 0 L 44 0", 16, 8), box(:steel, 8, 0, 26, 62)]
  PartSketch {
    side: follow(
      "M 0 -228 L 92 -228 Q 114 -228 114 -206 L 114 -70 Q 114 -48 92 -48 L 46 -48"
        + " Q 36 -48 36 -36 L 36 0"
    ),
    markings: [
      box(:steel, 0, -18, 260, 60),
      line("M -90 -31 L 90 -31"),
      line("M -90 -15 L 90 -15"),
      box(:white, 0, -86, 124, 34, corner: 14),
      line("M 0 -103 L 0 -69"),
      solid(:red, "M 0 -142 L 14 -118 L -14 -118"),
    ]
      + twice([
        line("M 20 -103 L 20 -69"),
        line("M 40 -103 L 40 -69"),
        dot(:ink, 96, -210, 4),
        dot(:ink, 96, -66, 4),
      ]),
    attachments: eye(50, -168, lens).pair()
      + trim("ear", 112, -140, ear).pair()
      + [crest("aerial", 0, -226, aerial)],
  }
}

fn holding_arm() -> Limb {
  claw: List<Shape> = [tube(:red, "M 18 -16 C -26 -40 -26 40 18 16", 14, 14)]
  jointed = [
    tube(:steel, "M 0 0 L 56 92", 28, 28),
    tube(:steel, "M 56 92 L 112 92", 24, 24),
    disc(:dark_coat, 56, 92, 19),
    disc(:dark_coat, 10, 4, 32),
  ]

  Limb { empty: arm("arm", 104, 88, jointed).ending(132, 92, claw), palm: 24 }
}

fn middle(limb: Limb) -> PartSketch {
  PartSketch {
    side: follow(
      "M 36 0 L 36 24 Q 36 38 50 38 L 98 38 Q 118 38 118 58 L 114 244"
        + " Q 114 262 100 264 Q 90 266 90 282 L 90 310"
    ),
    markings: bellows() + control_panel(),
    attachments: [limb.holding(:light_bulb), limb.holding(:spanner).on_left()],
  }
}

fn bellows() -> List<Shape> {
  [
    box(:steel, 0, 8, 280, 60),
    line("M -90 18 L 90 18"),
    box(:steel, 0, 294, 280, 60),
    line("M -130 287 L 130 287"),
  ]
}

fn control_panel() -> List<Shape> {
  [
    box(:cream, 0, 122, 160, 100, corner: 14),
    solid(:red, "M 0 156 C -64 116 -24 72 0 104 C 24 72 64 116 0 156"),
    line("M -72 124 L -46 124"),
    line("M 46 124 L 72 124"),
    disc(:gold, -58, 214, 16),
    disc(:green, -16, 214, 16),
    box(:white, 50, 214, 60, 32),
    line("M 40 228 L 58 205"),
  ]
}

fn legs() -> PartSketch {
  coils = List.filled_by(6, i => oval(:steel, F64(i) * 3.0, 24.0 + F64(i) * 19.0, 29, 12))
  strut = [tube(:slate, "M 0 0 L 20 160", 16, 16)] + coils
  wheel = [
    disc(:slate, 0, -42, 42),
    disc(:gold, 0, -42, 24),
    line("M -17 -59 L 17 -25"),
    line("M 17 -59 L -17 -25"),
    disc(:red, 0, -42, 8),
  ]

  PartSketch {
    side: follow("M 90 0 L 90 16 Q 90 28 100 30 Q 110 32 108 46 L 100 84 Q 96 100 80 100 L 0 100"),
    markings: [box(:steel, 0, 0, 280, 58), box(:light_coat, 0, 65, 70, 32)]
      + [line("M -20 59 L 20 59"), line("M -20 71 L 20 71")]
      + twice([dot(:ink, 72, 65, 5)]),
    attachments: leg("leg", 54, 86, strut).ending(21, 212, wheel).pair(),
  }
}
