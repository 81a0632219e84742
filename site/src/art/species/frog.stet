// A frog prince in spotted trunks, with a trumpet and an ice cream.
import ../../rules/shape { Shape }
import ../kit { round_eye }
import ../pen { box, disc, dot, follow, line, oval, solid, tube, twice }
import ../sketch { Limb, PartSketch, Sketch, arm, eye, hat, leg }

pub fn sketch() -> Sketch {
  limb = holding_arm()
  Sketch {
    head: head(),
    middle: middle(limb),
    legs: legs(),
    limb,
    hat_size: 110,
    has_eyes_on_top: true,
  }
}

fn head() -> PartSketch {
  PartSketch {
    side: follow("M 0 -204 C 90 -204 152 -166 152 -116 C 152 -56 58 -56 58 0"),
    markings: [
      solid(:light_coat, "M -170 -124 Q 0 -70 170 -124 Q 0 100 -170 -124"),
      solid(:ink, "M -96 -106 Q 0 -88 96 -106 C 60 -34 -60 -34 -96 -106"),
      solid(:pink, "M -36 -60 C -30 -86 30 -86 36 -60 Q 0 -46 -36 -60"),
    ] + twice([dot(:ink, 14, -138, 5), dot(:pink, 112, -134, 15)]),
    attachments: eye(76, -198, [disc(:coat, 0, 0, 43)] + round_eye(30)).pair()
      + [hat(:crown, -202)],
  }
}

fn holding_arm() -> Limb {
  thin_arm = [tube(:coat, "M 0 0 C 40 60 60 110 126 92", 36, 22)]
  Limb { empty: arm("arm", 78, 104, thin_arm).ending(140, 86, fingers()), palm: 10 }
}

fn middle(limb: Limb) -> PartSketch {
  PartSketch {
    side: follow("M 58 0 C 58 50 124 90 124 200 C 124 250 108 270 108 310"),
    markings: [oval(:light_coat, 0, 196, 78, 102), line("M -7 252 Q 0 262 7 252")]
      + twice([
        solid(:red, "M 0 46 L 50 20 Q 60 46 50 72"),
        dot(:dark_coat, 100, 190, 10),
        dot(:dark_coat, 82, 124, 8),
        dot(:dark_coat, 98, 244, 7),
      ])
      + [disc(:red, 0, 46, 12)],
    attachments: [limb.holding(:trumpet), limb.holding(:ice_cream).on_left()],
  }
}

fn fingers() -> List<Shape> {
  [
    tube(:coat, "M -14 2 L 14 -14", 12, 16),
    tube(:coat, "M -14 4 L 14 18", 12, 16),
    tube(:coat, "M -16 4 L 18 2", 18, 16),
  ]
}

fn legs() -> PartSketch {
  folded = [
    tube(:coat, "M 116 62 Q 80 130 30 186", 40, 22),
    tube(:coat, "M 0 0 Q 60 10 116 60", 70, 42),
    dot(:dark_coat, 78, 30, 9),
    dot(:dark_coat, 106, 56, 6),
  ]

  webbed = [
    solid(:light_coat, "M 0 -34 L 86 -46 Q 72 -30 92 -22 Q 62 -20 56 -6"),
    tube(:coat, "M 0 -34 L 90 -46", 16, 15),
    tube(:coat, "M 0 -32 L 54 -8", 16, 15),
    tube(:coat, "M -4 -34 L 98 -18", 22, 15),
  ]

  PartSketch {
    side: follow("M 108 0 C 108 80 70 124 0 124"),
    paint: :red,
    markings: [box(:white, 0, 0, 300, 44), disc(:white, 0, 56, 12)]
      + twice([disc(:white, 66, 50, 12), disc(:white, 32, 94, 12)]),
    attachments: leg("leg", 58, 72, folded).ending(30, 224, webbed).pair(),
  }
}
