// An octopus in a sailor's suit. Four of its arms are on its middle, and it stands on the rest.
import ../../rules/shape { Shape }
import ../kit { round_eye }
import ../pen { box, disc, dot, follow, line, oval, solid, star, tube, twice }
import ../props { Prop }
import ../sketch { Limb, PartSketch, Sketch, arm, eye, hat, leg }

pub fn sketch() -> Sketch {
  limb = holding_arm()
  Sketch { head: head(), middle: middle(limb), legs: legs(), limb, hat_size: 125 }
}

fn head() -> PartSketch {
  PartSketch {
    side: follow("M 0 -250 C 86 -250 134 -204 134 -148 C 134 -76 62 -64 62 0"),
    markings: [
      disc(:light_coat, -84, -196, 14),
      disc(:light_coat, -54, -214, 8),
      disc(:light_coat, 92, -186, 10),
      disc(:light_coat, 68, -206, 7),
      oval(:dark_coat, 0, -64, 25, 22),
      oval(:ink, 0, -64, 11, 10),
    ] + twice([dot(:light_coat, 80, -94, 15)]),
    attachments: eye(46, -136, round_eye(34)).pair() + [hat(:sailors_cap, -246).in_front()],
  }
}

fn holding_arm() -> Limb {
  upper =
    [tube(:coat, "M 0 0 C 60 70 140 70 140 0", 50, 18)] + suckers([(48, 42), (80, 50), (110, 46)])
  wrap = [tube(:coat, "M -11 9 L 11 3", 15, 15), tube(:coat, "M -11 -4 L 11 -10", 14, 11)]
  Limb { empty: arm("tentacle", 86, 96, upper).ending(139, 6, []), palm: 7, wrap }
}

fn middle(limb: Limb) -> PartSketch {
  lower = [tube(:coat, "M 0 0 C 50 80 130 80 146 36 Q 150 8 124 16", 48, 12)]
    + suckers([(42, 46), (72, 60), (102, 62)])
  PartSketch {
    side: follow("M 62 0 C 62 36 108 50 112 130 C 116 200 100 250 100 310"),
    paint: :white,
    markings: List.filled_by(5, i => box(:navy, 0, 108.0 + F64(i) * 44.0, 280, 20))
      + [
        solid(:navy, "M -130 30 L 0 -20 L 130 30 L 0 106"),
        solid(:coat, "M -76 -10 L 76 -10 L 0 72"),
      ]
      + twice([solid(:red, "M 0 98 L 38 140 L 14 152")])
      + [disc(:red, 0, 100, 12)],
    attachments: arm("tentacle", 86, 200, lower).pair() + [
      limb.holding(:starfish).ending(140, 0, Prop.starfish.shapes()),
      limb.holding(:bucket).ending(150, 0, Prop.bucket.shapes()).on_left(),
    ],
  }
}

fn legs() -> PartSketch {
  outer = [tube(:coat, "M 0 0 C 30 50 40 130 104 150", 62, 32)]
    + suckers([(26, 66), (42, 100), (68, 130)])
  inner =
    [tube(:coat, "M 0 0 C -10 70 20 110 4 166", 62, 34)] + suckers([(2, 70), (8, 106), (8, 142)])
  PartSketch {
    side: follow("M 100 0 C 100 30 116 50 110 72 C 100 104 40 108 0 106"),
    markings: [
      disc(:light_coat, -56, 48, 13), disc(:light_coat, -24, 70, 8), disc(:light_coat, 54, 56, 10),
    ],
    attachments: leg("tentacle", 78, 62, outer).ending(104, 164, curl()).pair()
      + leg("tentacle", 34, 84, inner).ending(10, 204, curl()).pair(),
  }
}

// The tip of a tentacle, measured from the ground.
fn curl() -> List<Shape> {
  [tube(:coat, "M -6 -24 C 20 0 66 -10 62 -44 Q 56 -66 36 -52", 36, 12)]
}

fn suckers(places: [(F64, F64)]) -> List<Shape> {
  places.map(((x, y)) => disc(:light_coat, x, y, 7))
}
