// A hen on her way to the shops, with a handbag and an egg.
import ../../rules/shape { Shape }
import ../kit { puffs, round_eye }
import ../pen { box, disc, dot, follow, line, oval, solid, tube, twice }
import ../props { Prop }
import ../sketch { Limb, PartSketch, Sketch, arm, crest, eye, leg, trim }

pub fn sketch() -> Sketch {
  limb = holding_arm()
  Sketch { head: head(), middle: middle(limb), legs: legs(), limb, hat_size: 95 }
}

fn head() -> PartSketch {
  comb = puffs(:red, [(-44, -16, 26), (-18, -50, 28), (20, -54, 28), (46, -18, 26), (0, -10, 34)])
  beak = twice([solid(:red, "M 0 14 C 34 30 36 78 15 78 C 0 78 0 50 0 14")]) + [
    solid(:orange, "M -26 4 L 0 44 L 26 4"),
    solid(:gold, "M 0 -24 Q 26 -20 38 2 Q 16 8 0 24 Q -16 8 -38 2 Q -26 -20 0 -24"),
  ]

  PartSketch {
    side: follow("M 0 -236 C 60 -236 96 -190 96 -136 C 96 -80 52 -56 52 0"),
    markings: twice([dot(:pink, 64, -116, 16), feather(30, -26)]),
    attachments: eye(40, -168, round_eye(25)).pair()
      + [crest("comb", 0, -230, comb), trim("beak", 0, -122, beak).in_front()],
  }
}

fn holding_arm() -> Limb {
  wing = [
    tube(:dark_coat, "M 0 10 Q 20 80 52 128", 50, 26),
    tube(:dark_coat, "M 0 0 Q 40 70 88 108", 50, 26),
    tube(:coat, "M 0 -4 Q 56 56 116 66", 58, 28),
  ]

  wrap = [tube(:coat, "M -10 4 L 14 12", 16, 12), tube(:coat, "M -12 -4 L 16 -2", 20, 14)]
  Limb { empty: arm("wing", 92, 120, wing).ending(116, 66, []), palm: 4, wrap }
}

fn middle(limb: Limb) -> PartSketch {
  pearls = [disc(:white, 0, 58, 11)]
    + twice([disc(:white, 22, 55, 11), disc(:white, 42, 46, 11), disc(:white, 59, 32, 11)])
  PartSketch {
    side: follow("M 52 0 C 52 50 140 80 140 200 C 140 250 126 270 126 310"),
    markings: [oval(:light_coat, 0, 198, 92, 102), feather(0, 128), feather(0, 204)]
      + twice([feather(32, 166), feather(32, 244), feather(60, 204)])
      + pearls,
    attachments: [
      limb.holding(:egg).ending(120, 62, Prop.egg.shapes()),
      limb.holding(:handbag).ending(112, 66, Prop.handbag.shapes()).on_left(),
    ],
  }
}

fn legs() -> PartSketch {
  tail = [
    tube(:green, "M 0 0 Q 80 50 136 34", 44, 16),
    tube(:red, "M 0 0 Q 90 14 150 -16", 46, 16),
    tube(:dark_coat, "M 0 0 Q 70 -14 116 -56", 46, 16),
  ]

  shank = [
    tube(:gold, "M 0 30 L 8 180", 17, 15),
    disc(:gold, 4, 108, 14),
    solid(
      :coat,
      "M -36 -10 L 36 -10 Q 34 46 20 68 L 10 54 L 0 72 L -10 54 L -20 68 Q -34 46 -36 -10",
    ),
  ]

  toes = [
    tube(:gold, "M 0 -26 L -36 -8", 16, 11),
    tube(:gold, "M 0 -26 L 62 -18", 16, 11),
    tube(:gold, "M 0 -26 L 30 -6", 16, 11),
    box(:gold, 0, -26, 22, 20, corner: 9),
  ]

  PartSketch {
    side: follow("M 126 0 C 126 80 70 126 0 126"),
    markings: [feather(0, 34)] + twice([feather(68, 30), feather(34, 72)]),
    attachments: [trim("tail", 84, 82, tail)]
      + leg("leg", 48, 92, shank).ending(8, 206, toes).pair(),
  }
}

fn feather(x: F64, y: F64) -> Shape { line("M {x - 15.0} {y} Q {x} {y + 26.0} {x + 15.0} {y}") }
