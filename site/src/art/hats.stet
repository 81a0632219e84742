// The hats that a character can wear. Each is measured from where it meets the head.
import json { Json }
import ../rules/shape { Shape }
import ./kit { puffs }
import ./pen { box, disc, dot, solid, star, tube, twice }

// A hat was drawn for a head of its `size`, and comes `depth` down it. Both are in the pen's units.
pub table Hat | noun: Str      | size: F64 | depth: Int {
  no_hat      | "no hat"       | 100.0     | 0
  top_hat     | "top hat"      | 100.0     | 10
  crown       | "crown"        | 85.0      | 6
  witchs_hat  | "witch’s hat"  | 90.0      | 22
  party_hat   | "party hat"    | 100.0     | 8
  sailors_cap | "sailor’s cap" | 100.0     | 10
  tiara       | "tiara"        | 95.0      | 6
  pirates_hat | "pirate’s hat" | 100.0     | 22
}

pub Hat is Json

pub fn Hat.shapes(self) -> List<Shape> {
  match self {
    :no_hat => []
    :top_hat => top_hat()
    :crown => crown()
    :witchs_hat => witchs_hat()
    :party_hat => party_hat()
    :sailors_cap => sailors_cap()
    :tiara => tiara()
    :pirates_hat => pirates_hat()
  }
}

fn top_hat() -> List<Shape> {
  [
    solid(:dark_coat, "M -46 4 L -58 -76 Q -4 -94 52 -84 L 48 0"),
    solid(:red, "M -46 4 L -50 -22 Q 0 -34 49 -26 L 48 0"),
    tube(:dark_coat, "M -80 8 Q 0 -6 80 0", 15, 15),
  ]
    + puffs(:gold, [(28, -40, 9), (40, -30, 9), (34, -17, 9), (20, -19, 9), (16, -32, 9)])
    + [dot(:orange, 28, -28, 6)]
}

fn crown() -> List<Shape> {
  [
    solid(:gold, "M -32 8 L -44 -62 L -18 -36 L 0 -76 L 18 -36 L 44 -62 L 32 8"),
    disc(:red, 0, -20, 8),
    disc(:gold, 0, -80, 7),
  ] + twice([disc(:gold, 45, -66, 7)])
}

fn witchs_hat() -> List<Shape> {
  [
    solid(:coat, "M -70 -4 Q -44 -60 -14 -116 Q 50 -134 96 -88 Q 60 -98 38 -84 Q 52 -40 70 -4"),
    solid(:gold, "M -70 -4 L -58 -30 Q 0 -42 59 -30 L 70 -4"),
    tube(:dark_coat, "M -140 12 Q 0 -22 140 12", 18, 18),
    star(:gold, 102, -76, 17),
  ]
}

fn party_hat() -> List<Shape> {
  [
    solid(:sky, "M -38 4 L 6 -84 L 40 6 Q 0 18 -38 4"),
    solid(:red, "M -25 -22 L -14 -44 L 27 -28 L 35 -6"),
    disc(:gold, 6, -86, 13),
  ]
}

fn sailors_cap() -> List<Shape> {
  [
    disc(:red, 0, -62, 13),
    solid(:white, "M -50 -8 C -110 -64 110 -64 50 -8"),
    solid(:navy, "M -54 -14 Q 0 -28 54 -14 L 52 10 Q 0 -4 -52 10"),
  ]
}

fn tiara() -> List<Shape> {
  [
    solid(:gold, "M -50 14 L -48 -18 L -24 -4 L 0 -36 L 24 -4 L 48 -18 L 50 14 Q 0 2 -50 14"),
    disc(:coat, 0, -8, 8),
  ]
}

fn pirates_hat() -> List<Shape> {
  [
    solid(
      :dark_coat,
      "M -150 14 Q -130 -46 -82 -44 C -60 -132 60 -132 82 -44 Q 130 -46 150 14"
        + " Q 0 -16 -150 14",
    ),
  ]
    + twice([tube(:white, "M -30 -56 L 30 -20", 10, 10)])
    + [
      box(:white, 0, -44, 22, 22),
      disc(:white, 0, -64, 21),
    ]
    + twice([dot(:ink, 8, -63, 5)])
}
