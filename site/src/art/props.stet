// The things that a character can hold. Each is measured from the middle of a hand on the right.
import json { Json }
import ../rules/shape { Shape }
import ./kit { puffs }
import ./pen { box, disc, dot, line, oval, solid, star, tube, twice }

// What a prop is held by. The fingers go in front of it, unless it rests on them as a plate does.
pub type Hold = handle | strap | base | plate

// The `gap` is how far above the middle of the hand a base or a plate is drawn.
pub table Prop | noun: Str     | hold: Hold | gap: F64 {
  nothing      | "nothing"     | :base      | 0.0
  anchor       | "anchor"      | :handle    | 0.0
  balloon      | "balloon"     | :handle    | 0.0
  broom        | "broom"       | :handle    | 0.0
  bucket       | "bucket"      | :strap     | 0.0
  cake         | "cake"        | :plate     | 15.0
  egg          | "egg"         | :base      | 10.0
  fish         | "fish"        | :handle    | 0.0
  flower       | "flower"      | :handle    | 0.0
  handbag      | "handbag"     | :strap     | 0.0
  honey_pot    | "honey pot"   | :base      | 14.0
  ice_cream    | "ice cream"   | :handle    | 0.0
  jewel        | "jewel"       | :base      | 8.0
  light_bulb   | "light bulb"  | :base      | 24.0
  lollipop     | "lollipop"    | :handle    | 0.0
  marshmallow  | "marshmallow" | :handle    | 0.0
  potion       | "potion"      | :base      | 11.0
  spanner      | "spanner"     | :handle    | 0.0
  starfish     | "starfish"    | :plate     | 10.0
  sword        | "sword"       | :handle    | 0.0
  teacup       | "teacup"      | :plate     | 15.0
  trumpet      | "trumpet"     | :handle    | 0.0
  umbrella     | "umbrella"    | :handle    | 0.0
  wand         | "wand"        | :handle    | 0.0
}

pub Prop is Json

pub fn Prop.shapes(self) -> List<Shape> {
  match self {
    :nothing => []
    :anchor => anchor()
    :balloon => balloon()
    :broom => broom()
    :bucket => bucket()
    :cake => cake()
    :egg => egg()
    :fish => fish()
    :flower => flower()
    :handbag => handbag()
    :honey_pot => honey_pot()
    :ice_cream => ice_cream()
    :jewel => jewel()
    :light_bulb => light_bulb()
    :lollipop => lollipop()
    :marshmallow => marshmallow()
    :potion => potion()
    :spanner => spanner()
    :starfish => starfish()
    :sword => sword()
    :teacup => teacup()
    :trumpet => trumpet()
    :umbrella => umbrella()
    :wand => wand()
  }
}

fn anchor() -> List<Shape> {
  [
    tube(:steel, "M -42 66 C -32 116 32 116 42 66", 13, 13),
    tube(:steel, "M -26 34 L 26 34", 11, 11),
    tube(:steel, "M 0 -26 L 0 102", 14, 14),
    disc(:steel, 0, -36, 14),
    dot(:ink, 0, -36, 5),
  ] + twice([solid(:steel, "M 44 48 L 56 78 L 28 72")])
}

fn balloon() -> List<Shape> {
  [
    line("M 0 40 Q -10 0 4 -62"),
    solid(:red, "M 4 -68 L -4 -54 L 12 -54"),
    oval(:red, 4, -110, 38, 45),
    dot(:white, -10, -128, 7),
  ]
}

fn broom() -> List<Shape> {
  [
    tube(:brown, "M 0 -120 L 0 50", 12, 12),
    solid(:gold, "M -14 40 Q -36 80 -38 118 L -18 108 L 0 122 L 18 108 L 38 118 Q 36 80 14 40"),
    box(:red, 0, 46, 36, 14),
  ] + twice([line("M 7 66 L 12 96")])
}

fn bucket() -> List<Shape> {
  [
    tube(:slate, "M -28 26 C -30 -18 30 -18 28 26", 6, 6),
    solid(:red, "M -32 24 L 32 24 L 24 76 L -24 76"),
    star(:gold, 0, 50, 15),
  ]
}

fn cake() -> List<Shape> {
  [
    solid(:brown, "M -34 -24 L -34 -66 L 34 -66 L 34 -24"),
    solid(
      :pink,
      "M -38 -70 L 38 -70 Q 42 -42 24 -52 Q 12 -36 0 -52 Q -12 -36 -24 -52 Q -42 -42 -38 -70",
    ),
    tube(:sky, "M 0 -74 L 0 -96", 9, 9),
    oval(:gold, 0, -112, 7, 11),
    oval(:white, 0, -22, 46, 7),
  ]
}

fn egg() -> List<Shape> {
  [
    solid(:white, "M 0 -100 C 26 -100 38 -40 0 -36 C -38 -40 -26 -100 0 -100"),
    solid(:sky, "M -28 -58 L 28 -58 Q 26 -32 7 -28 L 18 -10 L -18 -10 L -7 -28 Q -26 -32 -28 -58"),
  ]
}

fn fish() -> List<Shape> {
  [
    solid(:gold, "M 0 -20 L -26 22 Q 0 10 26 22"),
    solid(:gold, "M 24 -78 L 48 -52 L 22 -44"),
    solid(:green, "M 0 -8 C -48 -46 -34 -104 0 -120 C 34 -104 48 -46 0 -8"),
    line("M -27 -74 Q 0 -62 27 -74"),
    disc(:white, 6, -91, 9),
    dot(:ink, 6, -92, 4),
  ]
}

fn flower() -> List<Shape> {
  [
    tube(:green, "M 0 34 Q -6 -20 6 -60", 8, 8),
    solid(:green, "M 0 -26 Q 18 -54 40 -40 Q 24 -20 0 -26"),
  ]
    + puffs(:white, [(6, -106, 15), (27, -91, 15), (19, -67, 15), (-7, -67, 15), (-15, -91, 15)])
    + [disc(:gold, 6, -85, 13)]
}

fn handbag() -> List<Shape> {
  [
    tube(:brown, "M -24 42 C -26 -30 26 -30 24 42", 8, 8),
    solid(:purple, "M -34 34 L 34 34 L 46 88 Q 0 100 -46 88"),
    line("M -37 50 Q 0 70 37 50"),
    disc(:gold, 0, 60, 7),
  ]
}

fn honey_pot() -> List<Shape> {
  [
    solid(:brass, "M -24 -74 L 24 -74 C 56 -50 36 -14 22 -14 L -22 -14 C -36 -14 -56 -50 -24 -74"),
    solid(:gold, "M -28 -82 L 28 -82 Q 34 -62 18 -66 Q 12 -34 2 -64 Q -34 -56 -28 -82"),
  ]
}

fn ice_cream() -> List<Shape> {
  [
    solid(:brass, "M 0 34 L -26 -44 L 26 -44"),
    disc(:cream, 0, -88, 22),
    solid(
      :pink,
      "M -28 -46 C -38 -94 38 -94 28 -46 Q 20 -32 10 -44 Q 0 -28 -10 -44 Q -20 -32 -28 -46",
    ),
    disc(:red, 4, -114, 8),
  ]
}

fn jewel() -> List<Shape> {
  [
    solid(:sky, "M 0 -8 L -36 -48 L -20 -68 L 20 -68 L 36 -48"),
    line("M -36 -48 L 36 -48"),
    line("M -8 -68 L -14 -48 L 0 -8 L 14 -48 L 8 -68"),
    star(:white, 30, -72, 12),
  ]
}

fn light_bulb() -> List<Shape> {
  [
    disc(:gold, 0, -74, 30),
    box(:steel, 0, -36, 26, 24),
    line("M -6 -50 L -10 -78 L 0 -70 L 10 -78 L 6 -50"),
    line("M 0 -114 L 0 -128"),
  ] + twice([line("M 30 -102 L 40 -112")])
}

fn lollipop() -> List<Shape> {
  [
    tube(:cream, "M 0 30 L 8 -60", 8, 8),
    disc(:pink, 10, -80, 34),
    line("M 10 -80 C 20 -88 24 -68 10 -66 C -12 -66 -10 -100 12 -101 C 30 -100 38 -80 30 -66"),
  ]
}

fn marshmallow() -> List<Shape> {
  [tube(:brown, "M -6 30 L 14 -96", 7, 7), box(:white, 10, -66, 40, 36, corner: 10)]
}

fn potion() -> List<Shape> {
  [
    box(:white, 0, -80, 22, 40),
    disc(:white, 0, -44, 33),
    solid(:pink, "M -33 -46 Q -14 -58 0 -46 Q 16 -36 33 -46 C 32 0 -32 0 -33 -46"),
    disc(:pink, 6, -114, 7),
    disc(:pink, -10, -134, 10),
  ]
}

fn spanner() -> List<Shape> {
  [
    tube(:slate, "M 0 26 L 0 -70", 18, 18),
    solid(
      :slate,
      "M -11 -116 L -11 -90 L 11 -90 L 11 -116 C 42 -100 30 -60 0 -60"
        + " C -30 -60 -42 -100 -11 -116",
    ),
  ]
}

fn starfish() -> List<Shape> {
  [
    star(:orange, 0, -30, 40),
    dot(:ink, -8, -34, 3),
    dot(:ink, 8, -34, 3),
    line("M -6 -24 Q 0 -18 6 -24"),
  ]
}

fn sword() -> List<Shape> {
  [
    solid(:steel, "M -10 -24 Q -16 -90 14 -150 Q 36 -90 12 -24"),
    tube(:brown, "M 0 -20 L 0 30", 14, 14),
    tube(:gold, "M -26 -24 L 28 -24", 12, 12),
  ]
}

fn teacup() -> List<Shape> {
  [
    line("M -8 -74 C -20 -86 2 -92 -8 -106"),
    line("M 12 -74 C 0 -86 22 -92 12 -106"),
    tube(:sky, "M 26 -56 C 54 -62 50 -34 20 -36", 8, 8),
    solid(:sky, "M -32 -64 L 34 -64 C 34 -14 -32 -14 -32 -64"),
    dot(:white, 1, -47, 7),
    oval(:white, 0, -22, 42, 7),
  ]
}

fn trumpet() -> List<Shape> {
  [
    tube(:brass, "M 0 -40 C -40 -46 -40 24 0 18", 8, 8),
    solid(:gold, "M -5 44 L -6 -56 Q -10 -92 -36 -104 L 36 -104 Q 10 -92 6 -56 L 5 44"),
    oval(:brass, 0, -104, 38, 9),
    box(:gold, 0, 46, 20, 9),
  ]
}

fn umbrella() -> List<Shape> {
  [
    tube(:brown, "M 0 -90 L 0 30 C 0 52 24 52 24 32", 8, 8),
    solid(
      :red,
      "M -58 -50 C -54 -122 54 -122 58 -50 Q 38 -66 20 -50 Q 0 -66 -20 -50 Q -38 -66 -58 -50",
    ),
    solid(:white, "M 0 -104 Q 22 -84 20 -50 Q 0 -66 -20 -50 Q -22 -84 0 -104"),
  ]
}

fn wand() -> List<Shape> {
  [
    tube(:white, "M -4 26 L 8 -70", 8, 8),
    star(:gold, 10, -88, 36),
    star(:white, -34, -116, 11),
  ]
}
