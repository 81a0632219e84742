// Where things are on a page of the book. Lengths are whole numbers, so that "the same point" means
// exactly that. y runs down from the top of the page, and x runs out from the creature's middle.

pub const per_millimeter = 50
pub const page_width = 6800
pub const page_height = 10_000

pub type Length = Int where -100_000 <= it <= 100_000
pub data Point { x: Length, y: Length }

pub fn Point.near(x: F64, y: F64) -> Point {
  Point {
    x: x.round().to_int_clamped(-100_000, 100_000),
    y: y.round().to_int_clamped(-100_000, 100_000),
  }
}

pub fn Point.mirrored(self) -> Point {
  claim result.x + @x == 0 and result.y == @y

  Point { x: -@x, y: @y }
}

// The scissors go straight across the page in two places.
pub table Cut | y: Length {
  neck        | 3600
  waist       | 6700
}

// The cuts leave three strips.
pub table Band | label: Str | top: Length | bottom: Length {
  head         | "Head"     | 0           | 3600
  middle       | "Middle"   | 3600        | 6700
  legs         | "Legs"     | 6700        | 10_000
}

pub fn Band.height(self) -> Int { @bottom - @top }
pub fn Band.borders(self, cut: Cut) -> Bool { cut.y == @top or cut.y == @bottom }

claim Band.head.bottom == Cut.neck.y and Band.middle.top == Cut.neck.y
claim Band.middle.bottom == Cut.waist.y and Band.legs.top == Cut.waist.y
