// Bits of drawing that several creatures share.
import ../rules/shape { Paint, Shape }
import ./pen { disc, dot, line, solid }

pub fn round_eye(radius: F64) -> List<Shape> {
  [
    disc(:white, 0, 0, radius),
    dot(:ink, -radius * 0.15, radius * 0.1, radius * 0.5),
    dot(:white, -radius * 0.3, -radius * 0.1, radius * 0.16),
  ]
}

pub fn hand(paint: Paint) -> List<Shape> {
  [disc(paint, 0, 0, 20), line("M 6 -6 L 19 -6"), line("M 6 6 L 19 6")]
}

// A shoe that points outward, measured from the ground below the ankle.
pub fn shoe(paint: Paint) -> List<Shape> {
  [
    solid(paint, "M -22 0 L -22 -30 Q -22 -42 0 -42 Q 16 -42 22 -34 C 60 -44 80 -26 78 0"),
    solid(:cream, "M -24 -9 L 80 -9 L 80 0 L -24 0"),
  ]
}

// Discs that run together inside one line, as a cloud's do. Each is its middle and its radius.
pub fn puffs(paint: Paint, discs: [(F64, F64, F64)]) -> List<Shape> {
  discs.map(((x, y, radius)) => disc(paint, x, y, radius))
    + discs.map(((x, y, radius)) => dot(paint, x, y, radius - 2.0))
}
