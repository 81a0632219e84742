// The tools that the creatures are drawn with. Their numbers are fifths of a millimeter. Curves are
// broken into short lines at once, so that they can be bent and measured a point at a time.
import math { pi }
import ../rules/layout { Point }
import ../rules/shape { Paint, Shape }

// The longest line that stands in for a piece of a curve.
const stride = 6.0

data Spot { x: F64, y: F64 }
Spot is vector

fn Spot.length(self) -> F64 { @x.hypot(@y) }
fn Spot.point(self) -> Point { at(@x, @y) }
fn toward(angle: F64) -> Spot { Spot { x: angle.cos(), y: angle.sin() } }

pub fn at(x: F64, y: F64) -> Point { Point.near(x * 10.0, y * 10.0) }

pub fn solid(paint: Paint, path: Str) -> Shape {
  Shape { style: :outlined(paint), points: follow(path) }
}

pub fn patch(paint: Paint, path: Str) -> Shape {
  Shape { style: :patch(paint), points: follow(path) }
}

pub fn line(path: Str) -> Shape { Shape { style: :line, points: follow(path) } }

pub fn oval(paint: Paint, x: F64, y: F64, across: F64, down: F64) -> Shape {
  count = (2.0 * pi * max(across, down) / stride).to_int_clamped(16, 64)
  points = List.filled_by(count, i => {
    direction = toward(2.0 * pi * F64(i) / F64(count))
    at(x + across * direction.x, y + down * direction.y)
  })

  Shape { style: :outlined(paint), points }
}

pub fn disc(paint: Paint, x: F64, y: F64, radius: F64) -> Shape {
  oval(paint, x, y, radius, radius)
}

// A disc with no line around it.
pub fn dot(paint: Paint, x: F64, y: F64, radius: F64) -> Shape {
  Shape { ..disc(paint, x, y, radius), style: :patch(paint) }
}

// A box with round corners, from its middle and its size.
pub fn box(paint: Paint, x: F64, y: F64, width: F64, height: F64, corner: F64 = 4.0) -> Shape {
  (left, right) = (x - width / 2.0, x + width / 2.0)
  (top, bottom) = (y - height / 2.0, y + height / 2.0)
  solid(
    paint,
    "M {left + corner} {top} L {right - corner} {top} Q {right} {top} {right} {top + corner}"
      + " L {right} {bottom - corner} Q {right} {bottom} {right - corner} {bottom}"
      + " L {left + corner} {bottom} Q {left} {bottom} {left} {bottom - corner}"
      + " L {left} {top + corner} Q {left} {top} {left + corner} {top}",
  )
}

pub fn star(paint: Paint, x: F64, y: F64, radius: F64) -> Shape {
  points = List.filled_by(10, i => {
    reach = if i % 2 == 0 { radius } else { radius / 2.0 }
    (Spot { x, y } + toward(pi * F64(i) / 5.0 - pi / 2.0) * reach).point()
  })

  Shape { style: :outlined(paint), points }
}

// A sausage with round ends that follows a path, and tapers from one thickness to another.
pub fn tube(paint: Paint, path: Str, from: F64, to: F64) -> Shape {
  spine = spots_along(path)
  last = spine.size - 1
  var one_side = List<Point>(), other_side = List<Point>()
  for i, spot in spine {
    radius = (from + (to - from) * F64(i) / F64(last)) / 2.0
    across = toward(heading(spine, i) + pi / 2.0) * radius
    one_side.push((spot + across).point())
    other_side.push((spot - across).point())
  }

  tip = cap(spine[last], heading(spine, last), to / 2.0)
  root = cap(spine[0], heading(spine, 0) + pi, from / 2.0)
  Shape { style: :outlined(paint), points: one_side + tip + other_side.reversed() + root }
}

fn heading(spine: [Spot], i: Int) -> F64 {
  step = spine[min(i + 1, spine.size - 1)] - spine[max(i - 1, 0)]
  step.y.atan2(step.x)
}

fn cap(center: Spot, facing: F64, radius: F64) -> List<Point> {
  List.filled_by(
    7,
    i => (center + toward(facing + pi / 2.0 - pi * F64(i + 1) / 8.0) * radius).point(),
  )
}

// Some shapes, and their mirror images.
pub fn twice(shapes: [Shape]) -> List<Shape> { shapes + flipped(shapes) }

pub fn flipped(shapes: [Shape]) -> List<Shape> {
  shapes.map(shape => shape.moved(point => point.mirrored()))
}

pub fn resized(shapes: [Shape], size: F64, to: Point = Point { x: 0, y: 0 }) -> List<Shape> {
  shapes.map(shape => shape.moved(point => {
    Point.near(F64(to.x) + F64(point.x) * size, F64(to.y) + F64(point.y) * size)
  }))
}

// Reads the M, L, Q and C commands of an SVG path.
pub fn follow(path: Str) -> List<Point> { spots_along(path).map(spot => spot.point()) }

fn spots_along(path: Str) -> List<Spot> {
  words = path.words().list()
  var spots = [read_spot(words, 1)].list()
  var next = 3
  while next < words.size {
    count = match words[next] {
      "L" => 1
      "Q" => 2
      "C" => 3
      else => panic("a path has a command that the pen doesn't know")
    }

    controls =
      [spots[spots.size - 1]] + List.filled_by(count, i => read_spot(words, next + 1 + 2 * i))
    spots.append(curve(controls))
    next += 1 + 2 * count
  }

  spots
}

fn read_spot(words: [Str], at: Int) -> Spot {
  Spot {
    x: words[at].to_float() else panic("a path has a bad number"),
    y: words[at + 1].to_float() else panic("a path has a bad number"),
  }
}

// The spots along a Bézier curve, after its first.
fn curve(controls: [Spot]) -> List<Spot> {
  var length = 0.0
  for i in 1..controls.size { length += (controls[i] - controls[i - 1]).length() }
  steps = (length / stride).ceil().to_int_clamped(2, 200)
  List.filled_by(steps, i => along(controls, F64(i + 1) / F64(steps)))
}

fn along(controls: [Spot], t: F64) -> Spot {
  if controls.size == 1 { return controls[0] }
  along(controls[..controls.size - 1], t) * (1.0 - t) + along(controls[1..], t) * t
}
