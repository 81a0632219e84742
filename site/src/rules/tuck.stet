// Keeps arms, props, hats and tails away from the scissors. A piece that would cross a cut or leave
// the page is swung out of the way, and shrunk toward its joint.
import ./layout { Band, Length, Point, page_height, per_millimeter }
import ./shape { Shape, pen_width }

// Pieces stay 2 mm from a cut, for the width of the pen and a wobble of the scissors.
const cut_clearance = 100

// They stay further from the edges of the page, which a printer can't reach or a staple covers.
const edge_clearance = 250
pub const half_width = 2900

const swing_step = 3

pub type Degrees = Int where -180 <= it <= 180
pub type Percent = Int where 0 <= it <= 100

// Something stiff that's fixed to the body. Its shapes are measured from the joint, as it rests.
pub data Piece {
  name: Text,
  joint: Point,
  shapes: List<Shape>,
  is_in_front: Bool = false,
  // A prop goes wherever the hand does, but stays upright. It's measured from the hand.
  hand: Point = Point { x: 0, y: 0 },
  prop: List<Shape> = [],
  // How far clockwise it would like to turn, and how far it can either way.
  swing: Degrees = 0,
  least_swing: Degrees = 0,
  most_swing: Degrees = 0,
}

// A piece in its place on the page. Only `tuck` makes one.
pub type Tucked {
  pub readonly band: Band,
  pub readonly wish: Piece,
  pub readonly swing: Degrees,
  pub readonly size: Percent,
  pub readonly shapes: List<Shape>,
}
  // Not even the ink of its outline reaches a cut.
  claim every shape in @shapes {
    every point in shape.points { @band.top + pen_width < point.y < @band.bottom - pen_width }
  }
  claim every shape in @shapes {
    every point in shape.points { -half_width <= point.x <= half_width }
  }
  // It has all of its shapes, and all of its prop's.
  claim @shapes.size == @wish.shapes.size + @wish.prop.size

pub fn Tucked.was_changed(self) -> Bool { @size < 100 or @swing != @wish.swing }

// A prop is drawn in front of the body, even though its arm comes out from behind.
pub fn Tucked.behind_body(self) -> [Shape] { @shapes[..@count_behind()] }
pub fn Tucked.before_body(self) -> [Shape] { @shapes[@count_behind()..] }

pub proof fn each_shape_is_drawn_once(piece: Tucked) {
  claim piece.behind_body() + piece.before_body() == piece.shapes
}

fn Tucked.count_behind(self) -> Int {
  if @wish.is_in_front { 0 } else { @wish.shapes.size }
}

pub fn tuck(piece: Piece, band: Band) -> Tucked {
  spec drawn = piece.shapes + piece.prop
  claim result.band == band and result.wish == piece

  // Nothing is left out to make it fit.
  claim result.shapes.size == drawn.size
  claim every i in 0..drawn.size { result.shapes[i].points.size == drawn[i].points.size }
  claim every i in 0..drawn.size { result.shapes[i].style == drawn[i].style }

  // All of it ends up with room to spare, and a piece that had that already is left alone.
  claim every shape in result.shapes {
    every point in shape.points { is_clear(point.x, point.y, band) }
  }

  claim if has_room(piece.swung(piece.swing), piece.joint, band) {
    result.size == 100 and result.swing == piece.swing and result.shapes == piece.untucked()
  }

  // No limb is bent further than it can go.
  claim result.swing == piece.swing or piece.least_swing <= result.swing <= piece.most_swing

  // It's the same drawing, turned and scaled about its joint, and it's as large as that pose
  // allows.
  spec start = room_in(band).nearest_to(piece.joint)
  claim result.shapes == placed(piece.swung(result.swing), start, result.size)
  claim result.size == 100
    or not fits(piece.swung(result.swing), start, room_in(band), result.size + 1)

  room = room_in(band)
  joint = room.nearest_to(piece.joint)
  swing = best_swing(piece, joint, room)
  shapes = piece.swung(swing)
  size = largest_size(shapes, joint, room)
  Tucked { band, wish: piece, swing, size, shapes: placed(shapes, joint, size) }
}

// This gives its own distances, so that a slip in `room_in` can't move the rule too.
spec fn is_clear(x: Int, y: Int, band: Band) -> Bool {
  band.top + 2 * per_millimeter <= y <= band.bottom - 2 * per_millimeter
    and 5 * per_millimeter <= y <= page_height - 5 * per_millimeter
    and x.abs() <= 58 * per_millimeter
}

spec fn has_room(shapes: [Shape], joint: Point, band: Band) -> Bool {
  is_clear(joint.x, joint.y, band) and every shape in shapes {
    every offset in shape.points { is_clear(joint.x + offset.x, joint.y + offset.y, band) }
  }
}

// Where the piece would be if nothing were in its way.
pub fn Piece.untucked(self) -> List<Shape> { placed(@swung(@swing), @joint, 100) }

data Room { left: Length, right: Length, top: Length, bottom: Length }
  where left <= right and top <= bottom

fn room_in(band: Band) -> Room {
  claim every point: Point { result.has(point) == is_clear(point.x, point.y, band) }

  Room {
    left: -half_width,
    right: half_width,
    top: band.top + if band == :head { edge_clearance } else { cut_clearance },
    bottom: band.bottom - if band == :legs { edge_clearance } else { cut_clearance },
  }
}

fn Room.has(self, point: Point) -> Bool {
  @left <= point.x <= @right and @top <= point.y <= @bottom
}

fn Room.nearest_to(self, point: Point) -> Point {
  Point { x: point.x.clamp(@left, @right), y: point.y.clamp(@top, @bottom) }
}

// Tries the nearest poses first, and picks the one that costs least in pose and in size.
fn best_swing(piece: Piece, joint: Point, room: Room) -> Degrees {
  require room.has(joint)
  claim result == piece.swing or piece.least_swing <= result <= piece.most_swing
  claim if fits(piece.swung(piece.swing), joint, room, 100) { result == piece.swing }

  var best = piece.swing
  var least_cost = cost(0, largest_size(piece.swung(best), joint, room))
  for steps in 1..=60 {
    if cost(steps, 100) >= least_cost { break }
    for swing in [piece.swing - steps * swing_step, piece.swing + steps * swing_step] {
      if swing < piece.least_swing or swing > piece.most_swing { continue }
      this_cost = cost(steps, largest_size(piece.swung(swing), joint, room))
      if this_cost < least_cost { (best, least_cost) = (swing, this_cost) }
    }
  }

  best
}

// Nobody notices a little shrinking, but a lot of it is worse than any pose.
fn cost(steps: Int, size: Percent) -> Int { 40 * steps + (100 - size) * (100 - size) }

fn Piece.swung(self, swing: Degrees) -> List<Shape> {
  (sin, cos) = (F64(swing).to_radians().sin(), F64(swing).to_radians().cos())
  hand = turned(@hand, sin, cos)
  @shapes.map(shape => shape.moved(point => turned(point, sin, cos)))
    + @prop.map(shape => shape.moved(point => Point { x: hand.x + point.x, y: hand.y + point.y }))
}

fn turned(point: Point, sin: F64, cos: F64) -> Point {
  (x, y) = (F64(point.x), F64(point.y))
  Point.near(x * cos - y * sin, x * sin + y * cos)
}

fn placed(shapes: [Shape], joint: Point, size: Percent) -> List<Shape> {
  claim result.size == shapes.size
  claim every i, shape in shapes {
    result[i].style == shape.style
      and result[i].points == shape.points.map(it => place(it, joint, size))
  }

  shapes.map(shape => shape.moved(offset => place(offset, joint, size)))
}

// Where a point of a piece lands on the page, given its offset from the joint.
pub fn place(offset: Point, joint: Point, size: Percent) -> Point {
  // It's scaled alike in both directions, to within the smallest length.
  claim (100 * (result.x - joint.x) - offset.x * size).abs() < 100
  claim (100 * (result.y - joint.y) - offset.y * size).abs() < 100

  Point { x: joint.x + offset.x * size / 100, y: joint.y + offset.y * size / 100 }
}

fn largest_size(shapes: [Shape], joint: Point, room: Room) -> Percent {
  require room.has(joint)
  claim fits(shapes, joint, room, result)

  // A piece is never shrunk further than it has to be.
  claim result == 100 or not fits(shapes, joint, room, result + 1)
  claim if fits(shapes, joint, room, 100) { result == 100 }

  var size: Percent = 100
  for shape in shapes {
    for offset in shape.points {
      size = min(size, size_within(offset.x, joint.x - room.left, room.right - joint.x))
      size = min(size, size_within(offset.y, joint.y - room.top, room.bottom - joint.y))
    }
  }

  size
}

spec fn fits(shapes: [Shape], joint: Point, room: Room, size: Int) -> Bool {
  every shape in shapes {
    every offset in shape.points {
      100 * room.left <= 100 * joint.x + offset.x * size <= 100 * room.right
        and 100 * room.top <= 100 * joint.y + offset.y * size <= 100 * room.bottom
    }
  }
}

// The largest size at which an offset stays within the space before and after the joint.
fn size_within(offset: Length, before: Int, after: Int) -> Percent {
  require before >= 0 and after >= 0

  space = if offset < 0 { before } else { after }
  if offset.abs() <= space { 100 } else { space * 100 / offset.abs() }
}
