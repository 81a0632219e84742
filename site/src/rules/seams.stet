// Agrees on how wide every creature is at the two cuts, and bends outlines to those widths.
import ./layout { Band, Cut, Length, Point, page_width, per_millimeter }

// A bend fades out over this distance from its cut, which is 22 mm.
pub const bend_reach = 1100

// An outline straightens over its last 5 mm, so that it leaves no corner at the cut.
const straight_reach = 250

// Fractions are counted in thousandths.
const whole = 1000

pub type Millimeters = Int where 1 <= it <= 120

// A creature's width at each cut.
pub data Widths { neck: Millimeters, waist: Millimeters }

pub fn Widths.at(self, cut: Cut) -> Millimeters {
  claim result == if cut == :neck { @neck } else { @waist }

  match cut {
    :neck => @neck
    :waist => @waist
  }
}

// Where the right side of an outline meets a cut. The left side meets it at the mirror image.
pub fn Widths.join(self, cut: Cut) -> Point {
  // The two joins are on the cut, and exactly the agreed width apart.
  claim result.y == cut.y and result.x - result.mirrored().x == @at(cut) * per_millimeter

  Point { x: @at(cut) * per_millimeter / 2, y: cut.y }
}

// The common widths are the averages, so that nobody has to do all the bending.
pub fn agree(wishes: [Widths]) -> Widths {
  require not wishes.is_empty()
  claim is_nearest_to_average(result.neck, wishes.map(wish => wish.neck))
  claim is_nearest_to_average(result.waist, wishes.map(wish => wish.waist))

  Widths {
    neck: average(wishes.map(wish => wish.neck)),
    waist: average(wishes.map(wish => wish.waist)),
  }
}

spec fn is_nearest_to_average(width: Int, widths: [Millimeters]) -> Bool {
  -widths.size <= 2 * (width * widths.size - widths.sum(it => Int(it))) <= widths.size
}

fn average(widths: [Millimeters]) -> Millimeters {
  require not widths.is_empty()
  claim is_nearest_to_average(result, widths)

  (2 * widths.sum(it => Int(it)) + widths.size) / (2 * widths.size)
}

// Moves a point of a creature that was drawn with its `own` widths to suit the `common` ones.
// Markings and shoulders go through here too, so they keep their places on the outline.
pub fn bend(point: Point, own: Widths, common: Widths) -> Point {
  claim result.y == point.y
  claim if own == common or is_far_from_cuts(point) { result == point }

  // The drawing's own joins land on the common ones, so the bend does the whole job of fitting.
  claim every cut: Cut {
    if point == own.join(cut) { result == common.join(cut) }
  }

  // Nothing moves further than a join does, or is pushed across the creature's middle.
  claim any cut: Cut {
    (result.x - point.x).abs() <= (common.join(cut).x - own.join(cut).x).abs()
  }

  claim if point.x >= 0 { result.x >= 0 } else { result.x <= 0 }

  cut = nearest_cut(point)
  (from, to) = (own.join(cut).x, common.join(cut).x)
  pull = whole - ease((point.y - cut.y).abs(), bend_reach)

  // What's inside the seam stretches, and what's outside it slides. If it all stretched, a thin
  // neck would blow the whole jaw out sideways.
  Point { x: point.x + shift(point.x.clamp(-from, from), from, to, pull), y: point.y }
}

// How far a point inside the seam moves, when the join moves from one place to another.
fn shift(inside: Length, from: Length, to: Length, pull: Int) -> Int {
  require 0 < from and 0 < to and -from <= inside <= from and 0 <= pull <= whole
  claim result.abs() <= (to - from).abs()
  claim if inside >= 0 { inside + result >= 0 } else { inside + result <= 0 }

  (to - from) * inside * pull / (from * whole)
}

spec fn is_far_from_cuts(point: Point) -> Bool {
  every cut: Cut { (point.y - cut.y).abs() >= bend_reach }
}

// The edge of one part of a creature. Only `Outline.new` makes one.
pub type Outline {
  pub readonly band: Band,
  pub readonly widths: Widths,
  // Each side runs down the page.
  pub readonly left: List<Point>,
  pub readonly right: List<Point>,
}
  // It never strays into another strip.
  claim every point in @left + @right { @band.top <= point.y <= @band.bottom }
  // It touches each cut of its strip at the two joins, and nowhere else.
  claim every cut: Cut {
    if @band.borders(cut) {
      @right.has(@widths.join(cut)) and @left.has(@widths.join(cut).mirrored())
    }
  }
  claim every cut: Cut {
    every point in @right {
      if point.y == cut.y { point == @widths.join(cut) }
    }
  }
  claim every cut: Cut {
    every point in @left {
      if point.y == cut.y { point == @widths.join(cut).mirrored() }
    }
  }
  // The joins are the ends of each side, so the body is closed along the cut.
  claim every cut: Cut {
    if cut.y == @band.top { @right.first() == @widths.join(cut) }
  }
  claim every cut: Cut {
    if cut.y == @band.bottom { @right.last() == @widths.join(cut) }
  }
  claim @left == @right.map(point => point.mirrored())

// `side` is the right side of the part as it was drawn, from the top down.
pub fn Outline.new(side: [Point], band: Band, own: Widths, common: Widths) -> Outline {
  spec drawn = side.filter(point => band.top < point.y < band.bottom)
  spec first = if band == :head { 0 } else { 1 }
  claim result.band == band and result.widths == common

  // Between the joins is every point that was drawn on the strip, in order and at its own height.
  claim result.right.size == first + drawn.size + if band == :legs { 0 } else { 1 }
  claim every i, point in drawn { result.right[first + i].y == point.y }
  claim every i, point in drawn {
    if is_far_from_cuts(point) { result.right[first + i] == point }
  }

  // The two sides never cross.
  claim if side.all(point => point.x >= 0) { result.right.all(point => point.x >= 0) }

  var right = List<Point>()
  if band != :head {
    right.push(common.join(if band == :middle { :neck } else { :waist }))
  }

  for point in side {
    if band.top < point.y < band.bottom { right.push(straighten(bend(point, own, common), common)) }
  }

  if band != :legs {
    right.push(common.join(if band == :head { :neck } else { :waist }))
  }

  Outline { band, widths: common, left: right.map(point => point.mirrored()), right }
}

fn straighten(point: Point, common: Widths) -> Point {
  claim result.y == point.y
  claim if is_far_from_cuts(point) { result == point }
  claim if point.x >= 0 { result.x >= 0 }

  join = common.join(nearest_cut(point))
  freedom = ease((point.y - join.y).abs(), straight_reach)
  Point { x: join.x + (point.x - join.x) * freedom / whole, y: point.y }
}

fn nearest_cut(point: Point) -> Cut {
  if 2 * point.y < Cut.neck.y + Cut.waist.y { :neck } else { :waist }
}

// Rises from nothing to `whole` as `distance` goes from 0 to `reach`, and is level at both ends.
fn ease(distance: Int, reach: Int) -> Int {
  require distance >= 0 and reach > 0
  claim 0 <= result <= whole
  claim if distance == 0 { result == 0 }
  claim if distance >= reach { result == whole }

  if distance >= reach { return whole }
  t = distance * whole / reach
  t * t * (3 * whole - 2 * t) / (whole * whole)
}

// Whatever the two drawings are, one part ends on a cut at just the points where the other begins.
pub proof fn any_two_parts_meet(upper: Outline, lower: Outline, cut: Cut, point: Point) {
  require upper.widths == lower.widths
  require upper.band.bottom == cut.y and lower.band.top == cut.y and point.y == cut.y
  claim upper.right.has(point) == lower.right.has(point)
  claim upper.left.has(point) == lower.left.has(point)
}

// A bend can't fold a drawing over on itself.
pub proof fn bending_keeps_order(a: Point, b: Point, own: Widths, common: Widths) {
  require a.y == b.y and -page_width <= a.x <= b.x <= page_width
  claim bend(a, own, common).x <= bend(b, own, common).x

  cut = nearest_cut(a)
  (from, to) = (own.join(cut).x, common.join(cut).x)
  pull = whole - ease((a.y - cut.y).abs(), bend_reach)
  shifting_keeps_order(a.x.clamp(-from, from), b.x.clamp(-from, from), from, to, pull)
}

proof fn shifting_keeps_order(a: Length, b: Length, from: Length, to: Length, pull: Int) {
  require 0 < from and 0 < to and -from <= a <= b <= from and 0 <= pull <= whole
  claim a + shift(a, from, to, pull) <= b + shift(b, from, to, pull)

  // The inside may be squeezed, but never by as much as its whole width.
  prove (to - from) * pull >= -from * whole
  prove (to - from) * b * pull + (b - a) * (from * whole) >= (to - from) * a * pull
}
