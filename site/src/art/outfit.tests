import ../rules/seams { Widths }
import ../rules/shape { Shape, pen_width }
import ../rules/tuck { Tucked }
import ./dials { Dials, Setting }
import ./figure { Part, extremes, fit }
import ./species { Species }

const sample_widths = Widths { neck: 20, waist: 41 }

// Reading a sketch is slow, so the caller passes the kind's in.
fn fitted_head(kind: Species, sketch: Sketch, hat: Hat, dials: Dials) -> Part {
  fit(sketch, Outfit { ..kind.own_things(), hat }, dials, :head, sample_widths)
}

fn headgear(kind: Species, hat: Hat) -> Text {
  worn = Outfit { ..kind.own_things(), hat }.attachments(kind.sketch(), :head)
  worn.filter(it => it.role is :hat(_)).map(it => it.name).join(", ")
}

test "a comb, an aerial, an air hose, horns and feelers show just while there's no hat" {
  expect Species.all.map(kind => headgear(kind, :no_hat))
    == ["", "air hose", "comb", "aerial", "", "", "", "", "horn, horn", "bun", "", "feeler, feeler"]
  for kind in Species.all {
    for hat in Hat.all[1..] { expect headgear(kind, hat) == hat.noun }
  }
}

test "the bun shows with the tiara or no hat, and isn't lent with the tiara" {
  for kind in [Species.ballerina, :hen] {
    for hat in Hat.all {
      shapes = fitted_head(kind, kind.sketch(), hat, Dials {}).pieces.flat_map(it => it.shapes)
      expect shapes.any(it => it.style == :outlined(:ink))
        == (kind == :ballerina and hat is :tiara | :no_hat)
    }
  }
}

test "no hat needs shrinking until a dial is turned" {
  for kind in Species.all {
    for hat in Hat.all {
      expect not fitted_head(kind, kind.sketch(), hat, Dials {}).pieces.any(it => it.was_changed())
    }
  }
}

// A ray from a point that's inside crosses the border an odd number of times.
fn is_inside(point: Point, border: [Point]) -> Bool {
  var crossings = 0
  for i, a in border {
    b = border[(i + 1) % border.size]
    if (a.y > point.y) == (b.y > point.y) { continue }
    if point.x < a.x + (b.x - a.x) * (point.y - a.y) / (b.y - a.y) { crossings += 1 }
  }

  crossings % 2 == 1
}

fn overlaps(border: [Point], shapes: [Shape]) -> Bool {
  shapes.any(shape => shape.points.any(it => is_inside(it, border)))
    or shapes.any(shape => shape.style != :line and border.any(it => is_inside(it, shape.points)))
}

test "every hat stays on every head and 2 mm from the cut, and a borrowed one hides no pupil" {
  set_time_limit(120s)
  kind = Species.all[each(0..Species.all.size)]
  sketch = kind.sketch()
  for hat in Hat.all[1..] {
    // Only these two dials move a hat or size it, but for the frog's, which is tried below.
    for i in 0..21 * 21 {
      dials = Dials { head: i / 21 - 10, hat: i % 21 - 10 }
      expect_worn(kind, hat, fitted_head(kind, sketch, hat, dials))
    }
  }
}

fn expect_worn(kind: Species, hat: Hat, part: Part) {
  at = part.pieces.find_where(it => it.wish.name == hat.noun) else panic("it isn't worn")
  worn = part.pieces[at]

  // The frog's eyes count as his head, for a borrowed hat.
  eyes = part.pieces.filter(it => kind == :frog and hat != :crown and it.wish.name == "eye")
  expect overlaps(part.outline.right + part.outline.left.reversed(), worn.shapes)
    or eyes.any(eye => overlaps(eye.shapes[0].points, worn.shapes))
  expect worn.size >= 50 and worn.shapes.all(shape => shape.points.all(it => 250 <= it.y <= 3500))
  if hat == kind.own_things().hat { return }
  expect part.pieces[at..].count(it => it.wish.name == "eye" and it.behind_body().is_empty()) == 2
}

fn arms_of(kind: Species, left: Prop, right: Prop) -> List<Attachment> {
  Outfit { hat: :no_hat, left, right }.attachments(kind.sketch(), :middle)
}

test "the hook shows just while the pirate's left hand is empty" {
  expect arms_of(:pirate, :nothing, :nothing).map(it => (it.name, it.joint.x < 0))
    == [("hook", true), ("arm", false)]
  expect arms_of(:pirate, :balloon, :sword).map(it => (it.name, it.joint.x < 0))
    == [("sword", false), ("balloon", true)]
}

test "the octopus's lower tentacles stay empty" {
  expect arms_of(:octopus, :sword, :umbrella).map(it => (it.name, it.end_shapes.is_empty()))
    == [("tentacle", true), ("tentacle", true), ("umbrella", false), ("sword", false)]
}

fn distance(point: Point, a: Point, b: Point) -> F64 {
  (x, y, dx, dy) = (F64(point.x - a.x), F64(point.y - a.y), F64(b.x - a.x), F64(b.y - a.y))
  along = if a == b { 0.0 } else { ((x * dx + y * dy) / (dx * dx + dy * dy)).clamp(0.0, 1.0) }
  (x - along * dx).hypot(y - along * dy)
}

// They overlap, or no more than `paper` shows between their lines. Each point has been rounded.
fn touches(one: [Shape], other: [Shape], paper: Int = 0) -> Bool {
  if one.any(it => it.style != :line and overlaps(it.points, other)) { return true }
  others = other.flat_map(it => it.points)
  for shape in one {
    for i in 1..shape.points.size {
      (a, b) = (shape.points[i - 1], shape.points[i])
      if others.any(it => distance(it, a, b) <= F64(pen_width + paper + 2)) { return true }
    }
  }

  false
}

fn expect_held(kind: Species, prop: Prop, dials: Dials, holder: Tucked) {
  (arm, end, drawn) = (holder.behind_body(), holder.before_body(), prop.shapes())
  (held, hand) = if prop.hold == :plate {
    (end[end.size - drawn.size..], end[..end.size - drawn.size])
  } else {
    (end[..drawn.size], end[drawn.size..])
  }

  expect holder.size >= 50
  expect holder.shapes.all(shape => shape.points.all(it => 3700 <= it.y <= 6600))

  // It's upright, so what was drawn highest is still the highest.
  (before, after) = (drawn.flat_map(it => it.points), held.flat_map(it => it.points))
  top = before.find(before.min_by(it => it.y) else panic("it's empty")) else panic("it's there")
  expect after.all(it => it.y >= after[top].y)

  if not hand.is_empty() {
    expect touches(arm, hand) and touches(hand, held)
  } else if kind == :octopus and prop == :starfish and holder.wish.joint.x > 0 and dials.props > 0 {
    // This one has always lifted by a hair as it grows, and has to print as it did. See README.md.
    expect touches(held, arm, paper: 20)
  } else if kind == :hen and prop == :egg and holder.wish.joint.x > 0 and dials.props > 0 {
    // So has this, by less.
    expect touches(held, arm, paper: 5)
  } else {
    expect touches(held, arm)
  }
}

fn expect_each_prop_held(kind: Species, dials: Dials, common: Widths) {
  sketch = kind.sketch()
  for prop in Prop.all[1..] {
    part = fit(sketch, Outfit { hat: :no_hat, left: prop, right: prop }, dials, :middle, common)
    holders = part.pieces.filter(it => it.wish.name == prop.noun)
    expect holders.map(it => it.wish.joint.x < 0).sorted() == [false, true]
    for holder in holders { expect_held(kind, prop, dials, holder) }
  }
}

test "every prop stays upright in every hand, and 2 mm from the cuts" {
  set_time_limit(120s)
  kind = Species.all[each(0..Species.all.size)]
  settings: List<Setting> = [-10, 0, 10]
  for common in extremes() + [sample_widths] {
    for i in 0..81 {
      (head, belly) = (settings[i / 27], settings[i / 9 % 3])
      (arms, props) = (settings[i / 3 % 3], settings[i % 3])
      expect_each_prop_held(kind, Dials { head, belly, arms, props }, common)
    }
  }
}

test "so does it at any settings" (kind: Species, dials: Dials) {
  expect_each_prop_held(kind, dials, sample_widths)
}

test "so does it where the hen's own egg lifts off her wing" {
  expect_each_prop_held(:hen, Dials { belly: 10, arms: 4, props: each(5..9) }, sample_widths)
}

// Marks the cells of one row of a grid whose middles are inside a border.
fn paint_row(edit row: [Bool], y: Int, left: Int, cell: Int, border: [Point], to: Bool) {
  var crossings = List<Int>()
  for i, a in border {
    b = border[(i + 1) % border.size]
    if (a.y > y) != (b.y > y) { crossings.push(a.x + (b.x - a.x) * (y - a.y) / (b.y - a.y)) }
  }

  for ends in crossings.sorted().chunks(2) {
    (from, until) = ((ends[0] - left).ceil_div(cell), (ends[1] - left).ceil_div(cell))
    for column in max(from, 0)..min(until, row.size) { row[column] = to }
  }
}

// A round shape's border, out to the edge of its ink.
fn with_ink(shape: Shape) -> List<Point> {
  count = F64(shape.points.size)
  (x, y) =
    (F64(shape.points.sum(it => Int(it.x))) / count, F64(shape.points.sum(it => Int(it.y))) / count)
  shape.points.map(it => {
    growth = 1.0 + F64(pen_width / 2) / (F64(it.x) - x).hypot(F64(it.y) - y)
    Point.near(x + (F64(it.x) - x) * growth, y + (F64(it.y) - y) * growth)
  })
}

// How much of a hat's area isn't behind what's drawn after it.
fn percent_showing(part: Part, hat: Hat) -> Int {
  at = part.pieces.find_where(it => it.wish.name == hat.noun) else panic("it isn't worn")
  in_front = part.pieces[at + 1..]
    .flat_map(it => it.before_body())
    .filter(it => it.style is :outlined(_))
    .map(with_ink)
  points = part.pieces[at].shapes.flat_map(it => it.points)
  (xs, ys) = (points.map(it => it.x).sorted(), points.map(it => it.y).sorted())
  (width, height) = (xs[xs.size - 1] - xs[0], ys[ys.size - 1] - ys[0])
  cell = width / 100 + 1
  var whole = 0, showing = 0
  for i in 0..40 {
    y = ys[0] + height * (2 * i + 1) / 80
    var row = List.filled(100, false)
    for shape in part.pieces[at].shapes { paint_row(edit row, y, xs[0], cell, shape.points, true) }
    whole += row.count(it => it)
    for border in in_front { paint_row(edit row, y, xs[0], cell, border, false) }
    showing += row.count(it => it)
  }

  100 * showing / whole
}

// Every way to set the three dials that size a head and what's on it, in steps of `step`.
fn head_settings(step: Int) -> List<Dials> {
  var all = List<Dials>()
  for head in -10..=10 by step {
    for eyes in -10..=10 by step {
      for hat in -10..=10 by step { all.push(Dials { head, eyes, hat }) }
    }
  }

  all
}

test "half of a borrowed hat shows at any settings, if there's room, and it's still worn" {
  set_time_limit(120s)
  (kind, hat) = (Species.all[each(0..Species.all.size)], Hat.all[each(1..Hat.all.size)])
  if hat == kind.own_things().hat { return }
  sketch = kind.sketch()
  for dials in head_settings(if kind == :frog { 1 } else { 5 }) {
    part = fitted_head(kind, sketch, hat, dials)
    expect_worn(kind, hat, part)

    // The largest eyes reach the page's top, and this hat is too wide for the gap. See README.md.
    has_no_room = kind == :frog and hat == :pirates_hat and dials.eyes == 10 and dials.head >= 9
    expect percent_showing(part, hat) >= if has_no_room { 46 } else { 50 }
  }
}

// The number comes from commit f110cdd, the last release in which no hat was lifted, so don't bring
// it up to date.
test "every head is drawn as it was, but for a borrowed hat on the frog" {
  set_time_limit(120s)
  var checksum: u64 = 0
  for kind in Species.all {
    sketch = kind.sketch()
    for hat in Hat.all {
      for dials in head_settings(10) {
        for piece in fitted_head(kind, sketch, hat, dials).pieces {
          if kind == :frog and hat != :crown and piece.wish.name == hat.noun { continue }
          for point in piece.shapes.flat_map(it => it.points) {
            checksum = checksum *% 31 +% u64.wrap(point.x * 10_000 + point.y)
          }
        }
      }
    }
  }

  expect checksum == 7_235_876_365_089_544_452
}
