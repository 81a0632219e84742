import ../rules/seams { Widths }
import ../rules/shape { Shape, pen_width }
import ../rules/tuck { Tucked }
import ./dials { Dials, Setting }
import ./figure { Part, extremes, fit }
import ./species { Species }

const sample_widths = Widths { neck: 20, waist: 41 }

fn head_in(kind: Species, hat: Hat) -> Part {
  fit(kind.sketch(), Outfit { ..kind.own_things(), hat }, Dials {}, :head, sample_widths)
}

fn headgear(kind: Species, hat: Hat) -> Text {
  worn = Outfit { ..kind.own_things(), hat }.attachments(kind.sketch(), :head)
  worn.filter(it => it.role is :hat(_)).map(it => it.name).join(", ")
}

test "a comb, an aerial, an air hose, horns and feelers show just while there's no hat" {
  expect Species.all.map(kind => headgear(kind, :no_hat))
    == ["", "air hose", "comb", "aerial", "", "", "", "", "horn, horn", "bun", "", "feeler, feeler"]
  for kind in Species.all {
    for hat in Hat.all[1..] { expect headgear(kind, hat) == hat.noun }
  }
}

test "the bun shows with the tiara or no hat, and isn't lent with the tiara" {
  for kind in [Species.ballerina, :hen] {
    for hat in Hat.all {
      shapes = head_in(kind, hat).pieces.flat_map(it => it.shapes)
      expect shapes.any(it => it.style == :outlined(:ink))
        == (kind == :ballerina and hat is :tiara | :no_hat)
    }
  }
}

test "no hat needs shrinking until a dial is turned" {
  for kind in Species.all {
    for hat in Hat.all {
      expect not head_in(kind, hat).pieces.any(it => it.was_changed())
    }
  }
}

// A ray from a point that's inside crosses the border an odd number of times.
fn is_inside(point: Point, border: [Point]) -> Bool {
  var crossings = 0
  for i, a in border {
    b = border[(i + 1) % border.size]
    if (a.y > point.y) == (b.y > point.y) { continue }
    if point.x < a.x + (b.x - a.x) * (point.y - a.y) / (b.y - a.y) { crossings += 1 }
  }

  crossings % 2 == 1
}

fn overlaps(border: [Point], shapes: [Shape]) -> Bool {
  shapes.any(shape => shape.points.any(it => is_inside(it, border)))
    or shapes.any(shape => shape.style != :line and border.any(it => is_inside(it, shape.points)))
}

test "every hat stays on every head and 2 mm from the cut, and a borrowed one hides no pupil" {
  set_time_limit(120s)
  kind = Species.all[each(0..Species.all.size)]
  sketch = kind.sketch()
  for hat in Hat.all[1..] {
    // Only these two dials move a hat or size it.
    for i in 0..21 * 21 {
      dials = Dials { head: i / 21 - 10, hat: i % 21 - 10 }
      part = fit(sketch, Outfit { ..kind.own_things(), hat }, dials, :head, sample_widths)
      expect_worn(kind, hat, part)
    }
  }
}

fn expect_worn(kind: Species, hat: Hat, part: Part) {
  at = part.pieces.find_where(it => it.wish.name == hat.noun) else panic("it isn't worn")
  worn = part.pieces[at]
  expect overlaps(part.outline.right + part.outline.left.reversed(), worn.shapes)
  expect worn.size >= 50 and worn.shapes.all(shape => shape.points.all(it => it.y <= 3500))
  if hat == kind.own_things().hat { return }
  expect part.pieces[at..].count(it => it.wish.name == "eye" and it.behind_body().is_empty()) == 2
}

fn arms_of(kind: Species, left: Prop, right: Prop) -> List<Attachment> {
  Outfit { hat: :no_hat, left, right }.attachments(kind.sketch(), :middle)
}

test "the hook shows just while the pirate's left hand is empty" {
  expect arms_of(:pirate, :nothing, :nothing).map(it => (it.name, it.joint.x < 0))
    == [("hook", true), ("arm", false)]
  expect arms_of(:pirate, :balloon, :sword).map(it => (it.name, it.joint.x < 0))
    == [("sword", false), ("balloon", true)]
}

test "the octopus's lower tentacles stay empty" {
  expect arms_of(:octopus, :sword, :umbrella).map(it => (it.name, it.end_shapes.is_empty()))
    == [("tentacle", true), ("tentacle", true), ("umbrella", false), ("sword", false)]
}

fn distance(point: Point, a: Point, b: Point) -> F64 {
  (x, y, dx, dy) = (F64(point.x - a.x), F64(point.y - a.y), F64(b.x - a.x), F64(b.y - a.y))
  along = if a == b { 0.0 } else { ((x * dx + y * dy) / (dx * dx + dy * dy)).clamp(0.0, 1.0) }
  (x - along * dx).hypot(y - along * dy)
}

// They overlap, or no more than `paper` shows between their lines. Each point has been rounded.
fn touches(one: [Shape], other: [Shape], paper: Int = 0) -> Bool {
  if one.any(it => it.style != :line and overlaps(it.points, other)) { return true }
  others = other.flat_map(it => it.points)
  for shape in one {
    for i in 1..shape.points.size {
      (a, b) = (shape.points[i - 1], shape.points[i])
      if others.any(it => distance(it, a, b) <= F64(pen_width + paper + 2)) { return true }
    }
  }

  false
}

fn expect_held(kind: Species, prop: Prop, dials: Dials, holder: Tucked) {
  (arm, end, drawn) = (holder.behind_body(), holder.before_body(), prop.shapes())
  (held, hand) = if prop.hold == :plate {
    (end[end.size - drawn.size..], end[..end.size - drawn.size])
  } else {
    (end[..drawn.size], end[drawn.size..])
  }

  expect holder.size >= 50
  expect holder.shapes.all(shape => shape.points.all(it => 3700 <= it.y <= 6600))

  // It's upright, so what was drawn highest is still the highest.
  (before, after) = (drawn.flat_map(it => it.points), held.flat_map(it => it.points))
  top = before.find(before.min_by(it => it.y) else panic("it's empty")) else panic("it's there")
  expect after.all(it => it.y >= after[top].y)

  if not hand.is_empty() {
    expect touches(arm, hand) and touches(hand, held)
  } else if kind == :octopus and prop == :starfish and holder.wish.joint.x > 0 and dials.props > 0 {
    // This one has always lifted by a hair as it grows, and has to print as it did. See README.md.
    expect touches(held, arm, paper: 20)
  } else if kind == :hen and prop == :egg and holder.wish.joint.x > 0 and dials.props > 0 {
    // So has this, by less.
    expect touches(held, arm, paper: 5)
  } else {
    expect touches(held, arm)
  }
}

fn expect_each_prop_held(kind: Species, dials: Dials, common: Widths) {
  sketch = kind.sketch()
  for prop in Prop.all[1..] {
    part = fit(sketch, Outfit { hat: :no_hat, left: prop, right: prop }, dials, :middle, common)
    holders = part.pieces.filter(it => it.wish.name == prop.noun)
    expect holders.map(it => it.wish.joint.x < 0).sorted() == [false, true]
    for holder in holders { expect_held(kind, prop, dials, holder) }
  }
}

test "every prop stays upright in every hand, and 2 mm from the cuts" {
  set_time_limit(120s)
  kind = Species.all[each(0..Species.all.size)]
  settings: List<Setting> = [-10, 0, 10]
  for common in extremes() + [sample_widths] {
    for i in 0..81 {
      (head, belly) = (settings[i / 27], settings[i / 9 % 3])
      (arms, props) = (settings[i / 3 % 3], settings[i % 3])
      expect_each_prop_held(kind, Dials { head, belly, arms, props }, common)
    }
  }
}

test "so does it at any settings" (kind: Species, dials: Dials) {
  expect_each_prop_held(kind, dials, sample_widths)
}

test "so does it where the hen's own egg lifts off her wing" {
  expect_each_prop_held(:hen, Dials { belly: 10, arms: 4, props: each(5..9) }, sample_widths)
}
