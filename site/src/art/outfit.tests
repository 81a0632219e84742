import ../rules/seams { Widths }
import ../rules/shape { Shape }
import ./dials { Dials }
import ./figure { Part, fit }
import ./species { Species }

const sample_widths = Widths { neck: 20, waist: 41 }

fn head_in(kind: Species, hat: Hat) -> Part {
  fit(kind.sketch(), Outfit { ..kind.own_things(), hat }, Dials {}, :head, sample_widths)
}

fn headgear(kind: Species, hat: Hat) -> Text {
  worn = Outfit { ..kind.own_things(), hat }.attachments(kind.sketch(), :head)
  worn.filter(it => it.role is :hat(_)).map(it => it.name).join(", ")
}

test "a comb, an aerial, an air hose, horns and feelers show just while there's no hat" {
  expect Species.all.map(kind => headgear(kind, :no_hat))
    == ["", "air hose", "comb", "aerial", "", "", "", "", "horn, horn", "bun", "", "feeler, feeler"]
  for kind in Species.all {
    for hat in Hat.all[1..] { expect headgear(kind, hat) == hat.noun }
  }
}

test "the bun shows with the tiara or no hat, and isn't lent with the tiara" {
  for kind in [Species.ballerina, :hen] {
    for hat in Hat.all {
      shapes = head_in(kind, hat).pieces.flat_map(it => it.shapes)
      expect shapes.any(it => it.style == :outlined(:ink))
        == (kind == :ballerina and hat is :tiara | :no_hat)
    }
  }
}

test "no hat needs shrinking until a dial is turned" {
  for kind in Species.all {
    for hat in Hat.all {
      expect not head_in(kind, hat).pieces.any(it => it.was_changed())
    }
  }
}

// A ray from a point that's inside crosses the border an odd number of times.
fn is_inside(point: Point, border: [Point]) -> Bool {
  var crossings = 0
  for i, a in border {
    b = border[(i + 1) % border.size]
    if (a.y > point.y) == (b.y > point.y) { continue }
    if point.x < a.x + (b.x - a.x) * (point.y - a.y) / (b.y - a.y) { crossings += 1 }
  }

  crossings % 2 == 1
}

fn overlaps(border: [Point], shapes: [Shape]) -> Bool {
  shapes.any(shape => shape.points.any(it => is_inside(it, border)))
    or shapes.any(shape => shape.style != :line and border.any(it => is_inside(it, shape.points)))
}

test "every hat stays on every head and 2 mm from the cut, and a borrowed one hides no pupil" {
  set_time_limit(120s)
  kind = Species.all[each(0..Species.all.size)]
  sketch = kind.sketch()
  for hat in Hat.all[1..] {
    // Only these two dials move a hat or size it.
    for i in 0..21 * 21 {
      dials = Dials { head: i / 21 - 10, hat: i % 21 - 10 }
      part = fit(sketch, Outfit { ..kind.own_things(), hat }, dials, :head, sample_widths)
      expect_worn(kind, hat, part)
    }
  }
}

fn expect_worn(kind: Species, hat: Hat, part: Part) {
  at = part.pieces.find_where(it => it.wish.name == hat.noun) else panic("it isn't worn")
  worn = part.pieces[at]
  expect overlaps(part.outline.right + part.outline.left.reversed(), worn.shapes)
  expect worn.size >= 50 and worn.shapes.all(shape => shape.points.all(it => it.y <= 3500))
  if hat == kind.hat { return }
  expect part.pieces[at..].count(it => it.wish.name == "eye" and it.behind_body().is_empty()) == 2
}
