import ../rules/seams { agree }
import ./dials { Dial, Setting }
import ./species { Species }

fn all_at(setting: Setting) -> Dials {
  var dials = Dials {}
  for dial in Dial.all { dials.at(dial) = setting }
  dials
}

// The common widths are averages, so they're never beyond the thinnest or the stoutest character's.
fn widths_at(setting: Setting) -> List<Widths> {
  Species.all.map(kind => own_widths(kind.sketch(), all_at(setting)))
}

pub fn extremes() -> List<Widths> {
  all = widths_at(-10) + widths_at(10)
  (necks, waists) = (all.map(it => it.neck).sorted(), all.map(it => it.waist).sorted())
  [
    Widths { neck: necks[0], waist: waists[0] },
    Widths { neck: necks[all.size - 1], waist: waists[all.size - 1] },
  ]
}

test "each sketch's three sides make one line, from the crown to between the legs" {
  for kind in Species.all {
    Sketch { head, middle, legs, .. } = kind.sketch()
    expect head.side[0].x == 0 and legs.side.last()?.x == 0
    expect head.side.last() == middle.side.first() and middle.side[0].y == 0
    expect middle.side.last() == Point { x: legs.side[0].x, y: 3100 } and legs.side[0].y == 0
  }
}

test "in a book of every kind, nothing needs tucking in until a dial is turned" {
  common = agree(widths_at(0))
  for kind in Species.all {
    for band in Band.all {
      changed = fit(kind.sketch(), kind.own_things(), Dials {}, band, common).pieces
        .filter(it => it.was_changed())
      expect changed.map(it => "{kind.name}'s {it.wish.name}: {it.size}%") == []
    }
  }
}

fn expect_tidy(part: Part) {
  side = part.outline.right
  expect side.size == part.unbent.size
  expect side.all(point => 0 <= point.x <= 2900 and 250 <= point.y <= 9750)

  // For its last half millimeter, the outline is within a pen's width of the join.
  for cut in Cut.all {
    join = part.outline.widths.join(cut)
    expect side.all(point => (point.y - cut.y).abs() > 25 or (point.x - join.x).abs() <= 40)
  }

  for piece in part.pieces { expect piece.size >= 50 }
}

test "at the ends of the dials, parts are smooth at the cuts, on the page, and keep their pieces" {
  set_time_limit(120s)
  for common in extremes() {
    for kind in Species.all {
      for band in Band.all {
        expect_tidy(fit(kind.sketch(), kind.own_things(), all_at(-10), band, common))
        expect_tidy(fit(kind.sketch(), kind.own_things(), all_at(10), band, common))
      }
    }
  }
}

// The dials that shape a part, including its neighbors' that reach across a cut.
fn dials_for(band: Band) -> List<Dial> {
  match band {
    :head => [:head, :eyes, :hat, :belly]
    :middle => [:head, :belly, :arms, :props, :hips]
    :legs => [:belly, :hips, :kick, :feet]
  }
}

test "so are they when some dials are at one end and some at the other" {
  set_time_limit(120s)
  kind = Species.all[each(0..Species.all.size)]
  sketch = kind.sketch()
  for common in extremes() {
    for band in Band.all {
      for ends in 0..(1 << dials_for(band).size) {
        var dials = Dials {}
        for i, dial in dials_for(band) {
          dials.at(dial) = if (ends >> i) % 2 == 0 { -10 } else { 10 }
        }

        expect_tidy(fit(sketch, kind.own_things(), dials, band, common))
      }
    }
  }
}

test "so are they at any settings" (
  kind: Species,
  dials: Dials,
  other: Species,
  others_dials: Dials,
) {
  set_time_limit(120s)
  sketch = kind.sketch()
  common = agree([own_widths(sketch, dials), own_widths(other.sketch(), others_dials)])
  for band in Band.all {
    expect_tidy(fit(sketch, kind.own_things(), dials, band, common))
  }
}

test "every dial changes its own part of every kind, in both directions" {
  set_time_limit(120s)
  common = agree(widths_at(0))
  for kind in Species.all {
    sketch = kind.sketch()
    for dial in Dial.all {
      plain = fit(sketch, kind.own_things(), Dials {}, dial.band, common)
      for setting in [-3, 3] {
        var dials = Dials {}
        dials.at(dial) = setting
        expect fit(sketch, kind.own_things(), dials, dial.band, common) != plain
      }
    }
  }
}

test "the kinds that are offered tones are just those that are drawn with skin" {
  for kind in Species.all {
    head = kind.sketch().head
    expect kind.has_skin()
      == (head.paint == :skin or head.markings.any(it => it.style == :outlined(:skin)))
  }
}
