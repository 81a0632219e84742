// Lifts a hat out from behind eyes that stand on top of the head.
import ../rules/layout { Length, Point }
import ../rules/shape { Shape, pen_width }
import ../rules/tuck { Piece, Tucked, place, tuck }

// Half of a hat has to show. Its area is only estimated, so this aims for more.
const wanted_share = 0.6

// A hat rises by a fifth of a millimeter at a time.
const lift_step = 10

// A hat that's lifted toward the page's top is shrunk, but never to less than this percentage.
const least_size = 50

const grid_lines = 24

// The hat rises no further than it has to, so the rest of it stays behind the eyes, and it still
// sits on them. If there's no room for that, it goes where the most of it shows.
pub fn perched(hat: Tucked, eyes: [Tucked]) -> Tucked {
  // Only its height on the page changes, before it's tucked in again.
  claim result.band == hat.band
  claim result.wish
    == Piece { ..hat.wish, joint: Point { x: hat.wish.joint.x, y: result.wish.joint.y } }

  spots = spots_over(hat.wish.shapes)
  discs = eyes.map(disc_around)
  var wish = copy hat.wish, best = copy hat, best_share = 0.0
  for lift in 0..hat.wish.joint.y by lift_step {
    wish.joint.y = hat.wish.joint.y - lift
    lifted = tuck(wish, hat.band)
    if lifted.size < least_size { break }
    showing = spots.count(spot => {
      on_page = place(spot, wish.joint, lifted.size)
      not discs.any(it => it.has(on_page))
    })

    share = F64(showing) / F64(spots.size)
    if share > best_share { (best, best_share) = (lifted, share) }
    if share >= wanted_share { break }
  }

  best
}

data Disc { center: Point, radius: Int }

fn Disc.has(self, point: Point) -> Bool {
  (point.x - @center.x).pow(2) + (point.y - @center.y).pow(2) < @radius.pow(2)
}

// An eye is round, and centered on its joint.
fn disc_around(eye: Tucked) -> Disc {
  right = eye.shapes.flat_map(it => it.points).map(it => it.x).max() else panic("an eye is drawn")
  Disc { center: eye.wish.joint, radius: right - eye.wish.joint.x + pen_width / 2 }
}

// Points that are spread evenly over some shapes, to stand for their area.
fn spots_over(shapes: [Shape]) -> List<Point> {
  points = shapes.flat_map(it => it.points)
  (xs, ys) = (spread(points.map(it => it.x)), spread(points.map(it => it.y)))
  ys
    .flat_map(y => xs.map(x => Point { x, y }))
    .filter(spot => shapes.any(it => surrounds(it, spot)))
}

fn spread(lengths: [Length]) -> List<Length> {
  (least, most) =
    (lengths.min() else panic("a hat is drawn"), lengths.max() else panic("a hat is drawn"))
  List.filled_by(grid_lines, i => least + (most - least) * (2 * i + 1) / (2 * grid_lines))
}

// A ray from a point that's inside crosses the border an odd number of times.
fn surrounds(shape: Shape, point: Point) -> Bool {
  var is_inside = false
  for i, a in shape.points {
    b = shape.points[(i + 1) % shape.points.size]
    if (a.y > point.y) == (b.y > point.y) { continue }
    if point.x < a.x + (b.x - a.x) * (point.y - a.y) / (b.y - a.y) { is_inside = not is_inside }
  }

  is_inside
}
