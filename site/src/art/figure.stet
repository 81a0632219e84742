// Takes a sketch to the page: first the dials exaggerate it, and then it's fitted to the cuts.
import ../rules/layout { Band, Cut, Point, per_millimeter }
import ../rules/seams { Millimeters, Outline, Widths, bend }
import ../rules/shape { Paint, Shape }
import ../rules/tuck { Piece, Tucked, tuck }
import ./dials { Dials, factor }
import ./outfit { Outfit }
import ./pen { resized }
import ./perch { perched }
import ./sketch { Attachment, PartSketch, Sketch }

// All that's drawn on one strip.
pub data Part {
  outline: Outline,
  paint: Paint,
  markings: List<Shape>,
  pieces: List<Tucked>,
  // The right side as it was before it was bent.
  unbent: List<Point>,
}

pub fn fit(sketch: Sketch, outfit: Outfit, dials: Dials, band: Band, common: Widths) -> Part {
  claim result.outline.band == band and result.outline.widths == common
  claim every piece in result.pieces { piece.band == band }

  // The outline owes nothing to the outfit.
  claim result.unbent == sketch.part(band).side.map(point => exaggerated(point, band, dials))
  claim result.outline == Outline(result.unbent, band, own_widths(sketch, dials), common)

  // Every marking and every attachment of the outfit is kept, with all of its shapes.
  spec worn = outfit.attachments(sketch, band)
  claim result.markings.size == sketch.part(band).markings.size
  claim result.pieces.size == worn.size
  claim every i, attachment in worn {
    result.pieces[i].shapes.size == attachment.shapes.size + attachment.end_shapes.size
  }

  drawn = sketch.part(band)
  own = own_widths(sketch, dials)
  unbent = drawn.side.map(point => exaggerated(point, band, dials))
  attachments = outfit.attachments(sketch, band)
  var pieces = attachments.map(it => tuck(posed(it, band, dials, own, common), band))
  if band == :head and sketch.has_eyes_on_top { lift_borrowed_hat(edit pieces, attachments, drawn) }

  Part {
    outline: Outline(unbent, band, own, common),
    paint: drawn.paint,
    markings: drawn.markings.map(shape => {
      shape.moved(point => bend(exaggerated(point, band, dials), own, common))
    }),
    pieces,
    unbent,
  }
}

// `pieces` are the head's attachments, once they're in place. A kind's own hat is never lifted, so
// that undressed books print as they did.
fn lift_borrowed_hat(edit pieces: List<Tucked>, attachments: [Attachment], head: PartSketch) {
  at = attachments.find_where(it => it.role is :hat(_) and not head.has(it.role)) else return
  var eyes = List<Tucked>()
  for i, attachment in attachments {
    if attachment.role == :eye { eyes.push(pieces[i]) }
  }

  pieces[at] = perched(pieces[at], eyes)
}

// How wide the character would be at the cuts, if it had the book to itself.
pub fn own_widths(sketch: Sketch, dials: Dials) -> Widths {
  Widths {
    neck: width_at(exaggerated(sketch.middle.side[0], :middle, dials)),
    waist: width_at(exaggerated(sketch.legs.side[0], :legs, dials)),
  }
}

fn width_at(point: Point) -> Millimeters { (2 * point.x + per_millimeter / 2) / per_millimeter }

fn exaggerated(point: Point, band: Band, dials: Dials) -> Point {
  y = match band {
    :head => F64(Cut.neck.y) + F64(point.y) * head_height(dials)
    :middle | :legs => F64(band.top + point.y)
  }

  Point.near(F64(point.x) * stretch_at(y, dials), y)
}

fn head_width(dials: Dials) -> F64 { factor(dials.head, 0.66, 1.45) }

// A grand hat presses the head down, which gives the hat room to grow.
fn head_height(dials: Dials) -> F64 {
  factor(dials.head, 0.76, 1.15) * factor(dials.hat, 1.05, 0.78)
}

// The head, the belly and the hips each have a height at which their own dial sets the width. In
// between, one eases into the next.
fn stretch_at(y: F64, dials: Dials) -> F64 {
  head = head_width(dials)
  belly = factor(dials.belly, 0.6, 1.55)
  hips = factor(dials.hips, 0.65, 1.5)
  if y < 5400.0 {
    eased(head, belly, (y - 3000.0) / 1800.0)
  } else {
    eased(belly, hips, (y - 5600.0) / 2000.0)
  }
}

fn eased(from: F64, to: F64, progress: F64) -> F64 {
  t = progress.clamp(0.0, 1.0)
  from + (to - from) * t * t * (3.0 - 2.0 * t)
}

fn posed(attachment: Attachment, band: Band, dials: Dials, own: Widths, common: Widths) -> Piece {
  joint = bend(exaggerated(attachment.joint, band, dials), own, common)
  Attachment { name, shapes, is_in_front, end, end_shapes, .. } = attachment
  piece = Piece { name, joint, shapes, is_in_front }

  // Turning outward is clockwise on the left of the page.
  outward = if attachment.joint.x < 0 { 1 } else { -1 }
  match attachment.role {
    :eye => Piece { ..piece, shapes: on_head(shapes, factor(dials.eyes, 0.55, 1.75), dials) }
    :hat(_) => Piece { ..piece, shapes: on_head(shapes, factor(dials.hat, 0.6, 1.8), dials) }
    :trim if joint.y < Cut.neck.y => Piece { ..piece, shapes: on_head(shapes, 1.0, dials) }
    :trim => piece
    :arm | :holder(_) => Piece {
      ..piece,
      hand: end,
      prop: resized(end_shapes, factor(dials.props, 0.6, 1.7)),
      swing: outward * dials.arms * if dials.arms < 0 { 3 } else { 6 },
      least_swing: min(outward * -39, outward * 60),
      most_swing: max(outward * -39, outward * 60),
    }
    :leg => {
      kick = outward * max(0, -outward * dials.kick) * 8
      foot = resized(end_shapes, factor(dials.feet, 0.6, 1.7), to: end)
      Piece {
        ..piece,
        shapes: shapes + foot,
        swing: kick,
        least_swing: min(kick, 0),
        most_swing: max(kick, 0),
      }
    }
  }
}

// What's on the head grows with it.
fn on_head(shapes: [Shape], size: F64, dials: Dials) -> List<Shape> {
  resized(shapes, size * (head_width(dials) + head_height(dials)) / 2.0)
}
