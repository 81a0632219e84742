// Takes a sketch to the page: first the dials exaggerate it, and then it's fitted to the cuts.
import ../rules/layout { Band, Cut, Point, per_millimeter }
import ../rules/seams { Millimeters, Outline, Widths, bend }
import ../rules/shape { Paint, Shape }
import ../rules/tuck { Piece, Tucked, tuck }
import ./dials { Dials, factor }
import ./outfit { Outfit }
import ./pen { resized }
import ./perch { perched }
import ./sketch { Attachment, PartSketch, Sketch }

// All that's drawn on one strip.
pub data Part {
  outline: Outline,
  paint: Paint,
  markings: List<Shape>,
  pieces: List<Tucked>,
  // The right side as it was before it was bent.
  unbent: List<Point>,
}

pub fn fit(sketch: Sketch, outfit: Outfit, dials: Dials, band: Band, common: Widths) -> Part {
  claim result.outline.band == band and result.outline.widths == common
  claim every piece in result.pieces { piece.band == band }

  // The outline owes nothing to the outfit.
  claim result.unbent == sketch.part(band).side.map(point => exaggerated(point, band, dials))
  claim result.outline == Outline(result.unbent, band, own_widths(sketch, dials), common)

  // Every marking and every attachment of the outfit is kept, with all of its shapes.
  spec worn = outfit.attachments(sketch, band)
  claim result.markings.size == sketch.part(band).markings.size
  claim result.pieces.size == worn.size
  claim every i, attachment in worn {
    result.pieces[i].shapes.size == attachment.shapes.size + attachment.end_shapes.size
  }

  drawn = sketch.part(band)
  own = own_widths(sketch, dials)
  unbent = drawn.side.map(point => exaggerated(point, band, dials))
  attachments = outfit.attachments(sketch, band)
  var pieces = attachments.map(it => tuck(posed(it, band, dials, own, common), band))
  if band == :head and sketch.has_eyes_on_top { lift_borrowed_hat(edit pieces, attachments, drawn) }

  Part {
    outline: Outline(unbent, band, own, common),
    paint: drawn.paint,
    markings: drawn.markings.map(shape => {
      shape.moved(point => bend(exaggerated(point, band, dials), own, common))
    }),
    pieces,
    unbent,
  }
}

// `pieces` are the head's attachments, once they're in place. A kind's own hat is never lifted, so
// that undressed books print as they did.
fn lift_borrowed_hat(edit pieces: List<Tucked>, attachments: [Attachment], head: PartSketch) {
  at = attachments.find_where(it => it.role is :hat(_) and not head.has(it.role)) else return
  var eyes = List<Tucked>()
  for i, attachment in attachments {
    if attachment.role == :eye { eyes.push(pieces[i]) }
  }

  pieces[at] = perched(pieces[at], eyes)
}

// How wide the character would be at the cuts, if it had the book to itself.
pub fn own_widths(sketch: Sketch, dials: Dials) -> Widths {
  Widths {
    neck: width_at(exaggerated(sketch.middle.side[0], :middle, dials)),
    waist: width_at(exaggerated(sketch.legs.side[0], :legs, dials)),
  }
}

fn width_at(point: Point) -> Millimeters { (2 * point.x + per_millimeter / 2) / per_millimeter }

fn exaggerated(point: Point, band: Band, dials: Dials) -> Point {
  y = match band {
    :head => F64(Cut.neck.y) + F64(point.y) * head_height(dials)
    :middle | :legs => F64(band.top + point.y)
  }

  Point.near(F64(point.x) * stretch_at(y, dials), y)
}

fn head_width(dials: Dials) -> F64 { factor(dials.head, low: 0.66, high: 1.45) }

// A grand hat presses the head down, which gives the hat room to grow.
fn head_height(dials: Dials) -> F64 {
  factor(dials.head, low: 0.76, high: 1.15) * factor(dials.hat, low: 1.05, high: 0.78)
}

// The head, the belly and the hips each have a stretch of the page in which their own dial alone
// sets the width. Across each cut one eases into the next, so that no dial leaves a step there.
const head_ends = 3000.0     // This is 12 mm above the neck's cut.
const belly_starts = 4800.0  // This is 24 mm below it.
const belly_ends = 5600.0    // This is 22 mm above the waist's cut.
const hips_start = 7600.0    // This is 18 mm below it.

fn stretch_at(y: F64, dials: Dials) -> F64 {
  head = head_width(dials)
  belly = factor(dials.belly, low: 0.6, high: 1.55)
  hips = factor(dials.hips, low: 0.65, high: 1.5)
  if y < belly_ends {
    eased(head, belly, (y - head_ends) / (belly_starts - head_ends))
  } else {
    eased(belly, hips, (y - belly_ends) / (hips_start - belly_ends))
  }
}

// It starts and ends gently, so an outline gets no corner.
fn eased(from: F64, to: F64, progress: F64) -> F64 {
  t = progress.clamp(0.0, 1.0)
  from + (to - from) * t * t * (3.0 - 2.0 * t)
}

// These are the degrees for each of a dial's ten notches. So an arm goes from 30 below where it was
// drawn to 60 above, and a leg kicks out by up to 80.
const arm_fall = 3
const arm_rise = 6
const leg_kick = 8

// Tucking may swing an arm as high as its dial goes, and three notches past the dial's low end.
const highest_arm = 10 * arm_rise
const lowest_arm = -13 * arm_fall

// Each is a multiple of the size that was drawn. The high ends are limited by the strips: tucking
// must never have to shrink a piece below half, which figure.tests checks.
fn eye_size(dials: Dials) -> F64 { factor(dials.eyes, low: 0.55, high: 1.75) }
fn hat_size(dials: Dials) -> F64 { factor(dials.hat, low: 0.6, high: 1.8) }
fn prop_size(dials: Dials) -> F64 { factor(dials.props, low: 0.6, high: 1.7) }
fn foot_size(dials: Dials) -> F64 { factor(dials.feet, low: 0.6, high: 1.7) }

// An attachment as the dials would have it, before it's tucked in.
fn posed(attachment: Attachment, band: Band, dials: Dials, own: Widths, common: Widths) -> Piece {
  joint = bend(exaggerated(attachment.joint, band, dials), own, common)
  Attachment { name, shapes, is_in_front, end, end_shapes, .. } = attachment
  piece = Piece { name, joint, shapes, is_in_front }

  // Turning outward is clockwise on the left of the page.
  outward = if attachment.joint.x < 0 { 1 } else { -1 }
  match attachment.role {
    :eye => Piece { ..piece, shapes: on_head(shapes, eye_size(dials), dials) }
    :hat(_) => Piece { ..piece, shapes: on_head(shapes, hat_size(dials), dials) }
    :trim if joint.y < Cut.neck.y => Piece { ..piece, shapes: on_head(shapes, 1.0, dials) }
    :trim => piece
    :arm | :holder(_) => Piece {
      ..piece,
      hand: end,
      prop: resized(end_shapes, prop_size(dials)),
      swing: outward * dials.arms * if dials.arms < 0 { arm_fall } else { arm_rise },
      least_swing: min(outward * lowest_arm, outward * highest_arm),
      most_swing: max(outward * lowest_arm, outward * highest_arm),
    }
    :leg => {
      // Only the leg on the side that the dial points to kicks.
      kick = outward * max(0, -outward * dials.kick) * leg_kick
      foot = resized(end_shapes, foot_size(dials), to: end)
      Piece {
        ..piece,
        shapes: shapes + foot,
        swing: kick,
        least_swing: min(kick, 0),
        most_swing: max(kick, 0),
      }
    }
  }
}

// What's on the head grows with it.
fn on_head(shapes: [Shape], size: F64, dials: Dials) -> List<Shape> {
  resized(shapes, size * (head_width(dials) + head_height(dials)) / 2.0)
}
