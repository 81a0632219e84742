// What a character wears and holds, and what that makes of its kind's sketch.
import json { Json }
import ../rules/layout { Band, Cut, Point }
import ./hats { Hat }
import ./pen { resized }
import ./props { Prop }
import ./sketch { Attachment, Sketch }

// These are as she sees them.
pub type Hand = left | right

pub data Outfit is Json { hat: Hat, left: Prop, right: Prop }

pub fn Outfit.held(self, hand: Hand) -> edit Prop {
  match hand {
    :left => @left
    :right => @right
  }
}

// All that's fixed to one part, from the back to the front. What the kind was drawn with is used as
// it is, and anything else is borrowed.
pub fn Outfit.attachments(self, sketch: Sketch, band: Band) -> List<Attachment> {
  // Only a hat or what's in a hand can be left out.
  claim every it in sketch.part(band).attachments {
    it.role is :hat(_) | :holder(_) or result.has(it)
  }

  // No hat shows but the one that was chosen.
  claim every it in result {
    if it.role is :hat(worn) { worn == @hat }
  }

  drawn = sketch.part(band).attachments.filter(it => @shows(it))
  match band {
    // The eyes come after a borrowed hat, so however large the two grow, it can't hide a pupil.
    :head if not drawn.any(it => it.role is :hat(_)) => borrowed_hat(@hat, sketch) + drawn
    :middle => drawn
      + [Hand.right, :left]
        .filter(hand => not drawn.any(it => it.role is :holder(_) and side_of(it) == hand))
        .map(hand => borrowed_prop(@held(hand), hand, sketch))
    else => drawn
  }
}

fn Outfit.shows(self, attachment: Attachment) -> Bool {
  match attachment.role {
    :hat(hat) => hat == @hat
    :holder(prop) => prop == @held(side_of(attachment))
    else => true
  }
}

fn side_of(attachment: Attachment) -> Hand {
  if attachment.joint.x < 0 { :left } else { :right }
}

fn borrowed_prop(prop: Prop, hand: Hand, sketch: Sketch) -> Attachment {
  arm = sketch.limb.holding(prop)
  if hand == :left { arm.on_left() } else { arm }
}

// Before any dial is turned, a borrowed hat reaches no higher than this. That leaves room to grow.
const highest = 360

fn borrowed_hat(hat: Hat, sketch: Sketch) -> List<Attachment> {
  shapes = hat.shapes()
  top = shapes.flat_map(shape => shape.points.map(it => it.y)).min() else return []
  depth = if sketch.has_flat_head { 0 } else { 10 * hat.depth }
  joint = Point { x: 0, y: sketch.head.side[0].y + depth }
  headroom = Cut.neck.y + joint.y - highest
  size = min(sketch.hat_size / hat.size, F64(headroom) / F64(-top))
  [
    Attachment {
      name: hat.noun,
      role: :hat(hat),
      joint,
      shapes: resized(shapes, size),
      is_in_front: true,
    },
  ]
}
