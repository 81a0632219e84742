// A creature as it's first drawn, before any dial is turned and before it's fitted to the others.
import ../rules/layout { Band, Point }
import ../rules/shape { Paint, Shape }
import ./hats { Hat }
import ./pen { at, flipped, resized }
import ./props { Prop }

// A head and a middle are measured from the center of the neck's cut, and legs from the waist's.
pub data PartSketch {
  // The right side of the outline, from the top down. The left is its mirror image.
  side: List<Point>,
  paint: Paint = :coat,
  // These bend with the outline, and are trimmed to it.
  markings: List<Shape>,
  attachments: List<Attachment>,
}

pub fn PartSketch.has(self, role: Role) -> Bool { @attachments.any(it => it.role == role) }

pub data Sketch {
  head: PartSketch,
  middle: PartSketch,
  legs: PartSketch,
  limb: Limb,
  // About half the width of the head, for a borrowed hat to go by.
  hat_size: F64,
  has_flat_head: Bool = false,
  // Eyes that stand on top of the head would hide a borrowed hat, so it's lifted.
  has_eyes_on_top: Bool = false,
}

pub fn Sketch.part(self, band: Band) -> read PartSketch {
  match band {
    :head => @head
    :middle => @middle
    :legs => @legs
  }
}

// The role says which dials move an attachment, and which choice it shows with.
pub type Role = eye | hat(Hat) | arm | holder(Prop) | leg | trim

// Something stiff that's fixed to a part. Its shapes are measured from its joint.
pub data Attachment {
  name: Text,
  role: Role,
  joint: Point,
  shapes: List<Shape>,
  is_in_front: Bool = false,
  // A hand with its prop, or a foot, has a size of its own. It's measured from `end`.
  end: Point = Point { x: 0, y: 0 },
  end_shapes: List<Shape> = [],
} where role is :arm | :holder(_) | :leg or end_shapes.is_empty(), "Only a limb has an end."

pub fn eye(x: F64, y: F64, shapes: [Shape]) -> Attachment {
  Attachment { name: "eye", role: :eye, joint: at(x, y), shapes, is_in_front: true }
}

pub fn hat(own: Hat, y: F64, over: [Shape] = []) -> Attachment {
  Attachment { name: own.noun, role: :hat(own), joint: at(0, y), shapes: over + own.shapes() }
}

// A comb, a horn or the like, which shows while there's no hat.
pub fn crest(name: Str, x: F64, y: F64, shapes: [Shape]) -> Attachment {
  Attachment { name, role: :hat(:no_hat), joint: at(x, y), shapes }
}

pub fn arm(name: Str, x: F64, y: F64, shapes: [Shape]) -> Attachment {
  Attachment { name, role: :arm, joint: at(x, y), shapes }
}

pub fn leg(name: Str, x: F64, y: F64, shapes: [Shape]) -> Attachment {
  Attachment { name, role: :leg, joint: at(x, y), shapes }
}

pub fn trim(name: Str, x: F64, y: F64, shapes: [Shape]) -> Attachment {
  Attachment { name, role: :trim, joint: at(x, y), shapes }
}

pub fn Attachment.ending(take self, x: F64, y: F64, shapes: [Shape]) -> Attachment {
  Attachment { ..self, end: at(x, y), end_shapes: shapes }
}

pub fn Attachment.in_front(take self) -> Attachment { Attachment { ..self, is_in_front: true } }

// Everything is drawn on the right of the page, and this moves it across.
pub fn Attachment.on_left(self) -> Attachment {
  Attachment {
    ..self,
    joint: @joint.mirrored(),
    shapes: flipped(@shapes),
    end: @end.mirrored(),
    end_shapes: flipped(@end_shapes),
  }
}

pub fn Attachment.pair(self) -> List<Attachment> { [@on_left(), self] }

// The arm that a kind holds things with.
pub data Limb {
  empty: Attachment,
  // How far above the middle of the hand something can stand, and still be on it.
  palm: F64 = 15.0,
  // A wing or a tentacle has no fingers, so it wraps this round a handle.
  wrap: List<Shape> = [],
}

pub fn Limb.holding(self, prop: Prop) -> Attachment {
  hand = @empty.end_shapes
  held = resized(prop.shapes(), 1.0, to: at(0, max(0.0, prop.gap - @palm)))
  Attachment {
    ..@empty,
    name: if prop == :nothing { @empty.name } else { prop.noun },
    role: :holder(prop),
    end_shapes: match prop.hold {
      :handle => held + hand + @wrap
      :strap | :base => held + hand
      :plate => hand + held
    },
  }
}
