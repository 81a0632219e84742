// What a creature is made of. Every shape is a list of points with straight lines between them, so
// a rule about the points holds for all of the shape.
import ./layout { Point }

// The first three follow the color that's chosen for the character, and the next two its tone.
pub type Paint =
  | coat
  | dark_coat
  | light_coat
  | skin
  | nose
  | ink
  | white
  | cream
  | pink
  | red
  | orange
  | gold
  | brass
  | green
  | sky
  | navy
  | purple
  | brown
  | steel
  | slate

pub type Style = outlined(Paint) | patch(Paint) | line

pub data Shape { style: Style, points: List<Point> }

// The pen is 0.8 mm wide.
pub const pen_width = 40

pub fn Shape.moved(self, move: fn(Point) -> Point) -> Shape {
  Shape { style: @style, points: @points.map(point => move(point)) }
}
