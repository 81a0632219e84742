// Draws one part of a creature, in the page's own lengths, with its middle at x = 0.
import ../art/colors { Coat, Tone, color }
import ../art/figure { Part }
import ../rules/layout { Point }
import ../rules/shape { Shape, pen_width }

pub view Drawing(part: Part, coat: Coat, tone: Tone) {
  // A character can be on show in several places, and each needs a clip of its own.
  var id = Random.below(1_000_000_000_000)
  live body = closed(part.outline.right + part.outline.left.reversed())

  <g class="drawing" stroke-width={pen_width}>
    <clipPath id="clip-{@id}"><path d={@body}/></clipPath>
    for i, piece in part.pieces key i {
      <Shapes class="piece" shapes={piece.behind_body()} coat={coat} tone={tone}/>
    }
    <path class="patch" d={@body} fill={color(part.paint, coat, tone)}/>
    <Shapes clip-path="url(#clip-{@id})" shapes={part.markings} coat={coat} tone={tone}/>
    <path class="line left-side" d={open(part.outline.left)}/>
    <path class="line right-side" d={open(part.outline.right)}/>
    for i, piece in part.pieces key i {
      <Shapes class="piece" shapes={piece.before_body()} coat={coat} tone={tone}/>
    }
  </g>
}

// A square picture of a hat or a prop, by itself.
pub view Thumbnail(shapes: [Shape], coat: Coat, tone: Tone) {
  <svg
    class="thumbnail"
    viewBox={square_around(shapes)}
    stroke-width={pen_width}
    aria-hidden="true"
  >
    <Shapes shapes={shapes} coat={coat} tone={tone}/>
  </svg>
}

fn square_around(shapes: [Shape]) -> Text {
  points = shapes.flat_map(it => it.points)
  (xs, ys) = (points.map(it => it.x).sorted(), points.map(it => it.y).sorted())
  (left, right, top, bottom) = (xs[0], xs[xs.size - 1], ys[0], ys[ys.size - 1])
  side = max(right - left, bottom - top) + 6 * pen_width
  "{(left + right - side) / 2} {(top + bottom - side) / 2} {side} {side}"
}

view Shapes(shapes: [Shape], coat: Coat, tone: Tone, ...g) {
  <g ...>
    for i, shape in shapes key i {
      match shape.style {
        :outlined(paint) => <path
          class.inked={paint == :ink}
          d={closed(shape.points)}
          fill={color(paint, coat, tone)}
        />
        :patch(paint) => <path
          class="patch"
          class.inked={paint == :ink}
          d={closed(shape.points)}
          fill={color(paint, coat, tone)}
        />
        :line => <path class="line" d={open(shape.points)}/>
      }
    }
  </g>
}

pub fn open(points: [Point]) -> Text { "M" + points.map(point => "{point.x},{point.y}").join(" ") }

pub fn closed(points: [Point]) -> Text { open(points) + "Z" }
