// Measures where the browser puts ink on each printed side. Lengths here are in millimeters from
// the middle of the paper, and owe nothing to the page's own numbers.
import test_tabs { BoundingBox, BrowserTab, css }
import ./art/species { Species }

// In landscape, and in pixels.
pub table Paper | width: Int | height: Int {
  a4            | 1123       | 794
  letter        | 1056       | 816
}

const pixels_per_millimeter = 96.0 / 25.4

pub data Area { left: F64, right: F64, top: F64, bottom: F64 }

pub fn Area.mirrored(self) -> Area { Area { ..self, left: -@right, right: -@left } }
pub fn Area.spun(self) -> Area { Area { ..@mirrored(), top: -@bottom, bottom: -@top } }

pub fn Area.moved_right(self, by: F64) -> Area {
  Area { ..self, left: @left + by, right: @right + by }
}

pub type Mark =
  // The background of one strip.
  | picture(Species)
  | words
  // An arm, a prop, a hat or the like.
  | piece
  // The left or right side of a part's outline.
  | side
  // A dot for drawing your own creature through.
  | dot
  | lettering(Text)
  | sheet_label(Text)
  | cut_line
  | bar
  | staple

pub data Ink { mark: Mark, area: Area }

pub fn areas(face: [Ink], mark: Mark) -> List<Area> {
  face.filter(ink => ink.mark == mark).map(ink => ink.area)
}

// A twentieth of a millimeter allows for the browser's rounding.
pub fn is_same(a: F64, b: F64) -> Bool { a.is_near(b, 0.05) }

// What's on each side that goes to the printer, in order.
pub fn print(tab: BrowserTab, paper: Paper) -> List<List<Ink>> {
  tab.resize(paper.width, paper.height)
  tab.set_printing(true)
  marks = marks_on(tab)
  sides = tab.bounding_boxes(css(".sheet")).map(side => {
    marks
      .filter(((_, box)) => side.y <= box.y < side.y + side.height)
      .map(((mark, box)) => Ink { mark, area: measured(box, side) })
  })

  tab.set_printing(false)
  expect sides.sum(side => side.size) == marks.size
  sides
}

fn marks_on(tab: BrowserTab) -> List<(Mark, BoundingBox)> {
  pictures = Species.all.flat_map(kind => {
    all_of(tab, "[data-species={kind.name}] > rect", :picture(kind))
  })

  pictures
    + all_of(tab, ".words-strip > rect", :words)
    + all_of(tab, ".piece:has(path)", :piece)
    + all_of(tab, ".left-side, .right-side", :side)
    + all_of(tab, ".join", :dot)
    + all_of(tab, ".cut", :cut_line)
    + all_of(tab, ".bar", :bar)
    + all_of(tab, ".staple", :staple)
    + written(tab, ".sheet g > text:not(.sheet-label)", text => :lettering(text))
    + written(tab, ".sheet-label", text => :sheet_label(text))
}

fn all_of(tab: BrowserTab, selector: Str, mark: Mark) -> List<(Mark, BoundingBox)> {
  if tab.count(css(selector)) == 0 { return [] }
  tab.bounding_boxes(css(selector)).map(box => (mark, box))
}

fn written(tab: BrowserTab, selector: Str, mark: fn(Text) -> Mark) -> List<(Mark, BoundingBox)> {
  (texts, boxes) = (tab.texts(css(selector)), tab.bounding_boxes(css(selector)))
  expect texts.size == boxes.size
  List.filled_by(texts.size, i => (mark(texts[i]), boxes[i]))
}

fn measured(box: BoundingBox, side: BoundingBox) -> Area {
  left = (box.x - side.x - side.width / 2.0) / pixels_per_millimeter
  top = (box.y - side.y - side.height / 2.0) / pixels_per_millimeter
  Area {
    left,
    right: left + box.width / pixels_per_millimeter,
    top,
    bottom: top + box.height / pixels_per_millimeter,
  }
}

pub fn Paper.half_width(self) -> F64 { F64(@width) / pixels_per_millimeter / 2.0 }
