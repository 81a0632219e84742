// Each room draws every shape that was fitted, and in the place that it was fitted to.
import test_tabs { BoundingBox, BrowserTab, css, wait }
import ./art/figure
import ./book/book { Book }
import ./book/character { Character }
import ./helpers { odd_book, open_with, points_of }
import ./rules/layout { Band, Point }
import ./rules/seams

with test_tabs

// The shapes of one part, from the back to the front.
fn fitted(book: Book, character: Character, band: Band) -> List<List<Point>> {
  common = seams.agree(book.characters.map(it => figure.own_widths(it.species.sketch(), it.dials)))
  part = figure.fit(character.species.sketch(), character.things(), character.dials, band, common)
  var behind = List<List<Point>>(), in_front = List<List<Point>>()
  for piece in part.pieces {
    for i, shape in piece.shapes {
      is_prop = i >= piece.wish.shapes.size
      if is_prop or piece.wish.is_in_front {
        in_front.push(shape.points)
      } else {
        behind.push(shape.points)
      }
    }
  }

  (left, right) = (part.outline.left, part.outline.right)
  behind + [left + right] + part.markings.map(it => it.points) + [left, right] + in_front
}

// `characters` has the head's, the middle's and the legs' owners. `page` is a box that's as wide as
// the page and starts at its top, and `center` is where the creature stands in that.
fn expect_drawn(
  tab: BrowserTab,
  within: Str,
  book: Book,
  characters: [Character],
  page: BoundingBox,
  center: Int,
) {
  shapes = Band.all.flat_map(band => fitted(book, characters[Int(band)], band))
  boxes = tab.bounding_boxes(css("{within} .drawing > path, {within} .drawing > g > path"))
  expect boxes.size == shapes.size

  scale = page.width / 6800.0
  for i, box in boxes {
    xs = shapes[i].map(it => center + it.x).sorted().map(x => page.x + F64(x) * scale)
    ys = shapes[i].map(it => it.y).sorted().map(y => page.y + F64(y) * scale)
    expect box.x.is_near(xs[0], 0.1) and (box.x + box.width).is_near(xs[xs.size - 1], 0.1)
    expect box.y.is_near(ys[0], 0.1) and (box.y + box.height).is_near(ys[ys.size - 1], 0.1)
  }
}

// It ends with a second of its first kind, which has other dials.
fn book_with_twins() -> Book {
  var book = odd_book(3)
  book.add(book.newcomer(book.characters[0].species, 7))
  book
}

test "the three strips of the open book make one picture" {
  set_time_limit(120s)
  book = book_with_twins()
  tab = open_with(book, "Flip through")
  for turns in 1..=4 {
    for band in Band.all { tab.click("Next {band.name}") }
    wait(1s)
    showing = [2, 0, 1].map(start => book.characters[(start + turns) % 4])
    expect_drawn(tab, ".right-page", book, showing, tab.bounding_box("Next head"), 3600)
  }
}

test "the bench shows the chosen character, with a dot on each join" {
  set_time_limit(120s)
  book = book_with_twins()
  tab = open_with(book, "Make characters")
  for character in book.characters {
    tab.click(character.name.spelled())
    page = tab.bounding_box(css(".bench > svg"))
    expect_drawn(tab, ".bench", book, [character, character, character], page, 3400)

    // The middle's two sides run from the neck's joins to the waist's.
    [left, right] = ["left", "right"].map(
      side => points_of(tab, ".bench .drawing:nth-child(2 of .drawing) .{side}-side")
    ) else panic("there are two sides")
    joins = [left[0], right[0], left[left.size - 1], right[right.size - 1]]
    dots = tab.bounding_boxes(css(".bench .join"))
    expect dots.size == 4
    for i, (x, y) in joins {
      expect (dots[i].x + dots[i].width / 2.0).is_near(
        page.x + F64(3400 + x) * page.width / 6800.0,
        0.1,
      )
      expect (dots[i].y + dots[i].height / 2.0).is_near(page.y + F64(y) * page.width / 6800.0, 0.1)
    }
  }
}

test "each printed picture is its own character, with nothing left out" {
  set_time_limit(120s)
  book = each(book_with_twins(), odd_book(12))
  tab = open_with(book, "Print and fold")
  tab.set_printing(true)
  for who, character in book.characters {
    side = "[aria-label='Sheet {who + 2}']"
    sheet = tab.bounding_box(css(side))
    page = BoundingBox { ..sheet, width: sheet.width / 2.0 }
    expect_drawn(tab, side, book, [character, character, character], page, 3600)
  }
}

// A fill that crossed over itself would measure the same, and would take the markings with it.
test "a body's color goes down one side of its outline and back up the other" {
  tab = open_with(odd_book(2), "Flip through")
  for band in Band.all {
    part = ".strip-{band.name} .right-page .drawing"
    (left, right) = (points_of(tab, "{part} .left-side"), points_of(tab, "{part} .right-side"))
    expect points_of(tab, "{part} > .patch") == right + left.reversed()
  }
}
