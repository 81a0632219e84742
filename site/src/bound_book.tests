// The book that comes of printing the sheets, and doing what the instructions say.
import test_tabs { BrowserTab, css, open_tab }
import ./art/species { Species }
import ./bindery { Leaf, make_book, printers }
import ./book/character { Character }
import ./helpers { add, cast, front_cover, odd_book, open_with, pick, points_of, turn_to }
import ./paper { Area, Ink, Paper, areas, is_same }

with test_tabs

// What a reader finds on a page, from the top down.
fn reading(page: [Ink]) -> Text {
  page
    .sorted_by(ink => ink.area.top.to_int_clamped(-999, 999))
    .filter_map(ink => match ink.mark {
      :picture(kind) => some("({kind.name})")
      :lettering(text) => some(text)
      else => none
    })
    .join(" ")
}

fn spread_of(character: Character) -> List<Text> {
  Character { name, story, species, .. } = character
  [
    "{name.head}- {story.head} {name.middle}- {story.middle} {name.legs} {story.legs}",
    "({species.name}) ({species.name}) ({species.name})",
  ]
}

const spare_spread: List<Text> = [
  "Start a name. Who is it? Carry on. What do they do? Finish it. And then what?",
  "Draw your own, through the four dots.",
]

test "for any book and printer, the instructions give each character once, in order, with its name" {
  set_time_limit(120s)
  size = each(2..=12)
  book = odd_book(size)
  tab = open_with(book, "Print and fold")
  inside = book.characters.flat_map(spread_of) + if size % 2 == 0 { spare_spread } else { [] }
  on_cover = [1, 2 % size, 0].map(who => "({book.characters[who].species.name})").join(" ")
  for printer in printers {
    pages = make_book(tab, printer, :a4).flat_map(leaf => [reading(leaf.up), reading(leaf.down)])
    expect pages[0] == "The Mixed-Up Creature Book {on_cover}"
    expect pages[1..pages.size - 1] == inside
    expect pages[pages.size - 1].starts_with("There are {size.pow(3).with_commas()} creatures")
  }
}

test "the example in README.md makes the book that it says" {
  set_time_limit(120s)
  tab = open_tab("/")
  creature = css(".caption h2")
  expect tab.texts(creature) == ["Cluckliglug"]
  tab.click("Next head")
  expect tab.texts(creature) == ["Ribliglug"]

  tab.click("Make characters")
  add(tab, "dragon")
  expect cast(tab)
    == ["Skelibop", "Bubbleglug", "Cluckledoo", "Ribbiton", "Hexabel", "Squishypod", "Scorchimus"]
  tab.click("Cluckledoo")
  tab.type("Eyes", "10")
  pick(tab, "Right hand", "Sword")
  expect tab.value("Words for the middle") == "butters toast with a sword"
  tab.type("Name", "Ro-sa-lind")
  tab.press("enter")

  turn_to(tab, "Scorchimus", "Rosalind", "Ribbiton")
  expect tab.texts(creature) == ["Scorsaton"]
  tab.click("Put on the cover")
  expect front_cover(tab) == "dragon/hen/frog: Scorsaton"
  tab.type("Title", "Odd Bods")
  tab.type("Dedication", "For Rosie")
  expect tab.is_checked("One side only") and tab.is_visible("Print 8 sheets")

  pages =
    make_book(tab, "One side only", :a4).flat_map(leaf => [reading(leaf.up), reading(leaf.down)])
  expect pages[0] == "Odd Bods (dragon) (hen) (frog) For Rosie"
  expect pages[1..3] == spread_of(Character(0, :skeleton))
  expect pages.size == 16 and pages[15].starts_with("There are 343 creatures")
}

// A page is 200 mm tall, and is cut 72 and 134 mm from its top.
const strip_edges = [-100.0, -28.0, 34.0, 100.0]
const cuts = [-28.0, 34.0]

// The shortest and longest books, and one with no spare pages. Between them they have every kind.
const samples = [(2, Paper.letter), (7, Paper.letter), (12, Paper.a4)]

fn expect_cut_lines(leaf: Leaf, stop: F64) {
  (lines, bars) = (areas(leaf.up, :cut_line), areas(leaf.up, :bar))
  expect lines.size == 2 and bars.size == 2 and areas(leaf.down, :cut_line) == []
  for i, y in cuts {
    expect is_same(lines[i].top, y) and is_same(lines[i].bottom, y)
    expect is_same(lines[i].left, stop) and is_same(lines[i].right, stop + 124.0)
    expect is_same(bars[i].left, stop) and bars[i].top < y < bars[i].bottom
  }
}

// The scissors go between the strips, and all that's drawn or written on a strip turns with it.
fn expect_spared(page: [Ink], stop: F64) {
  for i, strip in page.filter(ink => ink.mark is :picture(_) | :words) {
    expect is_same(strip.area.top, strip_edges[i])
      and is_same(strip.area.bottom, strip_edges[i + 1])
  }

  for ink in page.filter(ink => ink.mark is :piece | :lettering(_)) {
    expect cuts.all(y => ink.area.bottom < y - 1.0 or ink.area.top > y + 1.0)
    expect stop < ink.area.left and ink.area.right < stop + 124.0
    expect -100.0 < ink.area.top and ink.area.bottom < 100.0
  }
}

test "every inside leaf is cut between its strips, and the staples go where nothing has to turn" {
  set_time_limit(120s)
  (size, paper_size) = samples[each(0..3)]
  tab = open_with(odd_book(size), "Print and fold")
  for printer in printers {
    leaves = make_book(tab, printer, paper_size)
    last = leaves.size - 1
    stop = areas(leaves[1].up, :bar)[0].left
    for i, leaf in leaves {
      if i == 0 or i == last {
        expect (leaf.up + leaf.down).all(ink => ink.mark is not :cut_line | :bar)
      } else {
        expect_cut_lines(leaf, stop)
      }

      if i != 0 { expect_spared(leaf.up, stop) }
      if i != last { expect_spared(leaf.down, stop) }
    }

    // They're clear of the paper's edge and of the cuts, and there's one beside each strip.
    staples = areas(leaves[0].up, :staple)
    expect staples.size == 3
    expect leaves.sum(leaf => areas(leaf.up + leaf.down, :staple).size) == 3
    for i, staple in staples {
      expect 4.0 < staple.left and staple.right < stop - 4.0
      expect strip_edges[i] < staple.top and staple.bottom < strip_edges[i + 1]
    }
  }
}

// Where a side of an outline touches a cut, as x and y. Its path gives its shape, in fiftieths of a
// millimeter, and `area` is where that came out.
fn touches(path: [(Int, Int)], area: Area) -> List<(F64, F64)> {
  (xs, ys) = (path.map(it => it.0).sorted(), path.map(it => it.1).sorted())
  expect is_same(area.right - area.left, F64(xs[path.size - 1] - xs[0]) / 50.0)
  expect is_same(area.bottom - area.top, F64(ys[path.size - 1] - ys[0]) / 50.0)
  path
    .map(((x, y)) => (area.left + F64(x - xs[0]) / 50.0, area.top + F64(y - ys[0]) / 50.0))
    .filter(((_, y)) => cuts.any(cut => is_same(y, cut)))
}

fn paths_of(tab: BrowserTab, kind: Species) -> List<List<(Int, Int)>> {
  [1, 2, 3].flat_map(strip => ["left", "right"].map(side => {
    points_of(tab, "[class*=-half] > [data-species={kind.name}]:nth-child({strip}) .{side}-side")
  }))
}

fn expect_same_spots(found: [(F64, F64)], wanted: [(F64, F64)]) {
  expect found.size == wanted.size
  for i, (x, y) in found { expect is_same(x, wanted[i].0) and is_same(y, wanted[i].1) }
}

test "through the whole book, every part meets each cut at the same two points" {
  set_time_limit(120s)
  (size, paper_size) = samples[each(0..3)]
  book = odd_book(size)
  tab = open_with(book, "Make characters")
  [neck, waist] = tab.texts(css(".measure"))
      .map(text => text.cut(' ').0.to_float() else panic("a bad width"))
    else panic("there are two cuts")

  tab.click("Print and fold")
  for printer in printers {
    leaves = make_book(tab, printer, paper_size)

    // The creatures stand 60 mm beyond the end of the cuts.
    center = areas(leaves[1].up, :bar)[0].left + 60.0
    neck_left = (center - neck / 2.0, cuts[0])
    neck_right = (center + neck / 2.0, cuts[0])
    waist_left = (center - waist / 2.0, cuts[1])
    waist_right = (center + waist / 2.0, cuts[1])
    for who, character in book.characters {
      (paths, sides) = (paths_of(tab, character.species), areas(leaves[who + 1].up, :side))
      expect sides.size == 6
      found = List.filled_by(6, i => touches(paths[i], sides[i]))
      expect_same_spots(found[0] + found[1], [neck_left, neck_right])
      expect_same_spots(found[2] + found[3], [neck_left, waist_left, neck_right, waist_right])
      expect_same_spots(found[4] + found[5], [waist_left, waist_right])
    }

    if size % 2 == 0 {
      dots = areas(leaves[size + 1].up, :dot)
        .map(dot => ((dot.left + dot.right) / 2.0, (dot.top + dot.bottom) / 2.0))
      expect_same_spots(dots, [neck_left, neck_right, waist_left, waist_right])
    }
  }
}
