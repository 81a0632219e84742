// What Print and fold shows. bound_book.tests goes on to fold the sheets.
import test_tabs { BrowserTab, css, open_tab }
import ./helpers { add, open_workshop, points_of, take_out }

with test_tabs

// What a reader would say is on one half of a printed side: a name, a kind of creature, or a title.
fn half(tab: BrowserTab, side: Str, which: Str) -> Text {
  within = "[aria-label='{side}'] .{which}-half"
  if tab.count(css("{within} > .picture-strip")) == 3 {
    return ["1", "2", "3"]
      .map(n => {
        tab.attribute(css("{within} > .picture-strip:nth-child({n})"), "data-species") else ""
      })
      .join("/")
  }

  syllables = tab.texts(css("{within} .syllable"))
  if syllables.is_empty() { tab.texts(css("{within} text"))[0] } else { syllables.join("") }
}

fn printed(tab: BrowserTab) -> List<Text> {
  tab.texts(css("figcaption"))
    .map(side => "{side}: {half(tab, side, "left")} | {half(tab, side, "right")}")
}

fn open_printing() -> BrowserTab {
  tab = open_tab("/")
  tab.click("Print and fold")
  tab
}

test "on one side, each sheet is a leaf, with a picture and then the next name" {
  set_time_limit(120s)
  tab = open_printing()
  expect tab.is_visible("Print 8 sheets")
  expect printed(tab) == [
    "Sheet 1: The Mixed-Up | Ske-li-bop",
    "Sheet 2: skeleton/skeleton/skeleton | Bub-ble-glug",
    "Sheet 3: diver/diver/diver | Cluck-le-doo",
    "Sheet 4: hen/hen/hen | Rib-bi-ton",
    "Sheet 5: frog/frog/frog | He-xa-bel",
    "Sheet 6: witch/witch/witch | Squi-shy-pod",
    "Sheet 7: octopus/octopus/octopus | Start a name. Who is it?",
    "Sheet 8: Draw your own, through the four dots. | There are 216 creatures",
  ]
}

test "on both sides, the sheets nest, and an odd number of characters leaves no spare pages" {
  set_time_limit(120s)
  tab = open_workshop()
  add(tab, "bee")
  tab.click("Print and fold")
  tab.click("Both sides, flipped on the short edge")
  expect tab.is_visible("Print 4 sheets")
  expect printed(tab) == [
    "Sheet 1, front: There are 343 creatures | The Mixed-Up",
    "Sheet 1, back: Ske-li-bop | bee/bee/bee",
    "Sheet 2, front: Buz-zy-wig | skeleton/skeleton/skeleton",
    "Sheet 2, back: Bub-ble-glug | octopus/octopus/octopus",
    "Sheet 3, front: Squi-shy-pod | diver/diver/diver",
    "Sheet 3, back: Cluck-le-doo | witch/witch/witch",
    "Sheet 4, front: He-xa-bel | hen/hen/hen",
    "Sheet 4, back: Rib-bi-ton | frog/frog/frog",
  ]
}

test "backs are upside down only for a printer that flips on the long edge" {
  tab = open_printing()
  upside_down = css("[aria-label$='back'] > [transform='rotate(180 6800 5000)']")
  tab.click("Both sides, flipped on the short edge")
  expect tab.count(upside_down) == 0
  tab.click("Both sides, flipped on the long edge")
  expect tab.count(upside_down) == 4 and tab.count(css("[transform^='rotate(180']")) == 4
}

test "the lines to cut along are at the neck and the waist, and not on the covers" {
  tab = open_printing()
  cuts = List.filled_by(8, i => tab.count(css("[aria-label='Sheet {i + 1}'] .left-half .cut")))
  expect cuts == [0, 2, 2, 2, 2, 2, 2, 0]
  expect tab.count(css(".cut[d='M6800,3600 H600']")) == 6
  expect tab.count(css(".cut[d='M6800,6700 H600']")) == 6
}

test "the dots for drawing your own are 20 and 41 mm apart, like everybody's joins" {
  tab = open_printing()
  for (x, y) in [(3100, 3600), (4100, 3600), (2575, 6700), (4625, 6700)] {
    expect tab.count(css(".join[cx='{x}'][cy='{y}']")) == 1
  }
}

test "the covers have the title, the dedication, and three creatures to find" {
  tab = open_printing()
  tab.type("Title", "Odd Bods")
  tab.type("Dedication", "For Rosie")
  expect tab.texts(css(".title")) == ["Odd Bods", "Bublidoo", "Cluckbiglug", "Squixaton"]
  expect tab.texts(css(".dedication")) == ["For Rosie"]
}

test "a book of the diver and the hen has widths, sheets and creatures to find of its own" {
  set_time_limit(120s)
  tab = open_tab("/")
  for name in ["Skelibop", "Ribbiton", "Hexabel", "Squishypod"] { take_out(tab, name) }
  tab.click("Bubbleglug")
  expect tab.texts(css(".fitting li"))[..2]
    == ["The neck is 22 mm wide already.", "The waist is let out from 43 to 48 mm."]
  tab.click("Print and fold")
  expect tab.is_visible("Print 4 sheets")
  expect tab.texts(css(".wanted")) == ["Cluckbleglug", "Bubledoo", "Cluckbledoo"]
}

test "only the sheets are printed, at their true size" {
  tab = open_printing()
  tab.set_printing(true)
  expect not tab.is_visible("Print 8 sheets") and not tab.is_visible("Flip through")
  box = tab.bounding_box(css("[aria-label='Sheet 2']"))
  expect box.width.is_near(272.0 * 96.0 / 25.4, 1.0)
    and box.height.is_near(200.0 * 96.0 / 25.4, 1.0)
}

test "the sheets can be switched to outlines" {
  tab = open_printing()
  expect tab.count(css(".sheets.outlines")) == 0
  tab.click("Outlines only, for coloring in")
  expect tab.count(css(".sheets.outlines")) == 1
}

test "the instructions are for the printer that's chosen" {
  tab = open_printing()
  steps = css(".steps p")
  expect tab.texts(steps)[0] == "Print 8 sheets of A4 or Letter, in landscape, on one side only."
  expect tab.texts(steps)[1].starts_with("Fold each sheet")
    and tab.texts(steps)[2].contains("1 on top")
  tab.click("Both sides, flipped on the long edge")
  expect tab.texts(steps)[0].starts_with("Print 4 sheets")
    and tab.texts(steps)[0].contains("long edge")
  expect tab.texts(steps)[1].contains("backs facing up and sheet 1 at the bottom")
}

// bindery.tests acts on the phrases that decide the order, and this keeps the rest from drifting.
test "the instructions, word for word" {
  tab = open_printing()
  to_cut = "Bend both covers out of the way."
    + " Cut the other pages along the dashed lines, and stop at the bars."
  expect tab.texts(css(".steps p"))[1..] == [
    "Fold each sheet in half by itself, with its right half behind its left, so the printing is outside.",
    "Stack them in order, with sheet 1 on top, numbers up and folds on the right."
      + " Staple on the cover’s three marks.",
    to_cut,
  ]

  tab.click("Both sides, flipped on the short edge")
  expect tab.texts(css(".steps p")) == [
    "Print 4 sheets of A4 or Letter, in landscape, on both sides, with “flip on short edge”.",
    "Pile the sheets in order and upright, with their backs facing up and sheet 1 at the bottom."
      + " Fold the pile’s left half over its right.",
    "Keep the book closed, and staple through it on the cover’s three marks.",
    to_cut,
  ]
}

test "every printed picture has a head, a middle and legs, which meet at the same joins" {
  set_time_limit(120s)
  tab = open_printing()
  neck = (500, 3600)
  waist = (1025, 6700)
  for sheet in 2..=7 {
    [head, middle, legs] = ["1", "2", "3"].map(n => {
      points_of(tab, "[aria-label='Sheet {sheet}'] .picture-strip:nth-child({n}) .right-side")
    }) else panic("there are three strips")

    expect head.last() == neck and middle.first() == neck
    expect middle.last() == waist and legs.first() == waist
  }
}

test "the browser's own Print command brings out the sheets" {
  tab = open_tab("/")
  tab.fire_event(css("body"), "beforeprint")
  expect tab.count(css(".sheet")) == 8
}

// The instructions aren't printed, so whoever folds the sheets tomorrow comes back here for them.
test "a later visit has the same sheets and instructions" {
  set_time_limit(120s)
  tab = open_printing()
  choice = each("Both sides, flipped on the short edge", "Both sides, flipped on the long edge")
  tab.click(choice)
  tab.click("Outlines only, for coloring in")
  steps = tab.texts(css(".steps p"))
  tab.reload()
  tab.click("Print and fold")
  expect tab.texts(css(".steps p")) == steps and tab.is_checked(choice)
  expect tab.count(css(".sheets.outlines")) == 1
}

// Choices that she has saved must always be read, so don't bring this text up to date.
test "a choice of printer and outlines that an earlier release saved still holds" {
  tab = open_tab("/")
  tab.store(:local, "printing", `{"printer":"long_edge","is_in_outline":true}`, is_heard: false)
  tab.reload()
  tab.click("Print and fold")
  expect tab.is_checked("Both sides, flipped on the long edge")
    and tab.is_checked("Outlines only, for coloring in")
}
