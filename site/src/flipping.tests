// Turning and mixing the strips in Flip through.
import test_tabs { BrowserTab, css, open_tab, wait }
import ./book/book { sample_cut_to }
import ./helpers { open_with, open_workshop, pictured, points_of }

with test_tabs

fn caption(tab: BrowserTab) -> List<Text> { tab.texts(css(".caption > *")) }

test "the book opens at a mixture, with its name and its sentence" {
  tab = open_tab("/")
  expect pictured(tab) == ["hen", "skeleton", "diver"]
  expect tab.texts(css(".left-page .syllable")) == ["Cluck-", "li-", "glug"]
  expect caption(tab) == [
    "Creature 74 of 216",
    "Cluckliglug",
    "This terribly fussy hen sips tea that runs straight through and flip-flops down the stairs.",
  ]
}

test "each strip turns by itself, and goes round at the ends" {
  tab = open_tab("/")
  tab.click("Next head")
  tab.click("Previous middle")
  wait(1s)
  expect pictured(tab) == ["frog", "octopus", "diver"]
  expect caption(tab)[..2] == ["Creature 140 of 216", "Ribshyglug"]
  expect tab.texts(css(".left-page .syllable")) == ["Rib-", "shy-", "glug"]
}

test "a turning leaf has one picture on its front, and the next one's words on its back" {
  tab = open_tab("/")
  tab.click("Next head")
  expect tab.attribute(css(".leaf .picture-strip"), "data-species") == "hen"
  expect tab.texts(css(".strip-head .syllable")) == ["Cluck-", "Rib-"]
  wait(1s)
  expect tab.count(css(".leaf")) == 0
}

test "quick presses all count" {
  tab = open_tab("/")
  for _ in 0..3 { tab.click("Next legs") }
  tab.click("Previous legs")
  wait(1s)
  expect pictured(tab) == ["hen", "skeleton", "frog"] and tab.count(css(".leaf")) == 0
}

test "a part can be picked, and the rest matched to the head" {
  tab = open_tab("/")
  tab.click("Hexabel’s head")
  expect tab.attribute("Hexabel’s head", "aria-pressed") == "true"
  tab.click("Match the head")
  wait(1s)
  expect pictured(tab) == ["witch", "witch", "witch"] and caption(tab)[1] == "Hexabel"
  expect tab.is_disabled("Match the head")
}

test "mixing them up turns every strip" {
  tab = open_tab("/")
  for _ in 0..5 {
    before = pictured(tab)
    tab.click("Mix them up")
    wait(1s)
    for i, kind in pictured(tab) { expect kind != before[i] }
  }
}

test "in a book of two, mixing them up finds all six mixtures, and none twice running" {
  set_time_limit(120s)
  tab = open_with(sample_cut_to(2), "Flip through")
  tab.click("Match the head")
  var names = [caption(tab)[1]].list()
  for i in 0..200 {
    tab.click("Mix them up")
    names.push(caption(tab)[1])
    expect names[i + 1] != names[i]
  }

  expect Set.of(names[1..])
    == Set.of(["Skeliglug", "Skeblebop", "Skebleglug", "Bublibop", "Bubliglug", "Bubblebop"])
}

test "in a book of three, mixing up a whole character turns every strip, and gives a mixture" {
  set_time_limit(120s)
  tab = open_with(sample_cut_to(3), "Flip through")
  for _ in 0..200 {
    tab.click("Match the head")
    before = tab.texts(css(".caption h2 span"))
    tab.click("Mix them up")
    for i, syllable in tab.texts(css(".caption h2 span")) { expect syllable != before[i] }
    expect not ["Skelibop", "Bubbleglug", "Cluckledoo"].has(caption(tab)[1])
  }
}

// Where the drawn sides of one strip touch a cut.
fn touching(tab: BrowserTab, band: Str, y: Int) -> List<Int> {
  sides =
    ["left", "right"].flat_map(side => points_of(tab, ".strip-{band} .right-page .{side}-side"))
  sides.filter(point => point.1 == y).map(point => point.0)
}

test "every part that's drawn meets each cut at the same two points, after dials are turned" {
  set_time_limit(120s)
  tab = open_workshop()
  tab.type("Belly", "10")
  tab.type("Head", "10")
  expect tab.texts(css(".measure")) == ["21 mm", "42 mm"]
  tab.click("Flip through")
  for _ in 0..6 {
    for band in ["head", "middle", "legs"] { tab.click("Next {band}") }
    wait(1s)
    expect touching(tab, "head", 3600) == [-525, 525]
      and touching(tab, "middle", 3600) == [-525, 525]
    expect touching(tab, "middle", 6700) == [-1050, 1050]
      and touching(tab, "legs", 6700) == [-1050, 1050]
  }
}

test "no arm, leg or prop that's drawn leaves its strip" {
  set_time_limit(120s)
  tab = open_workshop()
  for dial in ["Headgear", "Arms", "Props", "Kick", "Feet"] { tab.type(dial, "10") }
  tab.click("Flip through")
  tab.click("Skelibop’s head")
  tab.click("Match the head")
  wait(1s)
  for band in ["head", "middle", "legs"] {
    strip = tab.bounding_box(css(".strip-{band} .right-page rect.tint"))
    for box in tab.bounding_boxes(css(".strip-{band} .right-page .piece path")) {
      expect strip.y < box.y and box.y + box.height < strip.y + strip.height
      expect strip.x < box.x and box.x + box.width < strip.x + strip.width
    }
  }
}
