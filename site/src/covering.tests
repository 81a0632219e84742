// Choosing who's on the front cover.
import json
import test_tabs { BrowserTab, css, open_tab, wait }
import ./art/colors { Coat }
import ./book/book { Book }
import ./book/cover { Cover }
import ./helpers { add, cast, front_cover, open_with, pick, points_of, take_out, turn_to }

with test_tabs

const bublebop = "diver/hen/skeleton: Bublebop"
const cluckliglug = "hen/skeleton/diver: Cluckliglug"
const ribxapod = "frog/witch/octopus: Ribxapod"

fn open_with_cluckliglug() -> BrowserTab {
  tab = open_tab("/")
  tab.click("Put on the cover")
  tab
}

fn is_offered(tab: BrowserTab) -> Bool {
  tab.texts(css(".cover-button button")) == ["Put on the cover"]
    and tab.is_enabled("Put on the cover")
}

fn drag_hen_to_end(tab: BrowserTab) {
  tab.click("Make characters")
  tab.drag("Cluckledoo", "Squishypod")
  expect cast(tab)[5] == "Cluckledoo"
}

test "Print and fold names the usual cover, and has no choice to forget" {
  tab = open_tab("/")
  expect front_cover(tab) == bublebop and tab.is_disabled("Usual cover")
}

test "a saved choice is drawn and named, until Usual cover forgets it" {
  var book = Book.sample()
  book.choose_cover(Cover { head: 2, middle: 0, legs: 1 })
  tab = open_with(book, "Print and fold")
  expect front_cover(tab) == cluckliglug
  tab.click("Usual cover")
  expect front_cover(tab) == bublebop and tab.is_disabled("Usual cover")
  tab.click("Undo")
  expect front_cover(tab) == cluckliglug and tab.is_disabled("Undo")
  tab.click("Redo")
  tab.reload()
  expect front_cover(tab) == bublebop
}

test "the creature that's showing goes on the cover, as one step" {
  tab = open_tab("/")
  expect tab.texts(css(".caption h2")) == ["Cluckliglug"] and not tab.is_visible("Undo")
  tab.click("Put on the cover")
  expect tab.is_disabled("On the cover") and tab.is_enabled("Undo")
  expect front_cover(tab) == cluckliglug and tab.is_enabled("Usual cover")
  tab.click("Undo")
  expect front_cover(tab) == bublebop and tab.is_disabled("Undo")
}

test "turning a strip leaves the cover alone, and Flip through can undo and redo the choice" {
  set_time_limit(120s)
  tab = open_with_cluckliglug()
  tab.click("Next head")
  expect is_offered(tab) and front_cover(tab) == cluckliglug
  for label in ["Flip through", "Undo"] { tab.click(label) }
  expect front_cover(tab) == bublebop
  turn_to(tab, "Bubbleglug", "Cluckledoo", "Skelibop")
  expect tab.is_disabled("On the cover")
  tab.click("Redo")
  expect is_offered(tab) and front_cover(tab) == cluckliglug
}

test "the button knows the cover's creature after a strip has gone right round" {
  tab = open_with_cluckliglug()
  for band in ["head", "middle", "legs"] {
    for _ in 0..5 {
      tab.click("Previous {band}")
      expect is_offered(tab)
    }

    tab.click("Previous {band}")
    expect tab.is_disabled("On the cover")
  }
}

test "a whole character can't go on the cover, and she's told why, but two parts of one can" {
  why = "Only a mixture can go on the cover."
  tab = open_tab("/")
  tab.click("Match the head")
  expect tab.is_disabled("Put on the cover") and tab.is_visible(why)
  tab.click("Next legs")
  expect not tab.is_visible(why)
  tab.click("Put on the cover")
  expect front_cover(tab) == "hen/hen/frog: Cluckleton"
}

test "the cover follows its characters as they're moved, dressed, recolored and renamed" {
  set_time_limit(120s)
  tab = open_with_cluckliglug()
  (hens_head, gold) = (".cover-picture [data-species=hen]", "#ffd23f")
  drag_hen_to_end(tab)
  tab.click("Cluckledoo")
  pick(tab, "Hat", "Crown")
  tab.click("Plum")
  tab.type("Head", "9")
  add(tab, "tiger")
  tab.click("Skelibop")
  tab.type("Name", "Ske-to-bop")
  expect front_cover(tab) == "hen/skeleton/diver: Clucktoglug"

  // The crown has four golden shapes, and her beak one. Sheet 7 has her own page.
  expect tab.count(css("{hens_head} [fill='{gold}']")) == 4 + 1
  expect tab.attribute(css("{hens_head} > rect"), "fill") == Coat.plum.tint
  expect points_of(tab, "{hens_head} .left-side")
    == points_of(tab, "[aria-label='Sheet 7'] .picture-strip:first-child .left-side")
}

test "after a move, Flip through goes by places and the cover goes by characters" {
  set_time_limit(120s)
  tab = open_with_cluckliglug()
  drag_hen_to_end(tab)
  tab.click("Flip through")
  expect tab.texts(css(".caption > *"))[..2] == ["Creature 74 of 216", "Ribliglug"]
  expect is_offered(tab) and front_cover(tab) == cluckliglug
}

test "Usual cover goes by the order that the book has now, and one Undo brings her choice back" {
  set_time_limit(120s)
  tab = open_with_cluckliglug()
  drag_hen_to_end(tab)
  for label in ["Print and fold", "Usual cover"] { tab.click(label) }
  expect front_cover(tab) == "diver/frog/skeleton: Bubbibop"
  tab.click("Undo")
  expect front_cover(tab) == cluckliglug
}

test "somebody else supplies the legs once the octopus is out, and a newcomer doesn't take over" {
  set_time_limit(120s)
  tab = open_tab("/")
  turn_to(tab, "Ribbiton", "Hexabel", "Squishypod")
  tab.click("Put on the cover")
  expect front_cover(tab) == ribxapod
  take_out(tab, "Squishypod")
  expect front_cover(tab) == "frog/witch/skeleton: Ribxabop"
  tab.click("Undo")
  expect front_cover(tab) == ribxapod
  take_out(tab, "Squishypod")
  add(tab, "bee")
  expect front_cover(tab) == "frog/witch/skeleton: Ribxabop"
}

test "a tab that's behind chooses the characters that it showed, wherever they are now" {
  tab = open_tab("/")
  var theirs = Book.sample()
  theirs.move(2, 5)
  theirs.remove(3)
  tab.store(:unsent, "book", json.encode(theirs), is_heard: false)
  tab.click("Put on the cover")
  expect front_cover(tab) == cluckliglug
  tab.click("Make characters")
  expect cast(tab) == theirs.characters.map(it => it.name.spelled())
}

test "it chooses nothing if one of them has gone, even if a newcomer has that id" {
  tab = open_tab("/")
  turn_to(tab, "Ribbiton", "Hexabel", "Squishypod")
  var theirs = Book.sample()
  theirs.remove(5)
  if each(false, true) { theirs.add(theirs.newcomer(:bee, 0)) }
  tab.store(:unsent, "book", json.encode(theirs), is_heard: false)
  tab.click("Put on the cover")
  expect front_cover(tab) == bublebop and tab.is_disabled("Usual cover")
  expect tab.stored(:unsent, "book") == json.encode(theirs)
}
