// Picking, adding, moving and taking out characters.
import test_tabs { BrowserTab, css, role, wait }
import ./book/book { Book }
import ./helpers { add, cast, on_bench, open_workshop, pictured, saved_book }

with test_tabs

test "each character keeps its own dials" {
  tab = open_workshop()
  tab.type("Eyes", "-7")
  tab.click("Cluckledoo")
  expect on_bench(tab) == "Cluckledoo" and tab.value("Eyes") == "3"
  tab.click("Skelibop")
  expect tab.value("Eyes") == "-7"
}

test "a newcomer goes at the end, and onto the bench, and makes more mixtures" {
  tab = open_workshop()
  add(tab, "dragon")
  expect cast(tab)[5..] == ["Squishypod", "Scorchimus"] and on_bench(tab) == "Scorchimus"
  expect tab.count(role(:dialog)) == 0
  tab.click("Flip through")
  expect tab.texts(css(".count")) == ["Creature 100 of 343"]
}

test "closing the gallery adds nobody" {
  tab = open_workshop()
  tab.click("Add a character")
  expect tab.texts(css(".kinds small")).size == 6
  tab.press("escape")
  expect cast(tab).size == 6 and tab.count(role(:dialog)) == 0
}

test "the book is full at twelve, even if they're all hens" {
  set_time_limit(120s)
  tab = open_workshop()
  for _ in 0..6 { add(tab, "hen") }
  expect Set.of(cast(tab)).size == 12 and tab.is_disabled("The book is full at 12")
}

test "taking a character out puts the next on the bench, until two are left" {
  tab = open_workshop()
  tab.click("Hexabel")
  tab.click("Take out of the book")
  expect on_bench(tab) == "Squishypod"
  for _ in 0..3 {
    wait(1s)
    tab.click("Take out of the book")
  }

  expect cast(tab) == ["Skelibop", "Bubbleglug"] and on_bench(tab) == "Bubbleglug"
  expect tab.is_disabled("Take out of the book")
    and tab.is_visible("It takes two characters to mix.")

  // The book was open at the hen's head, which has gone.
  tab.click("Flip through")
  expect pictured(tab) == ["skeleton", "skeleton", "diver"]
}

test "a double-click takes out one, as does a press a second later or just after picking" {
  tab = open_workshop()
  tab.double_click("Take out of the book")
  expect cast(tab) == ["Bubbleglug", "Cluckledoo", "Ribbiton", "Hexabel", "Squishypod"]
  tab.click("Undo")
  expect cast(tab).size == 6 and tab.is_disabled("Undo")

  for label in ["Skelibop", "Take out of the book"] { tab.click(label) }
  wait(1s)
  tab.click("Take out of the book")
  expect cast(tab) == ["Cluckledoo", "Ribbiton", "Hexabel", "Squishypod"]
  for label in ["Hexabel", "Take out of the book"] { tab.click(label) }
  expect cast(tab) == ["Cluckledoo", "Ribbiton", "Squishypod"]
}

test "each press of a key takes out one, however quick" {
  tab = open_workshop()
  tab.press_in("Take out of the book", "enter")
  tab.press("enter")
  expect cast(tab) == ["Cluckledoo", "Ribbiton", "Hexabel", "Squishypod"]
}

// The pointer stays where it is, so a later click goes to whatever has come under it.
test "a burst of clicks takes out just the one that she picked, and does nothing else" {
  set_time_limit(120s)
  (clicks, gap) = each((2, 0ms), (2, 200ms), (2, 450ms), (3, 300ms))
  tab = open_workshop()
  tab.resize(each(1280, 390), 800)
  for character in Book.sample().characters {
    tab.click(character.name.spelled())
    tab.hover("Take out of the book")
    for _ in 0..clicks {
      tab.pointer_down()
      tab.pointer_up()
      wait(gap)
    }

    expect saved_book(tab).characters == Book.sample().characters.filter(it => it != character)
    wait(1s)
    tab.click("Undo")
    expect saved_book(tab) == Book.sample() and tab.is_disabled("Undo")
  }
}

test "characters can be dragged into another order" {
  tab = open_workshop()
  tab.drag("Skelibop", "Cluckledoo")
  expect cast(tab)[..4] == ["Bubbleglug", "Cluckledoo", "Skelibop", "Ribbiton"]
}
