// Choosing who's on the front cover.
import test_tabs { open_tab }
import ./book/book { Book }
import ./book/cover { Cover }
import ./helpers { front_cover, open_with }

with test_tabs

const bublebop = "diver/hen/skeleton: Bublebop"
const cluckliglug = "hen/skeleton/diver: Cluckliglug"

test "Print and fold names the usual cover, and has no choice to forget" {
  tab = open_tab("/")
  expect front_cover(tab) == bublebop and tab.is_disabled("Usual cover")
}

test "a saved choice is drawn and named, until Usual cover forgets it" {
  var book = Book.sample()
  book.choose_cover(Cover { head: 2, middle: 0, legs: 1 })
  tab = open_with(book, "Print and fold")
  expect front_cover(tab) == cluckliglug
  tab.click("Usual cover")
  expect front_cover(tab) == bublebop and tab.is_disabled("Usual cover")
  tab.click("Undo")
  expect front_cover(tab) == cluckliglug and tab.is_disabled("Undo")
  tab.click("Redo")
  tab.reload()
  expect front_cover(tab) == bublebop
}
