// The keyboard's undo and redo, which the browser carries out in the fields.
import json
import test_tabs { BrowserTab }
import ./book/book { Book }
import ./helpers { open_workshop }

with test_tabs

const head_words = "Words for the head"
const skeletons_line = "This rattly old skeleton"

fn saved_book(tab: BrowserTab) -> Book {
  json.decode<Book>(tab.stored(:unsent, "book") else return Book.sample())
}

fn press_keys(tab: BrowserTab, text: Str) {
  for letter in text.chars {
    tab.press(if letter == ' ' { "space" } else { "{letter}" })
  }
}

fn retype(tab: BrowserTab, field: Str, text: Str) {
  tab.press_in(field, "ctrl+a")
  tab.press("backspace")
  press_keys(tab, text)
}

// The field and the saved book both have these head words for a character.
fn expect_words(tab: BrowserTab, who: Int, line: Str) {
  expect tab.value(head_words) == line and saved_book(tab).characters[who].story.head == line
}

test "Ctrl+Z and Ctrl+Y don't give the skeleton's words to the next character that she picks" {
  (who, name, line) = each(
    (2, "Cluckledoo", "This terribly fussy hen"),
    (1, "Bubbleglug", "This daring deep-sea diver"),
  )

  tab = open_workshop()
  retype(tab, head_words, "Grandad Joe")
  expect_words(tab, 0, "Grandad Joe")
  tab.click(name)
  for key in ["ctrl+z", "ctrl+y"] {
    tab.press(key)
    expect_words(tab, who, line)
  }

  tab.reload()
  for label in ["Make characters", name] { tab.click(label) }
  expect_words(tab, who, line)
}

test "Ctrl+Z after the page's Undo doesn't double the old line" {
  tab = open_workshop()
  retype(tab, head_words, "Grandad Joe")
  tab.click("Undo")
  if each(false, true) { tab.focus(head_words) }
  tab.press("ctrl+z")
  expect_words(tab, 0, skeletons_line)
}

test "Ctrl+Z straight after typing takes it back, and Ctrl+Y puts it in again" {
  tab = open_workshop()
  tab.press_in(head_words, "end")
  press_keys(tab, " Joe")
  tab.press("ctrl+z")
  expect_words(tab, 0, skeletons_line)
  tab.press("ctrl+y")
  expect_words(tab, 0, "{skeletons_line} Joe")
}
