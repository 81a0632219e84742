// Typing in the fields: where the words go, and the keyboard's undo and redo, which the browser
// carries out.
import json
import test_tabs { BrowserTab, css, wait }
import ./book/book { Book }
import ./book/character { Character }
import ./book/copies
import ./helpers { open_copy, open_workshop, pick, saved_book }

with test_tabs

const head_words = "Words for the head"
const skeletons_line = "This rattly old skeleton"

fn press_keys(tab: BrowserTab, text: Str) {
  for letter in text.chars {
    tab.press(if letter == ' ' { "space" } else { "{letter}" })
  }
}

fn retype(tab: BrowserTab, field: Str, text: Str) {
  tab.press_in(field, "ctrl+a")
  tab.press("backspace")
  press_keys(tab, text)
}

// The field and the saved book both have these head words for a character.
fn expect_words(tab: BrowserTab, who: Int, line: Str) {
  expect tab.value(head_words) == line and saved_book(tab).characters[who].story.head == line
}

test "new words go on their own strip" {
  tab = open_workshop()
  tab.type("Words for the middle", "tickles Grandpa")
  tab.click("Flip through")
  expect tab.texts(css(".strip-middle .story")) == ["tickles Grandpa"]
  expect tab.is_visible("This terribly fussy hen tickles Grandpa and flip-flops down the stairs.")
}

test "Ctrl+Z and Ctrl+Y don't give the skeleton's words to the next character that she picks" {
  (who, name, line) = each(
    (2, "Cluckledoo", "This terribly fussy hen"),
    (1, "Bubbleglug", "This daring deep-sea diver"),
  )

  tab = open_workshop()
  retype(tab, head_words, "Grandad Joe")
  expect_words(tab, 0, "Grandad Joe")
  tab.click(name)
  for key in ["ctrl+z", "ctrl+y"] {
    tab.press(key)
    expect_words(tab, who, line)
  }

  tab.reload()
  for label in ["Make characters", name] { tab.click(label) }
  expect_words(tab, who, line)
}

test "Ctrl+Z after the page's Undo doesn't double the old line" {
  tab = open_workshop()
  retype(tab, head_words, "Grandad Joe")
  tab.click("Undo")
  if each(false, true) { tab.focus(head_words) }
  tab.press("ctrl+z")
  expect_words(tab, 0, skeletons_line)
}

test "Ctrl+Z straight after typing takes it back, and Ctrl+Y puts it in again" {
  tab = open_workshop()
  tab.press_in(head_words, "end")
  press_keys(tab, " Joe")
  tab.press("ctrl+z")
  expect_words(tab, 0, skeletons_line)
  tab.press("ctrl+y")
  expect_words(tab, 0, "{skeletons_line} Joe")
}

table Field  | label: Str             | room: Str {
  name       | "Name"                 | "Make characters"
  words      | "Words for the middle" | "Make characters"
  title      | "Title"                | "Print and fold"
  dedication | "Dedication"           | "Print and fold"
}

fn Field.text_in(self, book: Book, who: Int) -> Text {
  match self {
    :name => book.characters[who].name.hyphenated()
    :words => book.characters[who].story.middle
    :title => book.title
    :dedication => book.dedication
  }
}

// The ways that a field comes to hold something else, or to be somebody else's.
type Upset = undo | enter | new_prop | another_tab | opened_copy | picked | twin | stranger

// Returns the place in the book of the character that's then on the bench.
fn cause(tab: BrowserTab, upset: Upset) -> Int {
  var book = saved_book(tab)
  skeleton = copy book.characters[0]
  match upset {
    :undo => tab.click("Undo")
    :enter => tab.press("enter")
    :new_prop => pick(tab, "Right hand", "Sword")
    :another_tab => tab.store(:unsent, "book", json.encode(other_book()))
    :opened_copy => open_copy(tab, copies.write(other_book()))
    :picked => tab.click("Cluckledoo")
    // These two have the very words that are in the field, and the second has his id and kind too.
    :twin => {
      book.update(Character { ..book.characters[2], story: skeleton.story })
      tab.store(:unsent, "book", json.encode(book))
      tab.click("Cluckledoo")
    }
    :stranger => {
      book.update(Character { ..skeleton, name: Character(0, :bee).name })
      open_copy(tab, copies.write(book))
    }
  }

  wait(1s)
  if upset is :picked | :twin { 2 } else { 0 }
}

fn other_book() -> Book {
  var book = Book.sample()
  book.update(Character(0, :tiger))
  book.title = "Odd Bods"
  book.dedication = "For Rosie"
  book
}

// Presses some keys, and returns what the field held after each.
fn texts_after(tab: BrowserTab, field: Field, keys: [Str]) -> List<Text> {
  var texts = List<Text>()
  for key in keys {
    tab.press(key)
    texts.push(tab.value(field.label))
  }

  texts
}

// However far they go, the keys bring back only these texts, and change nobody else.
fn expect_undo_within(tab: BrowserTab, field: Field, who: Int, held: [Text]) {
  before = saved_book(tab)
  for key in List.filled(5, "ctrl+z") + List.filled(5, "ctrl+y") {
    tab.press(key)
    (text, book) = (tab.value(field.label), saved_book(tab))
    expect held.has(text)

    // A name is tidied as it's saved.
    expect field == :name or field.text_in(book, who) == text
    for i, character in book.characters { expect i == who or character == before.characters[i] }
  }
}

test "in any field, Ctrl+Z and Ctrl+Y bring back only what it held for the same character" {
  set_time_limit(120s)
  (field, upset) = (Field.all[each(0..Field.all.size)], Upset.all[each(0..Upset.all.size)])
  is_inscription = field is :title | :dedication
  if is_inscription and upset is :new_prop | :picked | :twin | :stranger { return }

  tab = open_workshop()
  tab.click(field.room)
  tab.press_in(field.label, "end")
  var held = [tab.value(field.label)].list()

  // A prop only changes words that she has left as they were.
  held += texts_after(
    tab,
    field,
    if upset == :new_prop {
      ["a", "backspace"]
    } else {
      ["ctrl+a", "backspace", "j", "o", "left", "delete", "a", "n"]
    },
  )

  who = cause(tab, upset)
  if not is_inscription and upset is not :undo | :enter | :new_prop { held.clear() }
  held.push(tab.value(field.label))
  tab.focus(field.label)
  expect_undo_within(tab, field, who, held)

  // New typing can be taken back, and that doesn't open a way to the old.
  before = tab.value(field.label)
  typed = texts_after(tab, field, ["home", "b", "ctrl+z", "ctrl+y"])
  expect typed[1..] == ["b{before}", before, "b{before}"]
  expect_undo_within(tab, field, who, held + typed)
}

test "she can type on at the end of a name that the page has tidied or put back" {
  (key, expected) = each(("enter", "Bar-na-bys"), ("escape", "Ske-li-bops"))
  tab = open_workshop()
  retype(tab, "Name", "barnaby")
  expect texts_after(tab, :name, [key, "s"])[1] == expected
}
