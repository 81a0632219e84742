// Save a copy and Open a copy.
import json
import test_tabs { BoundingBox, BrowserTab, TestFile, css, open_tab, role, wait }
import ./book/book { Book }
import ./book/character { Character }
import ./book/copies
import ./helpers {
  add, cast, choose_file, front_cover, odd_book, open_copy, open_workshop, save_copy, turn_to,
}

with test_tabs

const refusal = "“chosen.json” isn’t a whole copy of a book, so it wasn’t opened."

// Presses Save a copy, and reads the book from that file.
fn download_book(tab: BrowserTab) -> Book { json.decode<Book>(save_copy(tab).body) }

// All the lettering on the sheets, and where every part is.
fn sheets(tab: BrowserTab) -> (List<Text>, List<BoundingBox>) {
  tab.set_printing(true)
  (tab.texts(css(".sheets text")), tab.bounding_boxes(css(".sheets .drawing")))
}

test "a copy gives the same book and sheets in another browser, as one step that's saved" {
  set_time_limit(300s)
  home = open_workshop()
  home.type("Name", "Jane-li-bop")
  add(home, "bee")
  home.drag("Buzzywig", "Janelibop")
  home.type("Feet", "9")
  for label in ["Print and fold", "Both sides, flipped on the long edge"] { home.click(label) }
  home.type("Title", "Zoë’s Odd Bods")
  file = save_copy(home)
  expect home.downloads().size == 1 and file.name == "Zoë’s Odd Bods.json"

  away = open_tab("/", browser: "another")
  open_copy(away, file.body)
  away.click("Undo")
  expect download_book(away) == Book.sample() and away.is_disabled("Undo")
  away.click("Redo")
  away.reload()
  away.click("Make characters")
  expect cast(away).size == 7 and cast(away)[..2] == ["Buzzywig", "Janelibop"]
  away.click("Buzzywig")
  expect away.value("Feet") == "9" and away.stored(:unsent, "book") == home.stored(:unsent, "book")

  // The choice of printer stayed at home.
  away.click("Print and fold")
  expect away.is_checked("One side only")
  away.click("Both sides, flipped on the long edge")
  expect sheets(away) == sheets(home) and sheets(home).0.has("Jane-")
}

// The sample's copy, with these characters in place of its own.
fn copy_with(characters: List<Character>) -> Text {
  copies.write(Book.sample())
    .replace(json.encode(Book.sample().characters), json.encode(characters))
}

test "a chosen cover outlasts a reload and goes into a copy, which is refused without its witch" {
  set_time_limit(300s)
  ribxapod = "frog/witch/octopus: Ribxapod"
  home = open_tab("/")
  turn_to(home, "Ribbiton", "Hexabel", "Squishypod")
  home.click("Put on the cover")
  home.reload()
  expect front_cover(home) == ribxapod
  file = save_copy(home)

  away = open_tab("/", browser: "another")
  choose_file(away, file.text().replace("{json.encode(Book.sample().characters[4])},", ""))
  expect away.is_visible(refusal) and not away.is_visible("Replace my book")
  expect download_book(away) == Book.sample()
  open_copy(away, file.body)
  expect front_cover(away) == ribxapod and sheets(away) == sheets(home)
}

test "a copy from before covers could be chosen has the usual one, even in place of a chosen one" {
  older = `{"title":"The Mixed-Up Creature Book","dedication":"","characters":`
    + json.encode(Book.sample().characters)
    + `,"older_names":[]}`

  tab = open_tab("/")
  if each(false, true) { tab.click("Put on the cover") }
  open_copy(tab, older)
  expect front_cover(tab) == "diver/hen/skeleton: Bublebop" and tab.is_disabled("Usual cover")
}

test "a file that's refused or turned down changes nothing, and Redo still works" {
  set_time_limit(120s)
  tab = open_workshop()
  for label in ["Cluckledoo", "Take out of the book", "Undo"] { tab.click(label) }
  twelve = odd_book(12).characters
  good = copy_with(twelve)
  photograph: List<u8> = [0xff, 0xd8, 0xff, 0xe0, 0, 0x10, 'J', 'F', 'I', 'F', 0]
  texts = [
    "",
    good.first_bytes(good.size / 2),
    copy_with(twelve[..1]),
    copy_with(twelve + [odd_book(12).newcomer(:hen, 0)]),
    copies.write(Book.sample()).replace(`"kick":3`, `"kick":11`),
    copy_with([twelve[0], Character { ..twelve[1], name: twelve[0].name }]),
  ]

  for contents in [photograph] + texts.map(it => it.bytes.list()) {
    choose_file(tab, contents)
    expect tab.is_visible(refusal) and not tab.is_visible("Replace my book")
    wait(20s)
    expect not tab.is_visible(refusal)
  }

  choose_file(tab, good)
  tab.click("Keep my book")
  choose_file(tab, good)
  expect tab.is_visible("Replace my book")
  tab.press("escape")
  expect download_book(tab) == Book.sample() and tab.is_disabled("Undo")
  tab.click("Redo")
  expect cast(tab) == ["Skelibop", "Bubbleglug", "Ribbiton", "Hexabel", "Squishypod"]
}

// She saves a copy of the sample, calls her book Mine, and chooses that copy. Returns the copy.
fn ask_to_replace_mine(tab: BrowserTab) -> TestFile {
  file = save_copy(tab)
  tab.click("Print and fold")
  tab.type("Title", "Mine")
  choose_file(tab, file.body)
  file
}

test "the question says that Undo can bring her book back straight afterwards, and it does" {
  set_time_limit(120s)
  tab = open_tab("/")
  file = ask_to_replace_mine(tab)
  expect tab.texts(css("dialog p")) == [
    "It has 6 characters. Undo can bring yours back straight afterwards, but not always later."
      + " To be sure of keeping yours, save a copy of it first.",
  ]

  tab.click("Keep my book")
  expect save_copy(tab).text() == file.text().replace(Book.sample().title, "Mine")
  open_copy(tab, file.body)
  expect download_book(tab) == Book.sample()
  tab.click("Undo")
  expect tab.value("Title") == "Mine"
}

test "the copy of a book with no title is Untitled book, and the question calls it this copy" {
  tab = open_tab("/")
  tab.click("Print and fold")
  tab.type("Title", "")
  file = save_copy(tab)
  expect file.name == "Untitled book.json"
  choose_file(tab, file.body)
  expect tab.texts(css("dialog h2")) == ["Replace your book with this copy?"]
}

type Later = changes(Int) | another_tab | reload

test "wherever Undo stops short of her book, she was warned, and told to save a copy" {
  set_time_limit(300s)
  (later, is_in_reach) = each(
    (Later.changes(199), true),
    (Later.changes(200), false),
    (Later.another_tab, false),
    (Later.reload, false),
  )

  tab = open_tab("/")
  _ = ask_to_replace_mine(tab)
  question = tab.texts(css("dialog p"))[0]
  for label in ["Replace my book", "Make characters"] { tab.click(label) }
  match later {
    :changes(count) => for i in 0..count { tab.press_in("Feet", ["right", "left"][i % 2]) }
    :another_tab => open_tab("/").click("Put on the cover")
    :reload => {
      tab.reload()
      tab.click("Make characters")
    }
  }

  wait(1s)
  while tab.is_enabled("Undo") { tab.click("Undo") }
  expect (download_book(tab).title == "Mine") == is_in_reach
  expect is_in_reach or (question.contains("not always later") and question.contains("save a copy"))
}

test "Undo brings back what another tab did while she was being asked" {
  (first, second) = (open_workshop(), open_workshop())
  choose_file(first, copies.write(odd_book(2)))
  second.type("Name", "Barnaby")
  wait(1s)
  first.click("Replace my book")
  wait(1s)
  expect download_book(second) == odd_book(2) and second.is_disabled("Undo")
  first.click("Undo")
  expect cast(first)[0] == "Barnaby"
}

test "a name that was refused doesn't stay in the field once the copy leaves it free" {
  var book = Book.sample()
  book.remove(1)
  tab = open_workshop()
  tab.type("Name", "Bubbleglug")
  open_copy(tab, copies.write(book))
  expect tab.value("Name") == "Ske-li-bop" and download_book(tab) == book
}

test "the text of an unread book opens once it's mended, and the message goes" {
  tab = open_workshop()
  tab.store(:unsent, "book", json.encode(odd_book(2)).replace("coat", "goat"))
  tab.reload()
  tab.click("Save the unread text")
  open_copy(tab, tab.downloads()[0].text().replace("goat", "coat"))
  expect download_book(tab) == odd_book(2) and not tab.is_visible("Save the unread text")
}

test "a copy with the highest id that there is can be added to" {
  tab = open_workshop()
  open_copy(tab, copies.write(Book.sample()).replace(`"id":0`, "\"id\":{Int.max_value()}"))
  add(tab, "bee")
  expect cast(tab)[6] == "Buzzywig" and tab.value("Name") == "Buz-zy-wig"
}
