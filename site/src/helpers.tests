// Ways to work the page and read it back, which its tests share.
import json
import random
import test_tabs { BrowserTab, TestFile, css, open_tab, role, wait }
import ./art/species { Species }
import ./book/book { Book }

pub fn open_workshop() -> BrowserTab {
  tab = open_tab("/")
  tab.click("Make characters")
  tab
}

// A book of different kinds, shuffled and with every dial spun. Each size gives another.
pub fn odd_book(size: Int) -> Book {
  var book = Book.sample(), rng = random.new(u64(size))
  for kind in Species.all {
    if not book.characters.any(it => it.species == kind) { book.add(book.newcomer(kind, 0)) }
  }

  for i in 0..book.characters.size {
    var character = copy book.characters[i]
    character.surprise(u32(rng.below(1_000_000)))
    book.update(character)
    book.move(i, rng.below(i + 1))
  }

  while book.characters.size > size { book.remove(book.characters[0].id) }
  book
}

pub fn open_with(book: Book, room: Str) -> BrowserTab {
  tab = open_tab("/")
  tab.store(:unsent, "book", json.encode(book))
  tab.reload()
  tab.click(room)
  tab
}

// The book that's in the browser's storage.
pub fn saved_book(tab: BrowserTab) -> Book {
  json.decode<Book>(tab.stored(:unsent, "book") else panic("nothing is saved"))
}

pub fn save_copy(tab: BrowserTab) -> TestFile {
  tab.click("Save a copy")
  wait(1s)
  tab.downloads().last() else panic("nothing was saved")
}

pub fn choose_file(tab: BrowserTab, contents: [u8]) {
  tab.add_file("chosen.json", "application/json", contents)
  tab.type("Open a copy", "chosen.json")
  wait(1s)
}

pub fn open_copy(tab: BrowserTab, contents: [u8]) {
  choose_file(tab, contents)
  tab.click("Replace my book")
}

// The kinds of creature on the open book's right-hand page, from the head down.
pub fn pictured(tab: BrowserTab) -> List<Text> {
  ["head", "middle", "legs"].map(band => {
    tab.attribute(css(".strip-{band} .right-page .picture-strip"), "data-species") else "nothing"
  })
}

// Opens the book at these characters' head, middle and legs.
pub fn turn_to(tab: BrowserTab, head: Str, middle: Str, legs: Str) {
  for label in ["Flip through", "{head}’s head", "{middle}’s middle", "{legs}’s legs"] {
    tab.click(label)
  }
}

// The kinds on the front cover, and then the name that Print and fold gives it.
pub fn front_cover(tab: BrowserTab) -> Text {
  tab.click("Print and fold")
  kinds = [1, 2, 3].map(strip => {
    tab.attribute(css(".cover-picture > :nth-child({strip})"), "data-species") else "nothing"
  })

  "{kinds.join("/")}: {tab.texts(css(".cover-creature b")).join("")}"
}

// The points of the one path that a selector finds.
pub fn points_of(tab: BrowserTab, selector: Str) -> List<(Int, Int)> {
  path = tab.attribute(css(selector), "d") else panic("that isn't a path")
  path.replace("M", " ").replace("Z", " ").words().list().map(pair => {
    (x, y) = pair.cut(',')
    (x.to_int() else panic("a bad x"), y?.to_int() else panic("a bad y"))
  })
}

// The names in the workshop's row of characters.
pub fn cast(tab: BrowserTab) -> List<Text> { tab.texts(css(".cast .tile")) }

pub fn add(tab: BrowserTab, species: Str) {
  tab.click("Add a character")
  tab.click("Add the {species}")
}

pub fn on_bench(tab: BrowserTab) -> Text {
  tab.attribute(css(".bench > svg"), "aria-label") else ""
}

pub fn take_out(tab: BrowserTab, name: Str) {
  for label in ["Make characters", name, "Take out of the book"] { tab.click(label) }
}

// Chooses a hat, a prop or a skin tone from one of the wardrobe's pickers.
pub fn pick(tab: BrowserTab, picker: Str, choice: Str) {
  tab.click(picker)
  tab.click(role(:option, choice))
}
