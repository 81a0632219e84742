// A copy of the book in a file, to keep or to take to another browser.
import json { Json }
import ../art/dials { Dial }
import ../rules/names { Name }
import ./book { Book, InscriptionText }
import ./character { Character }
import ./cover { Cover }

// It's laid out as the saved book is, so the text of an unread one can be mended and opened.
data Contents {
  title: InscriptionText,
  dedication: InscriptionText,
  characters: List<Character>,
  cover: Cover? = none,
  // Earlier releases made some names that can't be typed today, and their books must be copied too.
  // Any such name that isn't listed here was put in by something else.
  older_names: List<Name> = [],
}

Contents is Json { is_saved = true }

pub fn write(book: Book) -> Text {
  json.encode(Contents {
    title: book.title,
    dedication: book.dedication,
    characters: book.characters,
    cover: book.cover,
    older_names: book.characters.map(it => it.name).filter(it => not it.can_be_typed()),
  })
}

// Returns none unless the text is a whole book that keeps the rules.
pub fn read(text: Str) -> Book? {
  claim if result is some(book) {
    every it in book.characters { it.name.is_a_word() }
  }

  contents = try json.try_decode<Contents>(text)
  var book = try Book.of(contents.characters)
  book.title = contents.title
  book.dedication = contents.dedication
  if contents.cover is some(chosen) and not book.choose_cover(chosen) { return none }
  has_good_names = book.characters.all(it => {
    it.name.is_a_word() and (it.name.can_be_typed() or contents.older_names.has(it.name))
  })

  if has_good_names and has_every_dial(text) { book } else { none }
}

// A Character reads a dial that's left out as 0, so these see which ones the text really has.
data WrittenCharacter is Json { dials: Map<Text, Int> }
data WrittenBook is Json { characters: List<WrittenCharacter> }

fn has_every_dial(text: Str) -> Bool {
  written = json.try_decode<WrittenBook>(text) else return false
  written.characters.all(it => Dial.all.all(dial => it.dials.has(dial.name)))
}

pub proof fn never_opens_as_another_book(book: Book) {
  claim if read(write(book)) is some(opened) { opened == book }
}

pub fn file_name(book: Book) -> Text {
  "{if book.title.is_blank() { "Untitled book" } else { book.title.trim() }}.json"
}
