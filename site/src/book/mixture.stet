// Where the book is open. Each strip can be at a different character.
import random
import ../rules/layout { Band }
import ../rules/names { Name }
import ./book { Book }
import ./character { Character }
import ./cover { Cover }

// These count pages turned, and wrap around, so a mixture suits a book of any length.
pub data Mixture { head: Int, middle: Int, legs: Int }

// This is on the cover until she chooses. Heads and middles that are a page apart never match,
// however short the book is.
const usual_mixture = Mixture { head: 1, middle: 2, legs: 0 }

// What the front cover shows.
pub fn on_cover(book: Book) -> Mixture {
  claim if book.cover is some(chosen) {
    result.character(:head, book).id == chosen.head
      and result.character(:middle, book).id == chosen.middle
      and result.character(:legs, book).id == chosen.legs
  } else {
    result.position(:head, book) == 1
      and result.position(:middle, book) == 2 % book.characters.size
      and result.position(:legs, book) == 0
  }

  chosen = book.cover else return usual_mixture
  Mixture {
    head: position_of(chosen.head, book),
    middle: position_of(chosen.middle, book),
    legs: position_of(chosen.legs, book),
  }
}

fn position_of(id: Int, book: Book) -> Int {
  book.characters.find_where(it => it.id == id) else panic("a cover's characters are in the book")
}

// So nobody is in the printed book twice.
pub proof fn cover_is_mixed(book: Book) {
  spec head = on_cover(book).character(:head, book).id
  spec middle = on_cover(book).character(:middle, book).id
  spec legs = on_cover(book).character(:legs, book).id
  claim head != middle or (book.cover is not none and middle != legs)
}

pub fn Mixture.turns(self, band: Band) -> edit Int {
  match band {
    :head => @head
    :middle => @middle
    :legs => @legs
  }
}

pub fn Mixture.position(self, band: Band, book: Book) -> Int {
  claim 0 <= result < book.characters.size

  // Each strip goes by its own turns.
  spec turned = if band == :head { @head } else if band == :middle { @middle } else { @legs }
  claim if 0 <= turned < book.characters.size { result == turned }

  @turns(band).floor_mod(book.characters.size)
}

pub fn Mixture.character(self, band: Band, book: Book) -> read Character {
  book.characters[@position(band, book)]
}

pub fn Mixture.name(self, book: Book) -> Name {
  claim every band: Band {
    result.syllable(band) == @character(band, book).name.syllable(band)
  }

  Name {
    head: @character(:head, book).name.head,
    middle: @character(:middle, book).name.middle,
    legs: @character(:legs, book).name.legs,
  }
}

pub fn Mixture.sentence(self, book: Book) -> Text {
  Band.all.map(band => @character(band, book).story.line(band)).join(" ")
}

pub fn Mixture.is_whole(self, book: Book) -> Bool {
  Band.all.all(band => @position(band, book) == @position(:head, book))
}

// What Mix them up shows next.
pub fn Mixture.shuffled(self, book: Book, seed: u32) -> Mixture {
  // It's never one character whole, and never the creature that was showing.
  claim any band: Band {
    result.character(band, book).id != result.character(:head, book).id
  }

  claim any band: Band { result.character(band, book).id != @character(band, book).id }

  // Two characters would only swap back and forth, but with more, every strip turns.
  claim if book.characters.size > 2 {
    every band: Band { result.character(band, book).id != @character(band, book).id }
  }

  least_turns = if book.characters.size > 2 { 3 } else { 1 }
  candidates = all_mixtures(book)
    .filter(it => not it.is_whole(book) and @strips_to_turn(it, book) >= least_turns)
  var rng = random.new(seed)
  candidates[rng.below(candidates.size)]
}

// Every creature that the book can show, whole ones too, in the order of their numbers.
fn all_mixtures(book: Book) -> List<Mixture> {
  size = book.characters.size
  var all = List<Mixture>()
  for head in 0..size {
    for middle in 0..size {
      for legs in 0..size { all.push(Mixture { head, middle, legs }) }
    }
  }

  all
}

fn Mixture.strips_to_turn(self, other: Mixture, book: Book) -> Int {
  Band.all.count(band => @position(band, book) != other.position(band, book))
}

pub fn Mixture.is_on_cover(self, book: Book) -> Bool {
  claim result == every band: Band {
    @character(band, book).id == on_cover(book).character(band, book).id
  }

  Band.all.all(band => @position(band, book) == on_cover(book).position(band, book))
}

pub fn Mixture.as_cover(self, book: Book) -> Cover {
  claim every band: Band { result.owner(band) == @character(band, book).id }
  claim result.is_whole() == @is_whole(book)

  Cover {
    head: @character(:head, book).id,
    middle: @character(:middle, book).id,
    legs: @character(:legs, book).id,
  }
}

pub fn count(book: Book) -> Int { book.characters.size.pow(3) }

// Which of all the mixtures this is, from 1.
pub fn Mixture.number(self, book: Book) -> Int {
  size = book.characters.size
  (@position(:head, book) * size + @position(:middle, book)) * size + @position(:legs, book) + 1
}
