// The book that's being worked on, and what follows from it.
import widgets/toasts
import ./art/figure { Part }
import ./art/species { Species }
import ./book/book { Book }
import ./book/character { Character }
import ./rules/layout { Band }
import ./rules/names { Name }
import ./rules/seams { Widths }

pub var book = Book.sample()

var chosen_id = 0

// The character that's on the workbench.
pub live chosen: Character = @book.find(@chosen_id) else @book.characters[0]

pub fn choose(id: Int) { @chosen_id = id }

// Reading the sketches is slow, so it's done once.
live sketches = Species.all.map(species => species.sketch())

pub live widths = seams.agree(@book.characters.map(character => own_widths(character)))

pub fn own_widths(character: Character) -> Widths {
  figure.own_widths(@sketches[Int(character.species)], character.dials)
}

// Every picture on the page comes from here, so they all have the same widths.
pub fn fitted(character: Character, band: Band) -> Part {
  figure.fit(@sketches[Int(character.species)], character.dials, band, @widths)
}

pub fn adjust(id: Int, change: fn(edit Character)) {
  var character: Character = copy @book.find(id) else return
  change(edit character)
  @book.update(character) catch problem { toasts.show(problem.advice, kind: :error) }
}

pub fn rename(id: Int, name: Name) { adjust(id, it => it.name = name) }

pub fn new_seed() -> u32 { u32(Random.below(1 << 32)) }

pub fn add(species: Species) {
  newcomer = @book.newcomer(species, new_seed())
  if @book.add(newcomer) { choose(newcomer.id) }
}

// The next character along takes its place on the bench.
pub fn remove(id: Int) {
  at = @book.characters.find_where(it => it.id == id) else return
  @book.remove(id)
  choose(@book.characters[min(at, @book.characters.size - 1)].id)
}

pub fn move(from: Int, to: Int) { @book.move(from, to) }
