// The changes that she can make.
import widgets/toasts
import ./art/dials { Dial, Setting }
import ./art/species { Species }
import ./book/book { Book }
import ./book/character { Character }
import ./book/mixture { Mixture }
import ./book/story { max_line_length }
import ./rules/layout { Band }
import ./rules/names { Name }
import ./studio/history { Control }
import ./studio/shelf
import ./studio/workbench

pub fn new_seed() -> u32 { u32(Random.below(1 << 32)) }

pub fn adjust(id: Int, make_change: pure fn(edit Character), control: Control? = none) {
  history.change(it => {
    var character: Character = copy it.find(id) else return
    make_change(edit character)
    it.update(character)
  }, control: control) catch problem {
    toasts.show(problem.advice, kind: :error)
  }
}

pub fn turn_dial(id: Int, dial: Dial, setting: Setting) {
  adjust(id, it => it.dials.at(dial) = setting, control: :dial(dial))
}

pub fn retell(id: Int, band: Band, line: Str) {
  adjust(id, it => it.story.line(band) = line.first_chars(max_line_length), control: :words(band))
}

pub fn rename(id: Int, name: Name, control: Control? = none) {
  adjust(id, it => it.name = name, control: control)
}

pub fn add(species: Species) {
  seed = new_seed()
  history.change(it => it.add(it.newcomer(species, seed)))
  workbench.choose(shelf.book.characters[shelf.book.characters.size - 1].id)
}

pub fn move(id: Int, to: Size) {
  history.change(it => {
    from = it.characters.find_where(character => character.id == id) else return
    it.move(from, min(to, it.characters.size - 1))
  })
}

// The next character along takes its place on the bench.
pub fn remove(id: Int) {
  at = shelf.book.characters.find_where(it => it.id == id) else return
  history.change(it => it.remove(id))
  workbench.choose(shelf.book.characters[min(at, shelf.book.characters.size - 1)].id)
}

// Another tab may have taken out one of these characters, and given its id to a newcomer.
pub fn put_on_cover(showing: Mixture) {
  shown = copy shelf.book
  cover = showing.as_cover(shown)
  history.change(it => {
    ids = Band.all.map(band => cover.owner(band))
    if ids.all(id => it.find(id)?.species == shown.find(id)?.species) { it.choose_cover(cover) }
  })
}

pub fn replace_book(opened: Book) {
  history.change(it => it = copy opened)
  workbench.choose(opened.characters[0].id)
}

pub fn undo_step() {
  if history.step_back() is some(version) { go_to(version) }
}

pub fn redo_step() {
  if history.step_forward() is some(version) { go_to(version) }
}

// The character that this changes goes on the bench, so that the change can be seen.
fn go_to(version: Book) {
  changed = version.characters.first_where(it => not shelf.book.characters.has(it))
  workbench.choose(changed?.id else workbench.chosen.id)
  shelf.restore(version)
}
