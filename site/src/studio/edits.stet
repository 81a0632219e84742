// Every way that she can change the book. The views only read it, and call these.
import widgets/toasts
import ../art/colors { Coat, Tone }
import ../art/dials { Dial, Dials, Setting }
import ../art/hats { Hat }
import ../art/outfit { Hand }
import ../art/props { Prop }
import ../art/species { Species }
import ../book/book { Book, Inscription, max_inscription_length }
import ../book/character { Character }
import ../book/mixture { Mixture }
import ../book/story { max_line_length }
import ../rules/layout { Band }
import ../rules/names { Name }
import ./chance
import ./history { Control }
import ./shelf
import ./workbench

// Changes one character, if it's still in the book.
fn adjust(id: Int, make_change: pure fn(edit Character), control: Control? = none) {
  history.change(it => {
    var character: Character = copy it.find(id) else return
    make_change(edit character)
    it.update(character)
  }, control: control) catch problem {
    toasts.show(problem.advice, kind: :error)
  }
}

pub fn turn_dial(id: Int, dial: Dial, setting: Setting) {
  adjust(id, it => it.dials.at(dial) = setting, control: :dial(dial))
}

pub fn reset_dials(id: Int) { adjust(id, it => it.dials = Dials {}) }

pub fn retell(id: Int, band: Band, line: Str) {
  adjust(id, it => it.story.line(band) = line.first_chars(max_line_length), control: :words(band))
}

// The name is saved as it's typed.
pub fn rename(id: Int, name: Name) { adjust(id, it => it.name = name, control: :name) }

pub fn invent_name(id: Int) {
  name = shelf.book.invent_name(chance.new_seed())
  adjust(id, it => it.name = name)
}

pub fn recolor(id: Int, coat: Coat) { adjust(id, it => it.coat = coat) }
pub fn set_skin(id: Int, tone: Tone) { adjust(id, it => it.set_skin(tone)) }
pub fn wear(id: Int, hat: Hat) { adjust(id, it => it.wear(hat)) }
pub fn hold(id: Int, hand: Hand, prop: Prop) { adjust(id, it => it.hold(hand, prop)) }
pub fn restore_own_things(id: Int) { adjust(id, it => it.dress(it.species.own_things())) }

pub fn surprise(id: Int) {
  seed = chance.new_seed()
  adjust(id, it => it.surprise(seed))
}

pub fn add(species: Species) {
  seed = chance.new_seed()
  history.change(it => it.add(it.newcomer(species, seed)))
  workbench.choose(shelf.book.characters[shelf.book.characters.size - 1].id)
}

pub fn move(id: Int, to: Size) {
  history.change(it => {
    from = it.characters.find_where(character => character.id == id) else return
    it.move(from, min(to, it.characters.size - 1))
  })
}

// The next character along takes its place on the bench.
pub fn remove(id: Int) {
  at = shelf.book.characters.find_where(it => it.id == id) else return
  history.change(it => it.remove(id))
  workbench.choose(shelf.book.characters[min(at, shelf.book.characters.size - 1)].id)
}

pub fn inscribe(inscription: Inscription, text: Str) {
  history.change(
    it => it.text_of(inscription) = text.first_chars(max_inscription_length),
    control: :inscription(inscription),
  )
}

// Another tab may have taken out one of these characters, and given its id to a newcomer.
pub fn put_on_cover(showing: Mixture) {
  shown = copy shelf.book
  cover = showing.as_cover(shown)
  history.change(it => {
    ids = Band.all.map(band => cover.owner(band))
    if ids.all(id => it.find(id)?.species == shown.find(id)?.species) { it.choose_cover(cover) }
  })

  history.offer_everywhere()
}

pub fn forget_cover() { history.change(it => it.forget_cover()) }

pub fn replace_book(opened: Book) {
  history.change(it => it = copy opened)
  workbench.choose(opened.characters[0].id)
  history.offer_everywhere()
}

pub fn undo_step() {
  if history.step_back() is some(version) { go_to(version) }
}

pub fn redo_step() {
  if history.step_forward() is some(version) { go_to(version) }
}

// The character that this changes goes on the bench, so that the change can be seen.
fn go_to(version: Book) {
  changed = version.characters.first_where(it => not shelf.book.characters.has(it))
  workbench.choose(changed?.id else workbench.chosen.id)
  shelf.restore(version)
}
