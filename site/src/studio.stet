// The book that's being worked on, what follows from it, and every way of changing it.
import storage
import extra/undo
import widgets/toasts
import ./art/dials { Dial, Setting }
import ./art/figure { Part }
import ./art/species { Species }
import ./book/book { Book }
import ./book/character { Character }
import ./book/mixture { Mixture }
import ./book/story { max_line_length }
import ./rules/layout { Band }
import ./rules/names { Name }
import ./rules/seams { Widths }

// Earlier releases kept the book here. It's never written, and stands in until the first save.
live saved_earlier = storage.slot("book", Book.sample())

// This area outlasts a crash. If another tab changes the book, undoing this one's steps would wipe
// out that work.
live saved =
  storage.slot("book", @saved_earlier.value, area: :unsent, on.outside_change: forget_history())

pub live book = @saved.value

// These read the same two places, for when what's there isn't a book.
live stored_earlier = storage.slot("book", "", from_text: as_stored)
live stored = storage.slot("book", "", from_text: as_stored, area: :unsent)

fn as_stored(text: Str) -> Text? { text }

// What's saved in place of the book that's shown, if that couldn't be read.
pub live unread_text: Text? = if @saved.found is not none {
  none
} else if @saved.is_unreadable {
  @stored.found
} else if @saved_earlier.is_unreadable {
  @stored_earlier.found
} else {
  none
}

pub live is_earlier_version = @saved.found is none and @saved_earlier.found is not none

var history = undo.History<Book>.new(max_steps: 200)
pub live can_undo = @has_open_step or @history.can_undo()
pub live can_redo = not @has_open_step and @history.can_redo()

// A control that's being dragged or typed in. All that it does meanwhile is one step to undo, which
// is recorded at its end, unless it has left the book as it found it.
data Gesture { control: Text?, before: Book }

var gesture: Gesture? = none
live has_open_step = @gesture is some(it) and it.before != @book

var chosen_id = 0

// The character that's on the workbench.
pub live chosen: Character = @book.find(@chosen_id) else @book.characters[0]

var times_chosen = 0

// This changes whenever the bench may have gone to somebody else. An id alone wouldn't tell, since
// a newcomer or a character in a copy can have the same one.
pub live sitting = "{@times_chosen} {@chosen.id} {@chosen.species.name}"

// Reading the sketches is slow, so it's done once.
live sketches = Species.all.map(species => species.sketch())

pub live widths = seams.agree(@book.characters.map(character => own_widths(character)))

pub fn own_widths(character: Character) -> Widths {
  figure.own_widths(@sketches[Int(character.species)], character.dials)
}

// Every picture on the page comes from here, so they all have the same widths.
pub fn fitted(character: Character, band: Band) -> Part {
  claim result.outline.band == band and result.outline.widths == @widths

  sketch = @sketches[Int(character.species)]
  figure.fit(sketch, character.things(), character.dials, band, @widths)
}

pub fn new_seed() -> u32 { u32(Random.below(1 << 32)) }

pub fn choose(id: Int) {
  @chosen_id = id
  @times_chosen += 1
  end_gesture()
}

// The change is made to the newest saved book, which this tab may not have heard of yet.
pub fn change<E>(make_change: pure fn(edit Book) fails E, control: Text? = none) fails E {
  if control != @gesture?.control { end_gesture() }
  shown = copy @book

  // Only a real change may put the stand-in in the place of an unread book.
  if @unread_text is not none {
    var trial = copy shown
    make_change(edit trial)
    if trial == shown { return }
  }

  before = @saved.change(it => {
    newest = copy it
    make_change(edit it)
    newest
  })

  if before != shown { forget_history() }
  if @gesture is none { @gesture = Gesture { control, before } }
  if control is none { end_gesture() }
}

pub fn end_gesture() {
  if @gesture.take() is some(it) and it.before != @book { @history.record(it.before) }
}

pub fn adjust(id: Int, make_change: pure fn(edit Character), control: Text? = none) {
  change(it => {
    var character: Character = copy it.find(id) else return
    make_change(edit character)
    it.update(character)
  }, control: control) catch problem {
    toasts.show(problem.advice, kind: :error)
  }
}

pub fn turn_dial(id: Int, dial: Dial, setting: Setting) {
  adjust(id, it => it.dials.at(dial) = setting, control: dial.name)
}

pub fn retell(id: Int, band: Band, line: Str) {
  adjust(
    id,
    it => it.story.line(band) = line.first_chars(max_line_length),
    control: "{band.name} words",
  )
}

pub fn rename(id: Int, name: Name, control: Text? = none) {
  adjust(id, it => it.name = name, control: control)
}

pub fn add(species: Species) {
  seed = new_seed()
  change(it => it.add(it.newcomer(species, seed)))
  choose(@book.characters[@book.characters.size - 1].id)
}

pub fn move(id: Int, to: Size) {
  change(it => {
    from = it.characters.find_where(character => character.id == id) else return
    it.move(from, min(to, it.characters.size - 1))
  })
}

// The next character along takes its place on the bench.
pub fn remove(id: Int) {
  at = @book.characters.find_where(it => it.id == id) else return
  change(it => it.remove(id))
  choose(@book.characters[min(at, @book.characters.size - 1)].id)
}

// Another tab may have taken out one of these characters, and given its id to a newcomer.
pub fn put_on_cover(showing: Mixture) {
  shown = copy @book
  cover = showing.as_cover(shown)
  change(it => {
    ids = Band.all.map(band => cover.owner(band))
    if ids.all(id => it.find(id)?.species == shown.find(id)?.species) { it.choose_cover(cover) }
  })
}

pub fn replace_book(opened: Book) {
  change(it => it = copy opened)
  choose(opened.characters[0].id)
}

pub fn undo_step() {
  end_gesture()
  var earlier = copy @book
  if @history.undo(edit earlier) { go_to(earlier) }
}

pub fn redo_step() {
  end_gesture()
  var later = copy @book
  if @history.redo(edit later) { go_to(later) }
}

// The character that this changes goes on the bench, so that the change can be seen.
fn go_to(version: Book) {
  shown = copy @book
  choose(version.characters.first_where(it => not shown.characters.has(it))?.id else @chosen.id)
  @saved.change(it => if it == shown { it = copy version })
  if @book != version { forget_history() }
}

fn forget_history() {
  @history.clear()
  @gesture = none
}
