// The steps that Undo and Redo go through, what counts as one, and where they're offered.
import extra/undo
import ../art/dials { Dial }
import ../book/book { Book, Inscription }
import ../rules/layout { Band }
import ./shelf

// Something that can be dragged or typed in.
pub type Control = dial(Dial) | words(Band) | name | inscription(Inscription)

// One drag or one spell of typing. All that it does is one step, which is recorded at its end,
// unless it has left the book as it found it.
data Gesture { control: Control?, before: Book }

var steps = undo.History<Book>.new(max_steps: 200)
var gesture: Gesture? = none
live has_open_step = @gesture is some(it) and it.before != shelf.book

pub live can_undo = @has_open_step or @steps.can_undo()
pub live can_redo = not @has_open_step and @steps.can_redo()

// Flip through is for reading, so it starts with no Undo. Two changes can be made from there, which
// are choosing a cover and opening a copy. After either, every room has Undo until a reload.
pub var is_offered_everywhere = false

pub fn offer_everywhere() { @is_offered_everywhere = true }

// Changes the book as part of that control's gesture, or as a step by itself if there's no control.
pub fn change<E>(make_change: pure fn(edit Book) fails E, control: Control? = none) fails E {
  if control != @gesture?.control { end_gesture() }
  before = shelf.change(make_change) else return
  if @gesture is none { @gesture = Gesture { control, before } }
  if control is none { end_gesture() }
}

pub fn end_gesture() {
  if @gesture.take() is some(it) and it.before != shelf.book { @steps.record(it.before) }
}

// These two take a step if there is one, and return the version of the book that it leads to.
pub fn step_back() -> Book? {
  end_gesture()
  var version = copy shelf.book
  if @steps.undo(edit version) { version } else { none }
}

pub fn step_forward() -> Book? {
  end_gesture()
  var version = copy shelf.book
  if @steps.redo(edit version) { version } else { none }
}

// Once another tab has changed the book, undoing this one's steps would wipe out that work.
pub fn forget() {
  @steps.clear()
  @gesture = none
}
