// Where the book is kept between visits, and what's done when it can't be read or another tab has
// changed it.
import page { StorageArea }
import storage
import ../book/book { Book }
import ./history

// One area of the browser's storage. `stand_in` is the book while the area has none that can be
// read.
helper area_of_storage(area: StorageArea, stand_in: Book, on.outside_change) {
  live as_book = storage.slot("book", stand_in, area: area, on.outside_change: on.outside_change())
  live as_text = storage.slot("book", "", from_text: unparsed, area: area)

  pub live book = @as_book.value
  pub live has_book = @as_book.found is not none
  pub live is_unreadable = @as_book.is_unreadable
  pub live text = @as_text.found

  // The change is made to the newest saved book, which this tab may not have heard of yet. Returns
  // that book, as it was before.
  pub fn change<E>(make_change: pure fn(edit Book) fails E) -> Book fails E {
    @as_book.change(it => {
      newest = copy it
      make_change(edit it)
      newest
    })
  }
}

fn unparsed(text: Str) -> Text? { text }

// Earlier releases kept the book here. It's never written, and stands in until the first save.
live earlier = area_of_storage(:local, Book.sample())

// This area outlasts a crash.
live current = area_of_storage(:unsent, @earlier.book, on.outside_change: history.forget())

pub live book = @current.book
pub live is_earlier_version = not @current.has_book and @earlier.has_book

// What's saved in place of the book that's shown, if that couldn't be read.
pub live unread_text: Text? = if @current.has_book {
  none
} else if @current.is_unreadable {
  @current.text
} else if @earlier.is_unreadable {
  @earlier.text
} else {
  none
}

// Returns the book as it was before the change, or none if nothing was saved.
pub fn change<E>(make_change: pure fn(edit Book) fails E) -> Book? fails E {
  // Only a real change may put the stand-in in the place of an unread book.
  if @unread_text is not none and not would_alter(@book, make_change) { return none }

  shown = copy @book
  before = @current.change(make_change)
  if before != shown { history.forget() }
  before
}

fn would_alter<E>(shown: Book, make_change: pure fn(edit Book) fails E) -> Bool fails E {
  var trial = copy shown
  make_change(edit trial)
  trial != shown
}

// Saves a version that Undo or Redo has led to, unless another tab has changed the book meanwhile.
pub fn restore(version: Book) {
  shown = copy @book
  _ = @current.change(it => if it == shown { it = copy version })
  if @book != version { history.forget() }
}
