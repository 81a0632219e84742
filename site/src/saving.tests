// Work is kept: after a reload, when storage is full, and in a tab that's behind another.
import json
import test_tabs { BrowserTab, css, open_blank_tab, open_tab, wait }
import ./art/dials { Dials }
import ./art/outfit { Outfit }
import ./book/book { Book }
import ./book/character { Character }
import ./helpers { add, cast, odd_book, open_workshop, pick, saved_book }

with test_tabs

test "the book is still there after a reload" {
  tab = open_workshop()
  tab.type("Feet", "9")
  add(tab, "bee")
  tab.reload()
  tab.click("Make characters")
  expect cast(tab)[6] == "Buzzywig" and tab.value("Feet") == "9"
}

test "a book that an earlier release saved is opened, and changes to it are kept" {
  tab = open_blank_tab()
  tab.store(:local, "book", json.encode(odd_book(3)))
  tab.visit("/")
  tab.click("Make characters")
  tab.type("Name", "Barnaby")
  tab.reload()
  tab.click("Make characters")
  expect cast(tab) == ["Barnaby"] + odd_book(3).characters[1..].map(it => it.name.spelled())
}

test "a saved book that can't be read gives way to the sample" {
  tab = open_workshop()
  tab.store(:unsent, "book", `{"characters":[]}`)
  tab.reload()
  expect tab.texts(css(".count")) == ["Creature 74 of 216"]
}

test "work goes on when the browser has no room to save it" {
  tab = open_workshop()
  tab.set_storage_full(true)
  tab.type("Feet", "9")
  tab.type("Eyes", "4")
  expect tab.value("Feet") == "9" and tab.value("Eyes") == "4"
  tab.click("Undo")
  expect tab.value("Feet") == "9" and tab.value("Eyes") == "0" and tab.is_enabled("Undo")
}

test "a tab that hasn't heard of another's work doesn't save over it" {
  tab = open_workshop()
  tab.store(:unsent, "book", json.encode(odd_book(12)), is_heard: false)
  tab.type("Eyes", "4")
  expect cast(tab).size == 12 and tab.value("Eyes") == "4"
}

type Deed = dial | words | name | color | prop | add | remove | move | title | undo | redo

fn carry_out(tab: BrowserTab, deed: Deed) {
  match deed {
    :dial => tab.type("Eyes", "4")
    :words => tab.type("Words for the head", "Boo")
    :name => {
      tab.type("Name", "Barnaby")
      tab.press("enter")
    }
    :color => tab.click("Pea")
    :prop => pick(tab, "Right hand", "Sword")
    :add => add(tab, "tiger")
    :remove => tab.click("Take out of the book")
    :move => for key in ["space", "right", "space"] { tab.press_in("Move Skelibop", key) }
    :title => {
      tab.click("Print and fold")
      tab.type("Title", "Odd")
    }
    :undo => tab.click("Undo")
    :redo => tab.click("Redo")
  }
}

// What's saved once another tab has done some work, and this one has then done something.
fn after_both(deed: Deed, is_heard: Bool) -> Book {
  tab = open_tab("/", browser: if is_heard { "told" } else { "behind" })
  for label in ["Make characters", "Plum", "Cocoa", "Undo"] { tab.click(label) }
  var theirs = saved_book(tab)
  outfit = Outfit { hat: :crown, left: :teacup, right: :teacup }
  theirs.update(Character { ..theirs.characters[0], dials: Dials { feet: 7 }, outfit })
  theirs.add(theirs.newcomer(:bee, 0))
  theirs.dedication = "For Rosie"
  tab.store(:unsent, "book", json.encode(theirs), is_heard: is_heard)
  wait(1s)

  // A tab that has heard has nothing to undo or redo.
  is_about_history = deed is :undo | :redo
  if not (is_heard and is_about_history) { carry_out(tab, deed) }
  expect not is_heard or (saved_book(tab) == theirs) == is_about_history
  saved_book(tab)
}

test "whatever is done in a tab that's behind, the book ends as if it had kept up" {
  set_time_limit(120s)
  deed = Deed.all[each(0..Deed.all.size)]
  expect after_both(deed, false) == after_both(deed, true)
}

type Leaving = reload | close | print

test "what's been typed in any field is kept, however the field is left" {
  set_time_limit(120s)
  (room, field) = each(
    ("Make characters", "Name"),
    ("Make characters", "Words for the legs"),
    ("Print and fold", "Title"),
    ("Print and fold", "Dedication"),
  )

  for i, leaving in Leaving.all {
    var tab = open_tab("/")
    typed = ["Bar-na-by", "Ta-bi-tha", "Do-ro-thy"][i]
    tab.click(room)
    tab.type(field, typed)
    match leaving {
      :reload => tab.reload()
      :close => {
        tab.close()
        tab = open_tab("/")
      }
      :print => tab.fire_event(css("body"), "beforeprint")
    }

    tab.click(room)
    expect tab.value(field) == typed
    tab.close()
  }
}
