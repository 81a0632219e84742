// The page's Undo and Redo: what counts as a step, who goes on the bench, and where they show.
import random
import test_tabs { BrowserTab, open_tab, wait }
import ./helpers {
  add, cast, choose_file, on_bench, open_copy, open_workshop, save_copy, saved_book,
}

with test_tabs

// Drags the Eyes dial through some places, given as fractions of its length.
fn drag_eyes(tab: BrowserTab, places: [F64]) {
  box = tab.bounding_box("Eyes")
  for i, place in places {
    tab.point_at("Eyes", box.width * place, box.height / 2.0)
    if i == 0 { tab.pointer_down() }
  }

  tab.pointer_up()
}

test "one drag of a dial is one step to undo" {
  tab = open_workshop()
  drag_eyes(tab, [0.5, 0.7, 0.8, 0.99])
  drag_eyes(tab, [0.97, 0.3, 0.01])
  expect tab.value("Eyes") == "-10"
  tab.click("Undo")
  expect tab.value("Eyes") == "10"
  tab.click("Undo")
  expect tab.value("Eyes") == "0" and tab.is_disabled("Undo")
  tab.click("Redo")
  expect tab.value("Eyes") == "10"
}

test "a dial that's dragged away and back leaves nothing to undo, and keeps what can be redone" {
  tab = open_workshop()
  tab.click("Take out of the book")
  tab.click("Undo")
  drag_eyes(tab, [0.5, 0.9, 0.5])
  expect tab.value("Eyes") == "0"
  expect tab.is_disabled("Undo") and tab.is_enabled("Redo")
}

test "visiting the name field isn't a step to undo" {
  tab = open_workshop()
  tab.click("Name")
  tab.press("tab")
  expect tab.is_disabled("Undo")
}

fn title_and_dedication(tab: BrowserTab) -> List<Text> {
  [tab.value("Title"), tab.value("Dedication")]
}

test "the title stops at 40 letters, and it and the dedication are a step each" {
  set_time_limit(120s)
  forty = "x".repeat(40)
  tab = open_tab("/")
  tab.click("Print and fold")
  tab.press_in("Title", "ctrl+a")
  for _ in 0..41 { tab.press("x") }
  tab.type("Dedication", "For Rosie")
  expect title_and_dedication(tab) == [forty, "For Rosie"]
  tab.click("Undo")
  expect title_and_dedication(tab) == [forty, ""]
  tab.click("Undo")
  expect title_and_dedication(tab) == ["The Mixed-Up Creature Book", ""] and tab.is_disabled("Undo")
  for _ in 0..2 { tab.click("Redo") }
  expect title_and_dedication(tab) == [forty, "For Rosie"]
}

test "undo brings back a character that was taken out, in its place and on the bench" {
  tab = open_workshop()
  tab.click("Cluckledoo")
  tab.click("Take out of the book")
  tab.click("Undo")
  expect cast(tab)[2] == "Cluckledoo" and tab.value("Name") == "Cluck-le-doo"
}

test "Undo and Redo put whoever they change on the bench, or the first if that one has gone" {
  set_time_limit(120s)
  tab = open_workshop()
  tab.type("Eyes", "5")
  for label in ["Hexabel", "Undo"] { tab.click(label) }
  expect on_bench(tab) == "Skelibop" and tab.value("Eyes") == "0"
  tab.click("Hexabel")
  add(tab, "dragon")
  tab.click("Undo")
  expect on_bench(tab) == "Skelibop"
  tab.click("Redo")
  expect on_bench(tab) == "Scorchimus"
}

test "two tabs share the book, and one can't undo the other's work" {
  (first, second) = (open_workshop(), open_workshop())
  first.type("Eyes", "5")
  wait(1s)
  second.type("Feet", "-5")
  wait(1s)
  expect first.value("Feet") == "-5" and second.value("Eyes") == "5"
  expect first.is_disabled("Undo") and second.is_enabled("Undo")
}

test "Flip through gets Undo once a copy has replaced her book, and keeps it until a reload" {
  set_time_limit(120s)
  tab = open_workshop()
  for label in ["Pea", "Flip through"] { tab.click(label) }
  expect not tab.is_visible("Undo")
  file = save_copy(tab)
  for label in ["Make characters", "Plum", "Flip through"] { tab.click(label) }
  choose_file(tab, file.body)
  tab.click("Keep my book")
  expect not tab.is_visible("Undo")

  open_copy(tab, file.body)
  expect tab.is_visible("Undo") and saved_book(tab).characters[0].coat == :pea
  tab.click("Undo")
  expect tab.is_visible("Undo") and saved_book(tab).characters[0].coat == :plum

  // It's still there when it has nothing left to undo.
  for label in ["Undo", "Undo", "Make characters", "Flip through"] { tab.click(label) }
  expect tab.is_visible("Undo") and tab.is_disabled("Undo")
  tab.reload()
  expect not tab.is_visible("Undo")
}

type Step = add_letter | add_and_rub_out | recolor | undo | redo

fn look(tab: BrowserTab) -> (Text, Bool) {
  (tab.value("Words for the head"), tab.attribute("Pea", "aria-pressed") == "true")
}

fn press_in_words(tab: BrowserTab, keys: [Str]) {
  tab.press_in("Words for the head", "end")
  for key in keys { tab.press(key) }
  tab.press("tab")
}

// This compares them with a plain list of the books that there have been.
test "Undo and Redo go through just the books that differ from the one before" {
  set_time_limit(120s)
  tab = open_workshop()
  var books = [look(tab)].list(), at = 0, rng = random.new(u64(each(0..3)))
  for _ in 0..30 {
    step = Step.all[rng.below(Step.all.size)]
    match step {
      :add_letter => press_in_words(tab, ["s"])
      :add_and_rub_out => press_in_words(tab, ["s", "backspace"])
      :recolor => tab.click("Pea")
      :undo => if at > 0 {
        tab.click("Undo")
        at -= 1
      }
      :redo => if at + 1 < books.size {
        tab.click("Redo")
        at += 1
      }
    }

    if step is not :undo | :redo and look(tab) != books[at] {
      books = books[..=at] + [look(tab)]
      at += 1
    }

    expect look(tab) == books[at]
    expect tab.is_enabled("Undo") == (at > 0) and tab.is_enabled("Redo") == (at + 1 < books.size)
  }
}
