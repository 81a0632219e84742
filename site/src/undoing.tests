// Undo and Redo, against a plain list of the books that there have been.
import random
import test_tabs { BrowserTab, open_tab }
import ./helpers { add, choose_file, on_bench, open_copy, open_workshop, save_copy, saved_book }

with test_tabs

type Step = add_letter | add_and_rub_out | recolor | undo | redo

fn look(tab: BrowserTab) -> (Text, Bool) {
  (tab.value("Words for the head"), tab.attribute("Pea", "aria-pressed") == "true")
}

fn press_in_words(tab: BrowserTab, keys: [Str]) {
  tab.press_in("Words for the head", "end")
  for key in keys { tab.press(key) }
  tab.press("tab")
}

test "Undo and Redo go through just the books that differ from the one before" {
  set_time_limit(120s)
  tab = open_workshop()
  var books = [look(tab)].list(), at = 0, rng = random.new(u64(each(0..3)))
  for _ in 0..30 {
    step = Step.all[rng.below(Step.all.size)]
    match step {
      :add_letter => press_in_words(tab, ["s"])
      :add_and_rub_out => press_in_words(tab, ["s", "backspace"])
      :recolor => tab.click("Pea")
      :undo => if at > 0 {
        tab.click("Undo")
        at -= 1
      }
      :redo => if at + 1 < books.size {
        tab.click("Redo")
        at += 1
      }
    }

    if step is not :undo | :redo and look(tab) != books[at] {
      books = books[..=at] + [look(tab)]
      at += 1
    }

    expect look(tab) == books[at]
    expect tab.is_enabled("Undo") == (at > 0) and tab.is_enabled("Redo") == (at + 1 < books.size)
  }
}

test "Flip through gets Undo once a copy has replaced her book, and keeps it until a reload" {
  set_time_limit(120s)
  tab = open_workshop()
  for label in ["Pea", "Flip through"] { tab.click(label) }
  expect not tab.is_visible("Undo")
  file = save_copy(tab)
  for label in ["Make characters", "Plum", "Flip through"] { tab.click(label) }
  choose_file(tab, file.body)
  tab.click("Keep my book")
  expect not tab.is_visible("Undo")

  open_copy(tab, file.body)
  expect tab.is_visible("Undo") and saved_book(tab).characters[0].coat == :pea
  tab.click("Undo")
  expect tab.is_visible("Undo") and saved_book(tab).characters[0].coat == :plum

  // It's still there when it has nothing left to undo.
  for label in ["Undo", "Undo", "Make characters", "Flip through"] { tab.click(label) }
  expect tab.is_visible("Undo") and tab.is_disabled("Undo")
  tab.reload()
  expect not tab.is_visible("Undo")
}

fn title_and_dedication(tab: BrowserTab) -> List<Text> {
  [tab.value("Title"), tab.value("Dedication")]
}

test "the title stops at 40 letters, and it and the dedication are a step each" {
  set_time_limit(120s)
  forty = "x".repeat(40)
  tab = open_tab("/")
  tab.click("Print and fold")
  tab.press_in("Title", "ctrl+a")
  for _ in 0..41 { tab.press("x") }
  tab.type("Dedication", "For Rosie")
  expect title_and_dedication(tab) == [forty, "For Rosie"]
  tab.click("Undo")
  expect title_and_dedication(tab) == [forty, ""]
  tab.click("Undo")
  expect title_and_dedication(tab) == ["The Mixed-Up Creature Book", ""] and tab.is_disabled("Undo")
  for _ in 0..2 { tab.click("Redo") }
  expect title_and_dedication(tab) == [forty, "For Rosie"]
}

test "Undo and Redo put whoever they change on the bench, or the first if that one has gone" {
  set_time_limit(120s)
  tab = open_workshop()
  tab.type("Eyes", "5")
  for label in ["Hexabel", "Undo"] { tab.click(label) }
  expect on_bench(tab) == "Skelibop" and tab.value("Eyes") == "0"
  tab.click("Hexabel")
  add(tab, "dragon")
  tab.click("Undo")
  expect on_bench(tab) == "Skelibop"
  tab.click("Redo")
  expect on_bench(tab) == "Scorchimus"
}
