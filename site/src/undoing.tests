// Undo and Redo, against a plain list of the books that there have been.
import random
import test_tabs { BrowserTab }
import ./helpers { open_workshop }

with test_tabs

type Step = add_letter | add_and_rub_out | recolor | undo | redo

fn look(tab: BrowserTab) -> (Text, Bool) {
  (tab.value("Words for the head"), tab.attribute("Pea", "aria-pressed") == "true")
}

fn press_in_words(tab: BrowserTab, keys: [Str]) {
  tab.press_in("Words for the head", "end")
  for key in keys { tab.press(key) }
  tab.press("tab")
}

test "Undo and Redo go through just the books that differ from the one before" {
  set_time_limit(120s)
  tab = open_workshop()
  var books = [look(tab)].list(), at = 0, rng = random.new(u64(each(0..3)))
  for _ in 0..30 {
    step = Step.all[rng.below(Step.all.size)]
    match step {
      :add_letter => press_in_words(tab, ["s"])
      :add_and_rub_out => press_in_words(tab, ["s", "backspace"])
      :recolor => tab.click("Pea")
      :undo => if at > 0 {
        tab.click("Undo")
        at -= 1
      }
      :redo => if at + 1 < books.size {
        tab.click("Redo")
        at += 1
      }
    }

    if step is not :undo | :redo and look(tab) != books[at] {
      books = books[..=at] + [look(tab)]
      at += 1
    }

    expect look(tab) == books[at]
    expect tab.is_enabled("Undo") == (at > 0) and tab.is_enabled("Redo") == (at + 1 < books.size)
  }
}
