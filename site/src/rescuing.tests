// What she's told and offered when the saved book can't be read.
import json
import test_tabs { BrowserTab, TabStorageArea, css, open_tab, wait }
import ./helpers { cast, odd_book, open_workshop }

with test_tabs

const showing_sample = "Your saved book couldn’t be read, so this is the sample book."

fn notices(tab: BrowserTab) -> List<Text> { tab.texts(css(".unread strong")) }

fn rescued(tab: BrowserTab) -> Text {
  tab.click("Save the unread text")
  tab.downloads().last()?.text() else panic("nothing was offered")
}

test "a book with a dial at 11 is reported and offered as it was stored, on every visit" {
  tab = open_workshop()
  expect notices(tab) == []
  tab.type("Name", "Barnaby")
  saved = tab.stored(:unsent, "book") else panic("nothing is saved")
  frog = `"species":"frog","coat":"pea","dials":{"head":0,"eyes":`
  damaged = saved.replace(frog + "0", frog + "11")
  tab.store(:unsent, "book", damaged, is_heard: false)
  for _ in 0..2 {
    tab.reload()
    tab.click("Make characters")
    expect cast(tab)[0] == "Skelibop" and notices(tab) == [showing_sample]
    expect rescued(tab) == damaged
  }
}

fn open_stored(area: TabStorageArea, text: Str) -> BrowserTab {
  tab = open_tab("/")
  tab.store(area, "book", text, is_heard: false)
  tab.reload()
  tab
}

// Earlier releases saved in :local.
test "whatever is stored, and wherever, she gets either her book or a message and all its text" {
  set_time_limit(120s)
  area = each(TabStorageArea.unsent, :local)
  whole = json.encode(odd_book(2))
  text = each(
    whole,
    "",
    "null",
    whole.first_chars(200),
    "\u{feff} Zoë’s 🎂\r\n\u{0}{whole}\n",
    whole.replace(`"coat":"`, `"coat":"x`),
    whole.replace(`"id":`, `"id":0,"was":`),
  )

  tab = open_stored(area, text)
  if text == whole {
    expect notices(tab) == [] and tab.texts(css(".count")) == ["Creature 2 of 8"]
  } else {
    expect notices(tab) == [showing_sample] and tab.texts(css(".count")) == ["Creature 74 of 216"]
    expect rescued(tab) == text
  }

  expect tab.stored(area, "book") == text
}

test "the message stays until the book is changed, even if that can't be saved" {
  set_time_limit(120s)
  (area, is_full) = (each(TabStorageArea.unsent, :local), each(false, true))
  tab = open_stored(area, "damaged")
  tab.set_storage_full(is_full)

  // The skeleton is that color already, and that name is refused.
  for label in ["Mix them up", "Make characters", "Midnight"] { tab.click(label) }
  tab.type("Name", "???")
  wait(1m)
  expect notices(tab) == [showing_sample] and rescued(tab) == "damaged"
  tab.click("Pea")
  expect notices(tab) == []
  tab.reload()
  expect notices(tab).size == if is_full { 1 } else { 0 }
}

test "a message that's dismissed stays away and the text is kept, but new damage is reported" {
  tab = open_stored(:unsent, "damaged")
  tab.click("Dismiss")
  expect notices(tab) == []
  tab.reload()
  expect notices(tab) == [] and tab.stored(:unsent, "book") == "damaged"
  tab.store(:unsent, "book", "damaged again")
  wait(1s)
  expect notices(tab) == [showing_sample] and rescued(tab) == "damaged again"
}

test "the same damage is reported again, if it comes to a book that she has made since" {
  tab = open_stored(:unsent, "")
  for label in ["Dismiss", "Make characters", "Pea"] { tab.click(label) }
  tab.store(:unsent, "book", "", is_heard: false)
  tab.reload()
  expect notices(tab) == [showing_sample]
}

test "a book from an earlier release stands in for an unread one, and isn't called the sample" {
  tab = open_stored(:local, json.encode(odd_book(2)))
  tab.store(:unsent, "book", "damaged")
  tab.reload()
  expect notices(tab) == ["Your saved book couldn’t be read, so this is an earlier version of it."]
  expect tab.texts(css(".count")) == ["Creature 2 of 8"] and rescued(tab) == "damaged"
}
