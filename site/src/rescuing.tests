// What she's told and offered when the saved book can't be read.
import json
import test_tabs { BrowserTab, TabStorageArea, css, open_tab }
import ./helpers { cast, odd_book, open_workshop }

with test_tabs

const showing_sample = "Your saved book couldn’t be read, so this is the sample book."

fn notices(tab: BrowserTab) -> List<Text> { tab.texts(css(".unread strong")) }

fn rescued(tab: BrowserTab) -> Text {
  tab.click("Save the unread text")
  tab.downloads().last()?.text() else panic("nothing was offered")
}

test "a book with a dial at 11 is reported and offered as it was stored, on every visit" {
  tab = open_workshop()
  expect notices(tab) == []
  tab.type("Name", "Barnaby")
  saved = tab.stored(:unsent, "book") else panic("nothing is saved")
  frog = `"species":"frog","coat":"pea","dials":{"head":0,"eyes":`
  damaged = saved.replace(frog + "0", frog + "11")
  tab.store(:unsent, "book", damaged, is_heard: false)
  for _ in 0..2 {
    tab.reload()
    tab.click("Make characters")
    expect cast(tab)[0] == "Skelibop" and notices(tab) == [showing_sample]
    expect rescued(tab) == damaged
  }
}

fn open_stored(area: TabStorageArea, text: Str) -> BrowserTab {
  tab = open_tab("/")
  tab.store(area, "book", text, is_heard: false)
  tab.reload()
  tab
}

// Earlier releases saved in :local.
test "whatever is stored, and wherever, she gets either her book or a message and all its text" {
  set_time_limit(120s)
  area = each(TabStorageArea.unsent, :local)
  whole = json.encode(odd_book(2))
  text = each(
    whole,
    "",
    "null",
    whole.first_chars(200),
    "\u{feff} Zoë’s 🎂\r\n\u{0}{whole}\n",
    whole.replace(`"coat":"`, `"coat":"x`),
    whole.replace(`"id":`, `"id":0,"was":`),
  )

  tab = open_stored(area, text)
  if text == whole {
    expect notices(tab) == [] and tab.texts(css(".count")) == ["Creature 2 of 8"]
  } else {
    expect notices(tab) == [showing_sample] and tab.texts(css(".count")) == ["Creature 74 of 216"]
    expect rescued(tab) == text
  }

  expect tab.stored(area, "book") == text
}
