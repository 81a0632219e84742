// What she's told and offered when the saved book can't be read.
import test_tabs { BrowserTab, css }
import ./helpers { cast, open_workshop }

with test_tabs

const showing_sample = "Your saved book couldn’t be read, so this is the sample book."

fn notices(tab: BrowserTab) -> List<Text> { tab.texts(css(".unread strong")) }

fn rescued(tab: BrowserTab) -> Text {
  tab.click("Save the unread text")
  tab.downloads().last()?.text() else panic("nothing was offered")
}

test "a book with a dial at 11 is reported and offered as it was stored, on every visit" {
  tab = open_workshop()
  expect notices(tab) == []
  tab.type("Name", "Barnaby")
  saved = tab.stored(:unsent, "book") else panic("nothing is saved")
  frog = `"species":"frog","coat":"pea","dials":{"head":0,"eyes":`
  damaged = saved.replace(frog + "0", frog + "11")
  tab.store(:unsent, "book", damaged, is_heard: false)
  for _ in 0..2 {
    tab.reload()
    tab.click("Make characters")
    expect cast(tab)[0] == "Skelibop" and notices(tab) == [showing_sample]
    expect rescued(tab) == damaged
  }
}
