import test_tabs { BrowserTab, css, wait }
import ./helpers { cast, open_workshop }

with test_tabs

fn syllables(tab: BrowserTab) -> List<Text> { tab.texts(css(".naming span")) }

test "a name is split and goes into the book as it's typed, and is tidied at Enter" {
  tab = open_workshop()
  tab.type("Name", "barnaby")
  expect syllables(tab) == ["Bar", "na", "by"] and cast(tab)[0] == "Barnaby"
  expect tab.value("Name") == "barnaby"
  tab.press("enter")
  expect tab.value("Name") == "Barnaby" and cast(tab)[0] == "Barnaby"
  tab.click("Flip through")
  expect tab.texts(css(".caption h2")) == ["Clucknaglug"]
}

test "a short name borrows its ending" {
  tab = open_workshop()
  tab.type("Name", "Tom")
  tab.press("enter")
  expect tab.value("Name") == "Tomlibop" and syllables(tab) == ["Tom", "li", "bop"]
}

test "a name that's cut short borrows from the old name, and not from what was rubbed out" {
  tab = open_workshop()
  tab.type("Name", "Tomasina")
  for _ in 0..5 { tab.press("backspace") }
  expect tab.value("Name") == "Tom" and cast(tab)[0] == "Tomlibop"
}

test "Escape brings back the old name, and a whole new name is one step to undo" {
  tab = open_workshop()
  tab.type("Name", "Barnaby")
  tab.press("escape")
  expect tab.value("Name") == "Skelibop" and cast(tab)[0] == "Skelibop" and tab.is_disabled("Undo")
  tab.type("Name", "Barnaby")
  tab.click("Undo")
  expect tab.value("Name") == "Skelibop" and cast(tab)[0] == "Skelibop" and tab.is_disabled("Undo")
}

test "a name from another tab replaces one that's being typed, and Escape doesn't take it back" {
  (first, second) = (open_workshop(), open_workshop())
  first.type("Name", "Barnaby")
  wait(1s)
  second.type("Name", "Tabitha")
  wait(1s)
  first.press("escape")
  wait(1s)
  expect first.value("Name") == "Tabitha" and cast(second)[0] == "Tabitha"
}

test "a name with a borrowed ending can be edited" {
  tab = open_workshop()
  for typed in ["Hippopotamus", "Schmidt"] {
    tab.type("Name", typed)
    tab.press("enter")
  }

  edited = tab.value("Name").replace("Schmidt", "Schmitt")
  tab.type("Name", edited)
  tab.press("enter")
  expect cast(tab)[0] == edited
}

test "a name that's left in the field goes to the character that it was typed for" {
  tab = open_workshop()
  tab.type("Name", "Barnaby")
  tab.click("Cluckledoo")
  expect cast(tab)[..3] == ["Barnaby", "Bubbleglug", "Cluckledoo"]
  expect tab.value("Name") == "Cluckledoo"
}

test "a name that's still in the field is printed by the browser's own Print command" {
  tab = open_workshop()
  tab.type("Name", "Barnaby")
  tab.fire_event(css("body"), "beforeprint")
  expect tab.texts(css(".syllable"))[..3] == ["Bar-", "na-", "by"]
}

test "a name that won't do is explained, and the old one stays" {
  tab = open_workshop()
  for (typed, advice) in [
    ("", "Every character needs a name."),
    ("Mary Jane", "Use one word, with only letters in it."),
    ("Grrr", "A name needs an a, e, i, o, u or y."),
    ("hexabel", "Another character already has that name."),
  ] {
    tab.type("Name", typed)
    tab.press("enter")
    expect tab.texts(css("#name-reading")) == ["{advice} It’s still Skelibop."]
  }

  tab.press("escape")
  expect tab.value("Name") == "Skelibop" and cast(tab)[0] == "Skelibop"
}

test "an invented name replaces a mistake that was left in the field" {
  tab = open_workshop()
  tab.type("Name", "???")
  tab.click("Invent")
  name = syllables(tab).join("")
  expect syllables(tab).size == 3 and name != "Skelibop"
  expect tab.value("Name") == name and cast(tab)[0] == name
}

test "new words go on their own strip" {
  tab = open_workshop()
  tab.type("Words for the middle", "tickles Grandpa")
  tab.click("Flip through")
  expect tab.texts(css(".strip-middle .story")) == ["tickles Grandpa"]
  expect tab.is_visible("This terribly fussy hen tickles Grandpa and flip-flops down the stairs.")
}
