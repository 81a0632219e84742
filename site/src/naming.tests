// Typing and inventing a character's name.
import test_tabs { BrowserTab, css, wait }
import ./helpers { add, cast, open_workshop }

with test_tabs

fn syllables(tab: BrowserTab) -> List<Text> { tab.texts(css(".naming span")) }

test "a name is split and goes into the book as it's typed, and is tidied at Enter" {
  tab = open_workshop()
  tab.type("Name", "barnaby")
  expect syllables(tab) == ["Bar", "na", "by"] and cast(tab)[0] == "Barnaby"
  expect tab.value("Name") == "barnaby"
  tab.press("enter")
  expect tab.value("Name") == "Bar-na-by" and cast(tab)[0] == "Barnaby"
  tab.click("Flip through")
  expect tab.texts(css(".caption h2")) == ["Clucknaglug"]
}

test "a short name borrows its ending" {
  tab = open_workshop()
  tab.type("Name", "Tom")
  tab.press("enter")
  expect tab.value("Name") == "Tom-li-bop" and syllables(tab) == ["Tom", "li", "bop"]
}

test "a name that's cut short borrows from the old name, and not from what was rubbed out" {
  tab = open_workshop()
  tab.type("Name", "Tomasina")
  for _ in 0..5 { tab.press("backspace") }
  expect tab.value("Name") == "Tom" and cast(tab)[0] == "Tomlibop"
}

test "Escape brings back the old name, and a whole new name is one step to undo" {
  tab = open_workshop()
  tab.type("Name", "Barnaby")
  tab.press("escape")
  expect tab.value("Name") == "Ske-li-bop"
    and cast(tab)[0] == "Skelibop"
    and tab.is_disabled("Undo")
  tab.type("Name", "Barnaby")
  tab.click("Undo")
  expect tab.value("Name") == "Ske-li-bop"
    and cast(tab)[0] == "Skelibop"
    and tab.is_disabled("Undo")
}

test "a name from another tab replaces one that's being typed, and Escape doesn't take it back" {
  (first, second) = (open_workshop(), open_workshop())
  first.type("Name", "Barnaby")
  wait(1s)
  second.type("Name", "Tabitha")
  wait(1s)
  first.press("escape")
  wait(1s)
  expect first.value("Name") == "Ta-bi-tha" and cast(second)[0] == "Tabitha"
}

test "a name with a borrowed ending can be edited" {
  tab = open_workshop()
  for typed in ["Hippopotamus", "Schmidt"] {
    tab.type("Name", typed)
    tab.press("enter")
  }

  edited = tab.value("Name").replace("Schmidt", "Schmitt")
  tab.type("Name", edited)
  tab.press("enter")
  expect cast(tab)[0] == edited.replace("-", "") and tab.value("Name") == edited
}

test "a name that's left in the field goes to the character that it was typed for" {
  tab = open_workshop()
  tab.type("Name", "Barnaby")
  tab.click("Cluckledoo")
  expect cast(tab)[..3] == ["Barnaby", "Bubbleglug", "Cluckledoo"]
  expect tab.value("Name") == "Cluck-le-doo"
}

test "a name that's still in the field is printed by the browser's own Print command" {
  tab = open_workshop()
  tab.type("Name", "Barnaby")
  tab.fire_event(css("body"), "beforeprint")
  expect tab.texts(css(".syllable"))[..3] == ["Bar-", "na-", "by"]
}

test "a name that won't do is explained, and the old one stays" {
  tab = open_workshop()
  for (typed, advice) in [
    ("", "Every character needs a name."),
    ("Mary Jane", "Use one word, with only letters in it."),
    ("Grrr", "A name needs an a, e, i, o, u or y."),
    ("hexabel", "Another character already has that name."),
  ] {
    tab.type("Name", typed)
    tab.press("enter")
    expect tab.texts(css("#name-reading")) == ["{advice} It’s still Skelibop."]
  }

  tab.press("escape")
  expect tab.value("Name") == "Ske-li-bop" and cast(tab)[0] == "Skelibop"
}

test "her cuts reach the mixtures, outlast a reload, and stay when a letter is changed" {
  tab = open_workshop()
  expect tab.is_visible("Hyphens say where the name is cut.")
  tab.type("Name", "Jane-li-bop")
  expect syllables(tab) == ["Jane", "li", "bop"] and cast(tab)[0] == "Janelibop"
  tab.reload()
  for strip in ["Janelibop’s head", "Bubbleglug’s middle", "Cluckledoo’s legs"] { tab.click(strip) }
  expect tab.texts(css(".caption h2")) == ["Janebledoo"]

  tab.click("Make characters")
  expect tab.value("Name") == "Jane-li-bop"
  tab.press_in("Name", "home")
  for key in ["delete", "shift+l", "enter"] { tab.press(key) }
  expect syllables(tab) == ["Lane", "li", "bop"] and tab.value("Name") == "Lane-li-bop"
  tab.type("Name", "Jane")
  expect syllables(tab) == ["Ja", "ne", "bop"]
}

// What the field holds after a character has been given a name.
fn after_typing(tab: BrowserTab, character: Str, typed: Str) -> Text {
  tab.click(character)
  tab.type("Name", typed)
  tab.press("enter")
  tab.value("Name")
}

test "one hyphen borrows the character's own ending, and hyphens aren't counted as letters" {
  set_time_limit(120s)
  tab = open_workshop()
  expect after_typing(tab, "Cluckledoo", "char-lotte") == "Char-lotte-doo"
  expect after_typing(tab, "Ribbiton", "Mary-Jane") == "Mary-jane-ton"
  expect after_typing(tab, "Hexabel", "Hip-popo-tamusses") == "Hip-popo-tamusses"
  expect syllables(tab) == ["Hip", "popo", "tamusses"]
  expect after_typing(tab, "Hippopotamusses", "Hipp-popo-tamusses") == "Hipp-popo-tamusses"
  expect tab.texts(css("#name-reading")) == ["Use 15 letters or fewer. It’s still Hippopotamusses."]
}

test "cuts that won't do are explained, and stay in the field while the old name stands" {
  set_time_limit(120s)
  tab = open_workshop()
  for (typed, advice) in [
    ("Chlo-e", "A piece after a hyphen needs to start with a consonant."),
    ("Ja-n-bop", "Each piece needs an a, e, i, o, u or y."),
    ("Ja--ne", "That leaves an empty piece. A hyphen goes between two letters."),
    ("Jane-", "That leaves an empty piece. A hyphen goes between two letters."),
    ("Ba-na-na-rama", "Use two hyphens at most."),
    ("Bubb-le-glug", "Another character already has that name."),
  ] {
    expect after_typing(tab, "Skelibop", typed) == typed and tab.is_disabled("Undo")
    expect tab.texts(css("#name-reading")) == ["{advice} It’s still Skelibop."]
  }
}

test "a name's cuts can be moved without changing a letter" {
  tab = open_workshop()
  expect after_typing(tab, "Bubbleglug", "Bubb-le-glug") == "Bubb-le-glug"
  expect syllables(tab) == ["Bubb", "le", "glug"]
  tab.click("Undo")
  expect tab.value("Name") == "Bub-ble-glug"
}

test "a typed name may share a piece, but a newcomer's doesn't" {
  set_time_limit(120s)
  tab = open_workshop()
  expect after_typing(tab, "Skelibop", "Ro-bo-tron") == "Ro-bo-tron"
  add(tab, "robot")
  robot = syllables(tab)
  expect robot != ["Blee", "po", "tron"]
  expect not ["Ro", "Bub", "Cluck", "Rib", "He", "Squi"].any(it => it == robot[0])
  expect not ["bo", "ble", "le", "bi", "xa", "shy"].any(it => it == robot[1])
  expect not ["tron", "glug", "doo", "ton", "bel", "pod"].any(it => it == robot[2])
  expect after_typing(tab, "Cluckledoo", "Tabitha") == "Ta-bi-tha" and cast(tab)[2] == "Tabitha"
}

test "an invented name replaces a mistake that was left in the field" {
  tab = open_workshop()
  tab.type("Name", "???")
  tab.click("Invent")
  name = syllables(tab).join("")
  expect syllables(tab).size == 3 and name != "Skelibop"
  expect tab.value("Name") == syllables(tab).join("-") and cast(tab)[0] == name
}
