// Picking hats, props and skin tones, and the words that follow the props.
import test_tabs { BrowserTab, css, open_blank_tab, role, wait }
import ./art/props { Prop }
import ./book/story { line_for }
import ./helpers { add, cast, open_workshop, pick, pictured }

with test_tabs

fn chosen(tab: BrowserTab) -> List<Text> { tab.texts(css(".picker b")) }
fn words(tab: BrowserTab) -> Text { tab.value("Words for the middle") }

fn count_painted(tab: BrowserTab, within: Str, color: Str) -> Int {
  tab.count(css("{within} .drawing path[fill='{color}']"))
}

const red = "#e2453f"
const steel = "#c3ccd6"
const dark_custard = "#c48a12"

test "the hen gets the pirate's hat, a broom and a sword, a step at a time" {
  tab = open_workshop()
  tab.click("Cluckledoo")

  // Her comb has ten red shapes, and her wattles two.
  head = ".bench > svg > :nth-child(1 of .drawing)"
  expect tab.count(css("{head} [fill='{red}']")) == 12
  pick(tab, "Hat", "Pirate’s hat")
  expect tab.count(css("{head} [fill='{red}']")) == 2
  pick(tab, "Left hand", "Broom")
  expect words(tab) == "never goes out without an egg"
  pick(tab, "Right hand", "Sword")
  expect words(tab) == "butters toast with a sword"
  expect chosen(tab) == ["Pirate’s hat", "Broom", "Sword"]
  expect tab.texts(css(".measure")) == ["20 mm", "41 mm"]

  tab.click("Flip through")
  tab.click("Ribbiton’s middle")
  wait(1s)
  expect pictured(tab)[..2] == ["hen", "frog"]
  expect count_painted(tab, ".strip-head .right-page", dark_custard) == 1
  expect count_painted(tab, ".strip-middle .right-page", steel) == 0

  // The cover has her middle.
  tab.click("Print and fold")
  expect count_painted(tab, ".cover-picture [data-species=hen]", steel) == 1

  tab.click("Make characters")
  pick(tab, "Hat", "No hat")
  expect tab.count(css("{head} [fill='{red}']")) == 12
  for _ in 0..4 { tab.click("Undo") }
  expect tab.is_disabled("Undo") and chosen(tab) == ["No hat", "Handbag", "Egg"]
  expect words(tab) == "never goes out without an egg"
}

test "the skeleton's words follow his props, until she types her own" {
  tab = open_workshop()
  pick(tab, "Right hand", "Nothing")
  expect words(tab) == "has licked one lollipop since Tuesday"
  pick(tab, "Left hand", "Nothing")
  expect words(tab) == "has left everything on the bus"
  pick(tab, "Left hand", "Fish")
  expect words(tab) == "takes a fish out for a walk"
  tab.type("Words for the middle", "is Rosie's best friend")
  pick(tab, "Left hand", "Cake")
  tab.click("Own things")
  expect chosen(tab) == ["Top hat", "Lollipop", "Teacup"] and words(tab) == "is Rosie's best friend"
  tab.click("Undo")
  expect chosen(tab) == ["Top hat", "Cake", "Nothing"]
}

test "words stay while either hand has their prop, and the octopus's belong to none" {
  tab = open_workshop()
  pick(tab, "Left hand", "Teacup")
  pick(tab, "Right hand", "Wand")
  expect words(tab) == "sips tea that runs straight through"
  tab.click("Own things")
  expect words(tab) == "sips tea that runs straight through"
  tab.click("Squishypod")
  pick(tab, "Left hand", "Sword")
  pick(tab, "Right hand", "Umbrella")
  expect words(tab) == "waves hello four times at once"
}

test "picking what's there already is no step, and Reset dials leaves the things alone" {
  tab = open_workshop()
  pick(tab, "Hat", "Top hat")
  expect tab.is_disabled("Undo") and tab.is_disabled("Own things")
  pick(tab, "Hat", "Tiara")
  tab.click("Reset dials")
  expect chosen(tab) == ["Tiara", "Lollipop", "Teacup"]
}

test "the fitting notes call a borrowed thing by its name" {
  tab = open_workshop()
  tab.click("Ribbiton")
  pick(tab, "Left hand", "Broom")
  pick(tab, "Hat", "Witch’s hat")
  for dial in ["Props", "Headgear"] { tab.type(dial, "10") }
  expect tab.texts(css(".fitting li"))[2..] == [
    "The witch’s hat is shrunk to 84%.",
    "The trumpet is moved and shrunk to 95%.",
    "The broom is moved and shrunk to 68%.",
  ]
}

test "the pirate has a hand in place of his hook while he holds a balloon" {
  tab = open_workshop()
  add(tab, "pirate")
  skin = count_painted(tab, ".bench", "#eeb48c")
  pick(tab, "Left hand", "Balloon")
  expect count_painted(tab, ".bench", steel) == 1
  expect count_painted(tab, ".bench", "#eeb48c") == skin + 1
  pick(tab, "Left hand", "Nothing")
  expect count_painted(tab, ".bench", steel) == 2
}

test "all of the ballerina's skin changes, but not a brown prop, and her tone is kept" {
  tab = open_workshop()
  add(tab, "ballerina")
  pick(tab, "Hat", "No hat")
  pick(tab, "Left hand", "Broom")
  colors = ["#8d5a38", "#fde0cd", "#2b2233", "#f288b3"]
  before = colors.map(it => count_painted(tab, ".bench", it))
  pick(tab, "Skin", "Very light")

  // That's her face, her neck, and two each of ears, arms and hands. The broom has a brown handle.
  expect before[..2] == [8 + 1, 0]
  expect colors.map(it => count_painted(tab, ".bench", it)) == [1, 8, before[2], before[3]]
  for label in ["Surprise me", "Own things", "Reset dials"] { tab.click(label) }
  expect chosen(tab) == ["Tiara", "Very light", "Flower", "Wand"]
  for _ in 0..4 { tab.click("Undo") }
  expect chosen(tab) == ["No hat", "Dark", "Broom", "Wand"] and tab.is_visible("Skin")
  tab.click("Cluckledoo")
  expect not tab.is_visible("Skin")
}

test "the diver's crown, cakes and tone are there after a reload, and on the cover" {
  tab = open_workshop()
  tab.click("Bubbleglug")
  choices: List<Text> = ["Crown", "Very dark", "Cake", "Cake"]
  for i, picker in ["Hat", "Skin", "Left hand", "Right hand"] { pick(tab, picker, choices[i]) }
  tab.reload()
  for label in ["Make characters", "Bubbleglug"] { tab.click(label) }
  expect chosen(tab) == choices
  tab.click("Print and fold")
  expect [".cover-picture", ".sheets"].map(it => count_painted(tab, it, "#67412d")) == [1, 2]
}

test "six ballerinas each have words of their own, about something that they hold" {
  set_time_limit(120s)
  tab = open_workshop()
  add(tab, "ballerina")
  expect chosen(tab) == ["Tiara", "Dark", "Flower", "Wand"]
  expect words(tab) == "grants wishes, but only silly ones"
  for _ in 0..5 {
    add(tab, "ballerina")
    prop = Prop.all.first_where(it => line_for(it) == words(tab)) else panic("it's no prop's line")
    expect chosen(tab).any(it => it.lower_ascii() == prop.noun)
  }

  var lines = Set<Text>()
  for name in cast(tab) {
    tab.click(name)
    lines.add(words(tab))
  }

  expect lines.size == 12
}

fn open_on_phone() -> BrowserTab {
  tab = open_blank_tab()
  tab.add_touch_screen()
  tab.resize(390, 740)
  tab.visit("/")
  for label in ["Make characters", "Hexabel"] { tab.tap(label) }
  tab
}

test "on a phone, she picks by touch from named pictures that fit the screen" {
  set_time_limit(120s)
  tab = open_on_phone()
  for (picker, had, choice, count) in [
    ("Hat", "Witch’s hat", "Party hat", 8), ("Right hand", "Potion", "Trumpet", 24),
  ] {
    tab.tap(picker)
    expect tab.count(css(".choice svg")) == count
    expect Set.of(tab.texts(role(:option))).size == count
    expect tab.texts(css(".choice[aria-selected=true]")) == [had]
    expect tab.bounding_boxes(role(:option)).all(it => it.x >= 0.0 and it.x + it.width <= 390.0)
    for box in ["html", ".picker-list", ".picker-list [role=listbox]"] {
      expect not tab.overflows_horizontally(css(box))
    }

    tab.tap(role(:option, choice))
  }

  expect chosen(tab) == ["Party hat", "Broom", "Trumpet"]
}

test "she can pick by the keyboard alone, and what she passes over isn't picked" {
  set_time_limit(120s)
  tab = open_on_phone()
  for _ in 0..60 {
    if not tab.is_focused("Hat") { tab.press("tab") }
  }

  for key in "enter right up enter tab tab enter right right left down enter".words() {
    tab.press(key)
  }

  expect chosen(tab) == ["Party hat", "Broom", "Spanner"] and tab.is_focused("Right hand")
  for key in ["space", "t", "r", "enter"] { tab.press(key) }
  expect chosen(tab) == ["Party hat", "Broom", "Trumpet"]
  for _ in 0..3 { tab.click("Undo") }
  expect tab.is_disabled("Undo")
}
