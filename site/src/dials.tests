// The dials and the colors, and what the bench says about fitting.
import test_tabs { BrowserTab, css }
import ./helpers { open_workshop, points_of }

with test_tabs

fn notes(tab: BrowserTab) -> List<Text> { tab.texts(css(".fitting li")) }

// The necks are 13, 22, 22, 23, 14 and 26 mm wide, and the waists 32, 43, 53, 43, 34 and 40.
test "the bench shows the average widths, and what this character does to meet them" {
  tab = open_workshop()
  expect tab.texts(css(".measure")) == ["20 mm", "41 mm"]
  expect notes(tab)
    == ["The neck is let out from 13 to 20 mm.", "The waist is let out from 32 to 41 mm."]
}

test "wider hips widen the waist that everybody shares" {
  tab = open_workshop()
  tab.type("Hips", "10")
  tab.type("Belly", "10")
  expect tab.texts(css(".measure"))[1] == "44 mm"
  expect notes(tab)[1] == "The waist is taken in from 49 to 44 mm."
}

test "a prop that would cross the neck is drawn clear of it, and the page says so" {
  tab = open_workshop()
  expect tab.count(css(".untucked")) == 0
  tab.type("Arms", "10")
  expect tab.count(css(".untucked")) == 2
  expect notes(tab)[2].starts_with("The teacup is moved")
    and notes(tab)[3].starts_with("The lollipop is moved")

  // The lollipop's candy would have been above the neck, and is now just below it.
  wished = points_of(tab, ".untucked + .untucked path:nth-last-child(2)")
  expect wished.all(point => point.1 < 3600)
  candy = points_of(tab, ".untucked + .drawing .piece:last-child path:nth-last-child(5)")
  expect candy.size == wished.size and candy.all(point => 3700 <= point.1 < 4500)

  tab.click("Show how it was fitted")
  expect tab.count(css(".untucked")) == 0 and tab.count(css(".join")) == 0
}

test "a surprise spins the dials and changes the color, and a reset centers the dials" {
  tab = open_workshop()
  dials = ["Head", "Eyes", "Headgear", "Belly", "Arms", "Props", "Hips", "Kick", "Feet"]
  expect tab.attribute("Midnight", "aria-pressed") == "true"
  tab.click("Surprise me")
  expect tab.attribute("Midnight", "aria-pressed") == "false"
  expect dials.count(dial => tab.value(dial) != "0") > 5
  tab.click("Reset dials")
  expect dials.all(dial => tab.value(dial) == "0") and tab.is_disabled("Reset dials")
}

test "a color that's picked is painted on" {
  tab = open_workshop()
  tab.click("Pea")
  expect tab.attribute(css(".bench .drawing:nth-of-type(3) > .patch"), "fill") == "#83bf54"
}
