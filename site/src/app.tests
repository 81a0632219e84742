// The page as a whole: on a phone, with the longest words, and under random presses.
import test_tabs { css, open_tab, wait }
import ./helpers { open_workshop }

with test_tabs

test "every room fits a phone" {
  set_time_limit(120s)
  tab = open_tab("/")
  tab.resize(360, 740)
  for name in ["Flip through", "Make characters", "Print and fold"] {
    tab.click(name)
    expect not tab.overflows_horizontally(css("html"))

    // These are on the first screen.
    for label in ["Save a copy", "Open a copy"] {
      expect 0.0 < tab.bounding_box(css("button", text: label)).y < 100.0
    }
  }
}

test "the widest name and the longest words stay on their strip" {
  set_time_limit(300s)
  tab = open_workshop()
  tab.type("Name", "Bawwwwwwwwwwama")
  words = each("W".repeat(48), "mmm ".repeat(12), "🎂".repeat(24), "")
  for band in ["head", "middle", "legs"] { tab.type("Words for the {band}", words) }
  tab.click("Flip through")
  tab.click("Bawwwwwwwwwwama’s head")
  tab.click("Match the head")
  wait(1s)
  expect tab.texts(css(".syllable")) == ["Bawwwwwwwww-", "wa-", "ma"]

  // A strip measures more than its background only if its lettering sticks out.
  expect tab.bounding_boxes(css(".words-strip")) == tab.bounding_boxes(css(".words-strip .tint"))
}

test "nothing breaks when things are pressed at random" {
  set_time_limit(300s)
  tab = open_tab("/")
  tab.click(each("Flip through", "Make characters", "Print and fold"))
  tab.run_random_steps(40)
  expect tab.title() == "The Mixed-Up Creature Book"
}
