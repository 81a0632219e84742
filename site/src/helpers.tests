// Ways to read the page back, which its tests share.
import test_tabs { BrowserTab, css, open_tab }

pub fn open_workshop() -> BrowserTab {
  tab = open_tab("/")
  tab.click("Make characters")
  tab
}

// The kinds of creature on the open book's right-hand page, from the head down.
pub fn pictured(tab: BrowserTab) -> List<Text> {
  ["head", "middle", "legs"].map(band => {
    tab.attribute(css(".strip-{band} .right-page .picture-strip"), "data-species") else "nothing"
  })
}

// The points of the one path that a selector finds.
pub fn points_of(tab: BrowserTab, selector: Str) -> List<(Int, Int)> {
  path = tab.attribute(css(selector), "d") else panic("that isn't a path")
  path.replace("M", " ").replace("Z", " ").words().list().map(pair => {
    (x, y) = pair.cut(',')
    (x.to_int() else panic("a bad x"), y?.to_int() else panic("a bad y"))
  })
}

// The names in the workshop's row of characters.
pub fn cast(tab: BrowserTab) -> List<Text> { tab.texts(css(".cast .tile")) }

pub fn add(tab: BrowserTab, species: Str) {
  tab.click("Add a character")
  tab.click("Add the {species}")
}
