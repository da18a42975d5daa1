// What the scenes in this folder share. Each scene uses the real page, against the real server.
import test_tabs { BrowserTab, css }
import ../../share/board { square }

// Presses squares of the board, as in "b1 c3".
pub fn press_squares(tab: BrowserTab, names: Str) {
  for name in names.words() {
    tab.click(css("[data-square='{square(name).file}-{square(name).rank}']"))
  }
}

// The pieces on the board from its top left, as in "b1 White Dove".
pub fn pieces_shown(tab: BrowserTab) -> List<Text> { tab.texts(css(".occupant")) }

pub fn click_each(tab: BrowserTab, labels: [Str]) {
  for label in labels { tab.click(label) }
}
