// Opening the real page, pressing things on it, and reading it back.
import test_tabs { BrowserTab, css }
import /share/board { square }
import ./pairing { Pairing }

pub fn open_both(pair: Pairing) -> (BrowserTab, BrowserTab) {
  (pair.white.open_tab("/games/{pair.id}"), pair.black.open_tab("/games/{pair.id}"))
}

pub fn click_each(tab: BrowserTab, labels: [Str]) {
  for label in labels { tab.click(label) }
}

// Presses squares of the board, as in "b1 c3".
pub fn press_squares(tab: BrowserTab, names: Str) {
  for name in names.words() {
    tab.click(css("[data-square='{square(name).file}-{square(name).rank}']"))
  }
}

// The pieces on the board from its top left, as in "b1 White Dove".
pub fn pieces_shown(tab: BrowserTab) -> List<Text> { tab.texts(css(".occupant")) }

// The lines that give a game's pace, its deadline and the opponent's leave.
pub fn clock_shown(tab: BrowserTab) -> List<Text> {
  tab.texts(css(".clock")).map(line => line.replace("\u{202f}", " "))
}

// Each "Last active" line comes after the name that it's by.
pub fn last_active_shown(tab: BrowserTab) -> List<Text> {
  tab.texts(css(".seat:has(.last-active) :is(strong, .last-active)"))
}
