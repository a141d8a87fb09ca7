// Ways for page tests to get at the game that the browser keeps.
import json
import test_tabs { BrowserTab, css, open_tab }
import ./drill { Drill }

// This isn't taken from the page, so the tests fail if a new key would lose everyone's save.
const storage_key = "hang-the-score"

pub fn saved_text(tab: BrowserTab) -> Text {
  tab.stored(:local, storage_key) else panic("nothing was saved")
}

// Saves this as another tab would. A tab that's frozen doesn't hear of it.
pub fn save_text(tab: BrowserTab, text: Str, is_heard: Bool = true) {
  tab.store(:local, storage_key, text, is_heard: is_heard)
}

pub fn save_game(tab: BrowserTab, drill: Drill) { save_text(tab, json.encode(drill)) }

pub fn reload_with(tab: BrowserTab, text: Str) {
  save_text(tab, text)
  tab.reload()
}

// Opens the page on a save that it has to be able to read.
pub fn open_saved_text(text: Str) -> BrowserTab {
  tab = open_tab("/")
  reload_with(tab, text)
  expect tab.count(css(".alert")) == 0
  tab
}

pub fn open_saved(drill: Drill) -> BrowserTab { open_saved_text(json.encode(drill)) }
