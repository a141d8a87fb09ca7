// Ways for page tests to get at the game that the browser keeps.
import json
import test_tabs { BrowserTab, open_tab }
import ./drill { Drill }

pub fn open_saved(drill: Drill) -> BrowserTab {
  tab = open_tab("/")
  tab.store(:local, "hang-the-score", json.encode(drill))
  tab.reload()
  tab
}
