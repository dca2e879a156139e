// Helpers that the page tests share.
import json
import test_tabs { BrowserTab, open_tab }
import ./rules/logbook { Logbook }
import ./store { Saved }

// Opens the page in a browser that has this log saved.
pub fn open_with(book: Logbook, address: Str = "/") -> BrowserTab {
  tab = open_tab(address)
  tab.store(:unsent, "logbook", json.encode(Saved { book }))
  tab.reload()
  tab
}
