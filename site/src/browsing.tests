// Helpers that the page tests share.
import json
import test_tabs { BrowserTab, css, open_tab, role }
import ./rules/logbook { Logbook }
import ./store { Saved }

// Opens the page in a browser that has this log saved.
pub fn open_with(book: Logbook, address: Str = "/") -> BrowserTab {
  tab = open_tab(address)
  tab.store(:unsent, "logbook", json.encode(Saved { book }))
  tab.reload()
  tab
}

// The log as the page has saved it.
pub fn saved(tab: BrowserTab) -> Logbook {
  json.decode<Saved>(tab.stored(:unsent, "logbook") else panic("nothing is saved")).book
}

// Picks an item from a submission's menu, such as "Story 1 at Magazine 2".
pub fn update(tab: BrowserTab, submission: Str, item: Str) {
  tab.click("Update {submission}")
  tab.click(role(:menuitem, item))
}

// The same for one of Ann's packets, such as "Feb 1 to Quill".
pub fn update_packet(tab: BrowserTab, packet: Str, item: Str) {
  tab.click("Packet from Ann, sent {packet}")
  tab.click(role(:menuitem, item))
}

// The tab has to be on the group's screen.
pub fn add_member(tab: BrowserTab, name: Str) {
  tab.click("Add a member")
  tab.type("Name", name)
  tab.click("Save")
}

pub fn problem(tab: BrowserTab) -> List<Text> { tab.texts(css("dialog [role=alert]")) }

// The cells of one row of a table, counting from 1.
pub fn cells(tab: BrowserTab, row: Int) -> List<Text> {
  tab.texts(css("tbody tr:nth-child({row}) :is(th, td)"))
}
