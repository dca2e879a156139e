// Helpers that the page tests share.
import json
import test_tabs { BrowserTab, css, open_tab, role, wait }
import ./rules/logbook { Logbook }
import ./rules/submissions { Outcome }
import ./store { Saved }

// A log as the browser's storage or a backup holds it.
pub fn encoded(book: Logbook) -> Text { json.encode(Saved { book }) }

// Saves over the log, as another tab would. A tab that's frozen, or in the browser's back/forward
// cache, doesn't hear of it.
pub fn overwrite(tab: BrowserTab, text: Str, is_heard: Bool = true) {
  tab.store(:unsent, "logbook", text, is_heard: is_heard)
}

// Opens the page in a browser that has this log saved.
pub fn open_with(book: Logbook, address: Str = "/") -> BrowserTab {
  open_with_text(encoded(book), address: address)
}

// The same for a log that this page wouldn't write, such as an old or a damaged one.
pub fn open_with_text(text: Str, address: Str = "/") -> BrowserTab {
  tab = open_tab(address)
  overwrite(tab, text)
  tab.reload()
  tab
}

// Opens the page again some days later.
pub fn come_back(tab: BrowserTab, days: Int) -> BrowserTab {
  tab.close()
  wait(24h * days)
  open_tab("/")
}

// The log as the page has saved it.
pub fn saved(tab: BrowserTab) -> Logbook {
  json.decode<Saved>(tab.stored(:unsent, "logbook") else panic("nothing is saved")).book
}

pub fn outcomes(tab: BrowserTab) -> List<Outcome> {
  saved(tab).submissions.values().map(it => it.outcome)
}

// The address of each screen, for a log that has these pieces, this acceptance and a magazine 1.
pub fn addresses(pieces: [Int], acceptance: Int) -> List<Text> {
  others: List<Text> = ["/", "/pieces", "/magazines", "/magazines/1", "/history", "/group"]
  others + pieces.map(id => "/pieces/{id}") + ["/acceptances/{acceptance}"]
}

// Fills in a new submission, and leaves its form open.
pub fn begin_submission(tab: BrowserTab, title: Str, to: Str, on: Str? = none) {
  tab.click("Log a submission")
  tab.type("Piece", title)
  tab.type("Magazine", to)
  if on is some(day) { tab.type("Sent on", day) }
}

// The same for a packet of Ann's poems, such as "A B C".
pub fn begin_packet(tab: BrowserTab, titles: Str, to: Str) {
  tab.click("Log a packet")
  tab.type("Writer", "Ann")
  tab.type("Magazine", to)
  for title in titles.words() { tab.click(role(:checkbox, title)) }
}

// Picks an item from a submission's menu, such as "Story 1 at Magazine 2".
pub fn update(tab: BrowserTab, submission: Str, item: Str) {
  tab.click("Update {submission}")
  tab.click(role(:menuitem, item))
}

// The same for one of Ann's packets, such as "Feb 1 to Quill".
pub fn update_packet(tab: BrowserTab, packet: Str, item: Str) {
  tab.click("Packet from Ann, sent {packet}")
  tab.click(role(:menuitem, item))
}

// The piece has to be open at Quill.
pub fn shortlist(tab: BrowserTab, title: Str, on: Str) {
  update(tab, "{title} at Quill", "Shortlisted…")
  tab.type("Shortlisted on", on)
  tab.click("Save")
}

// Logs Quill's reply to one of Ann's packets. The verdicts are for A, B and C, in that order.
pub fn log_reply(tab: BrowserTab, sent: Str, on: Str, verdicts: [Text]) {
  update_packet(tab, "{sent} to Quill", "Log the reply…")
  tab.type("Replied on", on)
  for i, verdict in verdicts { tab.type("Reply to {["A", "B", "C"][i]}", verdict) }
  tab.click("Save")
}

// The tab has to be on the group's screen.
pub fn add_member(tab: BrowserTab, name: Str) {
  tab.click("Add a member")
  tab.type("Name", name)
  tab.click("Save")
}

// This is on the group's screen too. It leaves the question unanswered.
pub fn choose_backup(tab: BrowserTab, contents: [u8]) {
  tab.add_file("backup.json", "application/json", contents)
  tab.type(css("input[type=file]"), "backup.json")
}

pub fn problem(tab: BrowserTab) -> List<Text> { tab.texts(css("dialog [role=alert]")) }

pub fn warnings(tab: BrowserTab) -> List<Text> { tab.texts(css("dialog li")) }

pub fn chores(tab: BrowserTab) -> List<Text> { tab.texts(css(".chore h3")) }

// The cells of one row of a table, counting from 1.
pub fn cells(tab: BrowserTab, row: Int) -> List<Text> {
  tab.texts(css("tbody tr:nth-child({row}) :is(th, td)"))
}

// Quill's waits as its chart draws them: the curve's corners, and how many have had no reply.
pub fn quills_chart(tab: BrowserTab) -> (Text?, Int) {
  tab.visit("/magazines/1")
  (tab.attribute(css(".curve"), "points"), tab.count(css(".silence")))
}
