// A shortlisted piece is still open, on every screen. Today is March 1, 2027.
import csv
import test_tabs { BrowserTab, css, open_tab }
import ../browsing {
  cells, choose_backup, open_with, outcomes, problem, quills_chart, saved, shortlist, update,
  warnings,
}
import ../rules/examples { date, shortlisted, sold, today }
import ../rules/magazines { Magazine }
import ../rules/poets { at_quill, heron, post, quill }
import ../rules/submissions { Outcome }
import ../rules/reply_times
import ../rules/packets

with test_tabs

test "the news can't be before the sending or after today, and a backup keeps it" {
  book = at_quill("S", "2027-02-01")
  tab = open_with(book)
  shortlist(tab, "S", "2027-01-31")
  expect problem(tab)
    == ["The dates are out of order. A piece is sent, then answered, then published."]
  tab.type("Shortlisted on", "2027-03-02")
  tab.click("Save")
  expect problem(tab) == ["That date hasn’t come yet."] and saved(tab) == book
  tab.type("Shortlisted on", "2027-02-10")
  tab.click("Save")
  expect tab.texts(css(".next")) == ["Ask from May 9"]

  tab.visit("/group")
  tab.click("Download a backup")
  other = open_tab("/group", browser: "another computer")
  choose_backup(other, tab.downloads()[0].body)
  other.click("Restore it")
  expect outcomes(other) == [shortlisted("2027-02-10")]
  other.visit("/pieces/6")
  expect other.texts(css(".leg .badge")) == ["Shortlisted"]
  expect other.texts(css(".dates")) == ["Sent Feb 1 · Shortlisted Feb 10 · 28 days so far"]
}

test "History, its filter and the spreadsheet have it as shortlisted, and not as waiting" {
  var book = at_quill("S", "2026-11-01", outcome: shortlisted("2027-02-20"))
  post(edit book, "A", heron, "2026-10-01")
  tab = open_with(book, address: "/history")
  expect cells(tab, 1) == ["S", "Ann", "Quill", "Nov 1, 2026", "Shortlisted", "120", "Update"]
  tab.click("Download as a spreadsheet")
  expect csv.rows(tab.downloads()[0].text(), ',')[1]
    == ["S", "Ann", "Quill", "2026-11-01", "Shortlisted", "", "120", ""]
  (choice, found) = each(("Shortlisted", "S"), ("Waiting", "A"))
  tab.click(css("button:not(table *)", text: "Outcome"))
  tab.click(css("label", text: "{choice} 1"))
  expect tab.texts(css("tbody .title")) == [found]
}

test "the news is no reply, and a decision is timed from the sending" {
  book = at_quill("S", "2026-11-01", outcome: shortlisted("2027-01-10"))
  expect reply_times.learn(packets.sent_to(book, quill.id), today).waits
      .map(it => (it.days, it.was_answered))
    == [(120, false)]
  tab = open_with(book, address: "/magazines/1")
  expect tab.has_text(css(".evidence"), "0 replies")
  tab.visit("/")
  update(tab, "S at Quill", "Rejected…")
  tab.type("Replied on", "2027-02-09")
  tab.click("Save")
  expect tab.count(css(".pending")) == 0
  expect quills_chart(tab) == ("0,100 100,100 100,0 100,0", 0)
}

test "an exclusive magazine still holds a piece that it has shortlisted" {
  var book = poets.group(terms: Magazine { ..quill, is_exclusive: true })
  post(edit book, "S", quill, "2027-02-01", outcome: shortlisted("2027-02-10"))
  tab = open_with(book, address: "/pieces/6")
  held = "Quill is reading it exclusively, so it can’t go anywhere else."
  expect tab.texts(css(".hold")) == [held]

  // Being shortlisted somewhere else as well is a breach, like waiting there.
  tab.click("Log a submission")
  tab.type("Magazine", "Heron")
  tab.type("Outcome", "Shortlisted")
  expect warnings(tab) == [held]
  tab.click("Log it anyway")
  expect tab.texts(css(".trouble .masthead")) == ["Quill", "Heron"]
}

test "an acceptance elsewhere lists a shortlisted submission for withdrawal" {
  var book = at_quill("S", "2027-02-01", outcome: shortlisted("2027-02-10"))
  post(edit book, "S", heron, "2027-02-01", outcome: sold(1))
  tab = open_with(book)
  tab.click("Withdraw from Quill")
  tab.click("Log the withdrawal")
  expect outcomes(tab) == [:withdrawn(today), sold(1)]
}

test "only the desk's totals count a shortlisted piece apart" {
  var book = at_quill("S", "2026-11-01")
  post(edit book, "A E", quill, "2027-02-01")
  tab = open_with(book)
  others: List<Text> = ["/pieces", "/magazines", "/magazines/1", "/group"]
  before = others.map(address => main_text(tab, address))
  tab.visit("/")
  shortlist(tab, "S", "2027-02-20")
  expect tab.texts(css(".stats dd")) == ["2", "1", "0", "0"]
  tab.click("Ben")
  expect tab.texts(css(".stats dd")) == ["1", "0", "0", "0"]
  tab.reload()
  expect others.map(address => main_text(tab, address)) == before
}

fn main_text(tab: BrowserTab, address: Str) -> List<Text> {
  tab.visit(address)
  tab.texts(css("main"))
}
