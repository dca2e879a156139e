// A shortlisted piece, from the news to the decision, and what news means for the rest of a packet.
// Today is March 1, 2027, and Quill is due a first inquiry after 97 days.
import csv
import test_tabs { BrowserTab, css, open_tab, wait }
import ../browsing {
  cells, choose_backup, chores, open_with, outcomes, problem, saved, update, update_packet,
  warnings,
}
import ../rules/examples { date, shortlisted, sold, today }
import ../rules/logbook { Logbook }
import ../rules/magazines { Magazine }
import ../rules/poets { heron, post, quill }
import ../rules/submissions { Outcome }
import ../rules/reply_times
import ../rules/packets
import ../rules/pieces

with test_tabs

fn at_quill(titles: Str, on: Str, outcome: Outcome = :waiting, asked: [Text] = []) -> Logbook {
  var book = poets.group()
  post(edit book, titles, quill, on, outcome: outcome, asked: asked)
  book
}

fn shortlist(tab: BrowserTab, title: Str, on: Str) {
  update(tab, "{title} at Quill", "Shortlisted…")
  tab.type("Shortlisted on", on)
  tab.click("Save")
}

// Quill's waits as its chart draws them: the curve's corners, and how many have had no reply.
fn quills_chart(tab: BrowserTab) -> (Text?, Int) {
  tab.visit("/magazines/1")
  (tab.attribute(css(".curve"), "points"), tab.count(css(".silence")))
}

test "the news can't be before the sending or after today, and a backup keeps it" {
  book = at_quill("S", "2027-02-01")
  tab = open_with(book)
  shortlist(tab, "S", "2027-01-31")
  expect problem(tab)
    == ["The dates are out of order. A piece is sent, then answered, then published."]
  tab.type("Shortlisted on", "2027-03-02")
  tab.click("Save")
  expect problem(tab) == ["That date hasn’t come yet."] and saved(tab) == book
  tab.type("Shortlisted on", "2027-02-10")
  tab.click("Save")
  expect tab.texts(css(".next")) == ["Ask from May 9"]

  tab.visit("/group")
  tab.click("Download a backup")
  other = open_tab("/group", browser: "another computer")
  choose_backup(other, tab.downloads()[0].body)
  other.click("Restore it")
  expect outcomes(other) == [shortlisted("2027-02-10")]
  other.visit("/pieces/6")
  expect other.texts(css(".leg .badge")) == ["Shortlisted"]
  expect other.texts(css(".dates")) == ["Sent Feb 1 · Shortlisted Feb 10 · 28 days so far"]
}

test "History, its filter and the spreadsheet have it as shortlisted, and not as waiting" {
  var book = at_quill("S", "2026-11-01", outcome: shortlisted("2027-02-20"))
  post(edit book, "A", heron, "2026-10-01")
  tab = open_with(book, address: "/history")
  expect cells(tab, 1) == ["S", "Ann", "Quill", "Nov 1, 2026", "Shortlisted", "120", "Update"]
  tab.click("Download as a spreadsheet")
  expect csv.rows(tab.downloads()[0].text(), ',')[1]
    == ["S", "Ann", "Quill", "2026-11-01", "Shortlisted", "", "120", ""]
  (choice, found) = each(("Shortlisted", "S"), ("Waiting", "A"))
  tab.click(css("button:not(table *)", text: "Outcome"))
  tab.click(css("label", text: "{choice} 1"))
  expect tab.texts(css("tbody .title")) == [found]
}

test "the news is no reply, and a decision is timed from the sending" {
  book = at_quill("S", "2026-11-01", outcome: shortlisted("2027-01-10"))
  expect reply_times.learn(packets.sent_to(book, quill.id), today).waits
      .map(it => (it.days, it.was_answered))
    == [(120, false)]
  tab = open_with(book, address: "/magazines/1")
  expect tab.has_text(css(".evidence"), "0 replies")
  tab.visit("/")
  update(tab, "S at Quill", "Rejected…")
  tab.type("Replied on", "2027-02-09")
  tab.click("Save")
  expect tab.count(css(".pending")) == 0
  expect quills_chart(tab) == ("0,100 100,100 100,0 100,0", 0)
}

test "a decision doesn't take the shortlisting's date, unless that's typed" {
  tab = open_with(at_quill("S", "2026-11-01", outcome: shortlisted("2027-01-10")))
  update(tab, "S at Quill", "Edit…")
  tab.type("Outcome", "Rejected")
  expect tab.value("Replied on") == "2027-03-01"
  tab.type("Outcome", "Shortlisted")
  expect tab.value("Shortlisted on") == "2027-01-10"
  tab.type("Shortlisted on", "2027-02-09")
  tab.type("Outcome", "Rejected")
  tab.click("Save")
  expect outcomes(tab) == [:rejected(date("2027-02-09"))]
}

test "an exclusive magazine still holds a piece that it has shortlisted" {
  var book = poets.group(terms: Magazine { ..quill, is_exclusive: true })
  post(edit book, "S", quill, "2027-02-01", outcome: shortlisted("2027-02-10"))
  tab = open_with(book, address: "/pieces/6")
  held = "Quill is reading it exclusively, so it can’t go anywhere else."
  expect tab.texts(css(".hold")) == [held]

  // Being shortlisted somewhere else as well is a breach, like waiting there.
  tab.click("Log a submission")
  tab.type("Magazine", "Heron")
  tab.type("Outcome", "Shortlisted")
  expect warnings(tab) == [held]
  tab.click("Log it anyway")
  expect tab.texts(css(".trouble .masthead")) == ["Quill", "Heron"]
}

test "an acceptance elsewhere lists a shortlisted submission for withdrawal" {
  var book = at_quill("S", "2027-02-01", outcome: shortlisted("2027-02-10"))
  post(edit book, "S", heron, "2027-02-01", outcome: sold(1))
  tab = open_with(book)
  tab.click("Withdraw from Quill")
  tab.click("Log the withdrawal")
  expect outcomes(tab) == [:withdrawn(today), sold(1)]
}

test "news that's logged as a second submission is refused, and pointed to the first" {
  book = at_quill("S", "2027-02-01")
  tab = open_with(book, address: "/pieces/6")
  tab.click("Log a submission")
  tab.type("Magazine", "Quill")
  tab.type("Outcome", "Shortlisted")
  expect warnings(tab)
    == ["Quill is reading it now. To say what came of that, cancel this and use its Update menu."]
  tab.click("Log it anyway")
  expect problem(tab) == ["This piece is already waiting at that magazine."] and saved(tab) == book
}

// Opens the page again some days later.
fn come_back(tab: BrowserTab, days: Int) -> BrowserTab {
  tab.close()
  wait(24h * days)
  open_tab("/")
}

test "the news puts an inquiry off for 60 days, and one Undo brings it back" {
  tab = open_with(at_quill("S", "2026-11-01"))
  expect chores(tab) == ["Ask after S"]
  shortlist(tab, "S", "2027-02-20")
  expect chores(tab) == [] and tab.texts(css(".next")) == ["Ask from Apr 21"]
  expect tab.texts(css(".pending .badge")) == ["Shortlisted Feb 20"]
  expect tab.texts(css(".stats :is(dt, dd)"))[..4] == ["Waiting", "0", "Shortlisted", "1"]
  tab.click("Undo")
  expect chores(tab) == ["Ask after S"]
}

test "the news answers the inquiries up to its day, so it takes two more to give up" {
  tab = open_with(at_quill("S", "2026-09-01", asked: ["2026-12-15", "2027-01-30"]))
  expect chores(tab) == ["Time to take back S"]
  shortlist(tab, "S", "2027-01-30")
  expect chores(tab) == [] and tab.texts(css(".next")) == ["Ask from Mar 31"]
  march_30 = come_back(tab, 29)
  expect chores(march_30) == []

  march_31 = come_back(march_30, 1)
  expect chores(march_31) == ["Ask after S"]
  expect march_31.has_text(
    css(".chore"),
    "There’s been no decision since the shortlisting on Jan 30.",
  )
  march_31.click("Write an inquiry to Quill")
  march_31.click("Log the inquiry")
  expect march_31.texts(css(".next")) == ["Ask again from Apr 30"]
  expect outcomes(march_31) == [shortlisted("2027-01-30")]

  april_30 = come_back(march_31, 30)
  expect april_30.has_text(css(".chore"), "There’s been no decision since the inquiry on Mar 31.")
  april_30.click("Write an inquiry to Quill")
  april_30.click("Log the inquiry")
  may_30 = come_back(april_30, 30)
  expect chores(may_30) == ["Time to take back S"]
  expect may_30.has_text(css(".chore"), " 2 inquiries have brought no decision.")
}

test "the inquiry is due on the 60th day, and moves when the date is corrected" {
  tab = open_with(at_quill("S", "2026-11-01"))
  shortlist(tab, "S", "2026-12-31")
  expect chores(tab) == ["Ask after S"]
  update(tab, "S at Quill", "Edit…")
  tab.type("Shortlisted on", "2027-01-01")
  tab.click("Save")
  expect chores(tab) == [] and tab.texts(css(".next")) == ["Ask from Mar 2"]
}

test "a packet goes by the latest news among the poems that are still shortlisted" {
  var book = at_quill("A", "2026-09-01", outcome: shortlisted("2027-01-10"))
  post(edit book, "B", quill, "2026-09-01", outcome: shortlisted("2027-02-20"))
  post(edit book, "C", quill, "2026-09-01", asked: ["2026-12-15", "2027-01-20"])
  tab = open_with(book)
  expect tab.texts(css(".next")) == ["Ask from Apr 21"]
  for (title, next) in [("B", "Ask again from Mar 11"), ("A", "Time to move on")] {
    update(tab, "{title} at Quill", "Withdrawn…")
    tab.click("Save")
    expect tab.texts(css(".next")) == [next]
  }
}

test "only the desk's totals count a shortlisted piece apart" {
  var book = at_quill("S", "2026-11-01")
  post(edit book, "A E", quill, "2027-02-01")
  tab = open_with(book)
  others: List<Text> = ["/pieces", "/magazines", "/magazines/1", "/group"]
  before = others.map(address => main_text(tab, address))
  tab.visit("/")
  shortlist(tab, "S", "2027-02-20")
  expect tab.texts(css(".stats dd")) == ["2", "1", "0", "0"]
  tab.click("Ben")
  expect tab.texts(css(".stats dd")) == ["1", "0", "0", "0"]
  tab.reload()
  expect others.map(address => main_text(tab, address)) == before
}

fn main_text(tab: BrowserTab, address: Str) -> List<Text> {
  tab.visit(address)
  tab.texts(css("main"))
}

// The poems are A, B and so on, in the order of the verdicts.
fn reply(tab: BrowserTab, sent: Str, on: Str, verdicts: [Text]) {
  update_packet(tab, "{sent} to Quill", "Log the reply…")
  tab.type("Replied on", on)
  for i, verdict in verdicts { tab.type("Reply to {["A", "B", "C"][i]}", verdict) }
  tab.click("Save")
}

test "one reply rejects a poem, shortlists another, and puts off the inquiry for the whole packet" {
  tab = open_with(at_quill("A B C", "2026-11-01"))
  reply(tab, "Nov 1, 2026", "2027-02-25", ["Rejected", "Shortlisted", "Still waiting"])
  expect tab.count(css(".pending")) == 1 and chores(tab) == []
  expect tab.texts(css(".poems :is(.title, .badge)")) == ["B", "Shortlisted Feb 25", "C"]
  expect tab.texts(css(".next")) == ["Ask from Apr 26"]
  expect quills_chart(tab) == ("0,100 116,100 116,0 116,0", 0)

  april_26 = come_back(tab, 56)
  expect chores(april_26) == ["Ask after B and C"]
  april_26.click("Write an inquiry to Quill")
  expect april_26.value("Letter").contains("whether my poems “B” and “C”, which")
}

const two_inquiries: List<Text> = ["2026-12-15", "2027-01-20"]

test "an editor who has just bought a poem gets 60 days, and then an inquiry about the rest" {
  var book = at_quill("A", "2026-09-01", outcome: shortlisted("2027-02-20"), asked: two_inquiries)
  post(edit book, "B", quill, "2026-09-01", asked: two_inquiries)
  tab = open_with(book)
  reply(tab, "Sep 1, 2026", "2027-03-01", ["Accepted", "Still waiting"])
  tab.visit("/")
  expect chores(tab) == [] and tab.texts(css(".next")) == ["Ask from Apr 30"]

  april_30 = come_back(tab, 60)
  expect chores(april_30) == ["Ask after B"]
  expect april_30.has_text(css(".chore"), "There’s been no decision since the reply on Mar 1.")
  april_30.click("Write an inquiry to Quill")
  april_30.click("Log the inquiry")
  expect april_30.texts(css(".next")) == ["Ask again from May 30"]
}

test "a poem's rejection is news for its packet, and withdrawing it or giving it up isn't" {
  (outcome, to_do, next): (Outcome, List<Text>, Text) = each(
    (Outcome.rejected(date("2026-12-31")), ["Ask after B"], "Inquiry due"),
    (:rejected(date("2027-01-01")), [], "Ask from Mar 2"),
    (:withdrawn(date("2026-12-31")), ["Time to take back B"], "Time to move on"),
    (:unanswered(today), ["Time to take back B"], "Time to move on"),
  )

  var book = at_quill("A", "2026-09-01", outcome: outcome, asked: two_inquiries)
  post(edit book, "B", quill, "2026-09-01", asked: two_inquiries)
  tab = open_with(book)
  expect chores(tab) == to_do and tab.texts(css(".next")) == [next]
}

test "a last note doesn't tell an editor who shortlisted the piece that nothing was heard" {
  asked: List<Text> = ["2026-12-15", "2027-01-30"]
  var book = poets.group()
  post(edit book, "S", heron, "2026-09-01", outcome: shortlisted("2026-12-01"), asked: asked)
  tab = open_with(book)
  tab.click("Write a last note to Heron")
  expect tab.value("Letter").contains(
    "\n\nAs I haven’t had a decision on my story “S”, which I sent on September 1, 2026, I’m withdrawing it so that I can send it elsewhere.\n\n"
  )
}

test "a later reply offers a shortlisted poem again, and “Still waiting” leaves it so" {
  tab = open_with(at_quill("A B", "2027-02-01"))
  reply(tab, "Feb 1", "2027-02-10", ["Shortlisted", "Shortlisted"])
  tab.visit("/magazines/1")
  expect tab.has_text(css(".evidence"), "0 replies")
  tab.visit("/")
  update_packet(tab, "Feb 1 to Quill", "Log the reply…")
  expect tab.texts(css(".verdict small")) == ["Shortlisted Feb 10", "Shortlisted Feb 10"]
  tab.click("Cancel")

  (verdict, news) = each(("Still waiting", "2027-02-10"), ("Shortlisted", "2027-02-21"))
  reply(tab, "Feb 1", "2027-02-21", ["Rejected", verdict])
  expect outcomes(tab) == [:rejected(date("2027-02-21")), shortlisted(news)]
  expect quills_chart(tab) == ("0,100 20,100 20,0 20,0", 0)
}

test "neither a reply nor a correction can put a packet's news before its sending, or after today" {
  book = at_quill("A B", "2027-02-01", outcome: shortlisted("2027-02-10"))
  tab = open_with(book)
  for on in ["2027-01-31", "2027-03-02"] {
    reply(tab, "Feb 1", on, ["Still waiting", "Shortlisted"])
    expect problem(tab).size == 1 and saved(tab) == book
    tab.click("Cancel")
  }

  update_packet(tab, "Feb 1 to Quill", "Correct the packet…")
  tab.type("Sent on", "2027-02-11")
  tab.click("Save")
  expect problem(tab).size == 1 and saved(tab) == book
}

test "a last note that was left open can't be logged once another tab has logged the news" {
  first = open_with(at_quill("A B", "2026-09-01", asked: ["2026-12-15", "2027-01-30"]))
  second = open_tab("/")
  first.click("Write a last note to Quill")
  shortlist(second, "B", "2027-03-01")
  expect first.is_visible("The log has changed since this was drafted, so don’t send it.")
  first.click("Close it as unanswered")
  expect problem(first) == ["This was changed in another tab. Cancel, and open it again."]
  expect outcomes(first) == [:waiting, :shortlisted(today)]
}

test "a poem that's both shortlisted and to be withdrawn fits a phone" {
  set_time_limit(120s)
  var book = at_quill("A B", "2026-11-01", outcome: shortlisted("2026-12-30"))
  book.put_piece(pieces.Piece { ..poets.piece("A"), title: "The Orchard Ladder" })
  post(edit book, "A", heron, "2026-11-01", outcome: sold(1))
  tab = open_with(book)
  tab.resize(360, 740)
  expect tab.bounding_box(css(".packet")).width <= tab.bounding_box(css(".stats")).width
  expect tab.bounding_boxes(css(".poems .title")).all(it => it.height < 60.0)
}
