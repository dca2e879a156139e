// What a shortlisting, or a decision on one of a packet's poems, does to the day to ask. Today is
// March 1, 2027, and Quill is due a first inquiry after 97 days.
import test_tabs { css }
import ../browsing {
  chores, come_back, log_reply, open_with, outcomes, quills_chart, shortlist, update,
}
import ../rules/examples { date, shortlisted, today }
import ../rules/poets { at_quill, post, quill }
import ../rules/submissions { Outcome }

with test_tabs

test "the news puts an inquiry off for 60 days, and one Undo brings it back" {
  tab = open_with(at_quill("S", "2026-11-01"))
  expect chores(tab) == ["Ask after S"]
  shortlist(tab, "S", "2027-02-20")
  expect chores(tab) == [] and tab.texts(css(".next")) == ["Ask from Apr 21"]
  expect tab.texts(css(".pending .badge")) == ["Shortlisted Feb 20"]
  expect tab.texts(css(".stats :is(dt, dd)"))[..4] == ["Waiting", "0", "Shortlisted", "1"]
  tab.click("Undo")
  expect chores(tab) == ["Ask after S"]
}

test "the news answers the inquiries up to its day, so it takes two more to give up" {
  tab = open_with(at_quill("S", "2026-09-01", asked: ["2026-12-15", "2027-01-30"]))
  expect chores(tab) == ["Time to take back S"]
  shortlist(tab, "S", "2027-01-30")
  expect chores(tab) == [] and tab.texts(css(".next")) == ["Ask from Mar 31"]
  march_30 = come_back(tab, 29)
  expect chores(march_30) == []

  march_31 = come_back(march_30, 1)
  expect chores(march_31) == ["Ask after S"]
  expect march_31.has_text(
    css(".chore"),
    "There’s been no decision since the shortlisting on Jan 30.",
  )
  march_31.click("Write an inquiry to Quill")
  march_31.click("Log the inquiry")
  expect march_31.texts(css(".next")) == ["Ask again from Apr 30"]
  expect outcomes(march_31) == [shortlisted("2027-01-30")]

  april_30 = come_back(march_31, 30)
  expect april_30.has_text(css(".chore"), "There’s been no decision since the inquiry on Mar 31.")
  april_30.click("Write an inquiry to Quill")
  april_30.click("Log the inquiry")
  may_30 = come_back(april_30, 30)
  expect chores(may_30) == ["Time to take back S"]
  expect may_30.has_text(css(".chore"), " 2 inquiries have brought no decision.")
}

test "the inquiry is due on the 60th day, and moves when the date is corrected" {
  tab = open_with(at_quill("S", "2026-11-01"))
  shortlist(tab, "S", "2026-12-31")
  expect chores(tab) == ["Ask after S"]
  update(tab, "S at Quill", "Edit…")
  tab.type("Shortlisted on", "2027-01-01")
  tab.click("Save")
  expect chores(tab) == [] and tab.texts(css(".next")) == ["Ask from Mar 2"]
}

test "a packet goes by the latest news among the poems that are still shortlisted" {
  var book = at_quill("A", "2026-09-01", outcome: shortlisted("2027-01-10"))
  post(edit book, "B", quill, "2026-09-01", outcome: shortlisted("2027-02-20"))
  post(edit book, "C", quill, "2026-09-01", asked: ["2026-12-15", "2027-01-20"])
  tab = open_with(book)
  expect tab.texts(css(".next")) == ["Ask from Apr 21"]
  for (title, next) in [("B", "Ask again from Mar 11"), ("A", "Time to move on")] {
    update(tab, "{title} at Quill", "Withdrawn…")
    tab.click("Save")
    expect tab.texts(css(".next")) == [next]
  }
}

test "one reply rejects a poem, shortlists another, and puts off the inquiry for the whole packet" {
  tab = open_with(at_quill("A B C", "2026-11-01"))
  log_reply(tab, "Nov 1, 2026", "2027-02-25", ["Rejected", "Shortlisted", "Still waiting"])
  expect tab.count(css(".pending")) == 1 and chores(tab) == []
  expect tab.texts(css(".poems :is(.title, .badge)")) == ["B", "Shortlisted Feb 25", "C"]
  expect tab.texts(css(".next")) == ["Ask from Apr 26"]
  expect quills_chart(tab) == ("0,100 116,100 116,0 116,0", 0)

  april_26 = come_back(tab, 56)
  expect chores(april_26) == ["Ask after B and C"]
  april_26.click("Write an inquiry to Quill")
  expect april_26.value("Letter").contains("whether my poems “B” and “C”, which")
}

const two_inquiries: List<Text> = ["2026-12-15", "2027-01-20"]

test "an editor who has just bought a poem gets 60 days, and then an inquiry about the rest" {
  var book = at_quill("A", "2026-09-01", outcome: shortlisted("2027-02-20"), asked: two_inquiries)
  post(edit book, "B", quill, "2026-09-01", asked: two_inquiries)
  tab = open_with(book)
  log_reply(tab, "Sep 1, 2026", "2027-03-01", ["Accepted", "Still waiting"])
  tab.visit("/")
  expect chores(tab) == [] and tab.texts(css(".next")) == ["Ask from Apr 30"]

  april_30 = come_back(tab, 60)
  expect chores(april_30) == ["Ask after B"]
  expect april_30.has_text(css(".chore"), "There’s been no decision since the reply on Mar 1.")
  april_30.click("Write an inquiry to Quill")
  april_30.click("Log the inquiry")
  expect april_30.texts(css(".next")) == ["Ask again from May 30"]
}

test "a poem's rejection is news for its packet, and withdrawing it or giving it up isn't" {
  (outcome, to_do, next): (Outcome, List<Text>, Text) = each(
    (Outcome.rejected(date("2026-12-31")), ["Ask after B"], "Inquiry due"),
    (:rejected(date("2027-01-01")), [], "Ask from Mar 2"),
    (:withdrawn(date("2026-12-31")), ["Time to take back B"], "Time to move on"),
    (:unanswered(today), ["Time to take back B"], "Time to move on"),
  )

  var book = at_quill("A", "2026-09-01", outcome: outcome, asked: two_inquiries)
  post(edit book, "B", quill, "2026-09-01", asked: two_inquiries)
  tab = open_with(book)
  expect chores(tab) == to_do and tab.texts(css(".next")) == [next]
}

test "an unanswered inquiry makes it “Ask again”, unless the day is the 60th after a decision" {
  (rejected, asked, next): (Text, Text, Text) = each(
    ("2027-01-01", "2027-01-20", "Ask from Mar 2"),
    ("2026-12-31", "2027-01-20", "Ask again from Mar 2"),
    ("2027-01-01", "2027-02-10", "Ask again from Mar 12"),
    // The inquiry's 30 days end on that 60th day too.
    ("2027-01-01", "2027-01-31", "Ask from Mar 2"),
  )

  var book = at_quill("A", "2026-09-01", outcome: :rejected(date(rejected)))
  post(edit book, "B", quill, "2026-09-01", outcome: shortlisted("2027-01-01"), asked: [asked])
  expect open_with(book).texts(css(".next")) == [next]
}

test "a decision whose 60th day is the magazine's own day to ask makes it “Ask from” too" {
  (rejected, next) = each(("2027-01-07", "Ask from Mar 8"), ("2027-01-06", "Ask again from Mar 8"))
  var book = at_quill("A", "2026-12-01", outcome: :rejected(date(rejected)))
  post(edit book, "B", quill, "2026-12-01", asked: ["2027-01-20"])
  expect open_with(book).texts(css(".next")) == [next]
}

test "a card names the latest news, and the shortlisting if a reply came on the same day" {
  (on, news) = each(("2026-12-31", "shortlisting"), ("2026-12-30", "reply"))
  var book = at_quill("A", "2026-09-01", outcome: :rejected(date("2026-12-31")))
  post(edit book, "B", quill, "2026-09-01", outcome: shortlisted(on))
  tab = open_with(book)
  expect chores(tab) == ["Ask after B"]
  expect tab.texts(css(".chore p")) == [
    "Ann has waited 181 days for Quill. There’s been no decision since the {news} on Dec 31, 2026.",
  ]
}

test "a card names the news even if that came too early to put the day off" {
  tab = open_with(at_quill("S", "2026-11-01", outcome: shortlisted("2026-11-05")))
  expect tab.has_text(css(".chore p"), "no decision since the shortlisting on Nov 5, 2026.")
}
