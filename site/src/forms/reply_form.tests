import test_tabs { css, open_tab }
import ../browsing {
  log_reply, open_with, outcomes, problem, quills_chart, saved, update, update_packet,
}
import ../rules/examples { date, shortlisted, today }
import ../rules/logbook { Logbook }
import ../rules/magazines { Magazine }
import ../rules/poets { at_quill, heron, post, quill }
import ../rules/submissions { Sale }

with test_tabs

fn at_both() -> Logbook {
  var book = poets.group(terms: Magazine { ..quill, rights_months: 6 })
  for to in [quill, heron] { post(edit book, "A B C", to, "2027-02-01") }
  book
}

test "one reply accepts two poems, and one letter from either withdraws both" {
  tab = open_with(at_both())
  update_packet(tab, "Feb 1 to Quill", "Log the reply…")
  for title in ["A", "B"] { tab.type("Reply to {title}", "Accepted") }
  tab.type("Publication date for B", "2027-09-01")
  tab.type("Months of rights for B", "18")
  tab.click("Save")
  expect outcomes(tab)[..3] == [
    :accepted(Sale { accepted: today, rights_months: 6 }),
    :accepted(Sale { accepted: today, published: date("2027-09-01"), rights_months: 18 }),
    :rejected(today),
  ]
  expect tab.is_visible("Quill has accepted “A” and “B”.")
  expect tab.texts(css(".chore :is(.title, .masthead)")) == ["A", "Heron", "B", "Heron"]

  tab.click(css("section:nth-of-type({each(1, 2)}) .recalls button"))
  letter = tab.value("Letter")
  expect letter.contains(
    "withdraw my poems “A” and “B”, which I sent on February 1, 2027, as they have"
  )
  expect letter.contains("My poem “C”, from the same packet, is still on offer.")
  tab.click("Log the withdrawal")
  expect outcomes(tab)[3..] == [:withdrawn(today), :withdrawn(today), :waiting]
  expect tab.texts(css("section p"))
    == List.filled(2, "No other magazine is reading it, so there’s nobody to tell.")
  tab.click("Back to the desk")
  expect tab.count(css(".chore")) == 0 and tab.texts(css(".pending a")) == ["Heron", "C"]
}

test "a reply leaves closed poems alone, and is refused whole if it comes before the sending" {
  var book = poets.group()
  post(edit book, "A", quill, "2027-02-01", outcome: :withdrawn(date("2027-02-10")))
  post(edit book, "B C", quill, "2027-02-01")
  tab = open_with(book)
  update_packet(tab, "Feb 1 to Quill", "Log the reply…")
  expect tab.texts(css("dialog .title")) == ["B", "C"]
  tab.type("Replied on", "2027-01-31")
  tab.click("Save")
  expect problem(tab)
    == ["The dates are out of order. A piece is sent, then answered, then published."]
  expect saved(tab) == book

  tab.type("Replied on", "2027-02-21")
  tab.type("Reply to C", "Still waiting")
  tab.click("Save")
  expect outcomes(tab) == [:withdrawn(date("2027-02-10")), :rejected(date("2027-02-21")), :waiting]
  expect tab.address() == "/" and tab.texts(css(".poems .title")) == ["C"]
  tab.visit("/magazines/1")
  expect tab.attribute(css(".curve"), "points") == "0,100 20,100 20,0 20,0"
  expect tab.count(css(".silence")) == 0
}

test "one poem's bad date refuses the whole reply, and one Undo takes a good one back" {
  tab = open_with(at_both())
  update_packet(tab, "Feb 1 to Quill", "Log the reply…")
  tab.type("Reply to C", "Accepted")
  tab.type("Publication date for C", "2027-02-28")
  tab.click("Save")
  expect problem(tab).size == 1 and saved(tab) == at_both()
  tab.type("Publication date for C", "")
  tab.click("Save")
  tab.click("Undo")
  expect saved(tab) == at_both() and tab.is_visible("Nothing in this packet has been accepted.")
}

test "a reply that decides nothing isn't logged" {
  tab = open_with(at_both())
  update_packet(tab, "Feb 1 to Quill", "Log the reply…")
  for title in ["A", "B", "C"] { tab.type("Reply to {title}", "Still waiting") }
  tab.click("Save")
  expect problem(tab) == ["There’s nothing to log while every poem is still waiting."]
}

test "a reply that was left open doesn't overwrite another tab's news of one poem" {
  first = open_with(at_both())
  second = open_tab("/")
  update_packet(first, "Feb 1 to Quill", "Log the reply…")
  update(second, "C at Quill", "Withdrawn…")
  second.click("Save")
  first.click("Save")
  expect problem(first) == ["This was changed in another tab. Cancel, and open it again."]
  expect outcomes(first)[..3] == [:waiting, :waiting, :withdrawn(today)]
}

test "a later reply offers a shortlisted poem again, and “Still waiting” leaves it so" {
  tab = open_with(at_quill("A B", "2027-02-01"))
  log_reply(tab, "Feb 1", "2027-02-10", ["Shortlisted", "Shortlisted"])
  tab.visit("/magazines/1")
  expect tab.has_text(css(".evidence"), "0 replies")
  tab.visit("/")
  update_packet(tab, "Feb 1 to Quill", "Log the reply…")
  expect tab.texts(css(".verdict small")) == ["Shortlisted Feb 10", "Shortlisted Feb 10"]
  tab.click("Cancel")

  (verdict, news) = each(("Still waiting", "2027-02-10"), ("Shortlisted", "2027-02-21"))
  log_reply(tab, "Feb 1", "2027-02-21", ["Rejected", verdict])
  expect outcomes(tab) == [:rejected(date("2027-02-21")), shortlisted(news)]
  expect quills_chart(tab) == ("0,100 20,100 20,0 20,0", 0)
}

test "neither a reply nor a correction can put a packet's news before its sending, or after today" {
  book = at_quill("A B", "2027-02-01", outcome: shortlisted("2027-02-10"))
  tab = open_with(book)
  for on in ["2027-01-31", "2027-03-02"] {
    log_reply(tab, "Feb 1", on, ["Still waiting", "Shortlisted"])
    expect problem(tab).size == 1 and saved(tab) == book
    tab.click("Cancel")
  }

  update_packet(tab, "Feb 1 to Quill", "Correct the packet…")
  tab.type("Sent on", "2027-02-11")
  tab.click("Save")
  expect problem(tab).size == 1 and saved(tab) == book
}
