import test_tabs { css, open_tab, role }
import ../browsing { chores, open_with, outcomes, problem, saved, shortlist, update }
import ../rules/examples {
  days_ago, magazine, period, send, shortlisted, small_book, sold, story, submission, today,
}
import ../rules/logbook { Logbook }
import ../rules/magazines { Magazine }
import ../rules/pieces { Piece }
import ../rules/poets { at_quill, heron, post, quill, titles_of }

with test_tabs

fn out_everywhere() -> Logbook {
  var book = small_book()
  book.put_magazine(Magazine { ..magazine(1), contact: "eds@one.example", stated_days: 40 })
  send(edit book, 1, 1, 50)
  send(edit book, 1, 2, 20)
  send(edit book, 1, 3, 20)
  send(edit book, 1, 4, 20, outcome: :rejected(days_ago(3)))
  send(edit book, 2, 4, 20)
  book
}

test "an acceptance lists each other open submission once, until it's withdrawn" {
  tab = open_with(out_everywhere())
  update(tab, "Story 1 at Magazine 2", "Accepted…")
  tab.click("Save")
  expect tab.texts(css(".recalls .masthead")) == ["Magazine 1", "Magazine 3"]
  expect not tab.screen().contains("nobody to tell")

  // The inquiry that was due at magazine 1 is no longer asked for.
  expect tab.texts(css(".chore p"))
    == ["Magazine 2 said yes to Member 1. Now withdraw it from 2 other magazines."]
  tab.click("Withdraw from Magazine 1")
  expect tab.value("Letter").contains(
    "withdraw my story “Story 1”, which I sent on January 10, 2027, as it has been accepted"
  )
  tab.click("Log the withdrawal")
  tab.reload()
  expect tab.texts(css(".recalls .masthead")) == ["Magazine 3"]
  expect not tab.screen().contains("nobody to tell")
  expect saved(tab).submissions.values()[0].outcome == :withdrawn(today)
}

test "a second acceptance of the same piece doesn't repeat anyone" {
  tab = open_with(out_everywhere())
  for at in ["Magazine 2", "Magazine 1"] {
    tab.visit("/")
    update(tab, "Story 1 at {at}", "Accepted…")
    tab.click("Save")
  }

  expect tab.texts(css(".recalls .masthead")) == ["Magazine 3"]
  expect tab.has_text(css(".chore p"), "Magazine 1 and Magazine 2 said yes")
}

test "a letter that's only read logs nothing, and an undone acceptance asks for no withdrawals" {
  tab = open_with(out_everywhere())
  update(tab, "Story 1 at Magazine 2", "Accepted…")
  tab.click("Save")
  tab.click("Withdraw from Magazine 3")
  tab.press("escape")
  expect tab.count(css(".recalls li")) == 2
  tab.click("Undo")
  expect tab.count(css(".recalls li")) == 0 and saved(tab) == out_everywhere()
}

test "an inquiry says why it's due, can be copied as it's edited, and then waits a month" {
  tab = open_with(out_everywhere())
  expect tab.texts(css(".chore p"))
    == ["Member 1 has waited 50 days for Magazine 1. Its guidelines say 40 days."]
  tab.click("Write an inquiry to Magazine 1")
  tab.type("Letter", "News & views?")
  tab.click("Copy the letter")
  expect tab.copied() == "News & views?"
  address = tab.attribute("Open in email", "href") else ""
  expect address.starts_with("mailto:eds@one.example?subject=Inquiry")
    and address.ends_with("&body=News%20%26%20views%3F")
  tab.click("Log the inquiry")
  expect tab.count(css(".chore")) == 0 and tab.texts(css(".next"))[0] == "Ask again from Mar 31"
}

test "an early inquiry is discouraged, and one that was logged by mistake can be removed" {
  tab = open_with(out_everywhere())
  update(tab, "Story 2 at Magazine 4", "Write an inquiry…")
  expect tab.is_visible("It’s early to ask. It would be kinder to wait until May 17.")
  tab.click("Log the inquiry")
  update(tab, "Story 2 at Magazine 4", "Edit…")
  tab.click(role(:button, "Remove"))
  tab.click("Save")
  expect saved(tab) == out_everywhere()
}

test "after two inquiries, a silent magazine is given up" {
  var book = small_book()
  book.put_submission(
    Submission { ..submission(1, 1, 1, 200), inquiries: [days_ago(70), days_ago(30)] },
    today,
  )
  tab = open_with(book)
  tab.click("Write a last note to Magazine 1")
  tab.click("Close it as unanswered")
  expect saved(tab).submissions.values()[0].outcome == :unanswered(today)
}

test "a breach of exclusivity is pointed out until it's put right" {
  var book = small_book()
  book.put_magazine(Magazine { ..magazine(1), is_exclusive: true })
  send(edit book, 1, 1, 5)
  send(edit book, 1, 2, 3)
  tab = open_with(book)
  expect chores(tab) == ["Story 1 is out against the rules"]
  tab.click("Withdraw from Magazine 2")
  tab.click("Log the withdrawal")
  expect tab.count(css(".chore")) == 0
}

test "a withdrawal that's outstanding doesn't hide a breach among the reprints" {
  var book = small_book()
  book.put_magazine(Magazine { ..magazine(3), is_exclusive: true })
  send(edit book, 1, 1, 600, outcome: sold(500, published: days_ago(400)))
  send(edit book, 1, 2, 600)
  send(edit book, 1, 3, 5)
  send(edit book, 1, 4, 5)
  tab = open_with(book)
  expect tab.texts(css(".good-news .masthead")) == ["Magazine 2"]
  expect tab.texts(css(".trouble .masthead")) == ["Magazine 3", "Magazine 4"]
}

// Story 1 is in the drawer, magazine 2 is closed, and magazine 3 is out of season.
fn all_shut() -> Logbook {
  var book = small_book()
  book.put_piece(Piece { ..story(1), is_shelved: true })
  book.put_magazine(Magazine { ..magazine(2), is_closed: true })
  book.put_magazine(Magazine { ..magazine(3), periods: [period((9, 1), (9, 30))] })
  for to in 2..=4 { send(edit book, 1, to, 97) }
  book
}

test "a piece in the drawer is still withdrawn, even from a magazine that isn't reading" {
  var book = all_shut()
  send(edit book, 1, 1, 97, outcome: sold(1))
  for address in ["/", "/pieces/1"] {
    tab = open_with(book, address: address)
    expect tab.texts(css(".recalls .masthead")) == ["Magazine 2", "Magazine 3", "Magazine 4"]
    for to in 2..=4 {
      tab.click("Withdraw from Magazine {to}")
      tab.click("Log the withdrawal")
    }

    expect tab.count(css(".chore")) == 0
    tab.close()
  }
}

test "a piece in the drawer is still asked after, even at a magazine that isn't reading" {
  tab = open_with(all_shut())
  expect tab.texts(css(".next")) == ["Inquiry due", "Inquiry due", "Inquiry due"]
  for to in 2..=4 {
    tab.click("Write an inquiry to Magazine {to}")
    tab.click("Log the inquiry")
  }

  expect saved(tab).submissions.values().all(it => it.is_open() and it.inquiries == [today])
}

test "a piece at two exclusive magazines is a breach, even once they've closed" {
  var book = small_book()
  for id in 1..=2 {
    book.put_magazine(Magazine { ..magazine(id), is_exclusive: true, is_closed: true })
    send(edit book, 1, id, 5)
  }

  tab = open_with(book)
  expect tab.texts(css(".trouble .masthead")) == ["Magazine 1", "Magazine 2"]

  // The editor isn't told that it has been accepted elsewhere.
  tab.click("Withdraw from Magazine 2")
  expect tab.value("Letter").contains("I sent it out by mistake while it wasn’t free")
}

test "a letter that was left open doesn't withdraw what another tab has logged as accepted" {
  var book = out_everywhere()
  book.put_submission(submission(2, 1, 2, 20, outcome: sold(1)), today)
  first = open_with(book)
  second = open_tab("/")
  first.click("Withdraw from Magazine 3")
  update(second, "Story 1 at Magazine 3", "Accepted…")
  second.click("Save")
  first.click("Log the withdrawal")
  expect problem(first) == ["This was changed in another tab. Cancel, and open it again."]
  first.click("Cancel")
  expect first.texts(css(".recalls .masthead")) == ["Magazine 1"]
}

test "the magazine that accepted a piece isn't told that it has been accepted elsewhere" {
  var book = small_book()
  for to in 1..=2 { send(edit book, 1, to, 20) }

  // The acceptance was logged as a new submission, and the first one is still waiting.
  send(edit book, 1, 2, 0, outcome: sold(0))
  tab = open_with(book)
  expect tab.is_visible("Withdraw from Magazine 1")
  expect not tab.is_visible("Withdraw from Magazine 2")
  expect tab.texts(css(".chore p"))
    == ["Magazine 2 said yes to Member 1. Now withdraw it from 1 other magazine."]
  expect tab.texts(css(".recalls .masthead")) == ["Magazine 1", "Magazine 2"]
  expect tab.texts(css(".next")) == ["To be withdrawn", "Already accepted there"]
}

test "a story that's listed for withdrawal isn't asked after, until the breach is put right" {
  var book = small_book()
  book.put_magazine(Magazine { ..magazine(1), is_exclusive: true })
  for to in 1..=2 { send(edit book, 1, to, 100) }
  tab = open_with(book)
  expect chores(tab) == ["Story 1 is out against the rules"]
  expect tab.texts(css(".next")) == ["Out against the rules", "Out against the rules"]
  tab.click("Update Story 1 at Magazine 1")
  expect tab.is_visible("Edit…") and not tab.is_visible("Write an inquiry…")
  tab.press("escape")
  tab.click("Withdraw from Magazine 2")
  tab.click("Log the withdrawal")
  expect chores(tab) == ["Ask after Story 1"]
  tab.click("Update Story 1 at Magazine 1")
  expect tab.is_visible("Write an inquiry…")
}

test "a packet's letter that was left open is called off when another tab accepts one of its poems" {
  var book = poets.group()
  for to in [quill, heron] { post(edit book, "A B", to, "2027-02-01") }
  first = open_with(book)
  second = open_tab("/")
  update(first, "A at Quill", "Write an inquiry…")
  warning = "The log has changed since this was drafted, so don’t send it."
  expect first.value("Letter").contains("my poems “A” and “B”") and not first.is_visible(warning)
  update(second, "B at Heron", "Accepted…")
  second.click("Save")
  expect first.is_visible(warning)
  first.click("Log the inquiry")
  expect problem(first) == ["This was changed in another tab. Cancel, and open it again."]
  expect saved(first).submissions.values().all(it => it.inquiries.is_empty())
}

test "a packet gets one chore and one inquiry, which covers all its poems" {
  var book = poets.group()
  post(edit book, "A B C", quill, "2026-11-21")
  tab = open_with(book)
  expect chores(tab) == ["Ask after A, B, and C"]
  tab.click("Write an inquiry to Quill")
  expect tab.value("Letter").contains("whether my poems “A”, “B”, and “C”, which I sent on")
  tab.click("Log the inquiry")
  expect tab.count(css(".chore")) == 0 and tab.texts(css(".next")) == ["Ask again from Mar 31"]
  expect saved(tab).submissions.values().all(it => it.inquiries == [today])
  tab.click("Undo")
  expect saved(tab) == book
}

test "a last note counts the packet's inquiries, and leaves out a poem that has to be withdrawn" {
  var book = poets.group()
  post(edit book, "A", quill, "2026-09-01", asked: ["2026-12-15"])
  post(edit book, "B", quill, "2026-09-01", asked: ["2026-12-15", "2027-01-30"])
  post(edit book, "C", quill, "2026-09-01")
  post(edit book, "C", heron, "2026-09-01", outcome: sold(5))
  tab = open_with(book)
  expect chores(tab) == ["C has been accepted", "Time to take back A and B"]
  expect tab.has_text(css(".overdue p"), "for Quill. 2 inquiries have brought no decision.")
  tab.click("Write a last note to Quill")
  expect tab.value("Letter").contains("“A” and “B”") and not tab.value("Letter").contains("“C”")
  tab.click("Close it as unanswered")
  closed = saved(tab).submissions.values().filter(it => it.outcome == :unanswered(today))
  expect titles_of(book, closed) == "A B"
  expect chores(tab) == ["C has been accepted"]
  expect tab.texts(css(".recalls .masthead")) == ["Quill"]
}

test "a last note doesn't tell an editor who shortlisted the piece that nothing was heard" {
  asked: List<Text> = ["2026-12-15", "2027-01-30"]
  var book = poets.group()
  post(edit book, "S", heron, "2026-09-01", outcome: shortlisted("2026-12-01"), asked: asked)
  tab = open_with(book)
  tab.click("Write a last note to Heron")
  expect tab.value("Letter").contains(
    "\n\nAs I haven’t had a decision on my story “S”, which I sent on September 1, 2026, I’m withdrawing it so that I can send it elsewhere.\n\n"
  )
}

test "a last note that was left open can't be logged once another tab has logged the news" {
  first = open_with(at_quill("A B", "2026-09-01", asked: ["2026-12-15", "2027-01-30"]))
  second = open_tab("/")
  first.click("Write a last note to Quill")
  shortlist(second, "B", "2027-03-01")
  expect first.is_visible("The log has changed since this was drafted, so don’t send it.")
  first.click("Close it as unanswered")
  expect problem(first) == ["This was changed in another tab. Cancel, and open it again."]
  expect outcomes(first) == [:waiting, :shortlisted(today)]
}
