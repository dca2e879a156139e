import test_tabs { css, open_tab }
import ../browsing {
  begin_submission, chores, open_with, outcomes, problem, saved, update, warnings,
}
import ../rules/examples {
  date, days_ago, magazine, send, shortlisted, small_book, sold, submission, today,
}
import ../rules/logbook { Logbook }
import ../rules/magazines { Magazine }
import ../rules/poets { at_quill, heron }
import ../rules/submissions { Sale }

with test_tabs

// Magazine 1 demands exclusivity, and story 1 is out at magazine 2.
fn one_out() -> Logbook {
  var book = small_book()
  book.put_magazine(Magazine { ..magazine(1), is_exclusive: true, rights_months: 6 })
  send(edit book, 1, 2, 20)
  book
}

test "a submission is logged once, even by a double click, and is there after a reload" {
  tab = open_with(small_book())
  begin_submission(tab, "Story 2", "Magazine 3")
  tab.type("Sent on", "2027-02-20")
  tab.double_click("Save")
  tab.reload()
  expect tab.texts(css(".pending .what a")) == ["Story 2", "Magazine 3"]
  expect tab.texts(css(".waited")) == ["Day 9"]
}

test "an exclusive magazine isn't offered for a piece that's out, but the mistake can be logged" {
  tab = open_with(one_out())
  begin_submission(tab, "Story 1", "Magazine 1")
  expect tab.count(css("optgroup[label='It may go here today'] option")) == 2
  expect warnings(tab) == ["Magazine 1 demands exclusivity, and this is out elsewhere."]
  tab.click("Log it anyway")
  begin_submission(tab, "Story 1", "Magazine 3")
  expect tab.count(css("optgroup[label='It may go here today'] option")) == 0
  expect warnings(tab) == ["Magazine 1 is reading it exclusively, so it can’t go anywhere else."]
}

test "the magazine that was chosen first stays chosen when a piece regroups the list" {
  tab = open_with(one_out())
  tab.click("Log a submission")
  tab.type("Magazine", "Magazine 3")
  tab.type("Piece", "Story 2")
  expect tab.value("Magazine") == "3"
}

test "a form that's half filled, repeated or misdated saves nothing" {
  tab = open_with(one_out())
  tab.click("Log a submission")
  tab.click("Save")
  tab.type("Piece", "Story 1")
  tab.type("Magazine", "Magazine 2")
  tab.click("Log it anyway")
  expect problem(tab) == ["This piece is already waiting at that magazine."]
  tab.type("Magazine", "Magazine 3")
  tab.type("Sent on", "2027-03-02")
  tab.click("Save")
  expect problem(tab) == ["That date hasn’t come yet."]
  tab.click("Cancel")
  expect saved(tab) == one_out()
}

test "a rejection closes a submission, and Undo opens it again" {
  tab = open_with(one_out())
  update(tab, "Story 1 at Magazine 2", "Rejected…")
  tab.type("Replied on", "2027-02-27")
  tab.type("Note", " Close, they said. ")
  tab.click("Save")
  expect saved(tab).submissions.values().map(it => (it.outcome, it.note))
    == [(:rejected(days_ago(2)), "Close, they said.")]
  expect tab.is_visible("Nothing is waiting for a reply.")
  tab.click("Undo")
  expect saved(tab) == one_out()
}

test "an old acceptance can be logged in one go, with its magazine's usual rights" {
  tab = open_with(one_out())
  begin_submission(tab, "Story 3", "Magazine 1")
  tab.type("Sent on", "2025-01-10")
  tab.type("Outcome", "Accepted")
  tab.type("Replied on", "2025-03-01")
  tab.type("Publication date", "2025-09-15")
  tab.click("Save")
  sale = Sale { accepted: date("2025-03-01"), published: date("2025-09-15"), rights_months: 6 }

  expect saved(tab).history(PieceId(3)).map(it => it.outcome) == [:accepted(sale)]
}

test "a form that was left open doesn't overwrite another tab's news" {
  first = open_with(one_out())
  second = open_tab("/")
  update(first, "Story 1 at Magazine 2", "Edit…")
  update(second, "Story 1 at Magazine 2", "Rejected…")
  second.click("Save")
  first.click("Save")
  expect problem(first) == ["This was changed in another tab. Cancel, and open it again."]
  expect saved(first).submissions.values().map(it => it.outcome) == [:rejected(today)]
}

test "two tabs both keep what they log, and Undo goes once it could erase the other's work" {
  first = open_with(one_out())
  second = open_tab("/")
  begin_submission(first, "Story 2", "Magazine 3")
  begin_submission(second, "Story 3", "Magazine 4")
  first.click("Save")
  expect first.is_visible("Undo")
  second.click("Save")
  expect not first.is_visible("Undo") and first.count(css(".pending")) == 3
}

test "an acceptance starts with its magazine's usual months of rights" {
  var book = one_out()
  send(edit book, 2, 1, 20)
  tab = open_with(book)
  update(tab, "Story 2 at Magazine 1", "Accepted…")
  expect tab.value("Months of rights") == "6"
}

test "Undo takes back only the latest change" {
  tab = open_with(one_out())
  for piece in ["Story 2", "Story 3"] {
    begin_submission(tab, piece, "Magazine 3")
    tab.click("Save")
  }

  tab.click("Undo")
  expect tab.texts(css(".pending .title")) == ["Story 1", "Story 2"] and not tab.is_visible("Undo")
}

test "a reply that's being logged as a second submission gets a warning" {
  tab = open_with(one_out())
  begin_submission(tab, "Story 1", "Magazine 2")
  tab.type("Outcome", "Rejected")
  expect warnings(tab) == [
    "Magazine 2 is reading it now. To say what came of that, cancel this and use its Update menu.",
  ]
}

test "correcting an acceptance's magazine keeps the months of rights that were agreed" {
  var book = small_book()
  send(edit book, 1, 1, 500, outcome: sold(450, published: days_ago(400), months: 24))
  tab = open_with(book, address: "/pieces/1")
  update(tab, "Story 1 at Magazine 1", "Edit…")
  tab.type("Magazine", "Magazine 2")
  tab.click("Save")
  expect tab.texts(css(".hold")) == ["Magazine 2 has the rights until Jan 25, 2028."]
}

test "what's entered is what's saved, whichever field is filled in last" {
  set_time_limit(120s)
  var book = one_out()
  send(edit book, 2, 3, 500, outcome: sold(450, published: days_ago(400), months: 24))
  tab = open_with(book, address: "/pieces/2")
  if each(true, false) {
    update(tab, "Story 2 at Magazine 3", "Edit…")
  } else {
    tab.click("Log a submission")
    tab.type("Outcome", "Accepted")
  }

  entries = [
    ("Piece", "Story 3"),
    ("Magazine", "Magazine 1"),
    ("Sent on", "2025-01-10"),
    ("Replied on", "2025-03-01"),
    ("Publication date", "2025-09-15"),
    ("Months of rights", "18"),
    ("Note", "No. 7"),
  ]
  first = each(0..entries.size)
  for i in 0..entries.size {
    (field, text) = entries[(first + i) % entries.size]
    tab.type(field, text)
  }

  tab.click("Save")
  sale = Sale { accepted: date("2025-03-01"), published: date("2025-09-15"), rights_months: 18 }

  expect saved(tab).history(PieceId(3)).map(it => (Int(it.magazine), it.sent, it.outcome, it.note))
    == [(1, date("2025-01-10"), :accepted(sale), "No. 7")]
}

test "a submission can't be moved to after its own inquiries" {
  var book = small_book()
  asked = [days_ago(250), days_ago(200)]
  book.put_submission(Submission { ..submission(1, 1, 1, 400), inquiries: asked }, today)
  tab = open_with(book)
  update(tab, "Story 1 at Magazine 1", "Edit…")
  tab.type("Sent on", "{days_ago(100)}")
  tab.click("Save")
  expect saved(tab) == book
  expect problem(tab)
    == ["An inquiry is dated before this was sent. Edit the date, or remove the inquiry."]
}

test "a decision doesn't take the shortlisting's date, unless that's typed" {
  tab = open_with(at_quill("S", "2026-11-01", outcome: shortlisted("2027-01-10")))
  update(tab, "S at Quill", "Edit…")
  tab.type("Outcome", "Rejected")
  expect tab.value("Replied on") == "2027-03-01"
  tab.type("Outcome", "Shortlisted")
  expect tab.value("Shortlisted on") == "2027-01-10"
  tab.type("Shortlisted on", "2027-02-09")
  tab.type("Outcome", "Rejected")
  tab.click("Save")
  expect outcomes(tab) == [:rejected(date("2027-02-09"))]
}

test "news that's logged as a second submission is refused, and pointed to the first" {
  book = at_quill("S", "2027-02-01")
  tab = open_with(book, address: "/pieces/6")
  tab.click("Log a submission")
  tab.type("Magazine", "Quill")
  tab.type("Outcome", "Shortlisted")
  expect warnings(tab)
    == ["Quill is reading it now. To say what came of that, cancel this and use its Update menu."]
  tab.click("Log it anyway")
  expect problem(tab) == ["This piece is already waiting at that magazine."] and saved(tab) == book
}

test "a closed submission keeps its date when its outcome is changed" {
  book = at_quill("S", "2026-06-01", outcome: :unanswered(date("2026-12-01")))
  tab = open_with(book, address: "/history")
  update(tab, "S at Quill", "Edit…")
  expect tab.value("Given up on") == "2026-12-01"
  tab.type("Outcome", "Shortlisted")
  expect tab.value("Shortlisted on") == "2026-12-01"
  tab.click("Save")
  tab.visit("/")
  expect chores(tab) == ["Ask after S"]
}

test "a magazine's conditions are a warning only for a new submission that's still open" {
  var book = at_quill("S", "2027-02-01")
  book.put_magazine(Magazine { ..heron, takes_stories: false })
  tab = open_with(book)
  begin_submission(tab, "S", "Heron")
  for (outcome, doing) in [("Waiting", "sending"), ("Shortlisted", "logging")] {
    tab.type("Outcome", outcome)
    expect tab.texts(css("dialog strong")) == ["Think twice before {doing} this"]
    expect warnings(tab) == ["Heron takes only poems."]
  }

  tab.type("Outcome", "Rejected")
  expect warnings(tab) == []
  tab.click("Cancel")
  update(tab, "S at Quill", "Edit…")
  tab.type("Magazine", "Heron")
  expect warnings(tab) == []
}

test "the date has the focus only when the form is opened to log a new outcome" {
  tab = open_with(at_quill("S", "2027-02-01", outcome: shortlisted("2027-02-10")))
  (item, focused) = each(("Rejected…", "Replied on"), ("Edit…", "Piece"))
  update(tab, "S at Quill", item)
  expect tab.is_focused(focused)
}
