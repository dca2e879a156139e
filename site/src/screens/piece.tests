import test_tabs { css, open_tab, role }
import ../browsing { open_with, saved, update }
import ../rules/examples { date, days_ago, magazine, period, send, small_book, sold, story }
import ../rules/logbook { Logbook }
import ../rules/pieces { Count }
import ../rules/poets { at_quill, heron, lantern, post, quill, story_at_two }

with test_tabs

// Magazine 1 is exclusive, 2 is open until March 20, and 3 takes reprints and has replied in 5
// days.
fn varied() -> Logbook {
  var book = small_book()
  book.put_magazine(Magazine { ..magazine(1), is_exclusive: true, stated_days: 45 })
  book.put_magazine(Magazine { ..magazine(2), periods: [period((12, 1), (3, 20))] })
  book.put_magazine(Magazine { ..magazine(3), takes_reprints: true })
  book.put_magazine(Magazine { ..magazine(4), periods: [period((9, 1), (9, 30))] })
  for _ in 0..3 { send(edit book, 3, 3, 50, outcome: :rejected(days_ago(45))) }
  book
}

test "the quickest magazine comes first, and the others say why not" {
  tab = open_with(varied(), address: "/pieces/1")
  expect tab.texts(css("#free .masthead")) == ["Magazine 3", "Magazine 1", "Magazine 2"]
  expect tab.texts(css("#free small")) == [
    "Usually replies in 5 days",
    "Says it replies within 45 days",
    "Reply time not known yet · open through Mar 20",
  ]
  expect tab.texts(css("#not-today li")) == ["Magazine 4 is closed until Sep 1."]
}

test "sending a piece out takes the exclusive magazine off its list" {
  tab = open_with(varied(), address: "/pieces/1")
  tab.click("Log Story 1 as sent to Magazine 2")
  tab.click("Save")
  expect tab.texts(css("#free .masthead")) == ["Magazine 3"]
  expect tab.texts(css("#not-today li")) == [
    "Magazine 1 demands exclusivity, and this is out elsewhere.",
    "Magazine 2 is reading it now.",
    "Magazine 4 is closed until Sep 1.",
  ]
}

test "a piece that can go nowhere says what came of it at each magazine, or that it's closed" {
  var book = at_quill("S", "2026-06-01", outcome: :rejected(date("2026-07-01")))
  post(edit book, "S", heron, "2026-06-01", outcome: :withdrawn(date("2026-07-01")))
  post(edit book, "S", lantern, "2026-06-01", outcome: :unanswered(date("2026-12-01")))
  september = period((9, 1), (9, 30))
  book.put_magazine(Magazine { ..magazine(4), name: "Wren", periods: [september], is_closed: true })
  tab = open_with(book, address: "/pieces/6")
  expect tab.is_visible("None of the group’s magazines can take it today.")
  expect tab.texts(css("#not-today li")) == [
    "Heron had it before it was withdrawn.",
    "Lantern had it, and never answered.",
    "Quill has turned it down.",
    "Wren is closed until further notice.",
  ]
}

test "an exclusive magazine empties the list until it answers" {
  tab = open_with(varied(), address: "/pieces/1")
  tab.click("Log Story 1 as sent to Magazine 1")
  tab.click("Save")
  expect tab.count(css("#free")) == 0
  expect tab.texts(css(".hold"))
    == ["Magazine 1 is reading it exclusively, so it can’t go anywhere else."]
  update(tab, "Story 1 at Magazine 1", "Rejected…")
  tab.click("Save")
  expect tab.texts(css("#free .masthead")) == ["Magazine 3", "Magazine 2"]
}

test "a publication date sets when the rights return, and then it goes out as a reprint" {
  var book = varied()
  send(edit book, 1, 1, 500, outcome: sold(400))
  tab = open_with(book, address: "/pieces/1")
  expect tab.texts(css(".terms")) == ["No publication date yet"]
  expect tab.is_visible("No other magazine is reading it, so there’s nobody to tell.")
  tab.click("Enter the publication date")
  expect tab.is_focused("Publication date")
  tab.type("Publication date", "2026-03-02")
  tab.click("Save")
  expect tab.texts(css(".hold")) == ["Magazine 1 has the rights until Mar 2."]
  update(tab, "Story 1 at Magazine 1", "Edit…")
  tab.type("Months of rights", "6")
  tab.click("Save")
  expect tab.texts(css(".terms")) == ["Published Mar 2, 2026 · rights returned Sep 2, 2026"]
  expect tab.is_visible("Where it may go today, as a reprint")
  expect tab.texts(css("#free .masthead")) == ["Magazine 3"]
}

test "a writer whose piece two magazines have accepted isn't told that there's nobody to tell" {
  var book = varied()
  send(edit book, 1, 2, 50, outcome: sold(3))
  send(edit book, 1, 4, 50, outcome: sold(2))
  tab = open_with(book, address: "/pieces/1")
  expect not tab.screen().contains("nobody to tell")
  expect tab.texts(css(".rivals")) == [
    "Magazine 2 and Magazine 4 have each accepted it. Unless they’ve agreed to share it, choose one and tell the rest.",
  ]
}

test "its travels are drawn to scale, from the first sending to the return of the rights" {
  var book = varied()

  // The rights return on June 9, which is 100 days from today, so the picture covers 200 days.
  send(edit book, 1, 2, 60, outcome: sold(20, published: date("2027-03-09"), months: 3))
  send(edit book, 1, 1, 100, outcome: :rejected(days_ago(70)))
  send(edit book, 1, 3, 50)
  tab = open_with(book, address: "/pieces/1")
  expect tab.texts(css(".dates")) == [
    "Nov 21, 2026 to Dec 21, 2026 · 30 days",
    "Dec 31, 2026 to Feb 9 · 40 days",
    "Sent Jan 10 · 50 days so far",
  ]
  bars = [1, 2, 3].map(row => tab.attribute(css(".leg:nth-child({row}) .bar"), "style") else "")
  expect bars == ["left: 0%; right: 85%;", "left: 20%; right: 60%;", "left: 25%; right: 50%;"]
  expect tab.attribute(css(".rights"), "style") == "left: 40%; right: 0%;"
}

test "a deleted submission frees its magazine, and a piece that isn't there says so" {
  tab = open_with(varied(), address: "/pieces/1")
  tab.click("Log Story 1 as sent to Magazine 1")
  tab.click("Save")
  update(tab, "Story 1 at Magazine 1", "Delete")
  expect tab.count(css("#free li")) == 3
  tab.visit("/pieces/99")
  expect tab.is_visible("There’s no such piece")
}

test "its bars have room to be seen" {
  var book = varied()
  send(edit book, 1, 3, 50)
  tab = open_with(book, address: "/pieces/1")
  for width in [1280, 390] {
    tab.resize(width, 800)
    expect tab.bounding_box(css(".bar")).width > 250.0
  }
}

test "a magazine that's over its limit is said to have all that it has, as the limit counts them" {
  (max_per_packet, has): (Count?, Text) = each((none, "3 pieces"), (5, "2 packets or stories"))
  var book = poets.group(terms: Magazine { ..quill, max_at_once: 1, max_per_packet })
  post(edit book, "A B C", quill, "2027-02-01")
  if max_per_packet is not none { post(edit book, "D", quill, "2027-03-01") }
  tab = open_with(book, address: "/pieces/6")
  expect tab.texts(css("#not-today li"))
    == ["Quill already has {has} by this writer, and its limit is 1."]
}

test "deleting a piece that has been sent asks first, and can be undone" {
  var book = small_book()
  send(edit book, 1, 1, 10)
  tab = open_with(book, address: "/pieces/1")
  tab.click(role(:button, "Delete"))
  tab.click("Cancel")
  expect saved(tab) == book
  tab.click(role(:button, "Delete"))
  tab.click("Delete it")
  expect tab.texts(css("tbody .title")) == ["Story 2", "Story 3"]
  tab.click("Undo")
  expect saved(tab) == book
}

test "deleting a piece saves the log with just it and its submissions gone" {
  var book = small_book()
  for piece in 2..=3 { send(edit book, piece, 1, 10) }
  without = copy book
  book.put_piece(story(4))
  send(edit book, 4, 1, 10)
  send(edit book, 4, 2, 10, outcome: sold(1))
  tab = open_with(book, address: "/pieces/4")
  tab.click(role(:button, "Delete"))
  tab.click("Delete it")
  expect saved(tab) == without
}

test "a piece isn't deleted once another tab has renamed it, but is if that renamed another" {
  (renamed, is_refused) = each(("S", true), ("A", false))
  first = open_with(story_at_two(), address: "/pieces/6")
  first.click(role(:button, "Delete"))
  second = open_tab("/pieces/{Int(poets.piece(renamed).id)}")
  second.click("Edit")
  second.type("Title", "Frost")
  second.click("Save")
  first.click("Delete it")
  expect saved(first).pieces.has(poets.piece("S").id) == is_refused
  expect saved(first).pieces.any((_, it) => it.title == "Frost")
  expect first.is_visible("This was changed in another tab, so nothing was deleted.") == is_refused
}
