import test_tabs { css, open_blank_tab, wait }
import ../browsing { chores, encoded, open_with, overwrite, problem, update, update_packet }
import ../rules/examples { date, days_ago, magazine, send, small_book, sold }
import ../rules/logbook { Logbook }
import ../rules/magazines { Magazine }
import ../rules/poets { post, quill }

with test_tabs

// Magazine 1 has answered in 10, 20 and 30 days, and has kept two pieces for longer. So half are
// answered by day 30, and with no stated time, an inquiry is due on day 97.
fn busy_book() -> Logbook {
  var book = small_book()
  book.put_magazine(Magazine { ..magazine(2), stated_days: 43 })
  for took in [10, 20, 30] {
    send(edit book, 2, 1, 200, outcome: :rejected(days_ago(200 - took)))
  }

  send(edit book, 3, 2, 49)
  send(edit book, 1, 1, 60)
  send(edit book, 3, 1, 100)
  send(edit book, 2, 3, 20, outcome: sold(5))
  send(edit book, 1, 4, 20, outcome: :withdrawn(days_ago(1)))
  book
}

test "each wait is shown against its magazine's reply time, with the longest first" {
  tab = open_with(busy_book())
  expect tab.texts(css(".pending .title")) == ["Story 3", "Story 1", "Story 3"]
  expect tab.texts(css(".waited"))
    == ["Day 100 · usually 30 days", "Day 60 · usually 30 days", "Day 49"]
  expect tab.texts(css(".next")) == ["Inquiry due", "Ask from Apr 7", "Ask from Mar 2"]
  expect tab.attribute(css(".pending:nth-child(2) .fill"), "style") == "width: 61%;"
  expect tab.attribute(css(".pending:nth-child(2) .notch"), "style") == "left: 30%;"
}

test "choosing a writer shows just their work, still judged by everyone's replies" {
  tab = open_with(busy_book())
  expect tab.texts(css(".stats dd")) == ["3", "0", "1", "3"]
  tab.click("Member 2")
  expect tab.texts(css("h1")) == ["Member 2’s desk"]
  expect tab.texts(css(".stats dd")) == ["2", "0", "0", "0"]
  expect tab.texts(css(".waited")) == ["Day 100 · usually 30 days", "Day 49"]
}

test "a page that's left open overnight moves on to the next day" {
  tab = open_with(busy_book())
  wait(16h)
  expect tab.is_visible("Tuesday, March 2, 2027")
  expect tab.texts(css(".next")) == ["Inquiry due", "Ask from Apr 7", "Inquiry due"]
}

test "the margin says what's lying idle, and when rights return" {
  var book = small_book()
  book.put_magazine(Magazine { ..magazine(4), takes_reprints: true })
  for id in 4..=5 { book.put_piece(examples.story(id)) }
  send(edit book, 1, 1, 500, outcome: sold(450))
  send(edit book, 2, 1, 500, outcome: sold(450, published: date("2026-03-11")))
  send(edit book, 3, 1, 500, outcome: sold(450, published: date("2026-03-01")))
  send(edit book, 4, 1, 5)
  tab = open_with(book)
  expect tab.texts(css("#rights :is(a, small)")) == [
    "Story 3",
    "Back since Mar 1",
    "Story 2",
    "Back on Mar 11, in 10 days",
    "Story 1",
    "Needs a publication date",
  ]
  expect tab.texts(css("#ready :is(a, small)"))
    == ["Story 3", "May go to Magazine 4", "Story 5", "May go to Magazine 1 or 3 others"]
}

test "an empty log leads through its first magazine, piece and submission" {
  tab = open_with(Logbook())
  expect tab.is_disabled("Log a submission")
  tab.click("Add a magazine")
  tab.type("Name", "Kestrel")
  tab.click("Save")
  tab.click("Add a piece")
  tab.type("Title", "Frost")
  tab.type("Writer", "Noor")
  tab.type("Length in words", "900")
  tab.click("Save")
  tab.click("Log Frost as sent to Kestrel")
  tab.click("Save")
  tab.click("Desk")
  expect tab.texts(css(".pending .what a")) == ["Frost", "Kestrel"]
}

test "a writer's desk and a piece's page have only their own chores and rights" {
  tab = open_with(busy_book())
  expect chores(tab) == ["Ask after Story 3"]
  expect tab.texts(css("#rights a")) == ["Story 2"]
  tab.click("Member 2")
  expect tab.count(css(".chore")) == 1 and tab.count(css("#rights a")) == 0
  tab.click("Member 1")
  expect tab.count(css(".chore")) == 0 and tab.count(css("#rights a")) == 1
  tab.visit("/pieces/1")
  expect tab.count(css(".chore")) == 0
  tab.visit("/pieces/3")
  expect tab.count(css(".chore")) == 1
}

test "today is the computer's own day, and not Greenwich's" {
  tab = open_blank_tab()
  tab.set_time_zone("Pacific/Honolulu")
  tab.visit("/")
  expect tab.is_visible("Sunday, February 28, 2027")
}

test "a long list of chores, or of withdrawals, is shown whole" {
  var book = small_book()
  for id in 2..=41 {
    book.put_magazine(magazine(id))
    send(edit book, 1, id, 10)
    send(edit book, 2, id, 100)
  }

  send(edit book, 1, 1, 10, outcome: sold(1))
  tab = open_with(book)
  expect tab.texts(css(".recalls .masthead")) == List.filled_by(40, i => "Magazine {i + 2}")
  expect tab.count(css(".overdue")) == 40 and tab.count(css(".pending")) == 80
}

test "a submission that was withdrawn or given up counts as neither out nor rejected" {
  var book = small_book()
  send(edit book, 1, 1, 200, outcome: :unanswered(days_ago(1)))
  send(edit book, 1, 2, 200, outcome: :withdrawn(days_ago(1)))
  expect open_with(book).texts(css(".stats dd")) == ["0", "0", "0", "0"]
}

test "a packet is one row with its waiting poems, each of which can be updated alone" {
  var book = poets.group()
  post(edit book, "A B C S E", quill, "2027-02-01")
  tab = open_with(book)
  expect tab.texts(css(".pending .what > :first-child")) == ["A packet of 3 poems", "S", "E"]
  expect tab.texts(css(".stats dd")) == ["5", "0", "0", "0"]
  update(tab, "B at Quill", "Withdrawn…")
  tab.click("Save")
  expect tab.texts(css(".poems .title")) == ["A", "C"] and tab.count(css(".pending")) == 3
}

test "a packet's row, chore, menu and forms outlast a poem that another tab deletes" {
  var book = poets.group()
  post(edit book, "A B", quill, "2026-11-21")
  tab = open_with(book)
  item: Text? = each(none, "Log the reply…", "Write an inquiry…", "Correct the packet…")
  if item is some(opening) {
    update_packet(tab, "Nov 21, 2026 to Quill", opening)
  } else {
    tab.click("Update A at Quill")
  }

  book.remove_piece(poets.piece("A").id)
  overwrite(tab, encoded(book))
  if item is not none {
    tab.click(css("dialog .primary"))
    expect problem(tab) == ["This was changed in another tab. Cancel, and open it again."]
    tab.click("Cancel")
  }

  expect chores(tab) == ["Ask after B"]
  expect tab.texts(css(".pending a")) == ["B", "Quill"]
}
