import test_tabs { css, wait }
import ../browsing { open_with }
import ../rules/examples { days_ago, magazine, send, small_book, sold }
import ../rules/logbook { Logbook }
import ../rules/magazines { Magazine }

with test_tabs

// Magazine 1 has answered in 10, 20 and 30 days, and has kept two pieces for longer. So half are
// answered by day 30, and with no stated time, an inquiry is due on day 97.
fn busy_book() -> Logbook {
  var book = small_book()
  book.put_magazine(Magazine { ..magazine(2), stated_days: 43 })
  for took in [10, 20, 30] {
    send(edit book, 2, 1, 200, outcome: :rejected(days_ago(200 - took)))
  }

  send(edit book, 3, 2, 49)
  send(edit book, 1, 1, 60)
  send(edit book, 3, 1, 100)
  send(edit book, 2, 3, 20, outcome: sold(5))
  send(edit book, 1, 4, 20, outcome: :withdrawn(days_ago(1)))
  book
}

test "each wait is shown against its magazine's reply time, with the longest first" {
  tab = open_with(busy_book())
  expect tab.texts(css(".pending .title")) == ["Story 3", "Story 1", "Story 3"]
  expect tab.texts(css(".waited"))
    == ["Day 100 · usually 30 days", "Day 60 · usually 30 days", "Day 49"]
  expect tab.texts(css(".next")) == ["Inquiry due", "Ask from Apr 7", "Ask from Mar 2"]
  expect tab.attribute(css(".pending:nth-child(2) .fill"), "style") == "width: 61%;"
  expect tab.attribute(css(".pending:nth-child(2) .notch"), "style") == "left: 30%;"
}

test "choosing a writer shows just their work, still judged by everyone's replies" {
  tab = open_with(busy_book())
  expect tab.texts(css(".stats dd")) == ["3", "1", "3"]
  tab.click("Member 2")
  expect tab.texts(css("h1")) == ["Member 2’s desk"]
  expect tab.texts(css(".stats dd")) == ["2", "0", "0"]
  expect tab.texts(css(".waited")) == ["Day 100 · usually 30 days", "Day 49"]
}

test "a page that's left open overnight moves on to the next day" {
  tab = open_with(busy_book())
  wait(16h)
  expect tab.is_visible("Tuesday, March 2, 2027")
  expect tab.texts(css(".next")) == ["Inquiry due", "Ask from Apr 7", "Inquiry due"]
}
