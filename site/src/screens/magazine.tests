import test_tabs { css }
import ../browsing { cells, open_with, update }
import ../rules/examples { date, days_ago, magazine, period, send, small_book, sold }
import ../rules/logbook { Logbook }
import ../rules/poets { post, quill }

with test_tabs

// Magazine 1 has answered in 10, 20 and 30 days. One more was withdrawn on day 15, and two are
// still out, on days 45 and 60. So 1/6 are answered by day 10, 1 - 5/6 × 3/4 = 3/8 by day 20, and
// 1 - 5/8 × 2/3 = 7/12 by day 30.
fn with_a_backlog() -> Logbook {
  var book = small_book()
  book.put_magazine(Magazine { ..magazine(1), stated_days: 50 })
  send(edit book, 2, 1, 200, outcome: :rejected(days_ago(190)))
  send(edit book, 2, 1, 150, outcome: :withdrawn(days_ago(135)))
  send(edit book, 2, 1, 100, outcome: :rejected(days_ago(80)))
  send(edit book, 2, 1, 50, outcome: sold(20))
  send(edit book, 1, 1, 45)
  send(edit book, 3, 1, 60)
  book
}

test "a magazine's figures count those still unanswered" {
  tab = open_with(with_a_backlog(), address: "/magazines/1")
  expect tab.texts(css(".stats dd")) == ["30 days", "50 days", "2", "1 of 3"]
  expect tab.texts(css(".evidence")) == [
    "Learned from 3 replies, and 3 submissions with none. The replies alone would say 20 days, which flatters it.",
  ]
  expect tab.texts(css(".when-to-ask"))
    == ["Its guidelines say 50 days. With a week’s grace, an inquiry is polite from day 57."]
}

test "the chart steps up at each reply, and marks each silence" {
  tab = open_with(with_a_backlog(), address: "/magazines/1")
  expect tab.texts(css(".tick")) == ["0", "10", "20", "30", "40", "50", "60", "70"]
  expect tab.attribute(css(".plot svg"), "viewBox") == "0 0 70 100"
  expect tab.attribute(css(".curve"), "points")
    == "0,100 10,100 10,83 20,83 20,62 30,62 30,42 60,42"
  expect tab.attribute(css(".alone"), "points") == "0,100 10,100 10,67 20,67 20,33 30,33 30,0 30,0"
  expect tab.attribute(css(".ask"), "style") == "left: 81.4%;"
  expect tab.count(css(".silence")) == 3
  expect tab.attribute(css(".silence:last-child"), "style") == "left: 85.7%; bottom: 58%;"
}

test "a new reply is learned at once" {
  tab = open_with(with_a_backlog())
  for piece in ["Story 1", "Story 3"] {
    update(tab, "{piece} at Magazine 1", "Rejected…")
    tab.click("Save")
  }

  tab.visit("/magazines/1")
  expect tab.texts(css(".when-to-ask")) == [
    "It answers nine in ten within 60 days. With a week’s grace, an inquiry is polite from day 67.",
  ]
}

test "the list has each magazine's terms and figures" {
  var book = with_a_backlog()
  book.put_magazine(Magazine {
    ..magazine(2),
    is_exclusive: true,
    takes_stories: false,
    periods: [period((4, 1), (4, 30))],
  })

  tab = open_with(book, address: "/magazines")
  expect cells(tab, 1)
    == ["Magazine 1", "Stories and poems", "Simultaneous", "Open", "30 days", "2", "1 of 3"]
  expect cells(tab, 2)
    == ["Magazine 2", "Poems", "Exclusive", "Closed until Apr 1", "not known yet", "0", "0 of 0"]
}

test "an exclusive magazine is offered only pieces that are out nowhere" {
  var book = small_book()
  book.put_magazine(Magazine { ..magazine(1), is_exclusive: true })
  book.put_magazine(Magazine { ..magazine(2), is_exclusive: true })
  send(edit book, 1, 3, 5)
  send(edit book, 2, 2, 5)
  tab = open_with(book, address: "/magazines/1")
  expect tab.texts(css("#candidates .title")) == ["Story 3"]
  expect tab.texts(css(".evidence"))
    == ["The group has had 0 replies from it. It takes 3 to learn its pace."]
  tab.visit("/magazines/4")
  expect tab.texts(css("#candidates .title")) == ["Story 1", "Story 3"]
}

test "a contact that's neither kind of address isn't made a link" {
  for contact in ["Ask Sam", "sam", "javascript:alert(1)"] {
    var book = small_book()
    book.put_magazine(Magazine { ..magazine(1), contact })
    tab = open_with(book, address: "/magazines/1")
    expect tab.texts(css("hgroup p")) == ["Open · {contact}"] and tab.count(css("hgroup a")) == 0
  }
}

test "one rejection of four poems is one reply, though the totals count each" {
  var book = poets.group()
  post(edit book, "A B C D", quill, "2027-02-17", outcome: :rejected(date("2027-02-27")))
  tab = open_with(book, address: "/magazines/1")
  expect tab.texts(css(".stats dd")) == ["–", "–", "0", "0 of 4"]
  expect tab.texts(css(".evidence"))
    == ["The group has had 1 reply from it. It takes 3 to learn its pace."]

  post(edit book, "S", quill, "{days_ago(50)}", outcome: :rejected(days_ago(10)))
  post(edit book, "E", quill, "{days_ago(70)}", outcome: :rejected(days_ago(10)))
  later = open_with(book, address: "/magazines/1")
  expect later.texts(css(".stats dd")) == ["40 days", "–", "0", "0 of 6"]
  expect later.texts(css(".evidence")) == ["Learned from 3 replies."]
  later.visit("/")
  expect later.texts(css(".stats dd")) == ["0", "0", "0", "6"]
}
