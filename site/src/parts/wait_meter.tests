// What a row says to do next. Today is March 1, 2027.
import test_tabs { css }
import ../browsing { chores, open_with }
import ../rules/examples { date, sold }
import ../rules/magazines { Magazine }
import ../rules/poets { at_quill, lantern, post, quill }

with test_tabs

test "a day that was learned from a few replies moves to the customary one once it's outlasted" {
  (sent, next, why) = each(
    ("2027-01-21", "Ask from Mar 9", "It answers nine in ten within 40 days."),
    ("2027-01-20", "Ask from Apr 27", "It states no reply time, so it gets the customary 90 days."),
  )

  var book = at_quill("S", sent)
  post(edit book, "A", quill, "2026-06-01", outcome: :rejected(date("2026-06-21")))
  post(edit book, "B", quill, "2026-07-01", outcome: :rejected(date("2026-07-31")))
  post(edit book, "C", quill, "2026-08-01", outcome: :rejected(date("2026-09-10")))
  tab = open_with(book)
  expect tab.texts(css(".next")) == [next]
  tab.visit("/magazines/1")
  expect tab.has_text(css(".when-to-ask"), why)
}

test "two early inquiries count toward giving up, from the day that the first would have been due" {
  (sent, to_do, next): (Text, List<Text>, Text) = each(
    ("2026-11-24", ["Time to take back S"], "Time to move on"),
    ("2026-11-25", [], "Wait until Mar 2"),
  )

  tab = open_with(at_quill("S", sent, asked: ["2026-12-01", "2026-12-02"]))
  expect chores(tab) == to_do and tab.texts(css(".next")) == [next]
}

test "a packet whose poems are listed for different reasons is only said to be withdrawn" {
  var book = at_quill("A B", "2027-02-01")
  book.put_magazine(Magazine { ..lantern, is_exclusive: true })
  post(edit book, "A", quill, "2027-02-20", outcome: sold(1))
  post(edit book, "B", lantern, "2027-02-02")
  tab = open_with(book)
  expect tab.texts(css(".listing")) == ["Already accepted there", "Out against the rules"]
  expect tab.texts(css(".packet .next")) == ["To be withdrawn"]
}
