import test_tabs { css }
import ./browsing { open_with, update }
import ./rules/examples { days_ago, magazine, send, story }
import ./rules/pieces { Member }
import ./rules/submissions { Outcome }

with test_tabs

// Eight years of a busy group: 12 members, 80 magazines, 300 pieces and 3,000 submissions.
fn large_book() -> Logbook {
  var large = Logbook()
  for id in 0..12 {
    large.put_member(Member { id: MemberId(id), name: "Member {id}" })
  }

  for id in 0..80 {
    large.put_magazine(Magazine {
      ..magazine(id),
      is_exclusive: id < 8,
      rest_days: 7,
      max_at_once: 3,
    })
  }

  for id in 0..300 { large.put_piece(story(id, author: id % 12)) }
  for number in 0..3000 {
    ago = 3010 - number
    outcome: Outcome = if ago <= 110 { :waiting } else { :rejected(days_ago(ago - number % 97)) }
    send(edit large, number / 10, number % 80, ago, outcome: outcome)
  }

  large
}

test "years of submissions can be browsed and added to" {
  set_time_limit(120s)
  tab = open_with(large_book())
  expect tab.texts(css(".stats dd")) == ["100", "0", "2900"]
  update(tab, "Story 299 at Magazine 39", "Accepted…")
  tab.click("Save")
  expect tab.count(css(".recalls li")) == 9
  for address in ["/pieces", "/magazines", "/magazines/20", "/history", "/group"] {
    tab.visit(address)
  }
}
