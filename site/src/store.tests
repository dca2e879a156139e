import test_tabs { css, open_tab }
import ./browsing { add_member, open_with, saved, update }
import ./rules/examples { days_ago, magazine, send, small_book, story }
import ./rules/pieces { Member }
import ./rules/submissions { Outcome }

with test_tabs

// Eight years of a busy group: 12 members, 80 magazines, 300 pieces and 3,000 submissions.
fn large_book() -> Logbook {
  var large = Logbook()
  for id in 0..12 {
    large.put_member(Member { id: MemberId(id), name: "Member {id}" })
  }

  for id in 0..80 {
    large.put_magazine(Magazine {
      ..magazine(id),
      is_exclusive: id < 8,
      rest_days: 7,
      max_at_once: 3,
    })
  }

  for id in 0..300 { large.put_piece(story(id, author: id % 12)) }
  for number in 0..3000 {
    ago = 3010 - number
    outcome: Outcome = if ago <= 110 { :waiting } else { :rejected(days_ago(ago - number % 97)) }
    send(edit large, number / 10, number % 80, ago, outcome: outcome)
  }

  large
}

test "years of submissions can be browsed and added to" {
  set_time_limit(120s)
  tab = open_with(large_book())
  expect tab.texts(css(".stats dd")) == ["100", "0", "2900"]
  update(tab, "Story 299 at Magazine 39", "Accepted…")
  tab.click("Save")
  expect tab.count(css(".recalls li")) == 9
  for address in ["/pieces", "/magazines", "/magazines/20", "/history", "/group"] {
    tab.visit(address)
  }
}

test "Undo in a tab whose save failed doesn't erase what another tab has saved since" {
  first = open_with(small_book(), address: "/group")
  first.set_storage_full(true)
  add_member(first, "Noor")
  first.set_storage_full(false)
  add_member(open_tab("/group"), "Asha")
  first.click("Undo")
  expect saved(first).members.values().map(it => it.name) == ["Member 1", "Member 2", "Asha"]
}
