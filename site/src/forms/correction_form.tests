import test_tabs { open_tab }
import ../browsing { open_with, problem, saved, update, update_packet }
import ../rules/examples { date }
import ../rules/logbook { Logbook }
import ../rules/poets { heron, lantern, post, quill }
import ../rules/submissions { Submission }

with test_tabs

// The packet is A, B and C. The story and Ben's poem went to Quill on the same day.
fn with_a_packet() -> Logbook {
  var book = poets.group()
  post(edit book, "A B", quill, "2027-02-01", asked: ["2027-02-20"])
  post(edit book, "C", quill, "2027-02-01", outcome: :withdrawn(date("2027-02-10")))
  post(edit book, "S E", quill, "2027-02-01")
  post(edit book, "B", lantern, "2027-01-05")
  book
}

test "a correction moves all of a packet's poems and nothing else, and one Undo takes it back" {
  tab = open_with(with_a_packet())
  if each(true, false) {
    update_packet(tab, "Feb 1 to Quill", "Correct the packet…")
  } else {
    tab.visit("/history")
    update(tab, "C at Quill", "Correct its packet…")
  }

  expect tab.is_visible("Ann sent “A”, “B”, and “C” to Quill on Feb 1.")
  tab.type("Magazine", "Heron")
  tab.type("Sent on", "2027-02-03")
  tab.click("Save")
  before = with_a_packet().submissions.values()
  moved = before[..3].map(it => Submission { ..it, magazine: heron.id, sent: date("2027-02-03") })
  expect saved(tab).submissions.values() == moved + before[3..]
  tab.click("Undo")
  expect saved(tab) == with_a_packet()
}

test "a correction that one poem can't take is refused for all" {
  tab = open_with(with_a_packet())
  update_packet(tab, "Feb 1 to Quill", "Correct the packet…")
  tab.type("Sent on", "2027-02-11")
  tab.click("Save")
  expect problem(tab)
    == ["The dates are out of order. A piece is sent, then answered, then published."]
  tab.type("Sent on", "2027-02-01")
  tab.type("Magazine", "Lantern")
  tab.click("Save")
  expect problem(tab) == ["One of these poems is already waiting at that magazine."]
  expect saved(tab) == with_a_packet()
}

test "a correction that was left open doesn't leave behind a poem that another tab has added" {
  first = open_with(with_a_packet())
  update_packet(first, "Feb 1 to Quill", "Correct the packet…")
  second = open_tab("/pieces/4")
  second.click("Log D as sent to Quill")
  second.type("Sent on", "2027-02-01")
  second.click("Save")
  first.type("Magazine", "Heron")
  first.click("Save")
  expect problem(first) == ["This was changed in another tab. Cancel, and open it again."]
}

test "a lone poem has no packet to correct" {
  tab = open_with(with_a_packet())
  tab.click("Update E at Quill")
  expect tab.is_visible("Edit…") and not tab.is_visible("Correct its packet…")
}
