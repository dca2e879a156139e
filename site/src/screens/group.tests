import test_tabs { css, role }
import ../browsing { add_member, choose_backup, encoded, open_with, overwrite, problem, saved }
import ../rules/examples {
  magazine, send, small_book, sold, some_history, story, submission, today,
}
import ../rules/logbook { Logbook }
import ../rules/magazines { Magazine }
import ../rules/pieces { MemberId, Piece }
import ../rules/submissions { Submission }

with test_tabs

test "each member's record is their own" {
  tab = open_with(some_history(), address: "/group")
  expect tab.texts(css(".member small"))
    == ["2 pieces · 1 out · 1 accepted · 2 rejected", "1 piece · 1 out · 0 accepted · 0 rejected"]
}

test "a member can be added, renamed, and removed while they have no pieces" {
  tab = open_with(some_history(), address: "/group")
  add_member(tab, "Noor")
  tab.click("Rename Noor")
  tab.type("Name", "member 1")
  tab.click("Save")
  expect problem(tab) == ["That name is already in the log."]
  tab.type("Name", "Asha")
  tab.click("Save")
  expect tab.texts(css(".member .title")) == ["Asha", "Member 1", "Member 2"]
  expect not tab.is_visible("Remove Member 1")
  tab.click("Remove Asha")
  expect saved(tab) == some_history()
}

type Destruction = erase | restore | delete_piece

// One of each way that a log can change. `is_story_1s` says whether it touches that story or its
// submissions.
table Meanwhile     | is_story_1s: Bool {
  nothing           | false
  add_member        | false
  rename_its_writer | false
  add_magazine      | false
  change_terms      | false
  edit_another      | false
  send_another      | false
  delete_another    | false
  rename_it         | true
  shelve_it         | true
  send_it           | true
  accept_it         | true
  ask_after_it      | true
  unsend_it         | true
}

fn history_after(meanwhile: Meanwhile) -> Logbook {
  var book = some_history()
  sent = submission(1, 1, 1, 10)
  match meanwhile {
    :nothing => {}
    :add_member => book.put_member(Member { id: MemberId(3), name: "Noor" })
    :rename_its_writer => book.put_member(Member { id: MemberId(1), name: "Noor" })
    :add_magazine => book.put_magazine(magazine(5))
    :change_terms => book.put_magazine(Magazine { ..magazine(1), is_exclusive: true })
    :edit_another => book.put_piece(Piece { ..story(2), length: 10 })
    :send_another => send(edit book, 3, 2, 0)
    :delete_another => book.remove_piece(story(2).id)
    :rename_it => book.put_piece(Piece { ..story(1), title: "Frost" })
    :shelve_it => book.put_piece(Piece { ..story(1), is_shelved: true })
    :send_it => send(edit book, 1, 2, 0)
    :accept_it => book.put_submission(Submission { ..sent, outcome: sold(0) }, today)
    :ask_after_it => book.put_submission(Submission { ..sent, inquiries: [today] }, today)
    :unsend_it => book.remove_submission(sent.id)
  }

  book
}

test "a yes is refused just when what it would erase has changed since the question was put" {
  set_time_limit(120s)
  (destruction, meanwhile) = (each(Destruction.all), each(Meanwhile.all))
  tab = open_with(
    some_history(),
    address: if destruction == :delete_piece { "/pieces/1" } else { "/group" },
  )
  match destruction {
    :erase => tab.click("Start an empty log")
    :restore => choose_backup(tab, encoded(small_book()))
    :delete_piece => tab.click(role(:button, "Delete"))
  }

  question = tab.texts(css("dialog"))
  later = history_after(meanwhile)
  overwrite(tab, encoded(later), is_heard: each(true, false))
  expect tab.texts(css("dialog")) == question

  var without_it = copy later
  without_it.remove_piece(story(1).id)
  (yes, is_refused, erased) = match destruction {
    :erase => ("Start afresh", meanwhile != :nothing, Logbook())
    :restore => ("Restore it", meanwhile != :nothing, small_book())
    :delete_piece => ("Delete it", meanwhile.is_story_1s, without_it)
  }

  tab.click(yes)
  expect saved(tab) == if is_refused { later } else { erased }
  expect tab.screen().contains("This was changed in another tab") == is_refused
}
