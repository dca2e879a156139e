// Each form that overwrites and each question about erasing, against each change that another tab
// may save while it's open. They're about story 3, which member 2 has waiting at magazine 1.
import json
import test_tabs { css, role }
import ./browsing { choose_backup, encoded, open_with, overwrite, saved, update }
import ./rules/examples { magazine, send, small_book, sold, some_history, story, submission, today }
import ./rules/logbook { Logbook }
import ./rules/magazines { Magazine }
import ./rules/pieces { Member, MemberId, Piece }
import ./rules/submissions { Submission }
import ./store { Saved }

with test_tabs

const piece = story(3, author: 2)

// `touches_it` says whether the change is to that story or its submissions.
table Meanwhile     | touches_it: Bool {
  nothing           | false
  add_member        | false
  rename_its_writer | false
  swap_names        | false
  repeat_name       | false
  add_magazine      | false
  change_terms      | false
  edit_another      | false
  send_another      | false
  delete_another    | false
  rename_it         | true
  shelve_it         | true
  send_it           | true
  accept_it         | true
  ask_after_it      | true
  unsend_it         | true
  delete_all        | true
}

fn history_after(meanwhile: Meanwhile) -> Logbook {
  var book = some_history()
  sent = submission(5, 3, 1, 10)
  match meanwhile {
    :nothing => {}
    :add_member => book.put_member(Member { id: MemberId(3), name: "Noor" })
    :rename_its_writer => book.put_member(Member { id: piece.author, name: "Asha" })
    :swap_names => {
      book.put_member(Member { id: piece.author, name: "Asha" })
      book.put_member(Member { id: MemberId(1), name: "Member 2" })
    }
    // Only a file that was edited by hand can repeat a name.
    :repeat_name => book = json.decode<Saved>(encoded(book).replace("Member 1", "Member 2")).book
    :add_magazine => book.put_magazine(magazine(5))
    :change_terms => book.put_magazine(Magazine { ..magazine(1), is_exclusive: true })
    :edit_another => book.put_piece(Piece { ..story(2), length: 10 })
    :send_another => send(edit book, 1, 2, 0)
    :delete_another => book.remove_piece(story(2).id)
    :rename_it => book.put_piece(Piece { ..piece, title: "Frost" })
    :shelve_it => book.put_piece(Piece { ..piece, is_shelved: true })
    :send_it => send(edit book, 3, 2, 0)
    :accept_it => book.put_submission(Submission { ..sent, outcome: sold(0) }, today)
    :ask_after_it => book.put_submission(Submission { ..sent, inquiries: [today] }, today)
    :unsend_it => book.remove_submission(sent.id)
    :delete_all => {
      for id in book.pieces.keys() { book.remove_piece(id) }
      book.remove_member(piece.author)
      book.remove_magazine(sent.magazine)
    }
  }

  book
}

type Form = member | magazine | piece | submission

test "saving a form untouched changes nothing, whatever has been saved since it opened" {
  set_time_limit(120s)
  tab = open_with(some_history(), address: "/pieces/3")
  match each(Form.all) {
    :member => {
      tab.visit("/group")
      tab.click("Rename Member 2")
    }
    :magazine => {
      tab.visit("/magazines/1")
      tab.click("Edit")
    }
    :piece => tab.click("Edit")
    :submission => update(tab, "Story 3 at Magazine 1", "Edit…")
  }

  later = history_after(each(Meanwhile.all))
  overwrite(tab, encoded(later), is_heard: each(true, false))
  tab.click("Save")
  expect saved(tab) == later
}

type Destruction = erase | restore | delete_piece

test "a yes is refused just when what it would erase has changed since the question was put" {
  set_time_limit(120s)
  (destruction, meanwhile) = (each(Destruction.all), each(Meanwhile.all))
  tab = open_with(
    some_history(),
    address: if destruction == :delete_piece { "/pieces/3" } else { "/group" },
  )
  match destruction {
    :erase => tab.click("Start an empty log")
    :restore => choose_backup(tab, encoded(small_book()))
    :delete_piece => tab.click(role(:button, "Delete"))
  }

  question = tab.texts(css("dialog"))
  later = history_after(meanwhile)
  overwrite(tab, encoded(later), is_heard: each(true, false))
  expect tab.texts(css("dialog")) == question

  var without_it = copy later
  without_it.remove_piece(piece.id)
  (yes, is_refused, erased) = match destruction {
    :erase => ("Start afresh", meanwhile != :nothing, Logbook())
    :restore => ("Restore it", meanwhile != :nothing, small_book())
    :delete_piece => ("Delete it", meanwhile.touches_it, without_it)
  }

  tab.click(yes)
  expect saved(tab) == if is_refused { later } else { erased }
  expect tab.screen().contains("This was changed in another tab") == is_refused
}
