import test_tabs { css, open_tab, role }
import ../browsing {
  add_member, choose_backup, encoded, open_with, open_with_text, overwrite, problem, saved, update,
}
import ../rules/examples { days_ago, magazine, send, small_book, sold, story, submission, today }
import ../rules/logbook { Logbook }
import ../rules/magazines { Magazine }
import ../rules/pieces { MemberId, Piece }
import ../rules/poets { heron, post, quill }
import ../rules/submissions { Submission }

with test_tabs

fn some_history() -> Logbook {
  var book = small_book()
  send(edit book, 1, 1, 10)
  send(edit book, 2, 1, 10, outcome: sold(2))
  for to in 2..=3 { send(edit book, 2, to, 10, outcome: :rejected(days_ago(3))) }
  send(edit book, 3, 1, 10)
  book
}

test "each member's record is their own" {
  tab = open_with(some_history(), address: "/group")
  expect tab.texts(css(".member small"))
    == ["2 pieces · 1 out · 1 accepted · 2 rejected", "1 piece · 1 out · 0 accepted · 0 rejected"]
}

test "a member can be added, renamed, and removed while they have no pieces" {
  tab = open_with(some_history(), address: "/group")
  add_member(tab, "Noor")
  tab.click("Rename Noor")
  tab.type("Name", "member 1")
  tab.click("Save")
  expect problem(tab) == ["That name is already in the log."]
  tab.type("Name", "Asha")
  tab.click("Save")
  expect tab.texts(css(".member .title")) == ["Asha", "Member 1", "Member 2"]
  expect not tab.is_visible("Remove Member 1")
  tab.click("Remove Asha")
  expect saved(tab) == some_history()
}

test "a backup carries the whole log to another computer" {
  tab = open_with(some_history(), address: "/group")
  tab.click("Download a backup")
  expect not tab.is_visible("Download the log that couldn’t be read")
  expect tab.texts(css("#last-backup")) == ["The last backup was made on Mar 1, 2027."]
  other = open_tab("/group", browser: "another computer")
  choose_backup(other, tab.downloads()[0].body)
  expect other.has_text(css("dialog"), "The backup has 3 pieces and 5 submissions.")
  other.click("Restore it")
  expect saved(other) == some_history() and other.count(css(".banner")) == 0
}

test "a file that isn't a backup changes nothing" {
  tab = open_with(some_history(), address: "/group")
  choose_backup(tab, "\{}")
  expect tab.is_visible("That file isn’t a backup of a submission log, or it has been damaged.")
  expect saved(tab) == some_history()
}

test "the sample makes way for an empty log, and doesn't come back" {
  tab = open_tab("/pieces")
  tab.click("Start your own log")
  tab.click("Start afresh")
  tab.reload()
  expect tab.count(css(".banner")) == 0 and tab.count(css(".steps li")) == 3
}

test "backing out of erasing or restoring changes nothing" {
  tab = open_with(some_history(), address: "/group")
  tab.click("Start an empty log")
  tab.click("Cancel")
  expect saved(tab) == some_history()
  choose_backup(tab, encoded(small_book()))
  tab.click("Cancel")
  expect saved(tab) == some_history()
}

test "a backup whose records don't hang together is refused" {
  whole = encoded(some_history())
  (was, now) = each(
    (`"piece":3`, `"piece":9`),
    (`"magazine":3`, `"magazine":9`),
    (`"author":2`, `"author":9`),
    (`"id":5`, `"id":4`),
    ("2027-02-26", "2026-02-26"),
  )

  expect whole.contains(was)
  tab = open_with(small_book(), address: "/group")
  choose_backup(tab, whole.replace(was, now))
  expect tab.is_visible("That file isn’t a backup of a submission log, or it has been damaged.")
  expect saved(tab) == small_book()
}

test "erasing the log can be undone" {
  tab = open_with(some_history(), address: "/group")
  tab.click("Start an empty log")
  tab.click("Start afresh")
  expect saved(tab) == Logbook()
  tab.click("Undo")
  expect saved(tab) == some_history()
}

test "a damaged log is announced, and can be downloaded" {
  tab = open_with_text("damaged")
  tab.click("Download what was saved")
  expect tab.downloads()[0].text() == "damaged"
}

test "a damaged log is still announced after a change to the sample that stands in for it" {
  tab = open_with_text("damaged", address: "/group")
  add_member(tab, "Noor")
  expect tab.has_text(css(".banner"), "The saved log can’t be read")
  tab.click("Download what was saved")
  expect tab.downloads()[0].text() == "damaged"
}

type Saving = add | erase | restore | undo | reload

test "whatever is saved over a damaged log, it can still be downloaded as it was" {
  set_time_limit(120s)
  damaged = encoded(some_history()).replace(`"piece":3`, `"piece":9`)
  tab = open_with_text(damaged, address: "/group")
  for saving in [each(Saving.add, :erase, :restore), each(Saving.all)] {
    match saving {
      :add => add_member(tab, "Writer {tab.downloads().size}")
      :erase => {
        tab.click("Start an empty log")
        tab.click("Start afresh")
        tab.click(role(:link, "Group"))
      }
      :restore => {
        choose_backup(tab, encoded(small_book()))
        tab.click("Restore it")
      }
      :undo => tab.click("Undo")
      :reload => tab.reload()
    }

    tab.click("Download the log that couldn’t be read")
    expect tab.downloads().last()?.text() == damaged
  }
}

test "when the browser can't save, the page says so, and a backup has the unsaved work" {
  tab = open_with(some_history(), address: "/group")
  tab.set_storage_full(true)
  add_member(tab, "Noor")
  tab.click(css(".banner button"))
  expect tab.downloads()[0].text().contains("Noor")
}

test "a yes to clearing the sample doesn't erase a log that has taken its place since" {
  first = open_tab("/")
  first.click("Start your own log")
  second = open_tab("/group")
  choose_backup(second, encoded(some_history()))
  second.click("Restore it")
  expect first.has_text(css("dialog"), "The sample group will go")
  first.click("Start afresh")
  expect saved(first) == some_history()
}

type Destruction = erase | restore | delete_piece

// One of each way that a log can change. `is_story_1s` says whether it touches that story or its
// submissions.
table Meanwhile     | is_story_1s: Bool {
  nothing           | false
  add_member        | false
  rename_its_writer | false
  add_magazine      | false
  change_terms      | false
  edit_another      | false
  send_another      | false
  delete_another    | false
  rename_it         | true
  shelve_it         | true
  send_it           | true
  accept_it         | true
  ask_after_it      | true
  unsend_it         | true
}

fn history_after(meanwhile: Meanwhile) -> Logbook {
  var book = some_history()
  sent = submission(1, 1, 1, 10)
  match meanwhile {
    :nothing => {}
    :add_member => book.put_member(Member { id: MemberId(3), name: "Noor" })
    :rename_its_writer => book.put_member(Member { id: MemberId(1), name: "Noor" })
    :add_magazine => book.put_magazine(magazine(5))
    :change_terms => book.put_magazine(Magazine { ..magazine(1), is_exclusive: true })
    :edit_another => book.put_piece(Piece { ..story(2), length: 10 })
    :send_another => send(edit book, 3, 2, 0)
    :delete_another => book.remove_piece(story(2).id)
    :rename_it => book.put_piece(Piece { ..story(1), title: "Frost" })
    :shelve_it => book.put_piece(Piece { ..story(1), is_shelved: true })
    :send_it => send(edit book, 1, 2, 0)
    :accept_it => book.put_submission(Submission { ..sent, outcome: sold(0) }, today)
    :ask_after_it => book.put_submission(Submission { ..sent, inquiries: [today] }, today)
    :unsend_it => book.remove_submission(sent.id)
  }

  book
}

test "a yes is refused just when what it would erase has changed since the question was put" {
  set_time_limit(120s)
  (destruction, meanwhile) = (each(Destruction.all), each(Meanwhile.all))
  tab = open_with(
    some_history(),
    address: if destruction == :delete_piece { "/pieces/1" } else { "/group" },
  )
  match destruction {
    :erase => tab.click("Start an empty log")
    :restore => choose_backup(tab, encoded(small_book()))
    :delete_piece => tab.click(role(:button, "Delete"))
  }

  question = tab.texts(css("dialog"))
  later = history_after(meanwhile)
  overwrite(tab, encoded(later), is_heard: each(true, false))
  expect tab.texts(css("dialog")) == question

  var without_it = copy later
  without_it.remove_piece(story(1).id)
  (yes, is_refused, erased) = match destruction {
    :erase => ("Start afresh", meanwhile != :nothing, Logbook())
    :restore => ("Restore it", meanwhile != :nothing, small_book())
    :delete_piece => ("Delete it", meanwhile.is_story_1s, without_it)
  }

  tab.click(yes)
  expect saved(tab) == if is_refused { later } else { erased }
  expect tab.screen().contains("This was changed in another tab") == is_refused
}

test "a tab that missed a save can restore a backup once it has asked about the log as it is" {
  backup = encoded(Logbook())
  tab = open_with(small_book(), address: "/group")
  choose_backup(tab, backup)
  overwrite(tab, encoded(some_history()), is_heard: false)
  tab.click("Restore it")
  tab.click("Cancel")
  choose_backup(tab, backup)
  expect tab.has_text(css("dialog"), "replace the 3 pieces and 5 submissions")
  tab.click("Restore it")
  expect saved(tab) == Logbook()
}

fn story_at_two() -> Logbook {
  var book = poets.group()
  for to in [quill, heron] { post(edit book, "S", to, "2027-02-01") }
  book
}

test "a backup isn't restored over what another tab has logged since, until it's chosen again" {
  backup = encoded(story_at_two())
  first = open_with(story_at_two(), address: "/group")
  choose_backup(first, backup)
  second = open_tab("/")
  if each(true, false) {
    update(second, "S at Quill", "Accepted…")
  } else {
    second.visit("/magazines")
    second.click("Add a magazine")
    second.type("Name", "Wren")
  }

  second.click("Save")
  later = saved(second)
  expect later != story_at_two()

  // Pressing it again is no new answer.
  for _ in 0..2 {
    first.click("Restore it")
    expect saved(first) == later
    expect problem(first) == ["This was changed in another tab. Cancel, and open it again."]
  }

  first.click("Cancel")
  choose_backup(first, backup)
  first.click("Restore it")
  expect saved(first) == story_at_two()
}

test "a piece isn't deleted once another tab has renamed it, but is if that renamed another" {
  (renamed, is_refused) = each(("S", true), ("A", false))
  first = open_with(story_at_two(), address: "/pieces/6")
  first.click(role(:button, "Delete"))
  second = open_tab("/pieces/{Int(poets.piece(renamed).id)}")
  second.click("Edit")
  second.type("Title", "Frost")
  second.click("Save")
  first.click("Delete it")
  expect saved(first).pieces.has(poets.piece("S").id) == is_refused
  expect saved(first).pieces.any((_, it) => it.title == "Frost")
  expect first.is_visible("This was changed in another tab, so nothing was deleted.") == is_refused
}
