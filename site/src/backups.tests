import test_tabs { css, open_tab, role }
import ./browsing {
  add_member, choose_backup, encoded, open_with, open_with_text, overwrite, problem, saved, update,
}
import ./rules/examples { small_book, some_history }
import ./rules/poets { story_at_two }

with test_tabs

test "a backup carries the whole log to another computer" {
  tab = open_with(some_history(), address: "/group")
  tab.click("Download a backup")
  expect not tab.is_visible("Download the log that couldn’t be read")
  expect tab.texts(css("#last-backup")) == ["The last backup was made on Mar 1, 2027."]
  other = open_tab("/group", browser: "another computer")
  choose_backup(other, tab.downloads()[0].body)
  expect other.has_text(css("dialog"), "The backup has 3 pieces and 5 submissions.")
  other.click("Restore it")
  expect saved(other) == some_history() and other.count(css(".banner")) == 0
}

test "a file that isn't a backup changes nothing" {
  tab = open_with(some_history(), address: "/group")
  choose_backup(tab, "\{}")
  expect tab.is_visible("That file isn’t a backup of a submission log, or it has been damaged.")
  expect saved(tab) == some_history()
}

test "the sample makes way for an empty log, and doesn't come back" {
  tab = open_tab("/pieces")
  tab.click("Start your own log")
  tab.click("Start afresh")
  tab.reload()
  expect tab.count(css(".banner")) == 0 and tab.count(css(".steps li")) == 3
}

test "backing out of erasing or restoring changes nothing" {
  tab = open_with(some_history(), address: "/group")
  tab.click("Start an empty log")
  tab.click("Cancel")
  expect saved(tab) == some_history()
  choose_backup(tab, encoded(small_book()))
  tab.click("Cancel")
  expect saved(tab) == some_history()
}

test "a backup whose records don't hang together is refused" {
  whole = encoded(some_history())
  (was, now) = each(
    (`"piece":3`, `"piece":9`),
    (`"magazine":3`, `"magazine":9`),
    (`"author":2`, `"author":9`),
    (`"id":5`, `"id":4`),
    ("2027-02-26", "2026-02-26"),
  )

  expect whole.contains(was)
  tab = open_with(small_book(), address: "/group")
  choose_backup(tab, whole.replace(was, now))
  expect tab.is_visible("That file isn’t a backup of a submission log, or it has been damaged.")
  expect saved(tab) == small_book()
}

test "erasing the log can be undone" {
  tab = open_with(some_history(), address: "/group")
  tab.click("Start an empty log")
  tab.click("Start afresh")
  expect saved(tab) == Logbook()
  tab.click("Undo")
  expect saved(tab) == some_history()
}

test "a damaged log is announced, and can be downloaded" {
  tab = open_with_text("damaged")
  tab.click("Download what was saved")
  expect tab.downloads()[0].text() == "damaged"
}

test "a damaged log is still announced after a change to the sample that stands in for it" {
  tab = open_with_text("damaged", address: "/group")
  add_member(tab, "Noor")
  expect tab.has_text(css(".banner"), "The saved log can’t be read")
  tab.click("Download what was saved")
  expect tab.downloads()[0].text() == "damaged"
}

type Saving = add | erase | restore | undo | reload

test "whatever is saved over a damaged log, it can still be downloaded as it was" {
  set_time_limit(120s)
  damaged = encoded(some_history()).replace(`"piece":3`, `"piece":9`)
  tab = open_with_text(damaged, address: "/group")
  for saving in [each(Saving.add, :erase, :restore), each(Saving.all)] {
    match saving {
      :add => add_member(tab, "Writer {tab.downloads().size}")
      :erase => {
        tab.click("Start an empty log")
        tab.click("Start afresh")
        tab.click(role(:link, "Group"))
      }
      :restore => {
        choose_backup(tab, encoded(small_book()))
        tab.click("Restore it")
      }
      :undo => tab.click("Undo")
      :reload => tab.reload()
    }

    tab.click("Download the log that couldn’t be read")
    expect tab.downloads().last()?.text() == damaged
  }
}

test "when the browser can't save, the page says so, and a backup has the unsaved work" {
  tab = open_with(some_history(), address: "/group")
  tab.set_storage_full(true)
  add_member(tab, "Noor")
  tab.click(css(".banner button"))
  expect tab.downloads()[0].text().contains("Noor")
}

test "a yes to clearing the sample doesn't erase a log that has taken its place since" {
  first = open_tab("/")
  first.click("Start your own log")
  second = open_tab("/group")
  choose_backup(second, encoded(some_history()))
  second.click("Restore it")
  expect first.has_text(css("dialog"), "The sample group will go")
  first.click("Start afresh")
  expect saved(first) == some_history()
}

test "a tab that missed a save can restore a backup once it has asked about the log as it is" {
  backup = encoded(Logbook())
  tab = open_with(small_book(), address: "/group")
  choose_backup(tab, backup)
  overwrite(tab, encoded(some_history()), is_heard: false)
  tab.click("Restore it")
  tab.click("Cancel")
  choose_backup(tab, backup)
  expect tab.has_text(css("dialog"), "replace the 3 pieces and 5 submissions")
  tab.click("Restore it")
  expect saved(tab) == Logbook()
}

test "a backup isn't restored over what another tab has logged since, until it's chosen again" {
  backup = encoded(story_at_two())
  first = open_with(story_at_two(), address: "/group")
  choose_backup(first, backup)
  second = open_tab("/")
  if each(true, false) {
    update(second, "S at Quill", "Accepted…")
  } else {
    second.visit("/magazines")
    second.click("Add a magazine")
    second.type("Name", "Wren")
  }

  second.click("Save")
  later = saved(second)
  expect later != story_at_two()

  // Pressing it again is no new answer.
  for _ in 0..2 {
    first.click("Restore it")
    expect saved(first) == later
    expect problem(first) == ["This was changed in another tab. Cancel, and open it again."]
  }

  first.click("Cancel")
  choose_backup(first, backup)
  first.click("Restore it")
  expect saved(first) == story_at_two()
}
