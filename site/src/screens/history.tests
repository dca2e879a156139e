import test_tabs { css }
import ../browsing { cells, open_with, saved, update }
import ../rules/examples { days_ago, send, small_book, submission, today }
import ../rules/logbook { Logbook }

with test_tabs

fn three_sent() -> Logbook {
  var book = small_book()
  rejected = submission(1, 1, 2, 40, outcome: :rejected(days_ago(10)))
  book.put_submission(Submission { ..rejected, note: "=Close, try again" }, today)
  send(edit book, 3, 1, 5)
  send(edit book, 2, 4, 20, outcome: :withdrawn(days_ago(18)))
  book
}

test "the latest submission comes first, and a search finds notes too" {
  tab = open_with(three_sent(), address: "/history")
  expect cells(tab, 1)
    == ["Story 3", "Member 2", "Magazine 1", "Feb 24, 2027", "Waiting", "5", "Update"]
  expect cells(tab, 2)
    == ["Story 2", "Member 1", "Magazine 4", "Feb 9, 2027", "Withdrawn", "2", "Update"]
  tab.type(css("input[type=search]"), "try again")
  expect test_tabs.becomes_true(2s, () => tab.texts(css("tbody .title")) == ["Story 1"])
}

test "a reply that was logged by mistake can be taken back" {
  tab = open_with(three_sent(), address: "/history")
  update(tab, "Story 2 at Magazine 4", "Edit…")
  tab.type(css("dialog select:has([value=waiting])"), "Waiting")
  tab.click("Save")
  expect cells(tab, 2)[4..6] == ["Waiting", "20"]
}

test "the spreadsheet has the rows that are shown, and no formulas" {
  tab = open_with(three_sent(), address: "/history")
  tab.click("Member 1")
  tab.click("Download as a spreadsheet")
  expect tab.downloads().map(it => it.name) == ["submissions-2027-03-01.csv"]
  expect csv.rows(tab.downloads()[0].text(), ',')[1..] == [
    ["Story 2", "Member 1", "Magazine 4", "2027-02-09", "Withdrawn", "2027-02-11", "2", ""],
    [
      "Story 1", "Member 1", "Magazine 2", "2027-01-20", "Rejected", "2027-02-19", "30",
      "'=Close, try again",
    ],
  ]
}

test "the spreadsheet keeps a reference number in a note as it was typed" {
  var book = small_book()
  book.put_submission(Submission { ..submission(1, 1, 2, 40), note: "00123" }, today)
  tab = open_with(book, address: "/history")
  tab.click("Download as a spreadsheet")
  expect csv.rows(tab.downloads()[0].text(), ',')[1][7] == "'00123"
}

test "deleting a submission saves the log with just that one gone" {
  var book = small_book()
  for (piece, to) in [(1, 2), (2, 1), (3, 3)] { send(edit book, piece, to, 10) }
  without = copy book
  send(edit book, 1, 1, 10)
  tab = open_with(book, address: "/history")
  update(tab, "Story 1 at Magazine 1", "Delete")
  expect saved(tab) == without
}
