import test_tabs { css, open_tab, role }
import ../browsing { open_with, problem, saved }
import ../rules/examples { magazine, period, send, small_book }

with test_tabs

test "every condition that's entered shows on the magazine's page" {
  tab = open_with(small_book(), address: "/magazines")
  tab.click("Add a magazine")
  tab.type("Name", "Kestrel")
  tab.type("Email or web address", "https://kestrel.example/submit")
  tab.type("Fewest words", "1000")
  tab.type("Most words", "5000")
  tab.type("Most lines", "40")
  tab.click("Demands exclusivity (no simultaneous submissions)")
  tab.type("Pieces per writer at once", "2")
  tab.type("Days to wait after a rejection", "7")
  tab.type("Days it says a reply takes", "45")
  tab.type("Months of rights after publication", "6")
  tab.click("Add a reading period")
  tab.type("Period 1 opens, month", "Nov")
  tab.type("Period 1 opens, day", "15")
  tab.type("Period 1 closes, month", "Apr")
  tab.click("Save")
  tab.click(role(:link, "Kestrel"))
  expect tab.texts(css("hgroup p")) == ["Open through Apr 30 · https://kestrel.example/submit"]
  expect tab.attribute(css("hgroup a"), "href") == "https://kestrel.example/submit"
  expect tab.texts(css(".stats dd"))[1] == "45 days"
  expect tab.texts(css(".conditions dd")) == [
    "1,000 to 5,000 words", "Up to 40 lines", "No, it demands exclusivity", "Not considered",
    "2 from each writer", "Wait 7 days", "Nov 15 to Apr 30", "6 months after publication",
  ]
}

test "a number of poems per packet shows on the magazine's page, and can be blanked again" {
  tab = open_with(small_book(), address: "/magazines/1")
  tab.click("Edit")
  tab.type("Poems per packet", "3")
  tab.type("Pieces per writer at once", "1")
  tab.click("Save")
  conditions = tab.texts(css(".conditions dd"))
  expect conditions[1] == "Any length, 3 per packet"
  expect conditions[4] == "1 packet or story from each writer"
  tab.click("Edit")
  tab.type("Poems per packet", "")
  tab.click("Save")
  expect saved(tab).magazines.values()[0] == Magazine { ..magazine(1), max_at_once: 1 }
}

test "a magazine with no name, a name that's taken, or impossible limits isn't saved" {
  tab = open_with(small_book(), address: "/magazines")
  tab.click("Add a magazine")
  tab.click("Save")
  expect problem(tab) == ["A magazine needs a name, and the months of rights that it takes."]
  tab.type("Name", "magazine 2")
  tab.click("Save")
  expect problem(tab) == ["That name is already in the log."]
  tab.type("Name", "Kestrel")
  tab.type("Most words", "lots")
  tab.click("Save")
  tab.type("Most words", "10")
  tab.type("Fewest words", "20")
  tab.click("Save")
  expect problem(tab) == ["The fewest words can’t be more than the most."]
  expect saved(tab) == small_book()
}

test "an edit changes only what was edited" {
  var book = small_book()
  periods = [period((1, 5), (1, 20)), period((2, 29), (3, 9))]
  before = Magazine { ..magazine(1), periods, takes_reprints: true, max_words: 10, notes: "Kind." }
  book.put_magazine(before)
  tab = open_with(book, address: "/magazines/1")
  tab.click("Edit")
  tab.click("Remove period 1")
  tab.type("Most words", "")
  tab.click("Save")
  expect saved(tab).magazines.get(before.id)
    == Magazine { ..before, periods: [periods[1]], max_words: none }
}

test "a form that was left open doesn't undo another tab's change of terms" {
  first = open_with(small_book(), address: "/magazines/1")
  second = open_tab("/magazines/1")
  first.click("Edit")
  second.click("Edit")
  second.click("Demands exclusivity (no simultaneous submissions)")
  second.click("Save")
  first.click("Save")
  expect problem(first) == ["This was changed in another tab. Cancel, and open it again."]
}

test "only a magazine that has had no submissions can be deleted" {
  var book = small_book()
  send(edit book, 1, 1, 5)
  tab = open_with(book, address: "/magazines/1")
  expect not tab.is_visible("Delete")
  tab.visit("/magazines/2")
  tab.click("Delete")
  expect tab.texts(css("tbody .title")) == ["Magazine 1", "Magazine 3", "Magazine 4"]
}
