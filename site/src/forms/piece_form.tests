import test_tabs { BrowserTab, css, open_tab }
import ../browsing { open_with, problem, saved, update }
import ../rules/examples { days_ago, magazine, send, small_book, sold, story, submission, today }
import ../rules/magazines { Magazine }
import ../rules/submissions { Outcome, Submission }

with test_tabs

fn fill_in(tab: BrowserTab, title: Str, writer: Str, length: Str) {
  tab.type("Title", title)
  tab.type("Writer", writer)
  tab.type("Length in words", length)
  tab.click("Save")
}

test "a new piece opens on its page, and only a new name joins the group" {
  tab = open_with(small_book(), address: "/pieces")
  tab.click("Add a piece")
  fill_in(tab, " Frost ", "member 2", "1,200")
  expect tab.texts(css("hgroup > *")) == ["Frost", "Member 2 · Story, 1,200 words"]
  tab.visit("/pieces")
  tab.click("Add a piece")
  fill_in(tab, "Frost", "Noor", "900")
  expect saved(tab).members.values().map(it => it.name) == ["Member 1", "Member 2", "Noor"]
}

test "a piece needs a title of its own and a length" {
  tab = open_with(small_book(), address: "/pieces")
  tab.click("Add a piece")
  fill_in(tab, "  ", "Noor", "900")
  expect problem(tab) == ["A piece needs a title, a writer and a length."]
  fill_in(tab, "Frost", "Noor", "0")
  fill_in(tab, "story 1", "Member 1", "900")
  expect problem(tab) == ["Member 1 already has a piece with that title."]
  expect saved(tab) == small_book()
}

test "a piece that's held can't be added again by typing its title with a plain apostrophe" {
  var book = small_book()
  book.put_magazine(Magazine { ..magazine(1), is_exclusive: true })
  book.put_piece(Piece { ..story(1), title: "Other People’s Keys" })
  send(edit book, 1, 1, 10)
  tab = open_with(book, address: "/pieces")
  tab.click("Add a piece")
  fill_in(tab, "Other People's Keys", "Member 1", "900")
  expect problem(tab) == ["Member 1 already has a piece with that title."]
}

test "a poem that has been on a blog is measured in lines, and offered only as a reprint" {
  var book = small_book()
  book.put_magazine(Magazine { ..magazine(3), takes_reprints: true })
  tab = open_with(book, address: "/pieces")
  tab.click("Add a piece")
  tab.type("Title", "Frost")
  tab.type("Writer", "Noor")
  tab.type("Kind", "Poem")
  tab.type("Length in lines", "14")
  tab.click("It has already appeared elsewhere, such as on a blog")
  tab.click("Save")
  expect tab.texts(css("hgroup p")) == ["Noor · Poem, 14 lines"]
  expect tab.texts(css("#free .masthead")) == ["Magazine 3"]
}

test "an edit changes where a piece may go" {
  tab = open_with(small_book(), address: "/pieces/1")
  tab.click("Edit")
  tab.click("Keep it in the drawer, and suggest nothing for it")
  tab.click("Save")
  expect tab.texts(css(".hold")) == ["It’s in the drawer for now."]
}

test "saving a piece or a submission as it stands changes nothing" {
  var book = small_book()
  book.put_piece(Piece {
    ..story(3, author: 2),
    kind: :poem,
    was_published: true,
    is_shelved: true,
  })

  outcome = each(
    Outcome.waiting,
    :rejected(days_ago(3)),
    :withdrawn(days_ago(3)),
    :unanswered(days_ago(3)),
    sold(3, published: days_ago(2), months: 5),
  )
  sent = submission(1, 3, 2, 90, outcome: outcome)
  book.put_submission(Submission { ..sent, inquiries: [days_ago(9)], note: "No. 7" }, today)
  tab = open_with(book, address: "/pieces/3")
  tab.click("Edit")
  tab.click("Save")
  update(tab, "Story 3 at Magazine 2", "Edit…")
  tab.click("Save")
  expect saved(tab) == book and tab.count(css("dialog form")) == 0
}

test "a form that was left open doesn't take a piece back out of the drawer" {
  first = open_with(small_book(), address: "/pieces/1")
  second = open_tab("/pieces/1")
  first.click("Edit")
  second.click("Edit")
  second.click("Keep it in the drawer, and suggest nothing for it")
  second.click("Save")
  first.click("Save")
  expect problem(first) == ["This was changed in another tab. Cancel, and open it again."]
}

test "a piece stays with its writer, who was renamed while its form was open" {
  first = open_with(small_book(), address: "/pieces/1")
  second = open_tab("/group")
  first.click("Edit")
  second.click("Rename Member 1")
  second.type("Name", "Asha")
  second.click("Save")
  first.type("Title", "Frost")
  first.click("Save")
  expect saved(first).members.size == 2
  expect first.is_visible("Frost") and first.is_visible("Asha · Story, 3,000 words")
}
