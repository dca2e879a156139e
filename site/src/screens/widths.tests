// Whatever the group types, the screens and forms fit the window.
import test_tabs { BrowserTab, css, role }
import ../browsing { addresses, open_with }
import ../rules/examples { shortlisted, sold, today }
import ../rules/logbook { Logbook }
import ../rules/magazines { Magazine }
import ../rules/pieces { Member, Piece }
import ../rules/poets { at_quill, heron, lantern, post, quill }
import ../rules/submissions { Submission }

with test_tabs

const forms_link = "https://docs.google.com/forms/d/e/1FAIpQLSdK3vQm8ZxT7bWn2RyLp5HcJ9uGfA4sEoVtXiN6qBwMzYkD0g/viewform"

fn is_within(tab: BrowserTab, inner: Str, outer: Str) -> Bool {
  frame = tab.bounding_box(outer)
  tab.bounding_boxes(inner)
    .all(it => it.x >= frame.x - 0.5 and it.x + it.width <= frame.x + frame.width + 0.5)
}

test "a web address doesn't push Withdraw out of the desk's column" {
  set_time_limit(120s)
  contact: Text = each(forms_link, "https://heronreview.submittable.com/submit")
  var book = poets.group(terms: Magazine { ..heron, contact })
  post(edit book, "S", heron, "2027-02-01")
  post(edit book, "S", quill, "2027-02-01", outcome: sold(0))
  tab = open_with(book)
  for width in [1366, 1024, 390, 360] {
    tab.resize(width, 768)
    expect is_within(tab, css(".chore"), css(".desk > :first-child"))
    expect is_within(tab, "Withdraw from Heron", css(".chore"))
    expect not tab.overflows_horizontally(css("html"))
    expect tab.attribute(css(".recalls small a"), "href") == contact
    tab.click("Withdraw from Heron")
    expect tab.value("Letter").starts_with("Dear editors of Heron")
    tab.click("Cancel")
  }
}

test "a poem that's both shortlisted and to be withdrawn fits a phone" {
  set_time_limit(120s)
  var book = at_quill("A B", "2026-11-01", outcome: shortlisted("2026-12-30"))
  book.put_piece(Piece { ..poets.piece("A"), title: "The Orchard Ladder" })
  post(edit book, "A", heron, "2026-11-01", outcome: sold(1))
  tab = open_with(book)
  tab.resize(360, 740)
  expect tab.bounding_box(css(".packet")).width <= tab.bounding_box(css(".stats")).width
  expect tab.bounding_boxes(css(".poems .title")).all(it => it.height < 60.0)
}

// Has every kind of card and row, with `tail` on the end of all that can be typed.
fn long_winded(tail: Str) -> Logbook {
  var book = poets.group(terms: Magazine { ..lantern, is_exclusive: true })
  book.put_magazine(Magazine { ..examples.magazine(4), name: "Wren" })
  post(edit book, "S", heron, "2027-02-01")
  post(edit book, "S", quill, "2027-02-01", outcome: sold(0))
  post(edit book, "A B", quill, "2026-09-01")
  post(edit book, "A", lantern, "2027-02-01")
  post(edit book, "C", heron, "2026-09-01", asked: ["2026-12-01", "2027-01-01"])
  for id in 3..=4 {
    book.put_member(Member { id: pieces.MemberId(id), name: "Guest {id}" })
  }

  for it in book.members.values() { book.put_member(Member { ..it, name: "{it.name}{tail}" }) }
  for it in book.pieces.values() { book.put_piece(Piece { ..it, title: "{it.title}{tail}" }) }
  for it in book.magazines.values() {
    book.put_magazine(Magazine { ..it, name: "{it.name}{tail}", contact: forms_link, notes: tail })
  }

  for it in book.submissions.values() {
    book.put_submission(Submission { ..it, note: tail }, today)
  }

  book
}

// A piece's travels are left out, but not their words, since the line for today lies on their edge.
const blocks = "header, section:not(:has(.leg)), .desk > div, li:not(.leg), dl, p, h1, h2, h3, fieldset, .fields, .what"

// Nothing in `scope` spills out of its block, and every control is wholly in the window. On a phone
// the row of writers scrolls, however short their names are.
fn expect_fit(tab: BrowserTab, width: Int, scope: Str) {
  expect not tab.overflows_horizontally(css("html"))
  expect not tab.overflows_horizontally(css("{scope}, {scope} :is({blocks})"))
  controls = "{scope} :is(a, button, input, select):not(.writers *)"
  for box in tab.bounding_boxes(css("{scope}, {controls}")) {
    expect box.x >= 0.0 and box.x + box.width <= F64(width)
  }
}

// One can't be broken between words, and the other can.
const tails: List<Text> = [
  "Llanfairpwllgwyngyllgogerychwyrndrobwllllantysiliogogogoch".repeat(2),
  ", or the Quarterly of the Friends of the Public Library".repeat(2),
]

test "no name, title or address pushes anything out of its place on a screen" {
  set_time_limit(300s)
  tail = each(tails)
  tab = open_with(long_winded(tail))
  tab.click("Ann{tail}")
  for width in [360, 700, 1024, 1366] {
    tab.resize(width, 768)
    expect_fit(tab, width, "main")
  }

  for address in addresses([1, 2, 6], 2) {
    tab.visit(address)
    for width in [360, 700, 1024, 1366] {
      tab.resize(width, 768)
      expect_fit(tab, width, "main")
    }
  }
}

test "nor on a form, a question, a list of choices or a notice" {
  set_time_limit(300s)
  (tail, width) = (each(tails), each(360, 1024))
  tab = open_with(long_winded(tail))
  tab.resize(width, 768)
  packet = css(".packet > button")
  openings: List<(Text, List<Text>)> = [
    ("/pieces/6", ["Withdraw from Heron{tail}"]),
    ("/pieces/6", ["Log a submission"]),
    ("/pieces/6", ["Enter the publication date"]),
    ("/pieces/6", [role(:button, "Delete")]),
    ("/pieces/1", ["Log a packet"]),
    ("/magazines/1", ["Edit"]),
    ("/group", ["Rename Ann{tail}"]),
    ("/", [packet, "Log the reply…"]),
    ("/", [packet, "Correct the packet…"]),
    ("/pieces/6", ["Edit"]),
  ]
  for (address, clicks) in openings {
    tab.visit(address)
    for target in clicks { tab.click(target) }
    expect_fit(tab, width, "dialog")
  }

  // The piece's form offers the members' names, and then says that a new one will join.
  tab.type("Writer", "Ann")
  expect_fit(tab, width, "[role=listbox]")
  tab.paste("Writer", "e{tail}")
  expect_fit(tab, width, "dialog")
  tab.click("Save")
  expect_fit(tab, width, ".toast")

  tab.visit("/history")
  tab.click("Filter by Magazine")
  expect_fit(tab, width, "[popover]")
  tab.click(css("[popover] label", showing: "Heron"))
  tab.press("escape")
  expect_fit(tab, width, "main")
}
