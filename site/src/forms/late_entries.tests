// The warnings for a submission or a packet that's logged after the day that it was sent. Today is
// March 1, 2027.
import test_tabs { BrowserTab, css, role }
import ../browsing { open_with, problem }
import ../rules/examples { date, sold }
import ../rules/magazines { Magazine }
import ../rules/poets { heron, lantern, post, quill }

with test_tabs

fn warnings(tab: BrowserTab) -> List<Text> { tab.texts(css("dialog li")) }

fn begin(tab: BrowserTab, title: Str, to: Str, on: Str) {
  tab.click("Log a submission")
  tab.type("Piece", title)
  tab.type("Magazine", to)
  tab.type("Sent on", on)
}

test "an exclusive magazine held a piece from the day that it was sent until the day of the reply" {
  var book = poets.group(terms: Magazine { ..quill, is_exclusive: true })
  post(edit book, "S", quill, "2027-01-01", outcome: :rejected(date("2027-02-20")))
  tab = open_with(book)
  begin(tab, "S", "Heron", "2027-02-19")
  expect warnings(tab) == ["Quill had it exclusively on Feb 19, so it couldn’t go anywhere else."]
  for (day, is_held) in [
    ("2027-02-19", true),
    ("2027-02-20", false),
    ("2027-01-01", true),
    ("2026-12-31", false),
  ] {
    tab.type("Sent on", day)
    expect tab.is_visible("Log it anyway") == is_held
  }
}

test "a poem that was sent before it was sold is no reprint, and is then listed for withdrawal" {
  var book = poets.group()
  post(edit book, "A", lantern, "2027-01-01", outcome: sold(1))
  tab = open_with(book)
  begin(tab, "A", "Heron", "2027-02-28")
  expect warnings(tab).has("Heron takes no reprints.")
  tab.type("Sent on", "2027-01-10")
  expect warnings(tab) == []
  tab.click("Save")
  expect tab.texts(css(".recalls .masthead")) == ["Heron"]
}

test "rights that have since come back are given with their year" {
  var book = poets.group()
  post(edit book, "S", quill, "2025-06-01", outcome: sold(500, published: date("2025-12-01")))
  tab = open_with(book)
  begin(tab, "S", "Heron", "2026-11-20")
  expect warnings(tab) == ["Quill had the rights until Dec 1, 2026.", "Heron takes no reprints."]
}

test "rights and a closed season that still run are in the present, and this year's dates are short" {
  var book = poets.group(terms: Magazine { ..heron, periods: [examples.period((9, 1), (9, 30))] })
  post(edit book, "S", quill, "2025-06-01", outcome: sold(500, published: date("2026-03-02")))
  tab = open_with(book)
  begin(tab, "S", "Heron", "2026-11-20")
  expect warnings(tab) == [
    "Quill has the rights until Mar 2.",
    "Heron takes no reprints.",
    "Heron is closed until Sep 1.",
  ]
}

test "a limit on pieces at once counts those that were out on the day" {
  var book = poets.group(terms: Magazine { ..quill, max_at_once: 1 })
  post(edit book, "A B C", quill, "2027-02-01")
  post(edit book, "D", quill, "2026-12-01", outcome: :withdrawn(date("2027-01-20")))
  tab = open_with(book)
  begin(tab, "S", "Quill", "2027-01-20")
  expect warnings(tab) == []
  tab.type("Sent on", "2027-01-19")
  expect warnings(tab)
    == ["Quill already had 1 piece by this writer on Jan 19, which is its limit."]
}

test "a packet's poems are judged and set apart by its own day" {
  var book = poets.group(terms: Magazine { ..quill, max_at_once: 2 })
  book.put_magazine(Magazine { ..lantern, is_exclusive: true })
  post(edit book, "A", lantern, "2026-11-01", outcome: :rejected(date("2027-01-05")))
  post(edit book, "S", quill, "2026-11-01", outcome: :rejected(date("2027-01-05")))
  post(edit book, "B", lantern, "2027-02-01")
  tab = open_with(book, address: "/pieces/1")
  tab.click("Log a packet")
  tab.type("Magazine", "Quill")
  tab.type("Sent on", "2026-12-20")
  tab.click(role(:checkbox, "B"))
  expect warnings(tab) == [
    "“A”: Lantern had it exclusively on Dec 20, 2026, so it couldn’t go anywhere else.",
    "Quill reads 2 pieces at once from a writer, and would have had 3.",
  ]

  // Lantern holds B now, so nothing says that it may go.
  expect tab.texts(css("dialog :is(legend, fieldset label)"))
    == ["These could go there that day", "B", "C", "D", "These couldn’t", "A"]
}

test "a piece that's waiting at a magazine is refused there, even for an earlier day" {
  var book = poets.group()
  post(edit book, "S", quill, "2027-02-01")
  tab = open_with(book)
  begin(tab, "S", "Quill", "2027-01-20")
  tab.click("Save")
  expect problem(tab) == ["This piece is already waiting at that magazine."]
}
