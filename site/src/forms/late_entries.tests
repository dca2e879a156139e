// The warnings for a submission or a packet that's logged after the day that it was sent. Today is
// March 1, 2027.
import messages
import test_tabs { css, role, wait }
import ../browsing { begin_packet, begin_submission, chores, open_with, problem, saved, warnings }
import ../reasons
import ../rules/crowded
import ../rules/examples { date, days_ago, magazine, send, small_book, sold, submission, today }
import ../rules/logbook { Logbook }
import ../rules/magazines { Magazine }
import ../rules/poets { heron, lantern, post, quill }
import ../rules/submissions { Outcome, Submission }
import ../sending_day { SendingDay }

with test_tabs
with Intl = messages.English {}

test "an exclusive magazine held a piece from the day that it was sent until the day of the reply" {
  var book = poets.group(terms: Magazine { ..quill, is_exclusive: true })
  post(edit book, "S", quill, "2027-01-01", outcome: :rejected(date("2027-02-20")))
  tab = open_with(book)
  begin_submission(tab, "S", "Heron", on: "2027-02-19")
  expect warnings(tab) == ["Quill had it exclusively on Feb 19, so it couldn’t go anywhere else."]
  for (day, is_held) in [
    ("2027-02-19", true),
    ("2027-02-20", false),
    ("2027-01-01", true),
    ("2026-12-31", false),
  ] {
    tab.type("Sent on", day)
    expect tab.is_visible("Log it anyway") == is_held
  }
}

test "an exclusive magazine is warned of only if the piece was out elsewhere by the day" {
  var book = poets.group(terms: Magazine { ..quill, is_exclusive: true })
  post(edit book, "S", heron, "2027-02-25")
  tab = open_with(book)
  begin_submission(tab, "S", "Quill", on: "2027-02-25")
  expect warnings(tab) == ["Quill demands exclusivity, and this was out elsewhere on Feb 25."]
  tab.type("Sent on", "2027-02-24")
  expect warnings(tab) == []
  tab.click("Save")
  expect chores(tab) == ["S is out against the rules"]
  expect tab.texts(css(".trouble .masthead")) == ["Heron", "Quill"]
}

test "a poem that was sent before it was sold is no reprint, and is then listed for withdrawal" {
  var book = poets.group()
  post(edit book, "A", lantern, "2027-01-01", outcome: sold(1))
  tab = open_with(book)
  begin_submission(tab, "A", "Heron", on: "2027-02-28")
  expect warnings(tab).has("Heron takes no reprints.")
  tab.type("Sent on", "2027-01-10")
  expect warnings(tab) == []
  tab.click("Save")
  expect tab.texts(css(".recalls .masthead")) == ["Heron"]
}

test "rights that have since come back are given with their year" {
  var book = poets.group()
  post(edit book, "S", quill, "2025-06-01", outcome: sold(500, published: date("2025-12-01")))
  tab = open_with(book)
  begin_submission(tab, "S", "Heron", on: "2026-11-20")
  expect warnings(tab) == ["Quill had the rights until Dec 1, 2026.", "Heron takes no reprints."]
}

test "rights and a closed season that still run are in the present, and this year's dates are short" {
  var book = poets.group(terms: Magazine { ..heron, periods: [examples.period((9, 1), (9, 30))] })
  post(edit book, "S", quill, "2025-06-01", outcome: sold(500, published: date("2026-03-02")))
  tab = open_with(book)
  begin_submission(tab, "S", "Heron", on: "2026-11-20")
  expect warnings(tab) == [
    "Quill has the rights until Mar 2.",
    "Heron takes no reprints.",
    "Heron is closed until Sep 1.",
  ]
}

test "a limit on pieces at once counts those that were out on the day" {
  var book = poets.group(terms: Magazine { ..quill, max_at_once: 1 })
  post(edit book, "A B C", quill, "2027-02-01")
  post(edit book, "D", quill, "2026-12-01", outcome: :withdrawn(date("2027-01-20")))
  tab = open_with(book)
  begin_submission(tab, "S", "Quill", on: "2027-01-20")
  expect warnings(tab) == []
  tab.type("Sent on", "2027-01-19")
  expect warnings(tab)
    == ["Quill already had 1 piece by this writer on Jan 19, which is its limit."]
}

test "a packet's poems are judged and set apart by its own day" {
  var book = poets.group(terms: Magazine { ..quill, max_at_once: 2 })
  book.put_magazine(Magazine { ..lantern, is_exclusive: true })
  post(edit book, "A", lantern, "2026-11-01", outcome: :rejected(date("2027-01-05")))
  post(edit book, "S", quill, "2026-11-01", outcome: :rejected(date("2027-01-05")))
  post(edit book, "B", lantern, "2027-02-01")
  tab = open_with(book, address: "/pieces/1")
  tab.click("Log a packet")
  tab.type("Magazine", "Quill")
  tab.type("Sent on", "2026-12-20")
  tab.click(role(:checkbox, "B"))
  expect warnings(tab) == [
    "“A”: Lantern had it exclusively on Dec 20, 2026, so it couldn’t go anywhere else.",
    "Quill reads 2 pieces at once from a writer, and would have had 3.",
  ]

  // Lantern holds B now, so nothing says that it may go.
  expect tab.texts(css("dialog :is(legend, fieldset label)"))
    == ["These could go there that day", "B", "C", "D", "These couldn’t go there that day", "A"]
}

test "an old submission isn't warned about a pause that began after it was sent" {
  var book = small_book()
  book.put_magazine(Magazine { ..magazine(1), rest_days: 7 })
  send(edit book, 2, 1, 200, outcome: :rejected(days_ago(20)))
  tab = open_with(book)
  begin_submission(tab, "Story 1", "Magazine 1")
  tab.type("Sent on", "{days_ago(20)}")
  expect warnings(tab) == ["Magazine 1 asked for a pause after a rejection, until Feb 16."]
  tab.type("Sent on", "{days_ago(21)}")
  expect warnings(tab) == []
}

test "a packet that's logged late is judged with the poems of its own day" {
  var book = poets.group(terms: Magazine { ..quill, max_per_packet: 1 })
  post(edit book, "A", quill, "2027-02-01")
  tab = open_with(book)
  begin_packet(tab, "B C", "Quill")
  tab.type("Sent on", "2027-02-01")
  expect warnings(tab) == [
    "“B” and “C”: Quill takes 1 poem in a packet, and this writer’s packet of Feb 1 is full.",
    "Quill takes 1 poem in a packet, and this one would have 3.",
  ]
  tab.click("Log it anyway")
  expect saved(tab).submissions.values().map(it => it.sent) == List.filled(3, date("2027-02-01"))
}

test "a piece that's waiting at a magazine is refused there, even for an earlier day" {
  var book = poets.group()
  post(edit book, "S", quill, "2027-02-01")
  tab = open_with(book)
  begin_submission(tab, "S", "Quill", on: "2027-01-20")
  tab.click("Save")
  expect problem(tab) == ["This piece is already waiting at that magazine."]
}

test "a clock that's set back doesn't offer a poem that an exclusive magazine holds" {
  var book = poets.group(terms: Magazine { ..lantern, is_exclusive: true })
  book.put_submission(submission(1, 1, Int(lantern.id), -1), days_ago(-1))
  tab = open_with(book, address: "/pieces/1")
  tab.click("Log a packet")
  tab.type("Magazine", "Quill")
  expect tab.texts(css("[aria-label='These may not'] label")) == ["A"]
}

// The log a day later, when most of what was out has ended and every piece has gone out again.
fn a_day_later(take book: Logbook) -> Logbook {
  tomorrow = days_ago(-1)
  outcomes: List<Outcome> = [
    :waiting,
    :shortlisted(tomorrow),
    sold(-1),
    :rejected(tomorrow),
    :withdrawn(tomorrow),
    :unanswered(tomorrow),
  ]
  for i, sent in book.submissions.values().filter(it => it.is_open()) {
    book.put_submission(Submission { ..sent, outcome: outcomes[i % outcomes.size] }, tomorrow)
  }

  for i, id in book.pieces.keys() {
    (to, outcome) = (1 + i % book.magazines.size, outcomes[i % outcomes.size])
    book.put_submission(
      submission(10_000 + i, Int(id), to, -1, outcome: outcome),
      tomorrow,
    ) catch :already_there {
      continue
    }
  }

  book
}

// By then every season has come round, and all the rights that have a date are back.
const years_later = 800

// What has to change in a warning of March 1, 2027 for it to be true then.
const retellings: List<(Text, Text)> = [
  ("is reading it exclusively, so it can’t", "had it exclusively on Mar 1, 2027, so it couldn’t"),
  ("is reading it now", "was reading it on Mar 1, 2027"),
  ("is out elsewhere", "was out elsewhere on Mar 1, 2027"),
  ("has the rights", "had the rights"),
  ("is closed until", "was closed until"),
  ("was closed until further", "is closed until further"),
  ("asks for", "asked for"),
  ("already has", "already had"),
  ("by this writer,", "by this writer on Mar 1, 2027,"),
  ("packet of Mar 1", "packet of Mar 1, 2027"),
  ("and would have", "and would have had"),
]

fn retold(warning: Str) -> Text {
  var text: Text = warning
  for (then, now) in retellings { text = text.replace(then, now) }
  ends_in_short_date = text.cut_text("until ").1 is some(rest)
    and rest.bytes.any(it => it.is_digit())
    and not rest.has(',')
  if ends_in_short_date { "{text[..text.size - 1]}, 2027." } else { text }
}

// Enters each piece as sent on March 1, 2027, and then two poems as a packet to each magazine,
// and returns what the forms say of each.
fn all_said(book: Logbook) -> List<List<Text>> {
  var said = List<List<Text>>()
  magazines = book.magazines.values()
  tab = open_with(book, address: "/pieces/1")
  tab.click("Log a submission")
  tab.type("Sent on", "{today}")
  for i, piece in book.pieces.values() {
    tab.type("Piece", piece.title)
    tab.type("Magazine", magazines[i * 3 % magazines.size].name)
    said.push(warnings(tab))
  }

  poems = book.pieces.values().filter(it => it.kind == :poem and Int(it.author) == 1)
  if poems.size >= 2 {
    tab.visit("/pieces/{Int(poems[0].id)}")
    tab.click("Log a packet")
    tab.type("Sent on", "{today}")
    tab.click(role(:checkbox, poems[1].title))
    for to in magazines {
      tab.type("Magazine", to.name)
      said.push(warnings(tab))
      said.push(tab.texts(css("dialog fieldset:first-of-type label")))
    }
  }

  tab.close()
  said
}

test "whatever has happened since, a late entry gets the warnings that it got on its day" {
  set_time_limit(120s)
  book = crowded.book(each(0..10))
  on_the_day = all_said(book)
  wait(24h * years_later)
  expect all_said(a_day_later(book)) == on_the_day.map(said => said.map(it => retold(it)))
}

test "only a warning's tense and years change, for any piece and magazine of the made-up logs" {
  set_time_limit(120s)
  book = crowded.book(each(0..crowded.seed_count))
  (later, read_on) = (a_day_later(book), days_ago(-years_later))
  for _, piece in book.pieces {
    for _, to in book.magazines {
      expect reasons.against(later, piece, to, SendingDay { date: today, today: read_on })
        == reasons.against(book, piece, to, SendingDay.now(today)).map(it => retold(it))
    }
  }
}
