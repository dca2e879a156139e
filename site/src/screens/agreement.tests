// No claim says what a view draws, so these read each list that carries a rule back from the
// screen, and compare it with the plain model's.
import test_tabs { BrowserTab, css }
import ../browsing { open_with }
import ../rules/crowded
import ../rules/examples { today }
import ../rules/logbook { Logbook }
import ../rules/model
import ../rules/pieces { Piece }
import ../rules/submissions { Submission }

with test_tabs

// A card's links: its piece, and then each magazine.
fn card(book: Logbook, piece: Piece, listed: [Submission]) -> List<Text> {
  if listed.is_empty() { return [] }
  [Text(piece.title)] + listed.map(it => Text(model.magazine_of(book, it).name))
}

fn open_of(book: Logbook, pieces: [Piece]) -> List<Submission> {
  book.submissions.values()
    .filter(it => it.outcome is :waiting and pieces.has(model.piece_of(book, it)))
    .sorted_by(it => it.sent)
}

fn expect_chores(tab: BrowserTab, book: Logbook, pieces: [Piece]) {
  recalls = pieces.flat_map(it => card(book, it, model.to_withdraw(book, it)))
  expect tab.texts(css(".good-news :is(.title, .masthead)")) == recalls
  breaches = pieces.flat_map(it => card(book, it, model.in_breach(book, it)))
  expect tab.texts(css(".trouble :is(.title, .masthead)")) == breaches
  expect tab.count(css(".recalls button")) == tab.count(css(".recalls .masthead"))

  due = open_of(book, pieces).filter(it => model.next_step(book, it) is :inquire | :give_up)
  expect tab.count(css(".overdue")) == due.size
  for i, open in due {
    (title, to) = (model.piece_of(book, open).title, model.magazine_of(book, open).name)
    (heading, button) = if model.next_step(book, open) == :inquire {
      ("Ask after {title}", "Write an inquiry to {to}")
    } else {
      ("Time to take back {title}", "Write a last note to {to}")
    }

    place = tab.count(css(".chore")) - due.size + i + 1
    expect tab.texts(css(".chore:nth-child({place}) h3")) == [heading]
    expect tab.attribute(css(".chore:nth-child({place}) button"), "aria-label") == button
  }
}

fn expect_out_now(tab: BrowserTab, book: Logbook, pieces: [Piece]) {
  open = open_of(book, pieces)
  expect tab.texts(css(".pending .what a"))
    == open.flat_map(it => card(book, model.piece_of(book, it), [it]))
  expect tab.texts(css(".next")).map(step_shown) == open.map(it => model.next_step(book, it))
}

table step_shown(words: Text) -> model.Step {
  "Inquiry due"     => :inquire
  "Time to move on" => :give_up
  "To be withdrawn" => :withdraw
  else              => :wait
}

test "the desk has the model's chores and waits, for everyone and for each writer" {
  set_time_limit(120s)
  book = crowded.book(each(0..crowded.seed_count))
  tab = open_with(book)
  expect_chores(tab, book, book.pieces.values())
  expect_out_now(tab, book, book.pieces.values())
  for _, member in book.members {
    tab.click(member.name)
    written = book.pieces.values().filter(it => it.author == member.id)
    expect_chores(tab, book, written)
    expect_out_now(tab, book, written)
  }
}

test "the made-up logs have the awkward cases in them" {
  var seen = Set<Text>()
  for seed in 0..crowded.seed_count {
    book = crowded.book(seed)
    for open in open_of(book, book.pieces.values()) {
      (piece, to) = (model.piece_of(book, open), model.magazine_of(book, open))
      step = if model.in_breach(book, piece).has(open) {
        "breach"
      } else {
        model.next_step(book, open).name
      }

      if piece.is_shelved { seen.add("{step}, in the drawer") }
      if to.is_exclusive { seen.add("{step}, exclusive") }
      if to.is_closed { seen.add("{step}, closed") }
      if not to.is_closed and not to.is_reading(today) { seen.add("{step}, out of season") }
    }
  }

  for step in ["withdraw", "breach", "inquire", "give_up", "wait"] {
    for circumstance in ["in the drawer", "exclusive", "closed", "out of season"] {
      expect seen.has("{step}, {circumstance}")
    }
  }
}
