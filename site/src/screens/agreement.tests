// No claim says what a view draws, so these read each list that carries a rule back from the
// screen, and compare it with the plain model's.
import messages
import test_tabs { BrowserTab, css, role }
import ../browsing { cells, open_with }
import ../reasons
import ../rules/crowded
import ../rules/examples { today }
import ../rules/logbook { Logbook }
import ../rules/model
import ../rules/pieces { Piece }
import ../rules/submissions { Stage, Submission }
import ../sending_day { SendingDay }
import ../words

with test_tabs
with Intl = messages.English {}

// A card's links: its piece, and then each magazine.
fn card(book: Logbook, piece: Piece, listed: [Submission]) -> List<Text> {
  if listed.is_empty() { return [] }
  [Text(piece.title)] + listed.map(it => Text(model.magazine_of(book, it).name))
}

fn open_of(book: Logbook, pieces: [Piece]) -> List<Submission> {
  book.submissions.values()
    .filter(it => model.is_open(it) and pieces.has(model.piece_of(book, it)))
    .sorted_by(it => it.sent)
}

// The packets in which any of these pieces is open.
fn packets_out(book: Logbook, pieces: [Piece]) -> List<List<Submission>> {
  open = open_of(book, pieces)
  model.packets(book).filter(packet => packet.any(it => open.has(it))).sorted_by(it => it[0].sent)
}

fn titles(book: Logbook, sent: [Submission]) -> List<Text> {
  sent.map(it => Text(model.piece_of(book, it).title))
}

fn in_a_sentence(names: [Text]) -> Text {
  if names.size <= 2 { return names.join(" and ") }
  "{names[..names.size - 1].join(", ")}, and {names[names.size - 1]}"
}

fn expect_chores(tab: BrowserTab, book: Logbook, pieces: [Piece]) {
  recalls = pieces.flat_map(it => card(book, it, model.to_withdraw(book, it)))
  expect tab.texts(css(".good-news :is(.title, .masthead)")) == recalls
  breaches = pieces.flat_map(it => card(book, it, model.in_breach(book, it)))
  expect tab.texts(css(".trouble :is(.title, .masthead)")) == breaches
  expect tab.count(css(".recalls button")) == tab.count(css(".recalls .masthead"))

  // Just those editors who haven't accepted the piece are told that someone else has.
  told = pieces
    .flat_map(it => model.to_withdraw(book, it))
    .filter(it => model.next_step(book, it) == :withdraw)
  expect tab.texts(css(".good-news li:has([aria-label^='Withdraw from']) .masthead"))
    == told.map(it => Text(model.magazine_of(book, it).name))

  due = packets_out(book, pieces)
    .filter(packet => model.packet_step(book, packet) is :inquire | :give_up)
    .map(packet => model.to_ask(book, packet))
    .filter(named => named.any(it => pieces.has(model.piece_of(book, it))))
  expect tab.count(css(".overdue")) == due.size
  for i, named in due {
    (title, to) = (in_a_sentence(titles(book, named)), model.magazine_of(book, named[0]).name)
    (heading, button) = if model.next_step(book, named[0]) == :inquire {
      ("Ask after {title}", "Write an inquiry to {to}")
    } else {
      ("Time to take back {title}", "Write a last note to {to}")
    }

    place = tab.count(css(".chore")) - due.size + i + 1
    expect tab.texts(css(".chore:nth-child({place}) h3")) == [heading]
    expect tab.attribute(css(".chore:nth-child({place}) button"), "aria-label") == button
  }
}

fn expect_out_now(tab: BrowserTab, book: Logbook, pieces: [Piece]) {
  out = packets_out(book, pieces)
  expect tab.texts(css(".pending a")) == out.flat_map(packet => {
    named = titles(book, packet.filter(it => model.is_open(it)))
    at: List<Text> = [Text(model.magazine_of(book, packet[0]).name)]
    if packet.size == 1 { named + at } else { at + named }
  })

  expect tab.texts(css(".next")).map(step_shown) == out.map(it => model.packet_step(book, it))
  marked = out
    .filter(it => it.size > 1)
    .flat_map(
      packet => packet.filter(it => model.is_open(it) and not model.to_ask(book, packet).has(it))
    )
  expect tab.texts(css(".listing")).map(step_shown) == marked.map(it => model.next_step(book, it))

  open = out.flat_map(packet => packet.filter(model.is_open))
  news = open.filter_map(model.shortlisting_of)
  expect tab.texts(css(".pending .badge"))
    == news.map(day => "Shortlisted {words.date(day, today)}")
  expect tab.texts(css(".stats dd"))[..2] == ["{open.size - news.size}", "{news.size}"]
}

table step_shown(words: Text) -> model.Step {
  "Inquiry due"            => :inquire
  "Time to move on"        => :give_up
  "To be withdrawn"        => :withdraw
  "Already accepted there" => :correct_the_log
  "Out against the rules"  => :breach
  else                     => :wait
}

test "the desk has the model's chores and waits, for everyone and for each writer" {
  set_time_limit(120s)
  book = crowded.book(each(0..crowded.seed_count))
  tab = open_with(book)
  expect_chores(tab, book, book.pieces.values())
  expect_out_now(tab, book, book.pieces.values())
  for _, member in book.members {
    tab.click(member.name)
    written = book.pieces.values().filter(it => it.author == member.id)
    expect_chores(tab, book, written)
    expect_out_now(tab, book, written)
  }
}

// The tests that go through many screens try only this many of the logs.
const few_seeds = 14

// The names are in the order of the log, which is also alphabetical.
fn open_to(book: Logbook, piece: Piece) -> List<Text> {
  book.magazines.values().filter(it => model.may_go(book, piece, it)).map(it => Text(it.name))
}

test "a piece's page has the model's destinations and chores" {
  set_time_limit(120s)
  book = crowded.book(each(0..few_seeds))
  tab = open_with(book)
  for id, piece in book.pieces {
    tab.visit("/pieces/{Int(id)}")
    free = open_to(book, piece)
    expect tab.texts(css("#free .masthead")).sorted() == free
    expect_chores(tab, book, [piece])

    owners = model.owners(book, piece)
    expect tab.screen().contains("there’s nobody to tell")
      == (owners.size == 1 and open_of(book, [piece]).is_empty())
    rivals = tab.texts(css(".rivals")).join("")
    expect book.magazines.values().map(it => Text(it.name)).filter(it => rivals.contains(it))
      == if owners.size > 1 { owners } else { [] }

    // Unless something holds the piece, each other magazine is given a reason.
    if tab.count(css(".hold")) == 0 {
      expect (free + tab.texts(css("#not-today .masthead"))).sorted()
        == book.magazines.values().map(it => Text(it.name))
    }
  }
}

test "a magazine's page has the model's candidates and day to ask" {
  set_time_limit(120s)
  book = crowded.book(each(0..few_seeds))
  tab = open_with(book)
  for id, magazine in book.magazines {
    tab.visit("/magazines/{Int(id)}")
    welcome = book.pieces.values().filter(it => model.may_go(book, it, magazine))
    expect tab.texts(css("#candidates .title")) == welcome.map(it => Text(it.title))
    expect tab.has_text(css(".when-to-ask"), "polite from day {model.inquiry_day(book, magazine)}.")
  }
}

test "the desk's margin and the list of pieces count the model's destinations" {
  set_time_limit(120s)
  book = crowded.book(each(0..few_seeds))
  tab = open_with(book)
  for row, title in tab.texts(css("#ready .title")) {
    piece = book.pieces.values().first_where(it => it.title == title) else panic("no such piece")
    free = open_to(book, piece)
    said = tab.texts(css("#ready small"))[row]
    named = book.magazines.values().map(it => Text(it.name)).filter(it => said.contains(it))
    expect named.all(it => free.has(it))
    expect if free.size <= 2 { named == free } else { said.ends_with(" or {free.size - 1} others") }
  }

  tab.visit("/pieces")
  for row, piece in book.pieces.values() {
    count = open_to(book, piece).size
    expect cells(tab, row + 1).last()
      == if count == 0 { "nowhere" } else { count.with_noun("magazine", "magazines") }
  }
}

test "the form offers the model's destinations, and warns of every other" {
  set_time_limit(120s)
  seed = each(0..few_seeds)
  book = crowded.book(seed)
  tab = open_with(book)
  tab.click("Log a submission")
  for row, piece in book.pieces.values() {
    free = open_to(book, piece)
    tab.type("Piece", piece.title)
    expect tab.texts(css("optgroup[label='It may go here today'] option")).sorted() == free

    // Trying every pair would be slow, so each piece tries one magazine.
    to = book.magazines.values()[(seed + row) % book.magazines.size].name
    tab.type("Magazine", to)
    expect tab.is_visible("Log it anyway") == not free.has(to)
  }
}

test "the packet's form offers the model's poems, and warns just when the ticked ones break a rule" {
  set_time_limit(120s)
  seed = each(0..few_seeds)
  book = crowded.book(seed)
  poems = book.pieces.values().filter(it => it.kind == :poem and Int(it.author) == seed % 2 + 1)
  if poems.is_empty() { return }
  tab = open_with(book, address: "/pieces/{Int(poems[0].id)}")
  tab.click("Log a packet")
  ticked = poems[..min(2, poems.size)]
  for poem in ticked[1..] { tab.click(role(:checkbox, poem.title)) }
  for _, to in book.magazines {
    tab.type("Magazine", to.name)
    free = poems.filter(it => model.may_go(book, it, to))
    expect tab.texts(css("[aria-label='These may go there'] label"))
      == free.map(it => Text(it.title))
    expect tab.is_visible("Log it anyway")
      == (ticked.any(it => not free.has(it)) or model.breaks_a_limit(book, ticked, to))
  }
}

test "a magazine that's at or over its limit is said to have the model's number, and that limit" {
  set_time_limit(120s)
  book = crowded.book(each(0..crowded.seed_count))
  for _, piece in book.pieces {
    for _, to in book.magazines {
      said = reasons.against(book, piece, to, SendingDay.now(today))
          .first_where(it => it.contains("by this writer"))
        else continue
      (held, most) = (model.in_hand(book, piece.author, to), to.max_at_once else panic("no limit"))
      expect said.starts_with("{to.name} already has {held} ")
      expect said.ends_with(
        if held == most { "which is its limit." } else { "its limit is {most}." }
      )
    }
  }
}

test "the form warns of a new outcome just where the piece is still waiting" {
  set_time_limit(120s)
  (seed, stage) = each((1, Stage.accepted), (2, :rejected), (3, :withdrawn), (4, :unanswered))
  book = crowded.book(seed)
  tab = open_with(book)
  tab.click("Log a submission")
  tab.type("Outcome", stage.label)
  for _, sent in book.submissions {
    piece = model.piece_of(book, sent)
    tab.type("Piece", piece.title)
    tab.type("Magazine", model.magazine_of(book, sent).name)
    expect tab.is_visible("Log it anyway")
      == open_of(book, [piece]).any(it => it.magazine == sent.magazine)
  }
}

test "the made-up logs have the awkward cases in them" {
  var seen = Set<Text>()
  for seed in 0..crowded.seed_count {
    book = crowded.book(seed)
    for open in open_of(book, book.pieces.values()) {
      (piece, to) = (model.piece_of(book, open), model.magazine_of(book, open))
      step = model.next_step(book, open).name
      if model.packet_of(book, open).size > 1 { seen.add("{step}, in a packet") }
      if open.outcome is :shortlisted(_) { seen.add("{step}, shortlisted") }
      if piece.is_shelved { seen.add("{step}, in the drawer") }
      if to.is_exclusive { seen.add("{step}, exclusive") }
      if to.is_closed { seen.add("{step}, closed") }
      if not to.is_closed and not to.is_reading(today) { seen.add("{step}, out of season") }
    }
  }

  for step in ["withdraw", "correct_the_log", "breach", "inquire", "give_up", "wait"] {
    for circumstance in [
      "in the drawer", "exclusive", "closed", "out of season", "in a packet", "shortlisted",
    ] {
      expect seen.has("{step}, {circumstance}")
    }
  }
}
