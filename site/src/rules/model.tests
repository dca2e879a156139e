// The rules as README.md words them, worked out the slow way. The page is compared with this, so it
// reads the log's fields and calls none of the code that it checks.
import time { Date }
import ./examples { today }
import ./logbook { Logbook }
import ./magazines { Magazine }
import ./pieces { MemberId, Piece }
import ./seasons { Period }
import ./submissions { Sale, Submission }

pub fn magazine_of(book: Logbook, sent: Submission) -> Magazine {
  book.magazines.get(sent.magazine) else panic("a test's magazine is in its log")
}

pub fn piece_of(book: Logbook, sent: Submission) -> Piece {
  book.pieces.get(sent.piece) else panic("a test's piece is in its log")
}

pub fn is_open(sent: Submission) -> Bool { sent.outcome is :waiting | :shortlisted(_) }

pub fn shortlisting_of(sent: Submission) -> Date? {
  if sent.outcome is :shortlisted(day) { day } else { none }
}

fn news_of(sent: Submission) -> Date? {
  if sent.outcome is :accepted(sale) { return sale.accepted }
  if sent.outcome is :rejected(day) { day } else { shortlisting_of(sent) }
}

fn sendings(book: Logbook, piece: Piece) -> List<Submission> {
  book.submissions.values().filter(it => it.piece == piece.id)
}

// All that went in the same envelope, whatever has come of it.
pub fn packet_of(book: Logbook, sent: Submission) -> List<Submission> {
  piece = piece_of(book, sent)
  if piece.kind == :story { return [sent] }
  book.submissions.values().filter(it => {
    it.magazine == sent.magazine
      and it.sent == sent.sent
      and piece_of(book, it).kind == :poem
      and piece_of(book, it).author == piece.author
  })
}

pub fn packets(book: Logbook) -> List<List<Submission>> {
  firsts = book.submissions.values().filter(it => packet_of(book, it)[0] == it)
  firsts.map(it => packet_of(book, it))
}

fn is_back(sale: Sale, day: Date) -> Bool {
  sale.published?.plus_months(sale.rights_months) is some(back) and back <= day
}

// The acceptances that stand in the way of an open submission.
fn sales_against(book: Logbook, open: Submission) -> List<Submission> {
  sendings(book, piece_of(book, open)).filter(other => {
    other.outcome is :accepted(sale)
      and not (open.sent > sale.accepted and is_back(sale, open.sent))
  })
}

pub fn to_withdraw(book: Logbook, piece: Piece) -> List<Submission> {
  sendings(book, piece).filter(it => is_open(it) and not sales_against(book, it).is_empty())
}

// The magazines that think the piece is theirs today.
pub fn owners(book: Logbook, piece: Piece) -> List<Text> {
  sales =
    sendings(book, piece).filter(it => it.outcome is :accepted(sale) and not is_back(sale, today))
  Set.of(sales.map(it => Text(magazine_of(book, it).name))).keys().sorted()
}

pub fn in_breach(book: Logbook, piece: Piece) -> List<Submission> {
  rest = sendings(book, piece).filter(it => is_open(it) and not to_withdraw(book, piece).has(it))
  rest.filter(one => rest.any(other => {
    other != one and rest.any(it => magazine_of(book, it).is_exclusive)
  }))
}

pub fn may_go(book: Logbook, piece: Piece, to: Magazine) -> Bool {
  if piece.is_shelved or not is_reading(to) or not fits(piece, to) { return false }
  if piece.was_published and not to.takes_reprints { return false }
  for sent in sendings(book, piece) {
    if sent.magazine == to.id { return false }
    if is_open(sent) and (to.is_exclusive or magazine_of(book, sent).is_exclusive) { return false }

    if sent.outcome is :accepted(sale) and not (is_back(sale, today) and to.takes_reprints) {
      return false
    }
  }

  if breaks_a_limit(book, [piece], to) { return false }
  writers = book.submissions.values()
    .filter(it => it.magazine == to.id and piece_of(book, it).author == piece.author)
  not writers.any(
    it => it.outcome is :rejected(day) and time.days_between(day, today) < (to.rest_days else 0)
  )
}

// Sends one writer's pieces today, and counts what the magazine would then have.
pub fn breaks_a_limit(book: Logbook, sending: [Piece], to: Magazine) -> Bool {
  writers = book.submissions.values()
    .filter(it => it.magazine == to.id and piece_of(book, it).author == sending[0].author)
  there = writers.map(it => (piece_of(book, it).kind, it.sent, is_open(it)))
    + sending.map(it => (it.kind, today, true))
  open = there.filter(it => it.2)
  most_in_packet = to.max_per_packet else return open.size > (to.max_at_once else 99_999)
  todays_poems = there.count(it => it.0 == :poem and it.1 == today)
  if sending[0].kind == :poem and todays_poems > most_in_packet { return true }
  days_of_poems = Set.of(open.filter(it => it.0 == :poem).map(it => it.1))
  open.count(it => it.0 == :story) + days_of_poems.size > (to.max_at_once else 99_999)
}

// How much of a writer's work a magazine has, as its limit on pieces at once counts it.
pub fn in_hand(book: Logbook, writer: MemberId, to: Magazine) -> Int {
  there =
    packets(book).filter(it => it[0].magazine == to.id and piece_of(book, it[0]).author == writer)
  if to.max_per_packet is none { return there.sum(packet => packet.count(it => is_open(it))) }
  there.count(packet => packet.any(it => is_open(it)))
}

fn fits(piece: Piece, to: Magazine) -> Bool {
  if piece.kind == :poem {
    return to.takes_poems and piece.length <= (to.max_lines else 99_999)
  }

  to.takes_stories and (to.min_words else 0) <= piece.length <= (to.max_words else 99_999)
}

fn is_reading(magazine: Magazine) -> Bool {
  not magazine.is_closed and (magazine.periods.is_empty() or magazine.periods.any(has_today))
}

// Walks the calendar from the period's first day to its last.
fn has_today(period: Period) -> Bool {
  var day = Date { year: 2000, month: period.from.month, day: period.from.day }
  while (day.month, day.day) != (today.month, today.day) {
    if (day.month, day.day) == (period.to.month, period.to.day) { return false }
    day = day.plus_days(1) else panic("a period ends")
  }

  true
}

// What the desk should ask for about an open submission.
pub type Step = wait | inquire | give_up | withdraw | correct_the_log | breach

pub fn next_step(book: Logbook, open: Submission) -> Step {
  if sales_against(book, open).any(it => it.magazine == open.magazine) { return :correct_the_log }
  if to_withdraw(book, piece_of(book, open)).has(open) { return :withdraw }
  if in_breach(book, piece_of(book, open)).has(open) { return :breach }
  if time.days_between(open.sent, today) < inquiry_day(book, magazine_of(book, open)) {
    return :wait
  }

  days = Set.of(packet_of(book, open).flat_map(it => it.inquiries)).keys()
  if days.any(asked => time.days_between(asked, today) < 30) { return :wait }
  news = packet_of(book, open).filter_map(news_of)
  if news.any(day => time.days_between(day, today) < 60) { return :wait }
  answered = days.count(asked => news.any(day => asked <= day))
  if days.size - answered < 2 { :inquire } else { :give_up }
}

// The open poems of a packet that its inquiry or last note would name.
pub fn to_ask(book: Logbook, packet: [Submission]) -> List<Submission> {
  packet.filter(it => is_open(it) and next_step(book, it) is :wait | :inquire | :give_up)
}

// What the desk should say of a packet that has something open.
pub fn packet_step(book: Logbook, packet: [Submission]) -> Step {
  if to_ask(book, packet).first() is some(poem) { return next_step(book, poem) }
  steps = packet.filter(it => is_open(it)).map(it => next_step(book, it))
  if steps.all(it => it == steps[0]) { steps[0] } else { :withdraw }
}

pub fn inquiry_day(book: Logbook, magazine: Magazine) -> Int {
  waits = packets(book).filter(it => it[0].magazine == magazine.id).map(it => packet_wait(it))
  replies = waits.filter(it => it.was_answered).map(it => it.days)
  learned = if replies.size >= 3 { nine_in_ten(waits) } else { none }
  var times: List<Int> = [30, magazine.stated_days else 0]
  if replies.size >= 3 { times.push(min(365, learned else replies.max() else 0)) }
  if magazine.stated_days is none and learned is none { times.push(90) }
  (times.max() else 0) + 7
}

data Wait { days: Int, was_answered: Bool }

fn packet_wait(packet: [Submission]) -> Wait {
  waits = packet.map(wait_of).sorted_by(it => it.days)
  waits.first_where(it => it.was_answered) else waits[waits.size - 1]
}

fn wait_of(sent: Submission) -> Wait {
  (last_day, was_answered) = match sent.outcome {
    :waiting | :shortlisted(_) => (today, false)
    :accepted(sale) => (sale.accepted, true)
    :rejected(day) => (day, true)
    :withdrawn(day) | :unanswered(day) => (day, false)
  }

  Wait { days: time.days_between(sent.sent, last_day), was_answered }
}

// The share that's unanswered is kept as an exact fraction.
fn nine_in_ten(waits: [Wait]) -> Int? {
  var unanswered: i128 = 1, out_of: i128 = 1
  for day in Set.of(waits.map(it => it.days).sorted()) {
    at_risk = waits.count(it => it.days >= day)
    unanswered *= at_risk - waits.count(it => it.days == day and it.was_answered)
    out_of *= at_risk
    if unanswered * 10 <= out_of { return day }
  }

  none
}
