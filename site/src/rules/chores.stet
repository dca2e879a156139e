// What the members should do today.
import time { Date }
import ./inquiries
import ./logbook { Logbook }
import ./magazines { Magazine }
import ./packets { Envelope, Packet }
import ./pending { Pending }
import ./pieces { Piece, PieceId }
import ./submissions { Submission, are_distinct }
import ./withdrawals
import ./reply_times

pub type Chore =
  | withdraw(Piece, List<Submission>)
  | breach(Piece, List<Submission>)
  | inquire(Pending)
  | give_up(Pending)

// Those that keep an editor reading in vain come first.
pub fn all(book: Logbook, out_now: [Pending]) -> List<Chore> {
  // A submission is on a withdrawal card just when an acceptance calls it back. The drawer and the
  // magazine's terms don't come into it.
  claim every _, it in book.submissions {
    (any chore in result { chore is :withdraw(_, listed) and listed.has(it) })
      == withdrawals.must_be_withdrawn(book, it)
  }

  // It's on a card about exclusivity just when it's part of a breach that those wouldn't mend.
  claim every _, it in book.submissions {
    (any chore in result { chore is :breach(_, listed) and listed.has(it) })
      == (withdrawals.stays_open(book, it) and withdrawals.is_in_breach(book, it.piece))
  }

  // No editor who was promised exclusivity shares a piece without the desk saying so.
  claim every _, held in book.submissions {
    if held.outcome is :waiting | :shortlisted(_)
        and book.magazines.get(held.magazine)?.is_exclusive == true {
      every _, other in book.submissions {
        if other.id != held.id
            and other.piece == held.piece
            and other.outcome is :waiting | :shortlisted(_) {
          any chore in result {
            chore is :withdraw(_, listed) | :breach(_, listed)
              and (listed.has(held) or listed.has(other))
          }
        }
      }
    }
  }

  // Nothing is listed twice. A card has only its own piece's submissions, once each, and a piece
  // has at most one card of each kind.
  claim every chore in result {
    if chore is :withdraw(piece, listed) | :breach(piece, listed) {
      is_list_for(book, piece, listed)
    }
  }

  claim every later in 0..result.size {
    if result[later] is :withdraw(_, _) | :breach(_, _) {
      every earlier in 0..later { result[earlier].subject() != result[later].subject() }
    }
  }

  // A packet that's out once has at most one inquiry or last note.
  claim if pending.are_apart(out_now) {
    every later in 0..result.size {
      every earlier in 0..later { result[earlier].subject() != result[later].subject() }
    }
  }

  // Each piece of advice to write or to give up has its card, and there's no such card without one.
  claim every it in out_now {
    if it.advice is some(:inquire) { result.has(:inquire(it)) }
  }

  claim every it in out_now {
    if it.advice is some(:give_up) { result.has(:give_up(it)) }
  }

  claim every chore in result {
    match chore {
      :inquire(it) => out_now.has(it) and it.advice is some(:inquire)
      :give_up(it) => out_now.has(it) and it.advice is some(:give_up)
      else => true
    }
  }

  pieces = book.pieces.values()
  recalls = pieces.filter_map(piece => recall(book, piece))
  breaches = pieces.filter_map(piece => breach(book, piece))
  prove every j in 0..pieces.size {
    every i in 0..j { pieces[i].id != pieces[j].id }
  }

  prove every j in 0..recalls.size {
    every i in 0..j { recalls[i].subject() != recalls[j].subject() }
  }

  prove every j in 0..breaches.size {
    every i in 0..j { breaches[i].subject() != breaches[j].subject() }
  }

  recalls + breaches + out_now.filter_map(follow_up)
}

fn recall(book: Logbook, piece: Piece) -> Chore? {
  recalled = withdrawals.to_withdraw(book, piece.id)
  if recalled.is_empty() { none } else { :withdraw(piece, recalled) }
}

fn breach(book: Logbook, piece: Piece) -> Chore? {
  listed = withdrawals.in_breach(book, piece.id)
  if listed.is_empty() { none } else { :breach(piece, listed) }
}

fn follow_up(pending: Pending) -> Chore? {
  match try pending.advice {
    :wait(_) => none
    :inquire => :inquire(pending)
    :give_up => :give_up(pending)
  }
}

// Tells a chore from the others.
pub type Subject = acceptance(PieceId) | breach(PieceId) | wait(Envelope)

pub fn Chore.subject(self) -> Subject {
  match self {
    :withdraw(piece, _) => :acceptance(piece.id)
    :breach(piece, _) => :breach(piece.id)
    :inquire(pending) | :give_up(pending) => :wait(pending.packet.envelope)
  }
}

// The submissions that it asks the writer to write about.
pub fn Chore.submissions(self) -> read List<Submission> {
  match self {
    :withdraw(_, listed) | :breach(_, listed) => listed
    :inquire(pending) | :give_up(pending) => pending.to_ask
  }
}

// Follows one open submission from the log to the desk, joining the parts as the page does.
pub proof fn inquiries_fall_due(
  book: Logbook,
  today: Date,
  out_now: [Pending],
  desk: [Chore],
  sent: Submission,
  packet: Packet,
  magazine: Magazine,
) {
  require pending.all(book, pending.learn_all(book, today), today) returns _
  require all(book, out_now) returns _
  require identical(out_now, pending.all(book, pending.learn_all(book, today), today))
  require identical(desk, all(book, out_now))
  require book.submissions.get(sent.id) == sent and sent.outcome is :waiting | :shortlisted(_)
  require packet.envelope == packets.envelope_of(book, sent) and packets.is_whole(book, packet)
  require book.magazines.get(sent.magazine) == magazine

  spec wait =
    inquiries.patience(magazine, reply_times.learn(packets.sent_to(book, magazine.id), today))
  spec is_recalled = withdrawals.is_listed(book, sent)
  spec has_card = any chore in desk { chore is :inquire(it) | :give_up(it) and it.to_ask.has(sent) }

  // It has a card from the day that it's due, unless it has to be withdrawn.
  claim has_card == (inquiries.is_due(packet, wait.days, today) and not is_recalled)

  // Whatever the other replies were, nobody is left waiting in silence for more than a week beyond
  // a year or the stated time.
  claim if inquiries.is_due(packet, max(365, magazine.stated_days else 0), today) {
    has_card or is_recalled
  }

  // Nobody is told to chase an editor, or to give up on one, within 60 days of hearing from them
  // about anything in the packet.
  claim every _, it in book.submissions {
    if has_card and packets.envelope_of(book, it) == packet.envelope {
      match it.outcome {
        :shortlisted(news) | :rejected(news) => time.days_between(news, today) >= 60
        :accepted(sale) => time.days_between(sale.accepted, today) >= 60
        :waiting | :withdrawn(_) | :unanswered(_) => true
      }
    }
  }

  prove packet.submissions.has(sent)
  prove every _, it in book.submissions {
    if packets.envelope_of(book, it) == packet.envelope { packet.submissions.has(it) }
  }

  prove every it in out_now {
    if it.to_ask.has(sent) { it.packet.envelope == packet.envelope }
  }

  prove every it in out_now {
    if it.packet.envelope == packet.envelope {
      it.packet == packet and it.wait == wait and it.to_ask.has(sent) == not is_recalled
    }
  }

  prove has_card == any it in out_now {
    it.to_ask.has(sent) and it.advice is some(:inquire | :give_up)
  } by {
    prove every it in out_now {
      if it.to_ask.has(sent) and it.advice is some(:inquire) { has_card }
    }

    prove every it in out_now {
      if it.to_ask.has(sent) and it.advice is some(:give_up) { has_card }
    }
  }
}

spec fn is_list_for(book: Logbook, piece: Piece, listed: [Submission]) -> Bool {
  not listed.is_empty() and are_distinct(listed) and every it in listed {
    book.submissions.get(it.id) == it and book.pieces.get(it.piece) == piece
  }
}
