// What the members should do today.
import ./logbook { Logbook }
import ./pending { Pending }
import ./pieces { Piece, PieceId }
import ./submissions { Submission, SubmissionId, are_distinct }
import ./withdrawals

pub type Need =
  | withdraw(List<Submission>)
  | untangle(List<Submission>)
  | inquire(Pending)
  | give_up(Pending)

pub data Chore { piece: Piece, need: Need }

// Those that keep an editor reading in vain come first.
pub fn all(book: Logbook, out_now: [Pending]) -> List<Chore> {
  // A submission is on a withdrawal card just when an acceptance calls it back. The drawer and the
  // magazine's terms don't come into it.
  claim every _, it in book.submissions {
    (any chore in result { chore.need is :withdraw(listed) and listed.has(it) })
      == withdrawals.must_be_withdrawn(book, it)
  }

  // It's on a card about exclusivity just when it's part of a breach that those wouldn't mend.
  claim every _, it in book.submissions {
    (any chore in result { chore.need is :untangle(listed) and listed.has(it) })
      == (withdrawals.stays_open(book, it) and withdrawals.is_in_breach(book, it.piece))
  }

  // No editor who was promised exclusivity shares a piece without the desk saying so.
  claim every _, held in book.submissions {
    if held.outcome is :waiting and book.magazines.get(held.magazine)?.is_exclusive == true {
      every _, other in book.submissions {
        if other.id != held.id and other.piece == held.piece and other.outcome is :waiting {
          any chore in result {
            chore.need is :withdraw(listed) | :untangle(listed)
              and (listed.has(held) or listed.has(other))
          }
        }
      }
    }
  }

  // Nothing is listed twice. A card has only its own piece's submissions, once each, and a piece
  // has at most one card of each kind.
  claim every chore in result {
    if chore.need is :withdraw(listed) | :untangle(listed) {
      is_list_for(book, chore.piece, listed)
    }
  }

  claim every later in 0..result.size {
    if result[later].need is :withdraw(_) | :untangle(_) {
      every earlier in 0..later { result[earlier].subject() != result[later].subject() }
    }
  }

  pieces = book.pieces.values()
  recalls = pieces.filter_map(piece => recall(book, piece))
  clashes = pieces.filter_map(piece => untangle(book, piece))
  prove every j in 0..pieces.size {
    every i in 0..j { pieces[i].id != pieces[j].id }
  }

  prove every j in 0..recalls.size {
    every i in 0..j { recalls[i].piece.id != recalls[j].piece.id }
  }

  prove every j in 0..clashes.size {
    every i in 0..j { clashes[i].piece.id != clashes[j].piece.id }
  }

  recalls + clashes + out_now.filter_map(follow_up)
}

fn recall(book: Logbook, piece: Piece) -> Chore? {
  recalled = withdrawals.to_withdraw(book, piece.id)
  if recalled.is_empty() { none } else { Chore { piece, need: :withdraw(recalled) } }
}

fn untangle(book: Logbook, piece: Piece) -> Chore? {
  clashing = withdrawals.clashing(book, piece.id)
  if clashing.is_empty() { none } else { Chore { piece, need: :untangle(clashing) } }
}

fn follow_up(pending: Pending) -> Chore? {
  match try pending.advice {
    :wait(_) => none
    :inquire => Chore { piece: pending.piece, need: :inquire(pending) }
    :give_up => Chore { piece: pending.piece, need: :give_up(pending) }
  }
}

// Tells a chore from the others.
pub type Subject = acceptance(PieceId) | clash(PieceId) | wait(SubmissionId)

pub fn Chore.subject(self) -> Subject {
  match @need {
    :withdraw(_) => :acceptance(@piece.id)
    :untangle(_) => :clash(@piece.id)
    :inquire(pending) | :give_up(pending) => :wait(pending.submission.id)
  }
}

spec fn is_list_for(book: Logbook, piece: Piece, listed: [Submission]) -> Bool {
  not listed.is_empty() and are_distinct(listed) and every it in listed {
    book.submissions.get(it.id) == it and book.pieces.get(it.piece) == piece
  }
}
