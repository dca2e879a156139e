// What the members should do today.
import ./logbook { Logbook }
import ./pending { Pending }
import ./pieces { Piece }
import ./submissions { Submission }
import ./withdrawals

pub type Need =
  | withdraw(List<Submission>)
  | untangle(List<Submission>)
  | inquire(Pending)
  | give_up(Pending)

pub data Chore { piece: Piece, need: Need }

// Those that keep an editor reading in vain come first.
pub fn all(book: Logbook, out_now: [Pending]) -> List<Chore> {
  book.pieces.values().filter_map(piece => recall(book, piece)) + out_now.filter_map(follow_up)
}

// A clash isn't listed beside a withdrawal, so that no magazine is named twice.
fn recall(book: Logbook, piece: Piece) -> Chore? {
  recalled = withdrawals.to_withdraw(book, piece.id)
  if not recalled.is_empty() { return Chore { piece, need: :withdraw(recalled) } }
  clashing = withdrawals.clashing(book, piece.id)
  if clashing.is_empty() { none } else { Chore { piece, need: :untangle(clashing) } }
}

fn follow_up(pending: Pending) -> Chore? {
  match try pending.advice {
    :wait(_) => none
    :inquire => Chore { piece: pending.piece, need: :inquire(pending) }
    :give_up => Chore { piece: pending.piece, need: :give_up(pending) }
  }
}

// Tells a chore from the others.
pub fn Chore.subject(self) -> (Int, Int?) {
  match @need {
    :withdraw(_) | :untangle(_) => (Int(@piece.id), none)
    :inquire(pending) | :give_up(pending) => (Int(@piece.id), Int(pending.submission.id))
  }
}
