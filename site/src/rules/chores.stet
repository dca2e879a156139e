// What the members should do today.
import ./logbook { Logbook }
import ./pending { Pending }
import ./pieces { Piece, PieceId }
import ./submissions { Submission, SubmissionId }
import ./withdrawals

pub type Need =
  | withdraw(List<Submission>)
  | untangle(List<Submission>)
  | inquire(Pending)
  | give_up(Pending)

pub data Chore { piece: Piece, need: Need }

// Those that keep an editor reading in vain come first.
pub fn all(book: Logbook, out_now: [Pending]) -> List<Chore> {
  pieces = book.pieces.values()
  pieces.filter_map(piece => recall(book, piece))
    + pieces.filter_map(piece => untangle(book, piece))
    + out_now.filter_map(follow_up)
}

fn recall(book: Logbook, piece: Piece) -> Chore? {
  recalled = withdrawals.to_withdraw(book, piece.id)
  if recalled.is_empty() { none } else { Chore { piece, need: :withdraw(recalled) } }
}

fn untangle(book: Logbook, piece: Piece) -> Chore? {
  clashing = withdrawals.clashing(book, piece.id)
  if clashing.is_empty() { none } else { Chore { piece, need: :untangle(clashing) } }
}

fn follow_up(pending: Pending) -> Chore? {
  match try pending.advice {
    :wait(_) => none
    :inquire => Chore { piece: pending.piece, need: :inquire(pending) }
    :give_up => Chore { piece: pending.piece, need: :give_up(pending) }
  }
}

// Tells a chore from the others.
pub type Subject = acceptance(PieceId) | clash(PieceId) | wait(SubmissionId)

pub fn Chore.subject(self) -> Subject {
  match @need {
    :withdraw(_) => :acceptance(@piece.id)
    :untangle(_) => :clash(@piece.id)
    :inquire(pending) | :give_up(pending) => :wait(pending.submission.id)
  }
}
