// How a piece stands today, in a word.
import time { Date }
import ./logbook { Logbook }
import ./pieces { Piece }
import ./placement { Situation }

pub table Standing | label: Str {
  ready            | "At home"
  reprintable      | "Free to reprint"
  out              | "Out"
  held             | "Held exclusively"
  sold             | "Accepted"
  shelved          | "In the drawer"
}

pub fn of(book: Logbook, piece: Piece, today: Date) -> Standing {
  // A piece is ready to go out just when nothing holds it and no magazine is reading it.
  claim (result is :ready | :reprintable)
    == (placement.hold_on(book, piece, today) is none and every _, it in book.submissions {
      it.piece != piece.id or it.outcome is not :waiting | :shortlisted(_)
    })

  // One that has appeared or been sold is never passed off as new.
  claim if result is :ready | :reprintable {
    (result == :reprintable)
      == (piece.was_published
        or any _, it in book.submissions { it.piece == piece.id and it.outcome is :accepted(_) })
  }

  has_open = book.history(piece.id).any(it => it.is_open())
  match placement.hold_on(book, piece, today) {
    some(:sold(_)) => :sold
    some(:exclusive(_)) => :held
    _ if has_open => :out
    some(:shelved) => :shelved
    none => if Situation(book, piece).is_reprint() { :reprintable } else { :ready }
  }
}
