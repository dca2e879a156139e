// When accepted pieces can be offered again as reprints.
import time { Date }
import ./logbook { Logbook }
import ./pieces { Piece }
import ./submissions { Submission }

// `back` is the day that the rights return, which is none until there's a publication date.
pub data Rights { piece: Piece, sold: Submission, back: Date? }

// If a piece has been accepted more than once, the rights that return last are the ones that count.
pub fn of(book: Logbook, piece: Piece) -> Rights? {
  sales = book.history(piece.id).filter(it => it.outcome is :accepted(_))
  sold = try sales.max_by(it => it.rights_order())
  Rights { piece, sold, back: sold.sale()?.rights_return() }
}

// The soonest to return comes first.
pub fn all(book: Logbook) -> List<Rights> {
  book.pieces.values().filter_map(piece => of(book, piece)).sorted_by(it => it.sold.rights_order())
}
