// When accepted pieces can be offered again as reprints.
import time { Date }
import ./logbook { Logbook }
import ./magazines { Magazine }
import ./pieces { Piece, PieceId }
import ./submissions { Submission }

// `back` is the day that the rights return, which is none until there's a publication date.
pub data Rights { piece: Piece, sold: Submission, back: Date? }

// If a piece has been accepted more than once, the rights that return last are the ones that count.
pub fn of(book: Logbook, piece: Piece) -> Rights? {
  claim (result is none)
    == every _, it in book.submissions { it.piece != piece.id or it.outcome is not :accepted(_) }

  // The day is that of one of the piece's own sales.
  claim if result is some(held) {
    held.piece == piece
      and held.sold.piece == piece.id
      and book.submissions.get(held.sold.id) == held.sold
      and held.sold.outcome is :accepted(sale)
      and held.back == sale.rights_return()
  }

  // Nobody is told that the rights are back while any magazine still has them.
  claim if result?.back is some(day) {
    every _, it in book.submissions {
      if it.piece == piece.id and it.outcome is :accepted(sale) { sale.has_rights_back(day) }
    }
  }

  sales = book.history(piece.id).filter(it => it.outcome is :accepted(_))
  sold = try sales.max_by(it => it.rights_order())
  Rights { piece, sold, back: sold.sale()?.rights_return() }
}

// The soonest to return comes first.
pub fn all(book: Logbook) -> List<Rights> {
  claim every _, piece in book.pieces {
    if of(book, piece) is some(held) { result.has(held) }
  }

  claim every held in result { of(book, held.piece) == held }

  book.pieces.values().filter_map(piece => of(book, piece)).sorted_by(it => it.sold.rights_order())
}

// The magazines that have accepted a piece and still have the rights. There are several if a second
// one said yes before it could be told.
pub fn owners(book: Logbook, piece: PieceId, today: Date) -> List<Magazine> {
  claim every id, magazine in book.magazines {
    result.has(magazine) == any _, it in book.submissions {
      it.piece == piece
        and it.magazine == id
        and it.outcome is :accepted(sale)
        and not sale.has_rights_back(today)
    }
  }

  binding =
    book.history(piece).filter(it => it.sale() is some(sale) and not sale.has_rights_back(today))
  book.magazines.values().filter(magazine => binding.any(it => it.magazine == magazine.id))
}
