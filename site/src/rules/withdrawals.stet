// Who has to be told when a piece is accepted.
//
// The list is worked out from the log and never stored, so it can't go stale. A magazine stays on
// it until its submission is closed, and leaves it if the acceptance turns out to be a mistake.
import ./logbook { Logbook }
import ./pieces { PieceId }
import ./submissions { Sale, Submission, are_distinct }

// The open submissions of a piece that have to be withdrawn because it has been accepted.
pub fn to_withdraw(book: Logbook, piece: PieceId) -> List<Submission> {
  // An acceptance lists every other open submission of its piece exactly once. The only ones let
  // off are reprints, which were sent later, when the rights had come back.
  claim every _, sold in book.submissions {
    if sold.piece == piece and sold.outcome is :accepted(sale) {
      every id, other in book.submissions {
        if other.piece == piece and other.outcome is :waiting | :shortlisted(_) {
          result.count(it => it.id == id) == 1
            or (other.sent > sale.accepted and sale.has_rights_back(other.sent))
        }
      }
    }
  }

  // Nobody is asked to withdraw a different piece, or one that has been answered or withdrawn.
  claim every listed in result {
    book.submissions.get(listed.id) == listed
      and listed.piece == piece
      and listed.outcome is :waiting | :shortlisted(_)
  }

  // Nothing is withdrawn unless an acceptance stands in its way.
  claim every listed in result {
    any _, sold in book.submissions {
      sold.piece == piece
        and sold.outcome is :accepted(sale)
        and (listed.sent <= sale.accepted or not sale.has_rights_back(listed.sent))
    }
  }

  // Put together, that's just those that have to go, once each.
  claim every _, it in book.submissions {
    result.has(it) == (it.piece == piece and must_be_withdrawn(book, it))
  }

  claim are_distinct(result)

  history = book.history(piece)
  history.filter(open => open.is_open() and history.any(other => overrides(other, open)))
}

// The acceptances that those withdrawals are for.
pub fn causes(book: Logbook, piece: PieceId) -> List<Submission> {
  claim every sold in result { book.submissions.get(sold.id) == sold }
  claim every _, sold in book.submissions {
    result.has(sold)
      == any _, open in book.submissions { open.piece == piece and calls_back(sold, open) }
  }

  recalled = to_withdraw(book, piece)
  book.history(piece).filter(sold => recalled.any(open => overrides(sold, open)))
}

// Whether a submission is open at the very magazine that accepted the piece, as it is when a
// reply has been logged as a second submission. A letter of withdrawal would call off the sale.
pub fn is_at_buyer(book: Logbook, open: Submission) -> Bool {
  claim result
    == any _, sold in book.submissions { sold.magazine == open.magazine and calls_back(sold, open) }

  open.is_open()
    and book.history(open.piece)
      .any(sold => sold.magazine == open.magazine and overrides(sold, open))
}

fn overrides(sold: Submission, open: Submission) -> Bool {
  sale = sold.sale() else return false
  is_reprint = open.sent > sale.accepted and sale.has_rights_back(open.sent)
  not is_reprint
}

// The open submissions of a piece that's at an exclusive magazine and somewhere else at once. The
// page never suggests that, but it logs what a writer really did, and a magazine can change its
// terms. Those that have to be withdrawn anyway are left out, so that no magazine is named twice.
pub fn in_breach(book: Logbook, piece: PieceId) -> List<Submission> {
  // In a breach, each magazine that would still be reading the piece is listed. Otherwise none is.
  claim every _, it in book.submissions {
    result.has(it) == (it.piece == piece and stays_open(book, it) and is_in_breach(book, piece))
  }

  claim every listed in result {
    book.submissions.get(listed.id) == listed and listed.piece == piece
  }

  claim are_distinct(result)

  open = staying_open(book, piece)
  prove if open.size > 1 { open[0].id != open[1].id }
  if open.size > 1 and open.any(it => book.magazine_of(it).is_exclusive) { open } else { [] }
}

fn staying_open(book: Logbook, piece: PieceId) -> List<Submission> {
  claim every _, it in book.submissions {
    result.has(it) == (it.piece == piece and stays_open(book, it))
  }

  claim every listed in result { book.submissions.get(listed.id) == listed }
  claim are_distinct(result)

  history = book.history(piece)
  history.filter(it => it.is_open() and not history.any(other => overrides(other, it)))
}

// Why a submission is on one of those lists.
pub type Listing = accepted_elsewhere | accepted_there | in_breach

pub fn listing(book: Logbook, submission: Submission) -> Listing? {
  spec is_logged = book.submissions.get(submission.id) == submission
  claim if is_logged { (result is not none) == is_listed(book, submission) }
  claim if is_logged {
    (result is some(:accepted_elsewhere)) == is_sold_elsewhere(book, submission)
  }

  if to_withdraw(book, submission.piece).has(submission) {
    return if is_at_buyer(book, submission) { :accepted_there } else { :accepted_elsewhere }
  }

  if in_breach(book, submission.piece).has(submission) { :in_breach } else { none }
}

// Whether a submission is listed for withdrawal, after an acceptance or for a breach.
pub spec fn is_listed(book: Logbook, submission: Submission) -> Bool {
  must_be_withdrawn(book, submission)
    or (stays_open(book, submission) and is_in_breach(book, submission.piece))
}

// Whether an acceptance calls a submission back, and none that does is its own magazine's.
pub spec fn is_sold_elsewhere(book: Logbook, submission: Submission) -> Bool {
  must_be_withdrawn(book, submission) and every _, sold in book.submissions {
    not (sold.magazine == submission.magazine and calls_back(sold, submission))
  }
}

// Whether `sold` is an acceptance that means withdrawing `open`.
spec fn calls_back(sold: Submission, open: Submission) -> Bool {
  sold.piece == open.piece
    and open.outcome is :waiting | :shortlisted(_)
    and sold.outcome is :accepted(sale)
    and (open.sent <= sale.accepted or not sale.has_rights_back(open.sent))
}

pub spec fn must_be_withdrawn(book: Logbook, submission: Submission) -> Bool {
  any _, sold in book.submissions { calls_back(sold, submission) }
}

// Whether a submission would still be open once those withdrawals had been made.
pub spec fn stays_open(book: Logbook, submission: Submission) -> Bool {
  submission.outcome is :waiting | :shortlisted(_) and not must_be_withdrawn(book, submission)
}

pub spec fn is_in_breach(book: Logbook, piece: PieceId) -> Bool {
  any _, held in book.submissions {
    held.piece == piece
      and stays_open(book, held)
      and book.magazines.get(held.magazine)?.is_exclusive == true
      and any _, other in book.submissions {
        other.id != held.id and other.piece == piece and stays_open(book, other)
      }
  }
}
