// The submissions that are out now, and how each wait is going.
import time { Date }
import ./inquiries { Advice, Patience }
import ./logbook { Logbook }
import ./magazines { Magazine, MagazineId }
import ./packets
import ./pieces { Piece }
import ./reply_times { ReplyTimes, Typical }
import ./submissions { Submission }
import ./withdrawals { Listing }

pub data Pending {
  submission: Submission,
  piece: Piece,
  magazine: Magazine,
  days_out: Int,
  typical: Typical,
  wait: Patience,
  due_after: Int,
  listing: Listing?,
  // It's none if the piece is listed for withdrawal, when there's nothing else to do.
  advice: Advice?,
}

pub fn learn_all(book: Logbook, today: Date) -> Map<MagazineId, ReplyTimes> {
  // Each magazine is judged by all that the group has sent to it, and by nothing else.
  claim every id, _ in book.magazines {
    result.get(id) == reply_times.learn(packets.sent_to(book, id), today)
  }

  Map.of(book.magazines.keys(), id => (id, reply_times.learn(packets.sent_to(book, id), today)))
}

// The longest wait comes first.
pub fn all(book: Logbook, times: Map<MagazineId, ReplyTimes>, today: Date) -> List<Pending> {
  // Every submission that's out is here once, and no other is.
  claim is_permutation(
    result.map(it => it.submission),
    book.submissions.values().filter(it => it.outcome is :waiting),
  )
  claim every _, out in book.submissions {
    result.any(it => it.submission == out) == (out.outcome is :waiting)
  }

  claim every i in 1..result.size { result[i - 1].submission.sent <= result[i].submission.sent }

  // Each is measured against its own magazine.
  claim every it in result {
    book.submissions.get(it.submission.id) == it.submission
      and book.pieces.get(it.submission.piece) == it.piece
      and book.magazines.get(it.submission.magazine) == it.magazine
      and times.get(it.submission.magazine) is some(learned)
      and it.typical == learned.typical()
      and it.wait == inquiries.patience(it.magazine, learned)
      and it.due_after == inquiries.due_after(it.submission, it.wait)
      and it.days_out == max(0, time.days_between(it.submission.sent, today))
  }

  // Only a withdrawal takes the place of advice. A magazine that has stopped reading still owes its
  // answer, and so does one that has a piece from the drawer.
  claim every it in result {
    if withdrawals.is_listed(book, it.submission) {
      it.advice is none
    } else {
      it.advice == inquiries.advice(it.submission, it.wait, today)
    }
  }

  // So the writer is told to write on just those days when a letter is due.
  claim every it in result {
    (it.advice is some(:inquire | :give_up))
      == (inquiries.is_due(it.submission, it.wait.days, today)
        and not withdrawals.is_listed(book, it.submission))
  }

  open = book.submissions.values().filter(it => it.is_open()).sorted_by(it => it.sent)

  // The claims are proved without this, but only by a long search.
  prove every it in open { book.submissions.get(it.id) == it }
  open.map(submission => {
    magazine = book.magazine_of(submission)
    learned = times.get(magazine.id) else panic("every magazine has reply times")
    wait = inquiries.patience(magazine, learned)
    listing = withdrawals.listing(book, submission)
    Pending {
      submission,
      piece: book.piece_of(submission),
      magazine,
      days_out: submission.days_out(today),
      typical: learned.typical(),
      wait,
      due_after: inquiries.due_after(submission, wait),
      listing,
      advice: if listing is not none { none } else { inquiries.advice(submission, wait, today) },
    }
  })
}
