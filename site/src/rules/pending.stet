// The submissions that are out now, and how each wait is going.
import time { Date }
import ./inquiries { Advice, Patience }
import ./logbook { Logbook }
import ./magazines { Magazine, MagazineId }
import ./pieces { Piece }
import ./reply_times { ReplyTimes, Typical }
import ./submissions { Submission }
import ./withdrawals

pub data Pending {
  submission: Submission,
  piece: Piece,
  magazine: Magazine,
  days_out: Int,
  typical: Typical,
  wait: Patience,
  due_after: Int,
  // It's none if the piece has been accepted elsewhere, when there's nothing to do but withdraw it.
  advice: Advice?,
}

pub fn learn_all(book: Logbook, today: Date) -> Map<MagazineId, ReplyTimes> {
  Map.of(book.magazines.keys(), id => (id, reply_times.learn(book.sent_to(id), today)))
}

// The longest wait comes first.
pub fn all(book: Logbook, times: Map<MagazineId, ReplyTimes>, today: Date) -> List<Pending> {
  book.submissions.values().filter(it => it.is_open()).sorted_by(it => it.sent).map(submission => {
    magazine = book.magazine_of(submission)
    learned = times.get(magazine.id) else panic("every magazine has reply times")
    wait = inquiries.patience(magazine, learned)
    is_recalled = withdrawals.to_withdraw(book, submission.piece).has(submission)
    Pending {
      submission,
      piece: book.piece_of(submission),
      magazine,
      days_out: submission.days_out(today),
      typical: learned.typical(),
      wait,
      due_after: inquiries.due_after(submission, wait),
      advice: if is_recalled { none } else { inquiries.advice(submission, wait, today) },
    }
  })
}
