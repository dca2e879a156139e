// Dates, records and a small log with numbers for names, which all the tests share.
import time { Date }
import ./logbook { Logbook }
import ./magazines { Magazine, MagazineId, Months }
import ./packets { Envelope, Packet }
import ./pieces { Member, MemberId, Piece, PieceId }
import ./seasons { MonthDay, Period }
import ./submissions { Outcome, Sale, Submission, SubmissionId }

// A page test begins on this day too.
pub const today = Date { year: 2027, month: 3, day: 1 }

pub fn date(text: Str) -> Date { Date.parse(text) else panic("a test has a bad date") }

pub fn days_ago(days: Int) -> Date { today.plus_days(-days) else panic("a test has a bad date") }

pub fn period(from: (time.Month, time.Day), to: (time.Month, time.Day)) -> Period {
  Period { from: MonthDay { month: from.0, day: from.1 }, to: MonthDay { month: to.0, day: to.1 } }
}

// A story of 3,000 words.
pub fn story(id: Int, author: Int = 1) -> Piece {
  Piece {
    id: PieceId(id),
    author: MemberId(author),
    title: "Story {id}",
    kind: :story,
    length: 3000,
  }
}

// A magazine that takes anything but reprints.
pub fn magazine(id: Int) -> Magazine { Magazine { id: MagazineId(id), name: "Magazine {id}" } }

// Has members 1 and 2, magazines 1 to 4, stories 1 and 2 by member 1, and story 3 by member 2.
pub fn small_book() -> Logbook {
  var book = Logbook()
  for id in 1..=2 {
    book.put_member(Member { id: MemberId(id), name: "Member {id}" })
  }

  for id in 1..=4 { book.put_magazine(magazine(id)) }
  for piece in [story(1), story(2), story(3, author: 2)] { book.put_piece(piece) }

  book
}

pub fn submission(
  id: Int,
  piece: Int,
  to: Int,
  ago: Int,
  outcome: Outcome = :waiting,
) -> Submission {
  Submission {
    id: SubmissionId(id),
    piece: PieceId(piece),
    magazine: MagazineId(to),
    sent: days_ago(ago),
    outcome,
  }
}

// Logs a submission that was sent `ago` days ago. They're numbered from 1.
pub fn send(edit book: Logbook, piece: Int, to: Int, ago: Int, outcome: Outcome = :waiting) {
  book.put_submission(
    submission(book.submissions.size + 1, piece, to, ago, outcome: outcome),
    today,
  )
}

// The small log, in which stories 1 and 3 are waiting at magazine 1, and story 2 has been sold.
pub fn some_history() -> Logbook {
  var book = small_book()
  send(edit book, 1, 1, 10)
  send(edit book, 2, 1, 10, outcome: sold(2))
  for to in 2..=3 { send(edit book, 2, to, 10, outcome: :rejected(days_ago(3))) }
  send(edit book, 3, 1, 10)
  book
}

pub fn shortlisted(on: Str) -> Outcome { :shortlisted(date(on)) }

pub fn sold(ago: Int, published: Date? = none, months: Months = 12) -> Outcome {
  :accepted(Sale { accepted: days_ago(ago), published, rights_months: months })
}

// One of member 1's stories, in its envelope.
pub fn alone(sent: Submission) -> Packet {
  Packet {
    envelope: Envelope {
      writer: MemberId(1),
      magazine: sent.magazine,
      sent: sent.sent,
      story: sent.id,
    },
    submissions: [sent],
  }
}
