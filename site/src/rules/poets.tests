// A small group with names, for any test that reads better with them than with numbers. Ann has the
// poems A to D and the story S, and Ben has the poem E. The magazines have no conditions.
import ./examples { date, today }
import ./logbook { Logbook }
import ./magazines { Magazine, MagazineId }
import ./pieces { Member, MemberId, Piece, PieceId }
import ./submissions { Outcome, Submission, SubmissionId }

pub const quill = Magazine { id: MagazineId(1), name: "Quill" }
pub const heron = Magazine { id: MagazineId(2), name: "Heron" }
pub const lantern = Magazine { id: MagazineId(3), name: "Lantern" }

const titles: List<Text> = ["A", "B", "C", "D", "E", "S"]

pub fn piece(title: Str) -> Piece {
  Piece {
    id: PieceId((titles.find(title) else panic("a test has a bad title")) + 1),
    author: MemberId(if title == "E" { 2 } else { 1 }),
    title,
    kind: if title == "S" { :story } else { :poem },
    length: 20,
  }
}

// `terms` replaces one of the magazines.
pub fn group(terms: Magazine = quill) -> Logbook {
  var book = Logbook()
  book.put_member(Member { id: MemberId(1), name: "Ann" })
  book.put_member(Member { id: MemberId(2), name: "Ben" })
  for magazine in [quill, heron, lantern, terms] { book.put_magazine(magazine) }
  for title in titles { book.put_piece(piece(title)) }
  book
}

// Logs a submission of each of some titles, such as "A B C".
pub fn post(
  edit book: Logbook,
  sending: Str,
  to: Magazine,
  on: Str,
  outcome: Outcome = :waiting,
  asked: [Text] = [],
) {
  for title in sending.words() {
    submission = Submission {
      id: SubmissionId(book.submissions.size + 1),
      piece: piece(title).id,
      magazine: to.id,
      sent: date(on),
      outcome,
      inquiries: asked.map(it => date(it)),
    }

    book.put_submission(submission, today)
  }
}

// The group, with just these titles sent, all to Quill.
pub fn at_quill(sending: Str, on: Str, outcome: Outcome = :waiting, asked: [Text] = []) -> Logbook {
  var book = group()
  post(edit book, sending, quill, on, outcome: outcome, asked: asked)
  book
}

pub fn story_at_two() -> Logbook {
  var book = group()
  for to in [quill, heron] { post(edit book, "S", to, "2027-02-01") }
  book
}

pub fn titles_of(book: Logbook, sent: [Submission]) -> Text {
  sent.map(it => Text(book.piece_of(it).title)).join(" ")
}
