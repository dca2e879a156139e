// Drafts of the notes that a writer has to send to an editor.
import locale
import time { Date }
import ./rules/logbook { Logbook, Refusal }
import ./rules/packets
import ./rules/submissions { Submission, SubmissionId, are_distinct }
import ./rules/withdrawals
import ./words

pub table Purpose | title: Str          | subject: Str | done: Str                | notice: Str {
  inquiry         | "A polite inquiry"  | "Inquiry"    | "Log the inquiry"        | "Inquiry logged."
  sold_elsewhere  | "A withdrawal note" | "Withdrawal" | "Log the withdrawal"     | "Withdrawal logged."
  breach          | "A withdrawal note" | "Withdrawal" | "Log the withdrawal"     | "Withdrawal logged."
  farewell        | "A last note"       | "Withdrawal" | "Close it as unanswered" | "Closed as unanswered."
}

// What a letter asks after or withdraws, and the rest of the packet that it says is still on offer.
pub data Scope { covered: List<Submission> = [], on_offer: List<Submission> = [] }

// `opened` is the submission that the letter is opened from. If that has changed, it covers
// nothing.
pub fn scope_of(book: Logbook, purpose: Purpose, opened: Submission) -> Scope {
  // No editor is asked after a piece that's listed for withdrawal, or told that it's on offer.
  claim every it in result.on_offer { not withdrawals.is_listed(book, it) }
  claim if purpose is :inquiry | :farewell {
    every it in result.covered { not withdrawals.is_listed(book, it) }
  }

  // It names only what's open in this packet, and nothing twice.
  claim are_distinct(result.covered)
  claim every it in result.covered { is_open_with(book, opened, it) }
  claim every it in result.on_offer { is_open_with(book, opened, it) }

  // Of those, it leaves out none that it should cover or offer.
  claim every _, it in book.submissions {
    if is_open_with(book, opened, it) {
      is_free = not withdrawals.is_listed(book, it)
      is_covered = match purpose {
        :inquiry | :farewell => is_free
        :sold_elsewhere => withdrawals.is_sold_elsewhere(book, it)
        :breach => it == opened
      }

      result.covered.has(it) == is_covered
        and result.on_offer.has(it) == (is_free and not is_covered)
    }
  }

  if book.submissions.get(opened.id) != opened { return Scope {} }
  still_open = packets.of(book, opened).open()
  covered = still_open.filter(it => match purpose {
    :inquiry | :farewell => withdrawals.listing(book, it) is none
    :sold_elsewhere => withdrawals.listing(book, it) is some(:accepted_elsewhere)
    :breach => it == opened
  })

  on_offer = still_open.filter(it => not covered.has(it) and withdrawals.listing(book, it) is none)
  Scope { covered, on_offer }
}

spec fn is_open_with(book: Logbook, opened: Submission, other: Submission) -> Bool {
  book.submissions.get(opened.id) == opened
    and book.submissions.get(other.id) == other
    and other.outcome is :waiting | :shortlisted(_)
    and packets.envelope_of(book, other) == packets.envelope_of(book, opened)
}

pub data Letter { subject: Text, body: Text }

pub fn draft(purpose: Purpose, opened: Submission, book: Logbook) -> Letter {
  scope = scope_of(book, purpose, opened)
  (covered, on_offer) = (book.pieces_of(scope.covered), book.pieces_of(scope.on_offer))
  piece = book.piece_of(opened)
  writer = book.author_of(piece).name
  magazine = book.magazine_of(opened).name
  (kind, is_still, has_been, them) = if covered.size == 1 {
    (piece.kind.name, "is still", "it has been", "it")
  } else {
    ("poems", "are still", "they have been", "them")
  }

  work = "my {kind} {words.titles(covered)}, which I sent on {locale.date(opened.sent, :long)}"
  message = match purpose {
    :inquiry => "I’m writing to ask whether {work}, {is_still} under consideration. I know how much you have to read, and I’d be glad of any news when you have a moment."
    :sold_elsewhere => "I’m writing to withdraw {work}, as {has_been} accepted elsewhere. I’m sorry for any trouble, and hope to send you something new before long."
    :breach => "I’m writing to withdraw {work}. I sent it out by mistake while it wasn’t free, and I’m sorry for the trouble."
    :farewell => "As I haven’t had a decision on {work}, I’m withdrawing {them} so that I can send {them} elsewhere."
  }

  rest = match on_offer.size {
    0 => ""
    1 => "\n\nMy poem {words.titles(on_offer)}, from the same packet, is still on offer."
    else => "\n\nMy poems {words.titles(on_offer)}, from the same packet, are still on offer."
  }

  Letter {
    subject: "{purpose.subject}: {words.titles(covered)} by {writer}",
    body: "Dear editors of {magazine},\n\n{message}{rest}\n\nWith thanks,\n{writer}",
  }
}

// Records that a letter has gone. `drafted` is its scope when it was written.
pub fn log(edit book: Logbook, purpose: Purpose, opened: Submission, drafted: Scope, today: Date) {
  // It changes all that the letter asks after or withdraws, and nothing else.
  claim if fails { identical(book, old book) }
  claim if succeeds { drafted == scope_of(old book, purpose, opened) }
  claim if succeeds {
    every it in drafted.covered {
      book.submissions.get(it.id) == after_sending(purpose, it, today)
    }
  }

  claim every id: SubmissionId {
    (any it in drafted.covered { it.id == id })
      or book.submissions.get(id) == (old book.submissions).get(id)
  }

  claim identical(book.pieces, old book.pieces) and identical(book.magazines, old book.magazines)

  if scope_of(book, purpose, opened) != drafted { fail Refusal.changed_elsewhere }
  book.put_submissions(drafted.covered.map(it => after_sending(purpose, it, today)), today)
}

// The submission as it is once the letter has gone.
fn after_sending(purpose: Purpose, take submission: Submission, today: Date) -> Submission {
  // An inquiry is noted beside the earlier ones, and any other letter closes the submission.
  spec was = old submission
  claim match purpose {
    :inquiry => result == Submission { ..was, inquiries: result.inquiries } and every day: Date {
      result.inquiries.has(day) == (day == today or was.inquiries.has(day))
    }
    :sold_elsewhere | :breach => result == Submission { ..was, outcome: :withdrawn(today) }
    :farewell => result == Submission { ..was, outcome: :unanswered(today) }
  }

  match purpose {
    :inquiry => if not submission.inquiries.has(today) { submission.inquiries.push(today) }
    :sold_elsewhere | :breach => submission.outcome = :withdrawn(today)
    :farewell => submission.outcome = :unanswered(today)
  }

  submission
}
