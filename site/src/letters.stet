// Drafts of the notes that a writer has to send to an editor.
import locale
import time { Date }
import ./rules/logbook { Logbook }
import ./rules/submissions { Submission }

pub table Purpose | title: Str          | subject: Str | done: Str                | notice: Str {
  inquiry         | "A polite inquiry"  | "Inquiry"    | "Log the inquiry"        | "Inquiry logged."
  sold_elsewhere  | "A withdrawal note" | "Withdrawal" | "Log the withdrawal"     | "Withdrawal logged."
  apology         | "A withdrawal note" | "Withdrawal" | "Log the withdrawal"     | "Withdrawal logged."
  farewell        | "A last note"       | "Withdrawal" | "Close it as unanswered" | "Closed as unanswered."
}

pub data Letter { subject: Text, body: Text }

pub fn draft(purpose: Purpose, submission: Submission, book: Logbook) -> Letter {
  piece = book.piece_of(submission)
  writer = book.author_of(piece).name
  magazine = book.magazine_of(submission).name
  work =
    "my {piece.kind.name} “{piece.title}”, which I sent on {locale.date(submission.sent, :long)}"
  message = match purpose {
    :inquiry => "I’m writing to ask whether {work}, is still under consideration. I know how much you have to read, and I’d be glad of any news when you have a moment."
    :sold_elsewhere => "I’m writing to withdraw {work}, as it has been accepted elsewhere. I’m sorry for any trouble, and hope to send you something new before long."
    :apology => "I’m writing to withdraw {work}. I sent it out by mistake while it wasn’t free, and I’m sorry for the trouble."
    :farewell =>
      "As I haven’t heard about {work}, I’m withdrawing it so that I can send it elsewhere."
  }

  Letter {
    subject: "{purpose.subject}: “{piece.title}” by {writer}",
    body: "Dear editors of {magazine},\n\n{message}\n\nWith thanks,\n{writer}",
  }
}

// The submission as it is once the letter has gone.
pub fn after_sending(purpose: Purpose, take submission: Submission, today: Date) -> Submission {
  // An inquiry is noted beside the earlier ones, and any other letter closes the submission.
  spec was = old submission
  claim match purpose {
    :inquiry => result == Submission { ..was, inquiries: result.inquiries } and every day: Date {
      result.inquiries.has(day) == (day == today or was.inquiries.has(day))
    }
    :sold_elsewhere | :apology => result == Submission { ..was, outcome: :withdrawn(today) }
    :farewell => result == Submission { ..was, outcome: :unanswered(today) }
  }

  match purpose {
    :inquiry => if not submission.inquiries.has(today) { submission.inquiries.push(today) }
    :sold_elsewhere | :apology => submission.outcome = :withdrawn(today)
    :farewell => submission.outcome = :unanswered(today)
  }

  submission
}
