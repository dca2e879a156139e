// Changes to a whole packet. In each, `was` is the packet as the person saw it.
import time { Date }
import ./logbook { Logbook, Refusal }
import ./magazines { MagazineId, Months }
import ./packets { Packet }
import ./submissions { Outcome, Sale, Submission, SubmissionId, are_distinct }

// What a reply says of one poem.
pub type Decision = accepted(published: Date?, rights_months: Months) | rejected | shortlisted

// An open poem that has no decision stays as it was, whether waiting or shortlisted.
pub fn log_reply(
  edit book: Logbook,
  was: Packet,
  replied: Date,
  decisions: Map<SubmissionId, Decision>,
  today: Date,
) {
  claim if fails { identical(book, old book) }

  // Each decision on an open poem of this packet is logged, and nothing else is touched.
  claim if succeeds {
    every id, it in old book.submissions {
      is_open_here = it.outcome is :waiting | :shortlisted(_)
        and packets.envelope_of(old book, it) == was.envelope
      book.submissions.get(id) == match decisions.get(id) {
        some(:rejected) if is_open_here => Submission { ..it, outcome: :rejected(replied) }
        some(:shortlisted) if is_open_here => Submission { ..it, outcome: :shortlisted(replied) }
        some(:accepted(published, rights_months)) if is_open_here => Submission {
          ..it,
          outcome: :accepted(Sale { accepted: replied, published, rights_months }),
        }
        else => it
      }
    }
  }

  if packets.find(book, was.envelope) != was { fail Refusal.changed_elsewhere }
  decided = was.open()
    .filter_map(it => Submission { ..it, outcome: (try decisions.get(it.id)).on(replied) })
  prove are_distinct(was.open())
  prove are_distinct(decided)
  prove every it in was.submissions {
    if it.is_open() and decisions.get(it.id) is some(decision) {
      decided.has(Submission { ..it, outcome: decision.on(replied) })
    }
  }

  prove every now in decided {
    decisions.has(now.id)
      and book.submissions.get(now.id) is some(it)
      and it.is_open()
      and packets.envelope_of(book, it) == was.envelope
  }

  book.put_submissions(decided, today)
}

fn Decision.on(self, replied: Date) -> Outcome {
  match self {
    :accepted(published, rights_months) =>
      :accepted(Sale { accepted: replied, published, rights_months })
    :rejected => :rejected(replied)
    :shortlisted => :shortlisted(replied)
  }
}

pub fn correct(edit book: Logbook, was: Packet, magazine: MagazineId, sent: Date, today: Date) {
  claim if fails { identical(book, old book) }

  // Every poem of the packet moves, even one that's closed, and nothing else is touched.
  claim if succeeds {
    every id, it in old book.submissions {
      is_here = packets.envelope_of(old book, it) == was.envelope
      book.submissions.get(id) == if is_here { Submission { ..it, magazine, sent } } else { it }
    }
  }

  if packets.find(book, was.envelope) != was { fail Refusal.changed_elsewhere }
  book.put_submissions(was.submissions.map(it => Submission { ..it, magazine, sent }), today)
}
