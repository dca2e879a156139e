import ./crowded
import ./examples { days_ago, today }
import ./model
import ./poets { post, quill }
import ./submissions { Outcome, Sale }

test "on made-up logs, shortlisting any waiting piece changes no magazine's reply times" {
  set_time_limit(120s)
  book = crowded.book(each(0..crowded.seed_count))
  times = learn_all(book, today)
  for sent in book.submissions.values().filter(it => it.outcome is :waiting) {
    var after = copy book
    after.put_submission(Submission { ..sent, outcome: :shortlisted(sent.sent) }, today)
    expect learn_all(after, today) == times
  }
}

test "whatever has come of one poem, and when, the rest of its packet is due as the model says" {
  day = days_ago(each(0, 30, 59, 60, 61))
  outcome = each(
    Outcome.shortlisted(day),
    :accepted(Sale { accepted: day, rights_months: 12 }),
    :rejected(day),
    :withdrawn(day),
    :unanswered(day),
  )

  asked = each<List<Int>>([], [29], [30], [90, 61], [90, 60], [60, 30], [59, 30])
  var book = poets.group()
  post(edit book, "A", quill, "2026-09-01", outcome: outcome)
  post(edit book, "B", quill, "2026-09-01", asked: asked.map(it => "{days_ago(it)}"))
  [out] = all(book, learn_all(book, today), today) else panic("one packet is out")
  expect match model.next_step(book, book.submissions.values()[1]) {
    :inquire => out.advice is some(:inquire)
    :give_up => out.advice is some(:give_up)
    else => out.advice is some(:wait(_))
  }
}
