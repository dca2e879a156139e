import ./crowded
import ./examples { today }

test "on made-up logs, shortlisting any waiting piece changes no magazine's reply times" {
  set_time_limit(120s)
  book = crowded.book(each(0..crowded.seed_count))
  times = learn_all(book, today)
  for sent in book.submissions.values().filter(it => it.outcome is :waiting) {
    var after = copy book
    after.put_submission(Submission { ..sent, outcome: :shortlisted(sent.sent) }, today)
    expect learn_all(after, today) == times
  }
}
