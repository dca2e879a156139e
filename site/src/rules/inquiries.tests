import ./examples { alone, days_ago, magazine, submission, today }
import ./magazines { Days }
import ./submissions { Submission }

fn wait_for(stated_days: Days?, replies: [Int], waiting: [Int] = []) -> (Int, Basis) {
  sent = replies.map(days => submission(1, 1, 1, days, outcome: :rejected(today)))
    + waiting.map(days => submission(1, 1, 1, days))
  wait =
    patience(Magazine { ..magazine(1), stated_days }, reply_times.learn(sent.map(alone), today))
  (wait.days, wait.basis)
}

test "until there are enough replies, the guidelines decide, or else custom does" {
  expect wait_for(60, [100, 110]) == (60, :stated)
  expect wait_for(none, [100, 110]) == (90, :customary)
  expect wait_for(14, []) == (30, :least)
}

test "replies can lengthen the stated wait, but not shorten it" {
  replies = [10, 20, 30, 40, 50, 60, 70, 75, 80, 200]
  expect wait_for(60, replies) == (80, :learned)
  expect wait_for(120, replies) == (120, :stated)
  expect wait_for(none, replies) == (80, :learned)
  expect wait_for(60, [400, 500, 600]) == (365, :most)
}

test "a backlog lengthens the wait, but doesn't put it off for ever" {
  replies = [10, 20, 30, 40, 50, 60, 70, 75, 80, 200]
  expect wait_for(60, replies, waiting: [300, 300]) == (200, :slowest_reply)
  expect wait_for(60, replies, waiting: [900, 900]) == (200, :slowest_reply)
}

test "an inquiry is due a week after the wait, a second a month later, and then no more" {
  wait = Patience { days: 60, basis: :stated }
  expect advice(alone(submission(1, 1, 1, 66)), wait, today) == :wait(1)
  expect advice(alone(submission(1, 1, 1, 67)), wait, today) == :inquire
  late = submission(1, 1, 1, 200)
  expect advice(alone(Submission { ..late, inquiries: [days_ago(29)] }), wait, today) == :wait(1)
  expect advice(alone(Submission { ..late, inquiries: [days_ago(30)] }), wait, today) == :inquire
  expect advice(alone(Submission { ..late, inquiries: [days_ago(5), days_ago(70)] }), wait, today)
    == :wait(25)
  expect advice(alone(Submission { ..late, inquiries: [days_ago(70), days_ago(30)] }), wait, today)
    == :give_up
}

test "a clock that's set back before the news still leaves the editor 60 days from it" {
  wait = Patience { days: 30, basis: :least }
  sent = submission(1, 1, 1, 200, outcome: :shortlisted(today))
  expect advice(alone(sent), wait, days_ago(10)) == :wait(70)
}
