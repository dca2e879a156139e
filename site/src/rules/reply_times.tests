import ./examples { alone, days_ago, sold, submission, today }
import ./poets { post, quill }
import ./submissions { Outcome }

fn times(replies: [Int], unanswered: [Int]) -> ReplyTimes {
  answered = replies.map(days => Wait { days, was_answered: true })
  from_waits(unanswered.map(days => Wait { days, was_answered: false }) + answered)
}

test "it agrees with the textbook's example, Freireich's 6-MP trial" {
  trial = times([6, 6, 6, 7, 10, 13, 16, 22, 23], [6, 9, 10, 11, 17, 19, 20, 25, 32, 32, 34, 35])
  days = [5, 6, 7, 10, 13, 16, 22, 23, 99]
  expect days.map(day => trial.percent_answered_by(day)) == [0, 14, 19, 25, 31, 37, 46, 55, 55]
  expect trial.typical() == :days(23) and trial.replies_alone().days_for(50) == 10
  expect trial.days_for(90) is none
}

test "those still unanswered lengthen the wait, unless they've only just gone" {
  expect times([10, 20, 30], []).typical() == :days(20)
  expect times([10, 20, 30], [1, 2]).typical() == :days(20)
  expect times([10, 20, 30], [50, 60]).typical() == :days(30)
  expect times([10, 20, 30], [50, 60, 70, 80]).typical() == :over(80)
}

test "exactly a half is a half" {
  expect times([10, 20, 30, 40, 50, 60], []).typical() == :days(30)
}

test "two replies aren't enough to go by" {
  expect times([], []).typical() == :unknown and times([10, 20], [90]).typical() == :unknown
}

test "an acceptance or a rejection is a reply, and nothing else is" {
  sent = [
    submission(1, 1, 1, 50),
    submission(2, 1, 1, 50, outcome: :rejected(days_ago(10))),
    submission(3, 1, 1, 50, outcome: :withdrawn(days_ago(20))),
    submission(4, 1, 1, 50, outcome: sold(30, published: today)),
    submission(5, 1, 1, 50, outcome: :unanswered(days_ago(40))),
  ]

  waits = learn(sent.map(alone), today).waits.map(wait => (wait.days, wait.was_answered))
  expect waits == [(10, false), (20, true), (30, false), (40, true), (50, false)]
}

// The waits that come of a packet of A, B and C that was sent 50 days ago.
fn packet_waits(outcomes: [Outcome]) -> List<(Int, Bool)> {
  var book = poets.group()
  for i, title in ["A", "B", "C"] {
    post(edit book, title, quill, "{days_ago(50)}", outcome: outcomes[i])
  }

  learn(packets.sent_to(book, quill.id), today).waits.map(it => (it.days, it.was_answered))
}

test "a packet counts once: at its first reply, or else for as long as its longest-out poem" {
  (early, late) = (days_ago(45), days_ago(10))
  expect packet_waits([:rejected(late), sold(30), :waiting]) == [(20, true)]
  expect packet_waits([:withdrawn(early), :rejected(late), :waiting]) == [(40, true)]
  expect packet_waits([:withdrawn(early), :waiting, :unanswered(late)]) == [(50, false)]
  expect packet_waits([:withdrawn(early), :unanswered(late), :withdrawn(early)]) == [(40, false)]
}

type FewDays = Int where 0 <= it <= 12

// The estimate as the textbook gives it: a product with a factor for each day.
fn model_unanswered(replies: [FewDays], unanswered: [FewDays], by: Int) -> F64 {
  var share = 1.0
  for day in 0..=by {
    at_risk = replies.count(it => it >= day) + unanswered.count(it => it >= day)
    if at_risk > 0 {
      share *= 1.0 - F64(replies.count(it => it == day)) / F64(at_risk)
    }
  }

  share
}

test "the curve agrees with the plain formula" (replies: List<FewDays>, unanswered: List<FewDays>) {
  curve = times(replies.map(it => Int(it)), unanswered.map(it => Int(it))).curve
  for day in 0..=12 {
    answered = F64(curve.last_where(step => step.days <= day)?.answered else 0) / F64(whole)
    expect (1.0 - answered - model_unanswered(replies, unanswered, day)).abs() < 0.000001
  }
}

test "silence never makes a magazine look quicker" (
  replies: List<FewDays>,
  unanswered: List<FewDays>,
) {
  counted = times(replies.map(it => Int(it)), unanswered.map(it => Int(it)))
  if counted.days_for(50) is some(days) {
    expect days >= (counted.replies_alone().days_for(50) else 99)
  }
}
