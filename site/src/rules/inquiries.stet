// When it's polite to ask a magazine for news.
import time { Date }
import ./magazines { Magazine }
import ./reply_times { ReplyTimes }
import ./submissions { Submission }

// A magazine is late once it would have answered this percentage of submissions.
pub const late_percent = 90

// The wait for a magazine that states no time, until its replies have shown when it's late.
pub const customary_days = 90

pub const least_days = 30
pub const most_days = 365
pub const grace_days = 7
pub const days_between_inquiries = 30

// After this many have been ignored, it's time to give up.
pub const most_inquiries = 2

// What a wait is based on.
pub type Basis = stated | learned | slowest_reply | custom | least | most

// How long to give a magazine before asking, without the days of grace.
pub data Patience { days: Int, basis: Basis }

pub fn patience(magazine: Magazine, times: ReplyTimes) -> Patience {
  // Nobody pesters an editor who's within the time that the guidelines give, or within a month.
  claim result.days >= (magazine.stated_days else 0) and result.days >= 30

  // Nor one who's within the time that nine replies in ten take, up to a year.
  claim if times.days_for(90) is some(usual) { result.days >= min(usual, 365) }

  // Nobody waits for ever.
  claim result.days <= max(365, magazine.stated_days else 0)

  learned = times.days_for(late_percent)
  var wait = Patience { days: least_days, basis: :least }
  if magazine.stated_days is some(stated) {
    wait.extend_to(stated, :stated)
  } else if learned is none {
    wait.extend_to(customary_days, :custom)
  }

  // If so many are unanswered that the curve never gets that high, the wait is at least the slowest
  // reply's. Going by the unanswered ones themselves would put the day off for as long as they
  // last.
  if times.has_enough() and (learned else times.slowest_reply()) is some(days) {
    basis: Basis = if days > most_days {
      :most
    } else if learned is none {
      :slowest_reply
    } else {
      :learned
    }

    wait.extend_to(min(days, most_days), basis)
  }

  wait
}

fn Patience.extend_to(edit self, days: Int, basis: Basis) {
  if days > @days or (days == @days and @basis == :least) { self = Patience { days, basis } }
}

// How many days after it was sent a submission is next due an inquiry, or to be given up.
pub fn due_after(submission: Submission, wait: Patience) -> Int {
  claim result >= wait.days + 7

  // An editor always has a month to answer an inquiry.
  claim every asked in submission.inquiries {
    result >= time.days_between(submission.sent, asked) + 30
  }

  var due = wait.days + grace_days
  for asked in submission.inquiries {
    due = max(due, time.days_between(submission.sent, asked) + days_between_inquiries)
  }

  due
}

pub type Advice = wait(days_left: Int) | inquire | give_up

pub fn advice(submission: Submission, wait: Patience, today: Date) -> Advice {
  // Nobody is told to write, or to give up, before the wait and a week's grace have passed, or
  // within a month of an inquiry.
  claim if result is not :wait(_) and submission.outcome is :waiting {
    waited = max(0, time.days_between(submission.sent, today))
    waited >= wait.days + 7 and every asked in submission.inquiries {
      waited >= time.days_between(submission.sent, asked) + 30
    }
  }

  days_left = due_after(submission, wait) - submission.days_out(today)
  if days_left > 0 { return :wait(days_left) }
  if submission.inquiries.size >= most_inquiries { :give_up } else { :inquire }
}
