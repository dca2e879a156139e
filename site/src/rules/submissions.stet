// One sending of a piece to a magazine, and what came of it.
import time { Date }
import ./magazines { MagazineId, Months }
import ./pieces { PieceId }

pub type SubmissionId = distinct Int

// The terms of an acceptance. `published` may be in the future, or not yet known.
pub data Sale { accepted: Date, published: Date? = none, rights_months: Months }

pub type Outcome =
  | waiting
  // The day of the news. It isn't a decision, so the submission is still open.
  | shortlisted(Date)
  | accepted(Sale)
  | rejected(Date)
  | withdrawn(Date)
  // The magazine never answered, and the writer has given it up.
  | unanswered(Date)

// An outcome without its dates.
pub table Stage | label: Str {
  waiting       | "Waiting"
  shortlisted   | "Shortlisted"
  accepted      | "Accepted"
  rejected      | "Rejected"
  withdrawn     | "Withdrawn"
  unanswered    | "Never answered"
}

pub data Submission {
  key id: SubmissionId,
  piece: PieceId,
  magazine: MagazineId,
  sent: Date,
  outcome: Outcome = :waiting,
  // The days on which the writer asked the magazine for news.
  inquiries: List<Date> = [],
  note: Text = "",
}

// The day that the rights come back to the writer. It's none until there's a publication date.
pub fn Sale.rights_return(self) -> Date? {
  claim result
    == if @published is some(published) { published.plus_months(@rights_months) } else { none }

  (try @published).plus_months(@rights_months)
}

pub fn Sale.has_rights_back(self, date: Date) -> Bool {
  claim result
    == (@published is some(published)
      and published.plus_months(@rights_months) is some(back)
      and back <= date)

  // The rights never come back before the piece has appeared.
  claim if result { @published is some(published) and published <= date }

  @rights_return() is some(returns) and returns <= date
}

pub fn Submission.stage(self) -> Stage {
  match @outcome {
    :waiting => :waiting
    :shortlisted(_) => :shortlisted
    :accepted(_) => :accepted
    :rejected(_) => :rejected
    :withdrawn(_) => :withdrawn
    :unanswered(_) => :unanswered
  }
}

// In the code, "open" always takes in a shortlisted submission, and "waiting" never does.
pub fn Submission.is_open(self) -> Bool { @outcome is :waiting | :shortlisted(_) }

pub fn Submission.shortlisted_on(self) -> Date? {
  if @outcome is :shortlisted(news) { news } else { none }
}

pub fn Submission.sale(self) -> Sale? {
  if @outcome is :accepted(sale) { sale } else { none }
}

// Orders acceptances by when their rights return, with those that have no date last.
pub fn Submission.rights_order(self) -> Int {
  @sale()?.rights_return()?.day_number() else Int.max_value()
}

pub fn Submission.ended(self) -> Date? {
  match @outcome {
    :waiting | :shortlisted(_) => none
    :accepted(sale) => sale.accepted
    :rejected(date) | :withdrawn(date) | :unanswered(date) => date
  }
}

pub fn Submission.outcome_date(self) -> Date? { @shortlisted_on() else @ended() }

pub fn Submission.as_of(self, day: Date) -> Submission {
  if (@outcome_date() else day) > day { Submission { ..self, outcome: :waiting } } else { self }
}

// Whether the magazine gave its decision.
pub fn Submission.was_answered(self) -> Bool { @outcome is :accepted(_) | :rejected(_) }

// The day that the magazine shortlisted, accepted or rejected it. What the writer did is no news.
pub fn Submission.news(self) -> Date? {
  claim result == match @outcome {
    :shortlisted(date) | :rejected(date) => date
    :accepted(sale) => sale.accepted
    :waiting | :withdrawn(_) | :unanswered(_) => none
  }

  if @was_answered() { @ended() } else { @shortlisted_on() }
}

// How long it was out, or has been so far. A computer whose clock has been set back can put today
// before the day that it was sent, which counts as no wait.
pub fn Submission.days_out(self, today: Date) -> Int {
  spec last_day = match @outcome {
    :waiting | :shortlisted(_) => today
    :accepted(sale) => sale.accepted
    :rejected(date) | :withdrawn(date) | :unanswered(date) => date
  }

  claim result == max(0, time.days_between(@sent, last_day))

  max(0, time.days_between(@sent, @ended() else today))
}

pub fn Submission.has_dates_in_order(self) -> Bool {
  claim result == match @outcome {
    :waiting => true
    :accepted(sale) => @sent <= sale.accepted <= (sale.published else sale.accepted)
    :shortlisted(date) | :rejected(date) | :withdrawn(date) | :unanswered(date) => @sent <= date
  }

  if @outcome_date() is some(date) and date < @sent { return false }
  not (@sale() is some(sale) and sale.published is some(published) and published < sale.accepted)
}

// Whether no submission is in a list twice.
pub spec fn are_distinct(listed: [Submission]) -> Bool {
  every later in 0..listed.size {
    every earlier in 0..later { listed[earlier].id != listed[later].id }
  }
}
