// How a set of submissions has turned out.
import ./submissions { Submission }

pub data Tally { waiting: Int, accepted: Int, rejected: Int }

pub fn of(submissions: [Submission]) -> Tally {
  Tally {
    waiting: submissions.count(it => it.is_open()),
    accepted: submissions.count(it => it.outcome is :accepted(_)),
    rejected: submissions.count(it => it.outcome is :rejected(_)),
  }
}

pub fn Tally.replies(self) -> Int { @accepted + @rejected }
