// How a set of submissions has turned out.
import ./submissions { Submission }

pub data Tally { waiting: Int, shortlisted: Int, accepted: Int, rejected: Int }

pub fn of(submissions: [Submission]) -> Tally {
  // Whatever is open is counted once, shortlisted or not.
  claim result.open() == submissions.count(it => it.is_open())

  Tally {
    waiting: submissions.count(it => it.outcome is :waiting),
    shortlisted: submissions.count(it => it.outcome is :shortlisted(_)),
    accepted: submissions.count(it => it.outcome is :accepted(_)),
    rejected: submissions.count(it => it.outcome is :rejected(_)),
  }
}

pub fn Tally.open(self) -> Int { @waiting + @shortlisted }

pub fn Tally.replies(self) -> Int { @accepted + @rejected }
