// Learns how long a magazine takes to reply.
//
// An average of its replies would flatter it, since the slow ones are those that haven't come yet.
// So this is the Kaplan-Meier estimate, in which a packet with no reply counts as having taken
// longer than it has been out. That goes for one that was withdrawn or given up, too.
import time { Date }
import ./packets { Packet }

// Fewer replies than this are an anecdote.
pub const enough_replies = 3

// Shares are whole billionths, so that no rounding can make exactly a half fall short of a half.
pub const whole = 1_000_000_000

pub type Share = Int where 0 <= it <= whole

pub type Percent = Int where 0 <= it <= 100

pub data Wait { days: Int, was_answered: Bool }

// By this many days, this share of submissions has been answered.
pub data Step { days: Int, answered: Share }

// `curve` has a step for each reply. Both lists begin with the shortest wait.
pub data ReplyTimes { waits: List<Wait>, curve: List<Step> }

pub type Typical =
  | days(Int)
  // Fewer than half have been answered, even after this many days.
  | over(Int)
  | unknown

pub fn learn(sent: [Packet], today: Date) -> ReplyTimes {
  // Every packet counts once, answered or not, however many poems it has.
  claim is_permutation(result.waits, sent.map(it => wait_of(it, today)))
  claim result.waits.size == sent.size
  claim result.curve.size == result.waits.count(it => it.was_answered)
  claim steps_at_replies(result)

  from_waits(sent.map(it => wait_of(it, today)))
}

fn wait_of(packet: Packet, today: Date) -> Wait {
  spec replies = packet.submissions.filter(it => it.outcome is :accepted(_) | :rejected(_))

  // Only a decision counts as a reply, and the first one ends the wait.
  claim result.was_answered == not replies.is_empty()
  claim every it in replies { result.days <= it.days_out(today) }
  claim if result.was_answered {
    any it in replies { result.days == it.days_out(today) }
  }

  // With none, it has gone unanswered for as long as its longest-out poem.
  claim if not result.was_answered {
    (any it in packet.submissions { result.days == it.days_out(today) })
      and every it in packet.submissions { result.days >= it.days_out(today) }
  }

  answered = packet.submissions.filter(it => it.was_answered())
  if answered.map(it => it.days_out(today)).min() is some(days) {
    return Wait { days, was_answered: true }
  }

  days = packet.submissions.map(it => it.days_out(today)).max() else panic("a packet isn't empty")
  Wait { days, was_answered: false }
}

// Shortlisting any of a magazine's waiting pieces leaves what's learned of it just as it was.
pub proof fn shortlisting_is_no_reply(before: [Packet], after: [Packet], today: Date) {
  require before.size == after.size
  require every i in 0..before.size { differs_by_shortlisting(before[i], after[i]) }
  require learn(before, today) returns _
  require learn(after, today) returns _

  claim learn(after, today) == learn(before, today)

  prove every i in 0..before.size { wait_of(after[i], today) == wait_of(before[i], today) }
  prove identical(after.map(it => wait_of(it, today)), before.map(it => wait_of(it, today)))
}

spec fn differs_by_shortlisting(before: Packet, after: Packet) -> Bool {
  before.submissions.size == after.submissions.size and every i, was in before.submissions {
    now = after.submissions[i]
    now == was
      or (was.outcome is :waiting and now.outcome is :shortlisted(_) and now.sent == was.sent)
  }
}

fn from_waits(take waits: List<Wait>) -> ReplyTimes {
  claim is_permutation(result.waits, old waits)
  claim steps_at_replies(result)

  // On a tie the replies go first, since the others were still waiting when those came.
  waits.sort_by(wait => (wait.days, not wait.was_answered))
  var curve = List<Step>(), unanswered: Share = whole
  for position, wait in waits {
    invariant curve.map(it => it.days)
      == waits[..position].filter(it => it.was_answered).map(it => it.days)

    invariant if curve.last() is some(step) {
      step.answered == whole - unanswered
        and every later in waits[position..] { step.days <= later.days }
    }

    if not wait.was_answered { continue }
    still_out = waits.size - position
    unanswered = unanswered * (still_out - 1) / still_out
    curve.push(Step { days: wait.days, answered: whole - unanswered })
  }

  ReplyTimes { waits, curve }
}

// Whether the curve has a step on the day of each reply, and never goes back or down.
spec fn steps_at_replies(times: ReplyTimes) -> Bool {
  curve = times.curve
  curve.map(it => it.days) == times.waits.filter(it => it.was_answered).map(it => it.days)
    and every i in 1..curve.size {
      curve[i - 1].days <= curve[i].days and curve[i - 1].answered <= curve[i].answered
    }
}

pub fn ReplyTimes.has_enough(self) -> Bool { @curve.size >= enough_replies }

// The wait by which this percentage has been answered, if there are enough replies to say.
pub fn ReplyTimes.days_for(self, percent: Percent) -> Int? {
  claim (result is none)
    == (@curve.size < 3 or every step in @curve { step.answered * 100 < percent * whole })
  claim if result is some(days) {
    any i, step in @curve {
      step.days == days
        and step.answered * 100 >= percent * whole
        and every earlier in @curve[..i] { earlier.answered * 100 < percent * whole }
    }
  }

  if not @has_enough() { return none }
  @curve.first_where(step => step.answered >= whole / 100 * percent)?.days
}

pub fn ReplyTimes.slowest_reply(self) -> Int? { @curve.last()?.days }

// The wait by which half have been answered.
pub fn ReplyTimes.typical(self) -> Typical {
  claim if result is :days(days) { @days_for(50) == days } else { @days_for(50) is none }

  if @days_for(50) is some(days) { return :days(days) }
  if @has_enough() and @waits.last() is some(longest) { :over(longest.days) } else { :unknown }
}

pub fn Typical.at_least(self) -> Int? {
  match self {
    :days(count) | :over(count) => count
    :unknown => none
  }
}

// How it would seem if those with no reply were left out.
pub fn ReplyTimes.replies_alone(self) -> ReplyTimes {
  from_waits(@waits.filter(wait => wait.was_answered))
}

pub fn Step.percent(self) -> Int { (@answered * 100 + whole / 2) / whole }

pub fn ReplyTimes.percent_answered_by(self, days: Int) -> Int {
  @curve.last_where(step => step.days <= days)?.percent() else 0
}
