// When it's polite to ask a magazine for news, and why.
import time { Date }
import ./magazines { Magazine }
import ./packets { Packet }
import ./reply_times { ReplyTimes }

// A magazine is late once it would have answered this percentage of submissions.
pub const late_percent = 90

// The wait for a magazine that states no time, until its replies have shown when it's late.
pub const customary_days = 90

pub const least_days = 30
pub const most_days = 365
pub const grace_days = 7
pub const days_between_inquiries = 30
pub const days_after_news = 60

// After this many have been ignored, it's time to give up.
pub const most_inquiries = 2

// What a wait is based on.
pub type Basis = stated | learned | slowest_reply | customary | least | most

// How long to give a magazine before asking, without the days of grace.
pub data Patience { days: Int, basis: Basis }

pub fn patience(magazine: Magazine, times: ReplyTimes) -> Patience {
  // It's the latest of a month, the stated time and what the replies show, up to a year. With
  // neither a stated time nor a time for nine in ten, it's at least 90 days.
  spec nine_in_ten = times.days_for(90)
  spec shown = if times.curve.size >= 3 {
    nine_in_ten else times.curve.last()?.days else 0
  } else {
    0
  }

  spec given = magazine.stated_days else (if nine_in_ten is none { 90 } else { 0 })
  claim result.days == max(30, max(given, min(shown, 365)))

  // The reason that the page gives for the wait is true.
  claim match result.basis {
    :stated => magazine.stated_days == result.days
    :learned => nine_in_ten == result.days
    :slowest_reply => nine_in_ten is none and times.curve.last()?.days == result.days
    :customary => magazine.stated_days is none and result.days == 90
    :least => result.days == 30
    :most => shown > 365 and result.days == 365
  }

  learned = times.days_for(late_percent)
  var wait = Patience { days: least_days, basis: :least }
  if magazine.stated_days is some(stated) {
    wait.extend_to(stated, :stated)
  } else if learned is none {
    wait.extend_to(customary_days, :customary)
  }

  // If so many are unanswered that the curve never gets that high, the wait is at least the slowest
  // reply's. Going by the unanswered ones themselves would put the day off for as long as they
  // last.
  if times.has_enough() and (learned else times.slowest_reply()) is some(days) {
    basis: Basis = if days > most_days {
      :most
    } else if learned is none {
      :slowest_reply
    } else {
      :learned
    }

    wait.extend_to(min(days, most_days), basis)
  }

  wait
}

fn Patience.extend_to(edit self, days: Int, basis: Basis) {
  if days > @days or (days == @days and @basis == :least) { self = Patience { days, basis } }
}

// What a packet's wait can be counted from. A decision is the acceptance or rejection of a poem.
pub type Event = sending | inquiry(Date) | shortlisting(Date) | decision(Date)

// A packet is next due an inquiry, or to be given up, this many days after it was sent.
pub data Due { days: Int, set_by: Event }

// Each event asks for a wait of its own, and the one whose wait ends last sets the day. On a tie,
// a decision wins.
pub fn due(packet: Packet, wait: Patience) -> Due {
  claim result.days >= wait.days + 7

  // An editor always has a month to answer an inquiry.
  claim every asked in packet.inquiries() {
    result.days >= time.days_between(packet.envelope.sent, asked) + 30
  }

  // One who has sent news has 60 days to decide what's left.
  claim every it in packet.submissions {
    if it.news() is some(news) {
      result.days >= time.days_between(packet.envelope.sent, news) + 60
    }
  }

  // It's no later than those three call for, and the event that it names is one that calls for it.
  claim match result.set_by {
    :sending => result.days == wait.days + 7
    :inquiry(asked) => packet.inquiries().has(asked)
      and result.days == time.days_between(packet.envelope.sent, asked) + 30
    :shortlisting(news) | :decision(news) => packet.latest_news() == news
      and result.days == time.days_between(packet.envelope.sent, news) + 60
  }

  sent = packet.envelope.sent
  var last = Due { days: wait.days + grace_days, set_by: :sending }
  for asked in packet.inquiries() {
    last.put_off(time.days_between(sent, asked) + days_between_inquiries, :inquiry(asked))
  }

  news = packet.latest_news() else return last
  is_decision = packet.submissions.any(it => it.was_answered() and it.news() == news)
  event: Event = if is_decision { :decision(news) } else { :shortlisting(news) }
  last.put_off(time.days_between(sent, news) + days_after_news, event)
  last
}

fn Due.put_off(edit self, days: Int, event: Event) {
  if days >= @days { self = Due { days, set_by: event } }
}

// The event since which nothing has happened. It needn't be the one that set the day, since early
// news puts nothing off. On one day, a shortlisting comes after a decision, and answers an inquiry.
pub fn latest_event(packet: Packet) -> Event {
  if packet.unanswered_inquiries().max() is some(asked) { return :inquiry(asked) }
  news = packet.latest_news() else return :sending
  is_shortlisting = packet.submissions.any(it => it.shortlisted_on() == news)
  if is_shortlisting { :shortlisting(news) } else { :decision(news) }
}

pub type Advice = wait(days_left: Int) | inquire | give_up

pub fn advice(packet: Packet, wait: Patience, today: Date) -> Advice {
  // Nobody is told to write, or to give up, before the wait and a week's grace have passed, or
  // within a month of an inquiry.
  claim if result is not :wait(_) {
    waited = max(0, time.days_between(packet.envelope.sent, today))
    waited >= wait.days + 7 and every asked in packet.inquiries() {
      waited >= time.days_between(packet.envelope.sent, asked) + 30
    }
  }

  // Nor within 60 days of any news.
  claim every it in packet.submissions {
    if it.news() is some(news) and time.days_between(news, today) < 60 and wait.days >= 0 {
      result is :wait(_)
    }
  }

  // Once they have passed, the writer is told: to ask, or after two unanswered inquiries to give
  // up.
  claim if is_due(packet, wait.days, today) {
    result == if packet.unanswered_inquiries().size < 2 { :inquire } else { :give_up }
  }

  // Until then, the days that are left count down to the day that it's due.
  claim if result is :wait(days) {
    days > 0
      and max(0, time.days_between(packet.envelope.sent, today)) + days == due(packet, wait).days
  }

  days_left = due(packet, wait).days - packet.days_since_sent(today)
  if days_left > 0 { return :wait(days_left) }
  if packet.unanswered_inquiries().size >= most_inquiries { :give_up } else { :inquire }
}

// Whether a wait of `days` and a week's grace have passed, and so have a month since each inquiry
// and 60 days since any news.
pub spec fn is_due(packet: Packet, days: Int, today: Date) -> Bool {
  time.days_between(packet.envelope.sent, today) >= days + 7
    and every asked in packet.inquiries() { time.days_between(asked, today) >= 30 }
    and every it in packet.submissions {
      if it.news() is some(news) { time.days_between(news, today) >= 60 }
    }
}
