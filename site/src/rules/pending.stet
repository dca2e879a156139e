// The packets that are out now, and how each wait is going.
import time { Date }
import ./inquiries { Advice, Due, Patience }
import ./logbook { Logbook }
import ./magazines { Magazine, MagazineId }
import ./packets { Packet }
import ./reply_times { ReplyTimes, Typical }
import ./submissions { Submission }
import ./withdrawals

pub data Pending {
  packet: Packet,
  // Those of its submissions that are open, and aren't listed for withdrawal.
  to_ask: List<Submission>,
  magazine: Magazine,
  days_out: Int,
  typical: Typical,
  wait: Patience,
  due: Due,
  // It's none if all that's open is listed for withdrawal, when there's nothing else to do.
  advice: Advice?,
}

pub fn learn_all(book: Logbook, today: Date) -> Map<MagazineId, ReplyTimes> {
  // Each magazine is judged by all that the group has sent to it, and by nothing else.
  claim every id, _ in book.magazines {
    result.get(id) == reply_times.learn(packets.sent_to(book, id), today)
  }

  Map.of(book.magazines.keys(), id => (id, reply_times.learn(packets.sent_to(book, id), today)))
}

// The longest wait comes first.
pub fn all(book: Logbook, times: Map<MagazineId, ReplyTimes>, today: Date) -> List<Pending> {
  // Every packet that has something open is here once and whole, and no other is.
  claim every _, out in book.submissions {
    if out.outcome is :waiting | :shortlisted(_) {
      any it in result { it.packet.envelope == packets.envelope_of(book, out) }
    }
  }

  claim every it in result {
    packets.is_whole(book, it.packet) and not it.packet.open().is_empty()
  }

  claim are_apart(result)

  claim every i in 1..result.size {
    result[i - 1].packet.envelope.sent <= result[i].packet.envelope.sent
  }

  claim every it in result { is_assessed(book, times, today, it) }

  // Nothing is asked after that's in another packet, or is listed for withdrawal.
  claim every it in result {
    every sent in it.to_ask {
      packets.envelope_of(book, sent) == it.packet.envelope
        and not withdrawals.is_listed(book, sent)
    }
  }

  out = packets.group(book, book.submissions.values()).filter(it => not it.open().is_empty())
  by_age = out.sorted_by(it => it.envelope.sent)

  // The claims are proved without this, but only by a long search.
  prove every _, sent in book.submissions {
    if sent.is_open() {
      any it in by_age { it.envelope == packets.envelope_of(book, sent) }
    }
  }

  by_age.map(packet => assess(book, times, today, packet))
}

fn assess(
  book: Logbook,
  times: Map<MagazineId, ReplyTimes>,
  today: Date,
  packet: Packet,
) -> Pending {
  claim result.packet == packet
  claim if packets.is_whole(book, packet) { is_assessed(book, times, today, result) }

  magazine =
    book.magazines.get(packet.envelope.magazine) else panic("a packet's magazine is in the log")
  learned = times.get(magazine.id) else panic("every magazine has reply times")
  wait = inquiries.patience(magazine, learned)
  prove if packets.is_whole(book, packet) {
    every it in packet.submissions { book.submissions.get(it.id) == it }
  }

  to_ask = packet.submissions.filter(it => it.is_open() and withdrawals.listing(book, it) is none)
  Pending {
    packet,
    to_ask,
    magazine,
    days_out: packet.days_since_sent(today),
    typical: learned.typical(),
    wait,
    due: inquiries.due(packet, wait),
    advice: if to_ask.is_empty() { none } else { inquiries.advice(packet, wait, today) },
  }
}

pub spec fn is_assessed(
  book: Logbook,
  times: Map<MagazineId, ReplyTimes>,
  today: Date,
  it: Pending,
) -> Bool {
  // It's measured against its own magazine.
  is_measured = book.magazines.get(it.packet.envelope.magazine) == it.magazine
    and times.get(it.packet.envelope.magazine) is some(learned)
    and it.typical == learned.typical()
    and it.wait == inquiries.patience(it.magazine, learned)
    and it.due == inquiries.due(it.packet, it.wait)
    and it.days_out == max(0, time.days_between(it.packet.envelope.sent, today))

  // Only a withdrawal takes the place of advice. A magazine that has stopped reading still owes its
  // answer, and so does one that has a piece from the drawer.
  asks_after_the_rest = it.to_ask == it.packet.submissions.filter(
    sent => sent.outcome is :waiting | :shortlisted(_) and not withdrawals.is_listed(book, sent)
  )
  is_advised = it.advice
    == if it.to_ask.is_empty() { none } else { inquiries.advice(it.packet, it.wait, today) }

  // So the writer is told to write on just those days when a letter is due.
  is_on_time = (it.advice is some(:inquire | :give_up))
    == (inquiries.is_due(it.packet, it.wait.days, today) and not it.to_ask.is_empty())

  is_measured and asks_after_the_rest and is_advised and is_on_time
}

// Whether no packet is in a list twice.
pub spec fn are_apart(out_now: [Pending]) -> Bool {
  every later in 0..out_now.size {
    every earlier in 0..later {
      out_now[earlier].packet.envelope != out_now[later].packet.envelope
    }
  }
}
