// What went to a magazine in one envelope: all of a writer's poems of one day, or else one story.
//
// Packets are worked out from the log and never stored, so an older log has them too, and a poem
// joins or leaves one when its date or its magazine is corrected.
import time { Date }
import ./logbook { Logbook }
import ./magazines { MagazineId }
import ./pieces { MemberId }
import ./submissions { Submission, SubmissionId, are_distinct }

// Tells a packet from the others. Each story has an envelope to itself.
pub data Envelope {
  writer: MemberId,
  magazine: MagazineId,
  sent: Date,
  story: SubmissionId? = none,
}

// The submissions are in the order that they were logged, and include those that are closed.
pub data Packet { key envelope: Envelope, submissions: List<Submission> }

pub fn envelope_of(book: Logbook, submission: Submission) -> Envelope {
  claim result.magazine == submission.magazine and result.sent == submission.sent
  claim book.pieces.get(submission.piece)?.author == result.writer
  claim (result.story is none) == (book.pieces.get(submission.piece)?.kind == :poem)

  piece = book.piece_of(submission)
  Envelope {
    writer: piece.author,
    magazine: submission.magazine,
    sent: submission.sent,
    story: if piece.kind == :story { submission.id } else { none },
  }
}

// Two submissions share an envelope just when they're one writer's poems, sent to one magazine on
// one day.
pub proof fn only_poems_share(book: Logbook, a: Submission, b: Submission) {
  require book.submissions.get(a.id) == a and book.submissions.get(b.id) == b and a.id != b.id

  claim (envelope_of(book, a) == envelope_of(book, b))
    == (book.pieces.get(a.piece)?.kind == :poem
      and book.pieces.get(b.piece)?.kind == :poem
      and book.pieces.get(a.piece)?.author == book.pieces.get(b.piece)?.author
      and a.magazine == b.magazine
      and a.sent == b.sent)
}

// Sorts submissions into their packets.
pub fn group(book: Logbook, sent: [Submission]) -> List<Packet> {
  // Each submission is in the one packet that has its envelope, and no packet is empty.
  claim every it in sent {
    any packet in result { packet.envelope == envelope_of(book, it) }
  }

  claim every packet in result {
    not packet.submissions.is_empty()
      and packet.submissions == sent.filter(it => envelope_of(book, it) == packet.envelope)
  }

  claim every later in 0..result.size {
    every earlier in 0..later { result[earlier].envelope != result[later].envelope }
  }

  sent
    .group_by(it => envelope_of(book, it))
    .map((envelope, submissions) => Packet { envelope, submissions })
}

// The packet that has this envelope now. It's empty if nothing has.
pub fn find(book: Logbook, envelope: Envelope) -> Packet {
  claim result.envelope == envelope and are_distinct(result.submissions)
  claim every it in result.submissions { book.submissions.get(it.id) == it }
  claim every _, it in book.submissions {
    result.submissions.has(it) == (envelope_of(book, it) == envelope)
  }

  inside = book.submissions.filter((_, it) => envelope_of(book, it) == envelope)
  Packet { envelope, submissions: inside.values() }
}

pub fn of(book: Logbook, submission: Submission) -> Packet {
  find(book, envelope_of(book, submission))
}

pub fn Packet.open(self) -> List<Submission> { @submissions.filter(it => it.is_open()) }

// The different days on which any of its poems was asked after.
pub fn Packet.inquiries(self) -> List<Date> {
  claim every day: Date {
    result.has(day) == any it in @submissions { it.inquiries.has(day) }
  }

  claim every later in 0..result.size {
    every earlier in 0..later { result[earlier] != result[later] }
  }

  Set.of(@submissions.flat_map(it => it.inquiries)).keys()
}

// The latest day on which the magazine had news of any of its poems.
pub fn Packet.latest_news(self) -> Date? {
  claim (result is none) == every it in @submissions { it.news() is none }
  claim if result is some(latest) {
    (any it in @submissions { it.news() == latest }) and every it in @submissions {
      if it.news() is some(news) { news <= latest }
    }
  }

  @submissions.filter_map(it => it.news()).max()
}

// Those that count toward giving up. News answers every inquiry up to its own day.
pub fn Packet.unanswered_inquiries(self) -> List<Date> {
  claim every day: Date {
    result.has(day)
      == (@inquiries().has(day) and every it in @submissions {
        if it.news() is some(news) { news < day }
      })
  }

  claim every later in 0..result.size {
    every earlier in 0..later { result[earlier] != result[later] }
  }

  news = @latest_news() else return @inquiries()
  @inquiries().filter(asked => asked > news)
}

// A clock that has been set back can put today before the sending, which counts as no wait.
pub fn Packet.days_since_sent(self, today: Date) -> Int {
  max(0, time.days_between(@envelope.sent, today))
}

pub fn sent_to(book: Logbook, magazine: MagazineId) -> List<Packet> {
  // A magazine has each of its packets once and whole, and no other.
  claim every packet in result {
    packet.envelope.magazine == magazine
      and packet.submissions
        == book.sent_to(magazine).filter(it => envelope_of(book, it) == packet.envelope)
  }

  claim every _, it in book.submissions {
    if it.magazine == magazine {
      any packet in result { packet.envelope == envelope_of(book, it) }
    }
  }

  claim every later in 0..result.size {
    every earlier in 0..later { result[earlier].envelope != result[later].envelope }
  }

  group(book, book.sent_to(magazine))
}

// Whether a packet has all of the log's submissions that share its envelope, and no other.
pub spec fn is_whole(book: Logbook, packet: Packet) -> Bool {
  packet.submissions
    == book.submissions.values().filter(it => envelope_of(book, it) == packet.envelope)
}
