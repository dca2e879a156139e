// How much a magazine will read from one writer: in one packet, and at one time.
import time { Date }
import ./logbook { Logbook }
import ./magazines { Magazine }
import ./packets { Envelope }
import ./pieces { Count, Kind }
import ./submissions { Submission }

// All that the limits need to know of a submission.
pub data Sending { envelope: Envelope, is_open: Bool }

pub fn sendings(book: Logbook, sent: [Submission]) -> List<Sending> {
  claim result == sent.map(it => Sending {
    envelope: packets.envelope_of(book, it),
    is_open: it.outcome is :waiting | :shortlisted(_),
  })

  sent.map(it => Sending { envelope: packets.envelope_of(book, it), is_open: it.is_open() })
}

// A limit that would be broken, the number that already counts toward it, and what that would come
// to.
pub data Excess { most: Count, already: Int, total: Int }

// In both of these, `sent` is all that the writer has sent, and `adding` more would go on `day`.
pub fn over_packet(sent: [Sending], magazine: Magazine, adding: Count, day: Date) -> Excess? {
  claim (result is none) == fits_packet(sent, magazine, adding, day)

  most = try magazine.max_per_packet
  already = sent.count(it => it.envelope.magazine == magazine.id and it.is_poem_of(day))
  total = already + adding
  if total > most { Excess { most, already, total } } else { none }
}

pub fn over_queue(
  sent: [Sending],
  magazine: Magazine,
  kind: Kind,
  adding: Count,
  day: Date,
) -> Excess? {
  claim (result is none) == fits_queue(sent, magazine, kind, adding, day)

  most = try magazine.max_at_once
  open = sent.filter(it => it.is_open and it.envelope.magazine == magazine.id)
  (already, total) = if magazine.max_per_packet is none {
    (open.size, open.size + adding)
  } else {
    // The day's packet counts once, whether it's new or not.
    others = open.filter(it => not (kind == :poem and it.is_poem_of(day)))

    // The claim is proved without this, but only by a long search.
    prove identical(
      others,
      sent
        .filter(it => it.envelope.magazine == magazine.id and it.is_open)
        .filter(it => kind == :story or it.envelope.story is not none or it.envelope.sent != day),
    )

    (envelope_count(open), envelope_count(others) + 1)
  }

  if total > most { Excess { most, already, total } } else { none }
}

fn envelope_count(sent: [Sending]) -> Int { Set.of(sent.map(it => it.envelope)).size }

fn Sending.is_poem_of(self, day: Date) -> Bool { @envelope.story is none and @envelope.sent == day }

// Whether the day's packet would be within "Poems per packet". Its closed poems count too.
pub spec fn fits_packet(sent: [Sending], magazine: Magazine, adding: Int, day: Date) -> Bool {
  most = magazine.max_per_packet else return true
  already = sent.count(it => {
    it.envelope.magazine == magazine.id and it.envelope.sent == day and it.envelope.story is none
  })

  already + adding <= most
}

// Whether what would then be open would be within "Pieces per writer at once".
pub spec fn fits_queue(
  sent: [Sending],
  magazine: Magazine,
  kind: Kind,
  adding: Int,
  day: Date,
) -> Bool {
  most = magazine.max_at_once else return true
  there = sent.filter(it => it.envelope.magazine == magazine.id and it.is_open)
  if magazine.max_per_packet is none { return there.size + adding <= most }
  others =
    there.filter(it => kind == :story or it.envelope.story is not none or it.envelope.sent != day)
  Set.of(others.map(it => it.envelope)).size < most
}
