// How much a magazine will read from one writer: in one packet, and at one time.
import time { Date }
import ./magazines { Magazine }
import ./packets { Packet }
import ./pieces { Count, Kind }

// A limit that would be broken, and the number that it would come to.
pub data Excess { most: Count, total: Int }

// In both of these, `sent` is all that the writer has sent, and `adding` more would go on `day`.
pub fn over_packet(sent: [Packet], magazine: Magazine, adding: Count, day: Date) -> Excess? {
  claim (result is none) == fits_packet(sent, magazine, adding, day)

  most = try magazine.max_per_packet
  total =
    sent.sum(it => if is_joined(it, magazine, day) { it.submissions.size } else { 0 }) + adding
  if total > most { Excess { most, total } } else { none }
}

pub fn over_queue(
  sent: [Packet],
  magazine: Magazine,
  kind: Kind,
  adding: Count,
  day: Date,
) -> Excess? {
  claim (result is none) == fits_queue(sent, magazine, kind, adding, day)

  most = try magazine.max_at_once
  total = if magazine.max_per_packet is none {
    sent.sum(it => waiting_at(it, magazine)) + adding
  } else {
    // The day's packet counts once, whether it's new or not.
    sent.count(
      it => waiting_at(it, magazine) > 0 and not (kind == :poem and is_joined(it, magazine, day))
    ) + 1
  }

  if total > most { Excess { most, total } } else { none }
}

fn waiting_at(packet: Packet, magazine: Magazine) -> Int {
  if packet.envelope.magazine != magazine.id { return 0 }
  packet.submissions.count(it => it.is_open())
}

// Whether a poem that the same writer sent on `day` would be part of this packet.
fn is_joined(packet: Packet, magazine: Magazine, day: Date) -> Bool {
  envelope = packet.envelope
  envelope.magazine == magazine.id and envelope.sent == day and envelope.story is none
}

// Whether the day's packet would be within "Poems per packet". Its closed poems count too.
pub spec fn fits_packet(sent: [Packet], magazine: Magazine, adding: Int, day: Date) -> Bool {
  most = magazine.max_per_packet else return true
  days = sent.filter(it => {
    it.envelope.magazine == magazine.id and it.envelope.sent == day and it.envelope.story is none
  })

  days.sum(it => it.submissions.size) + adding <= most
}

// Whether what would then be waiting would be within "Pieces per writer at once".
pub spec fn fits_queue(
  sent: [Packet],
  magazine: Magazine,
  kind: Kind,
  adding: Int,
  day: Date,
) -> Bool {
  most = magazine.max_at_once else return true
  there = sent.filter(it => it.envelope.magazine == magazine.id)
  if magazine.max_per_packet is none {
    return there.sum(packet => packet.submissions.count(it => it.outcome is :waiting)) + adding
      <= most
  }

  others =
    there.filter(it => kind == :story or it.envelope.story is not none or it.envelope.sent != day)
  others.count(packet => packet.submissions.any(it => it.outcome is :waiting)) < most
}
