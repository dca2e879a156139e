// Makes up logs in which the rules' cases overlap: a few pieces, sent to a few magazines of every
// kind, with no regard for their conditions.
import random { Rng }
import time { Date }
import ./examples { days_ago, magazine, period, sold, story, submission, today }
import ./logbook { Logbook }
import ./magazines { Days, Magazine, Months }
import ./pieces { Count, Member, MemberId, Piece }
import ./seasons { Period }
import ./submissions { Outcome, Submission }

// The page tests try the seeds below this one.
pub const seed_count = 40

const member_count = 2
const magazine_count = 7
const piece_count = 9

pub fn book(seed: Int) -> Logbook {
  var rng = random.new(seed), made = Logbook()
  for id in 1..=member_count {
    made.put_member(Member { id: MemberId(id), name: "Member {id}" })
  }

  for id in 1..=magazine_count { made.put_magazine(any_magazine(edit rng, id)) }
  for id in 1..=piece_count { made.put_piece(any_piece(edit rng, id)) }
  for id in 1..=15 + rng.below(30) {
    // Most of these are the day that an inquiry falls due, or the day before.
    ago = pick(edit rng, [0, 36, 37, 66, 67, 96, 97, 200, 371, 372, 406, 407, 900])
    made.put_submission(any_submission(edit rng, id, ago), today) catch :already_there { continue }
  }

  add_packets(edit rng, edit made)
  add_shortlistings(edit rng, edit made)
  add_half_answered_packet(edit rng, edit made)
  made
}

// Gives some magazines a number per packet, and sends some poems along with others.
fn add_packets(edit rng: Rng, edit made: Logbook) {
  for terms in made.magazines.values() {
    made.put_magazine(Magazine { ..terms, max_per_packet: pick<Count?>(edit rng, [none, 1, 2, 3]) })
  }

  poems = made.pieces.values().filter(it => it.kind == :poem)
  for number, first in made.submissions.values() {
    lead = copy made.piece_of(first)
    if lead.kind == :story or rng.chance(0.5) { continue }
    for poem in poems.filter(it => it.author == lead.author and it.id != lead.id) {
      if rng.chance(0.4) { continue }
      id = 100 * (number + 1) + Int(poem.id)
      drawn = any_submission(edit rng, id, time.days_between(first.sent, today))
      made.put_submission(
        Submission { ..drawn, piece: poem.id, magazine: first.magazine },
        today,
      ) catch :already_there {
        continue
      }
    }
  }
}

// The news is often on the day of an inquiry, or 60 days old, or a day either side of that.
fn add_shortlistings(edit rng: Rng, edit made: Logbook) {
  for sent in made.submissions.values() {
    if sent.outcome is not :waiting or rng.chance(0.7) { continue }
    news = max(sent.sent, days_ago(pick(edit rng, [0, 30, 59, 60, 60, 61, 61, 900])))
    made.put_submission(Submission { ..sent, outcome: :shortlisted(news) }, today)
  }
}

// One poem was rejected about 60 days ago, and another has been asked after twice since about then.
fn add_half_answered_packet(edit rng: Rng, edit made: Logbook) {
  at_home = made.pieces.values()
    .filter(piece => piece.kind == :poem and made.history(piece.id).all(it => not it.is_open()))
  waiting = at_home.first() else return
  rejected = made.pieces.values()
      .first_where(it => it.kind == :poem and it.author == waiting.author and it.id != waiting.id)
    else return
  to = rng.between(1, magazine_count)
  outcome = Outcome.rejected(days_ago(pick(edit rng, [59, 60, 61, 61])))
  inquiries: List<Date> = [days_ago(60), days_ago(30)]
  made.put_submission(submission(9001, Int(rejected.id), to, 500, outcome: outcome), today)
  made.put_submission(Submission { ..submission(9002, Int(waiting.id), to, 500), inquiries }, today)
}

fn pick<T: Copy>(edit rng: Rng, choices: [T]) -> T { choices[rng.below(choices.size)] }

// Each of these opens or closes within a day of today, which is March 1.
const calendars: List<List<Period>> = [
  [period((3, 1), (5, 31))],
  [period((11, 1), (3, 1))],
  [period((3, 2), (2, 28))],
  [period((1, 1), (2, 29)), period((3, 2), (3, 9))],
  [period((9, 1), (9, 30)), period((3, 1), (3, 1))],
]

fn any_magazine(edit rng: Rng, id: Int) -> Magazine {
  (takes_stories, takes_poems) =
    pick(edit rng, [(true, true), (true, true), (true, false), (false, true)])
  Magazine {
    ..magazine(id),
    contact: pick<Text>(edit rng, ["", "eds@example.org", "Ask Sam"]),
    takes_stories,
    takes_poems,
    min_words: pick<Count?>(edit rng, [none, none, 40]),
    max_words: pick<Count?>(edit rng, [none, 40, 41]),
    max_lines: pick<Count?>(edit rng, [none, none, 40]),
    is_exclusive: rng.chance(0.3),
    takes_reprints: rng.chance(0.6),
    max_at_once: pick<Count?>(edit rng, [none, none, 1, 2]),
    rest_days: pick<Days?>(edit rng, [none, none, 30]),
    periods: if rng.chance(0.5) { pick(edit rng, calendars) } else { [] },
    is_closed: rng.chance(0.2),
    stated_days: pick<Days?>(edit rng, [none, none, 14, 60, 400]),
  }
}

fn any_piece(edit rng: Rng, id: Int) -> Piece {
  Piece {
    ..story(id, author: rng.between(1, member_count)),
    kind: if rng.chance(0.5) { :story } else { :poem },
    length: pick<Count>(edit rng, [39, 40, 40, 41]),
    was_published: rng.chance(0.15),
    is_shelved: rng.chance(0.2),
  }
}

fn any_submission(edit rng: Rng, id: Int, ago: Int) -> Submission {
  ended = min(ago, pick(edit rng, [0, 29, 30, ago / 2, max(0, ago - 20)]))
  outcome: Outcome = match rng.below(20) {
    0..=8 => :waiting
    9..=15 => :rejected(days_ago(ended))
    16 => :withdrawn(days_ago(ended))
    17 => :unanswered(days_ago(ended))
    else => {
      published = pick<Date?>(edit rng, [none, days_ago(-30), days_ago(ended), days_ago(ended)])
      sold(ended, published: published, months: pick<Months>(edit rng, [0, 0, 1, 12]))
    }
  }

  asked = pick<List<Int>>(edit rng, [[], [], [], [29], [30], [60, 30], [30, 60], [29, 60]])
  (piece, to) = (rng.between(1, piece_count), rng.between(1, magazine_count))
  Submission {
    ..submission(id, piece, to, ago, outcome: outcome),
    inquiries: asked.filter(it => it <= ago).map(days_ago),
  }
}
