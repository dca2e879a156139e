// Everything that the group has recorded. It can only be changed by the methods here.
import json { Json }
import time { Date }
import ./magazines { Magazine, MagazineId }
import ./pieces { Member, MemberId, Piece, PieceId, is_same_name }
import ./submissions { Submission, SubmissionId, are_distinct }

// A date before this is taken for a typing mistake, such as the year 27 for 2027.
pub const earliest_year = 1950

pub type Logbook {
  pub readonly members: Map<MemberId, Member>,
  pub readonly magazines: Map<MagazineId, Magazine>,
  pub readonly pieces: Map<PieceId, Piece>,
  pub readonly submissions: Map<SubmissionId, Submission>,
}
  // Each record is filed under its own id.
  claim every id, member in @members { member.id == id }
  claim every id, magazine in @magazines { magazine.id == id }
  claim every id, piece in @pieces { piece.id == id }
  claim every id, submission in @submissions { submission.id == id }
  // Nothing refers to a record that has gone.
  claim every _, piece in @pieces { @members.has(piece.author) }
  claim every _, submission in @submissions {
    @pieces.has(submission.piece) and @magazines.has(submission.magazine)
  }
  // Nothing is shortlisted or answered before it's sent, or published before it's accepted.
  claim every _, submission in @submissions { submission.has_dates_in_order() }

pub Logbook is Json

pub type Refusal =
  | gone
  | changed_elsewhere
  | name_taken
  | still_used
  | takes_nothing
  | limits_crossed
  | already_there
  | dates_out_of_order
  | asked_before_sending
  | in_the_future
  | too_long_ago

pub fn Logbook.new() -> Logbook {
  Logbook { members: Map(), magazines: Map(), pieces: Map(), submissions: Map() }
}

// Each `put` adds a record, or replaces the one that has its id.
pub fn Logbook.put_member(edit self, member: Member) {
  claim fails
    == any id, other in old @members { id != member.id and is_same_name(other.name, member.name) }
  claim if fails {
    identical(self, old self)
  } else {
    is_put(old @members, @members, member.id, member)
  }

  claim identical(self, Logbook { ..old self, members: @members })

  if @members.any((id, other) => id != member.id and is_same_name(other.name, member.name)) {
    fail Refusal.name_taken
  }

  @members[member.id] = member
}

pub fn Logbook.put_magazine(edit self, magazine: Magazine) {
  spec is_taken = any id, other in old @magazines {
    id != magazine.id and is_same_name(other.name, magazine.name)
  }

  spec has_room_for_a_story =
    (magazine.min_words else 1) <= (magazine.max_words else Int.max_value())
  spec takes_something = if magazine.takes_stories {
    has_room_for_a_story
  } else {
    magazine.takes_poems
  }

  claim succeeds == (takes_something and not is_taken)
  claim if fails {
    identical(self, old self)
  } else {
    is_put(old @magazines, @magazines, magazine.id, magazine)
  }

  claim identical(self, Logbook { ..old self, magazines: @magazines })

  if @magazines.any((id, other) => id != magazine.id and is_same_name(other.name, magazine.name)) {
    fail Refusal.name_taken
  }

  if not magazine.takes_stories and not magazine.takes_poems { fail Refusal.takes_nothing }
  if magazine.takes_stories
      and magazine.min_words is some(least)
      and magazine.max_words is some(most)
      and least > most {
    fail Refusal.limits_crossed
  }

  @magazines[magazine.id] = magazine
}

// A writer can't have two pieces with one title, since the log couldn't tell that they were the
// same piece, and might send one out while the other was held.
pub fn Logbook.put_piece(edit self, piece: Piece) {
  spec is_taken = any id, other in old @pieces {
    id != piece.id and other.author == piece.author and is_same_name(other.title, piece.title)
  }

  claim succeeds == (old @members.has(piece.author) and not is_taken)
  claim if fails {
    identical(self, old self)
  } else {
    is_put(old @pieces, @pieces, piece.id, piece)
  }

  claim identical(self, Logbook { ..old self, pieces: @pieces })

  if not @members.has(piece.author) { fail Refusal.gone }
  if @pieces.any((id, other) => {
    id != piece.id and other.author == piece.author and is_same_name(other.title, piece.title)
  }) {
    fail Refusal.name_taken
  }

  @pieces[piece.id] = piece
}

// This records what happened, even if that was against a magazine's conditions.
pub fn Logbook.put_submission(edit self, submission: Submission, today: Date) {
  // Only what can't be true is refused. No magazine's conditions come into it.
  claim succeeds == (old self).could_be_true(submission, today)
  claim if fails {
    identical(self, old self)
  } else {
    is_put(old @submissions, @submissions, submission.id, submission)
  }

  claim identical(self, Logbook { ..old self, submissions: @submissions })

  if not @pieces.has(submission.piece) or not @magazines.has(submission.magazine) {
    fail Refusal.gone
  }

  if submission.sent.year < earliest_year { fail Refusal.too_long_ago }
  if submission.sent > today or (submission.outcome_date() else today) > today {
    fail Refusal.in_the_future
  }

  if not submission.has_dates_in_order() { fail Refusal.dates_out_of_order }
  if submission.inquiries.any(asked => asked < submission.sent) {
    fail Refusal.asked_before_sending
  }

  if submission.is_open() and @submissions.any((_, other) => is_open_twin(other, submission)) {
    fail Refusal.already_there
  }

  @submissions[submission.id] = submission
}

spec fn Logbook.could_be_true(self, submission: Submission, today: Date) -> Bool {
  is_known = @pieces.has(submission.piece) and @magazines.has(submission.magazine)
  has_happened = submission.sent.year >= 1950
    and submission.sent <= today
    and match submission.outcome {
      :waiting => true
      :accepted(sale) => sale.accepted <= today
      :shortlisted(date) | :rejected(date) | :withdrawn(date) | :unanswered(date) => date <= today
    }

  is_repeated = submission.outcome is :waiting | :shortlisted(_) and any id, other in @submissions {
    id != submission.id
      and other.outcome is :waiting | :shortlisted(_)
      and other.piece == submission.piece
      and other.magazine == submission.magazine
  }

  is_in_order = submission.has_dates_in_order()
    and every asked in submission.inquiries { submission.sent <= asked }

  is_known and has_happened and is_in_order and not is_repeated
}

// Puts all of them, or else none.
pub fn Logbook.put_submissions(edit self, batch: [Submission], today: Date) {
  // They're refused only if one would be by itself, or if two would be open at one magazine as one
  // piece.
  claim if fails {
    any it in batch {
      not (old self).could_be_true(it, today) or any other in batch { is_open_twin(other, it) }
    }
  }

  claim if fails { identical(self, old self) }
  claim if succeeds and are_distinct(batch) {
    every it in batch { @submissions.get(it.id) == it }
  }

  claim every id: SubmissionId {
    (any it in batch { it.id == id }) or @submissions.get(id) == (old @submissions).get(id)
  }

  claim identical(self, Logbook { ..old self, submissions: @submissions })

  var changed = copy self
  for submission in batch {
    invariant every id, it in changed.submissions { @submissions.get(id) == it or batch.has(it) }

    changed.put_submission(submission, today)
  }

  self = changed
}

fn is_open_twin(a: Submission, b: Submission) -> Bool {
  a.id != b.id and a.is_open() and a.piece == b.piece and a.magazine == b.magazine
}

pub fn Logbook.remove_member(edit self, id: MemberId) {
  claim fails == any _, piece in old @pieces { piece.author == id }
  claim if fails { identical(self, old self) } else { is_removed(old @members, @members, id) }
  claim identical(self, Logbook { ..old self, members: @members })

  if @pieces.any((_, piece) => piece.author == id) { fail Refusal.still_used }
  @members.retain((other, _) => other != id)
}

pub fn Logbook.remove_magazine(edit self, id: MagazineId) {
  claim fails == any _, submission in old @submissions { submission.magazine == id }
  claim if fails { identical(self, old self) } else { is_removed(old @magazines, @magazines, id) }
  claim identical(self, Logbook { ..old self, magazines: @magazines })

  if @submissions.any((_, submission) => submission.magazine == id) { fail Refusal.still_used }
  @magazines.retain((other, _) => other != id)
}

// The piece's submissions go with it.
pub fn Logbook.remove_piece(edit self, id: PieceId) {
  claim is_removed(old @pieces, @pieces, id)

  // Those of every other piece stay as they were.
  claim every other: SubmissionId {
    was = (old @submissions).get(other)
    @submissions.get(other) == if was?.piece == id { none } else { was }
  }

  claim identical(self, Logbook { ..old self, pieces: @pieces, submissions: @submissions })

  @submissions.retain((_, submission) => submission.piece != id)
  @pieces.retain((other, _) => other != id)
}

pub fn Logbook.remove_submission(edit self, id: SubmissionId) {
  claim is_removed(old @submissions, @submissions, id)
  claim identical(self, Logbook { ..old self, submissions: @submissions })

  @submissions.retain((other, _) => other != id)
}

// Whether `record` is now filed under `id`, and every other record is as it was.
spec fn is_put<K: Key, V: Equal>(was: Map<K, V>, now: Map<K, V>, id: K, record: V) -> Bool {
  now.get(id) == record and every other: K { other == id or now.get(other) == was.get(other) }
}

// Whether nothing is now filed under `id`, and every other record is as it was.
spec fn is_removed<K: Key, V: Equal>(was: Map<K, V>, now: Map<K, V>, id: K) -> Bool {
  not now.has(id) and every other: K { other == id or now.get(other) == was.get(other) }
}

pub fn Logbook.piece_of(self, submission: Submission) -> read Piece {
  @pieces.get(submission.piece) else panic("a submission's piece is in the log")
}

// A piece that has been logged twice is here once.
pub fn Logbook.pieces_of(self, sent: [Submission]) -> List<Piece> {
  var found = List<Piece>()
  for submission in sent { found.push_unique(@piece_of(submission)) }
  found
}

pub fn Logbook.magazine_of(self, submission: Submission) -> read Magazine {
  @magazines.get(submission.magazine) else panic("a submission's magazine is in the log")
}

pub fn Logbook.author_of(self, piece: Piece) -> read Member {
  @members.get(piece.author) else panic("a piece's author is in the log")
}

// Every submission of a piece, in the order that they were logged.
pub fn Logbook.history(self, piece: PieceId) -> List<Submission> {
  claim result == @submissions.values().filter(it => it.piece == piece)
  claim are_distinct(result)

  @submissions.filter((_, submission) => submission.piece == piece).values()
}

pub fn Logbook.sent_to(self, magazine: MagazineId) -> List<Submission> {
  claim result == @submissions.values().filter(it => it.magazine == magazine)

  @submissions.filter((_, submission) => submission.magazine == magazine).values()
}

pub fn Logbook.sent_by(self, writer: MemberId) -> List<Submission> {
  claim result == @submissions.values().filter(it => @pieces.get(it.piece)?.author == writer)

  @submissions.filter((_, submission) => @piece_of(submission).author == writer).values()
}

// The log as it stood at the end of a day. The members, pieces and magazines are as they are now.
pub fn Logbook.as_of(self, day: Date) -> Logbook {
  // What was sent later isn't there, and what came of a submission counts from its own date.
  claim every id, it in @submissions {
    has_come = match it.outcome {
      :waiting => true
      :accepted(sale) => sale.accepted <= day
      :shortlisted(date) | :rejected(date) | :withdrawn(date) | :unanswered(date) => date <= day
    }

    result.submissions.get(id)
      == if it.sent > day {
        none
      } else if has_come {
        it
      } else {
        Submission { ..it, outcome: :waiting }
      }
  }

  claim every id, _ in result.submissions { @submissions.has(id) }
  claim identical(result, Logbook { ..self, submissions: result.submissions })

  sent = @submissions.values().filter(it => it.sent <= day)
  Logbook { ..self, submissions: Map.of(sent, it => (it.id, it.as_of(day))) }
}
