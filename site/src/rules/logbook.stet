// Everything that the group has recorded. It can only be changed by the methods here.
import json { Json }
import time { Date }
import ./magazines { Magazine, MagazineId }
import ./pieces { Member, MemberId, Piece, PieceId, is_same_name }
import ./submissions { Submission, SubmissionId }

// A date before this is taken for a typing mistake, such as the year 27 for 2027.
pub const earliest_year = 1950

pub type Logbook {
  pub readonly members: Map<MemberId, Member>,
  pub readonly magazines: Map<MagazineId, Magazine>,
  pub readonly pieces: Map<PieceId, Piece>,
  pub readonly submissions: Map<SubmissionId, Submission>,
}
  // Each record is filed under its own id.
  claim every id, member in @members { member.id == id }
  claim every id, magazine in @magazines { magazine.id == id }
  claim every id, piece in @pieces { piece.id == id }
  claim every id, submission in @submissions { submission.id == id }
  // Nothing refers to a record that has gone.
  claim every _, piece in @pieces { @members.has(piece.author) }
  claim every _, submission in @submissions {
    @pieces.has(submission.piece) and @magazines.has(submission.magazine)
  }
  // Nothing is answered before it's sent, or published before it's accepted.
  claim every _, submission in @submissions { submission.has_dates_in_order() }

pub Logbook is Json

pub type Refusal =
  | gone
  | changed_elsewhere
  | name_taken
  | still_used
  | takes_nothing
  | limits_crossed
  | already_there
  | dates_out_of_order
  | in_the_future
  | too_long_ago

pub fn Logbook.new() -> Logbook {
  Logbook { members: Map(), magazines: Map(), pieces: Map(), submissions: Map() }
}

// Each `put` adds a record, or replaces the one that has its id.
pub fn Logbook.put_member(edit self, member: Member) {
  if @members.any((id, other) => id != member.id and is_same_name(other.name, member.name)) {
    fail Refusal.name_taken
  }

  @members[member.id] = member
}

pub fn Logbook.put_magazine(edit self, magazine: Magazine) {
  if @magazines.any((id, other) => id != magazine.id and is_same_name(other.name, magazine.name)) {
    fail Refusal.name_taken
  }

  if not magazine.takes_stories and not magazine.takes_poems { fail Refusal.takes_nothing }
  if magazine.takes_stories
      and magazine.min_words is some(least)
      and magazine.max_words is some(most)
      and least > most {
    fail Refusal.limits_crossed
  }

  @magazines[magazine.id] = magazine
}

// A writer can't have two pieces with one title, since the log couldn't tell that they were the
// same piece, and might send one out while the other was held.
pub fn Logbook.put_piece(edit self, piece: Piece) {
  if not @members.has(piece.author) { fail Refusal.gone }
  if @pieces.any((id, other) => {
    id != piece.id and other.author == piece.author and is_same_name(other.title, piece.title)
  }) {
    fail Refusal.name_taken
  }

  @pieces[piece.id] = piece
}

// This records what happened, even if that was against a magazine's conditions.
pub fn Logbook.put_submission(edit self, submission: Submission, today: Date) {
  claim if fails { identical(self, old self) }
  claim if succeeds { @submissions.get(submission.id) == submission }
  claim every id, other in old @submissions { id == submission.id or @submissions.get(id) == other }

  if not @pieces.has(submission.piece) or not @magazines.has(submission.magazine) {
    fail Refusal.gone
  }

  if submission.sent.year < earliest_year { fail Refusal.too_long_ago }
  if submission.sent > today or (submission.ended() else today) > today {
    fail Refusal.in_the_future
  }

  if not submission.has_dates_in_order() { fail Refusal.dates_out_of_order }
  if submission.is_open() and @submissions.any((_, other) => is_open_twin(other, submission)) {
    fail Refusal.already_there
  }

  @submissions[submission.id] = submission
}

fn is_open_twin(a: Submission, b: Submission) -> Bool {
  a.id != b.id and a.is_open() and a.piece == b.piece and a.magazine == b.magazine
}

pub fn Logbook.remove_member(edit self, id: MemberId) {
  if @pieces.any((_, piece) => piece.author == id) { fail Refusal.still_used }
  @members.retain((other, _) => other != id)
}

pub fn Logbook.remove_magazine(edit self, id: MagazineId) {
  if @submissions.any((_, submission) => submission.magazine == id) { fail Refusal.still_used }
  @magazines.retain((other, _) => other != id)
}

// The piece's submissions go with it.
pub fn Logbook.remove_piece(edit self, id: PieceId) {
  @submissions.retain((_, submission) => submission.piece != id)
  @pieces.retain((other, _) => other != id)
}

pub fn Logbook.remove_submission(edit self, id: SubmissionId) {
  @submissions.retain((other, _) => other != id)
}

pub fn Logbook.piece_of(self, submission: Submission) -> read Piece {
  @pieces.get(submission.piece) else panic("a submission's piece is in the log")
}

pub fn Logbook.magazine_of(self, submission: Submission) -> read Magazine {
  @magazines.get(submission.magazine) else panic("a submission's magazine is in the log")
}

pub fn Logbook.author_of(self, piece: Piece) -> read Member {
  @members.get(piece.author) else panic("a piece's author is in the log")
}

// Every submission of a piece, in the order that they were logged.
pub fn Logbook.history(self, piece: PieceId) -> List<Submission> {
  claim result == @submissions.values().filter(it => it.piece == piece)

  @submissions.filter((_, submission) => submission.piece == piece).values()
}

pub fn Logbook.sent_to(self, magazine: MagazineId) -> List<Submission> {
  @submissions.filter((_, submission) => submission.magazine == magazine).values()
}

pub fn Logbook.sent_by(self, writer: MemberId) -> List<Submission> {
  claim result == @submissions.values().filter(it => @pieces.get(it.piece)?.author == writer)

  @submissions.filter((_, submission) => @piece_of(submission).author == writer).values()
}
