// The log as it's saved in this browser, and what follows from it today.
import json { Json }
import locale
import storage
import time { Date }
import widgets/toasts
import ./reasons
import ./rules/chores
import ./rules/logbook { Logbook, Refusal }
import ./rules/magazines { Magazine }
import ./rules/pending
import ./rules/pieces { Member, MemberId, Piece }
import ./rules/placement
import ./rules/reply_times { ReplyTimes }
import ./rules/submissions { Submission }
import ./sample

pub data Saved is Json { book: Logbook, is_sample: Bool = false }

const storage_key = "logbook"

pub var today = local_today()
var first_visit = Saved { book: sample.logbook(@today), is_sample: true }

// The area `:unsent` is the one that outlasts a crash, or a computer that's switched off at the
// wall.
live slot = storage.slot(
  storage_key,
  @first_visit,
  area: :unsent,
  shows_notice: false,
  on.outside_change: offer_undo.stop(),
)

// A slot moves text that it can't read to this key, before it saves over it.
live set_aside = storage.slot<Text>(
  "{storage_key}.unread",
  "",
  from_text: read_as_is,
  to_text: write_as_is,
  area: :unsent,
)

fn read_as_is(text: Str) -> Text? { text }

fn write_as_is(text: Text) -> Text { text }

pub live everything = @slot.value
pub live book = @slot.value.book
pub live is_sample = @slot.value.is_sample
pub live is_unreadable = @slot.is_unreadable
pub live has_damaged_log = @is_unreadable or @set_aside.found is not none
pub live has_save_failed = @slot.has_failed

live learned = pending.learn_all(@book, @today)
pub live out_now = pending.all(@book, @learned, @today)

pub live to_do = chores.all(@book, @out_now)

pub live members = alphabetical(@book.members.values(), it => it.name)
pub live magazines = alphabetical(@book.magazines.values(), it => it.name)
pub live pieces = alphabetical(@book.pieces.values(), it => it.title)
pub live poems = @pieces.filter(it => it.kind == :poem)
pub live poets = @members.filter(member => @poems.any(it => it.author == member.id))

fn alphabetical<T: Copy + Owned>(take items: List<T>, name: fn(T) -> Text) -> List<T> {
  locale.sort_by(edit items, name)
  items
}

// Where a piece may go today, with the magazines that answer soonest first.
pub fn suggestions(piece: Piece) -> List<Magazine> {
  claim is_permutation(result, placement.suggestions(@book, piece, @today))

  placement.suggestions(@book, piece, @today).sorted_by(it => likely_days(it) else Int.max_value())
}

pub fn times_of(magazine: Magazine) -> ReplyTimes {
  @learned.get(magazine.id) else panic("every magazine has reply times")
}

fn likely_days(magazine: Magazine) -> Int? {
  times_of(magazine).typical().at_least() else Int(try magazine.stated_days)
}

// Whose work is shown. It isn't saved, so the next person to open the page sees everyone's.
var chosen: MemberId? = none
pub live writer = if @chosen is some(id) { @book.members.get(id) } else { none }

pub live submissions_shown = @book.submissions.values().filter(it => is_shown(@book.piece_of(it)))

pub fn choose_writer(id: MemberId?) { @chosen = id }

pub fn is_shown(piece: Piece) -> Bool { shows_writer(piece.author) }

pub fn shows_writer(id: MemberId) -> Bool { (@writer?.id else id) == id }

// Ids are random, so that an undo, a backup or a second tab can never give one out again.
pub fn new_id() -> Int { Random.below(1 << 50) }

// Changes the log, saves it, and says so in a notice that can undo the change.
pub fn change(notice: Str, make_change: pure fn(edit Logbook) fails Refusal) {
  (before, after) = @slot.change(saved => {
    was = copy saved
    make_change(edit saved.book)
    (was, copy saved)
  })

  offer_undo(notice, before, after)
}

// The same, for a button that has no form in which to show a refusal.
pub fn change_or_explain(notice: Str, make_change: pure fn(edit Logbook) fails Refusal) {
  change(notice, make_change) catch why { toasts.show(reasons.refusal(why), kind: :error) }
}

// In each of these, `was` is the record as its form showed it, which is none for a new one.
pub fn save_member(member: Member, was: Member?) {
  change("{member.name} saved.", book => {
    refuse_if_changed(book.members, member.id, was)
    book.put_member(member)
  })
}

pub fn save_magazine(magazine: Magazine, was: Magazine?) {
  change("{magazine.name} saved.", book => {
    refuse_if_changed(book.magazines, magazine.id, was)
    book.put_magazine(magazine)
  })
}

// An author who's new joins the group.
pub fn save_piece(piece: Piece, was: Piece?, author: Member) {
  change("“{piece.title}” saved.", book => {
    refuse_if_changed(book.pieces, piece.id, was)
    if not book.members.has(author.id) { book.put_member(author) }
    book.put_piece(piece)
  })
}

pub fn save_submission(submission: Submission, was: Submission?) {
  today_now = @today
  change(if was is none { "Submission logged." } else { "Submission updated." }, book => {
    refuse_if_changed(book.submissions, submission.id, was)
    book.put_submission(submission, today_now)
  })
}

// A form that was left open mustn't overwrite what another tab has saved since.
fn refuse_if_changed<K: Key, V: Equal>(records: Map<K, V>, id: K, was: V?) {
  if records.get(id) != was { fail Refusal.changed_elsewhere }
}

// `was` is the log that the person agreed to lose.
pub fn replace_all(replacement: Saved, was: Saved, notice: Str) {
  swap(was, replacement)
  offer_undo(notice, was, replacement)
}

pub fn damaged_text() -> Text? {
  if @is_unreadable { Storage.get(:unsent, storage_key) } else { @set_aside.found }
}

// Only the latest change can be undone, and not once another tab has saved, since putting back the
// log as it was would erase the later work.
action offer_undo(notice: Text, before: Saved, after: Saved) {
  restart if running

  if not await toasts.show_with_button(notice, "Undo") { return }
  swap(after, before) catch :changed_elsewhere {
    toasts.show("That can’t be undone now, since the log has changed in another tab.", kind: :error)
  }
}

// The slot's own `set` would overwrite a save that this tab hasn't heard of.
fn swap(expected: Saved, replacement: Saved) {
  @slot.change(saved => {
    if saved != expected { fail Refusal.changed_elsewhere }
    saved = replacement
  })
}

fn local_today() -> Date {
  locale.local_date(Clock.now()) else panic("the clock is past the year 9999")
}

// A library's computer may have the page open for days.
task follow_the_calendar {
  loop {
    await sleep(1m)
    now = local_today()
    if now != @today { @today = now }
  }
}
