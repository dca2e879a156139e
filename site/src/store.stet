// The log as it's saved in this browser, and what follows from it today.
import json { Json }
import locale
import storage
import time { Date }
import ./rules/logbook { Logbook }
import ./rules/pending
import ./rules/pieces { MemberId, Piece }
import ./sample

pub data Saved is Json { book: Logbook, is_sample: Bool = false }

pub var today = local_today()
var first_visit = Saved { book: sample.logbook(@today), is_sample: true }

// The area `:unsent` is the one that outlasts a crash, or a computer that's switched off at the
// wall.
live slot = storage.slot("logbook", @first_visit, area: :unsent)

pub live book = @slot.value.book
pub live is_sample = @slot.value.is_sample
pub live reply_times = pending.learn_all(@book, @today)
pub live out_now = pending.all(@book, @reply_times, @today)

pub live members = {
  var all = @book.members.values()
  locale.sort_by(edit all, it => it.name)
  all
}

// Whose work is shown. It isn't saved, so the next person to open the page sees everyone's.
var chosen: MemberId? = none
pub live writer = if @chosen is some(id) { @book.members.get(id) } else { none }

pub fn choose_writer(id: MemberId?) { @chosen = id }

pub fn is_shown(piece: Piece) -> Bool { (@writer?.id else piece.author) == piece.author }

fn local_today() -> Date {
  locale.local_date(Clock.now()) else panic("the clock is past the year 9999")
}

// A library's computer may have the page open for days.
task follow_the_calendar {
  loop {
    await sleep(1m)
    now = local_today()
    if now != @today { @today = now }
  }
}
