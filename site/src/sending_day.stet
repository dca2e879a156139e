// The day on which a piece is sent, as it's seen from today. A late entry is judged by the log as
// it stood on its day, but its words have to be true when they're read.
import time { Date }
import ./rules/logbook { Logbook }
import ./words

pub data SendingDay { date: Date, today: Date }

pub fn SendingDay.now(today: Date) -> SendingDay { SendingDay { date: today, today } }

pub fn SendingDay.is_late(self) -> Bool { @date < @today }

// A warning leaves out whatever happened after the day, so that it's the same whenever the entry is
// made.
pub fn SendingDay.log_for_warnings(self, book: Logbook) -> Logbook { book.as_of(@date) }

// So does a late entry's list of what could go. Any other list is a suggestion, and goes by the
// whole log, since a clock that has been set back would hide a magazine that holds the piece.
pub fn SendingDay.log_for_suggestions(self, book: Logbook) -> Logbook {
  if @is_late() { book.as_of(@date) } else { book }
}

// Chooses the words for how things stood on the day.
pub fn SendingDay.tense(self, present: Str, past: Str) -> Text {
  if @is_late() { past } else { present }
}

// The same for something that lasts until `end`, which may still hold however late the entry is.
pub fn SendingDay.tense_until(self, end: Date?, present: Str, past: Str) -> Text {
  if end is some(over) and over <= @today { past } else { present }
}

// For example, " on Feb 19". Only a late entry has to name its day.
pub fn SendingDay.mention(self) -> Text {
  if @is_late() { " on {words.date(@date, @today)}" } else { "" }
}
