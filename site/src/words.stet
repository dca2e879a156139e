// Phrases that several screens use.
import locale
import time { Date }
import ./rules/pieces { Kind, Piece }
import ./rules/reply_times { Typical }

pub fn days(count: Int) -> Text { count.with_noun("day", "days") }

pub fn length(count: Int, kind: Kind) -> Text { count.with_noun(kind.unit, "{kind.unit}s") }

// For example, "Story, 4,200 words".
pub fn kind_and_length(piece: Piece) -> Text {
  "{piece.kind.label}, {length(piece.length, piece.kind)}"
}

// The year is left out when it's this one.
pub fn date(day: Date, today: Date) -> Text {
  locale.date(day, if day.year == today.year { :month_and_day } else { :medium })
}

pub fn date_in(count: Int, today: Date) -> Text {
  date(today.plus_days(count) else return "in {days(count)}", today)
}

pub fn typical_wait(typical: Typical) -> Text? {
  match typical {
    :days(count) => days(count)
    :over(count) => "over {days(count)}"
    :unknown => none
  }
}
