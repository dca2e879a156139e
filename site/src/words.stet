// Phrases that several screens use.
import locale
import time { Date }
import ./rules/logbook { Logbook }
import ./rules/magazines { Magazine }
import ./rules/packets { Packet }
import ./rules/pieces { Kind, Piece }
import ./rules/reply_times { Typical }
import ./rules/seasons

pub fn days(count: Int) -> Text { count.with_noun("day", "days") }

pub fn magazines(count: Int) -> Text { count.with_noun("magazine", "magazines") }

pub fn poems(count: Int) -> Text { count.with_noun("poem", "poems") }

// A number of what a magazine counts toward its limit on pieces at once.
pub fn at_once(count: Int, magazine: Magazine) -> Text {
  if magazine.max_per_packet is none { return count.with_noun("piece", "pieces") }
  if not magazine.takes_stories { return count.with_noun("packet", "packets") }
  count.with_noun("packet or story", "packets or stories")
}

pub fn length(count: Int, kind: Kind) -> Text { count.with_noun(kind.unit, "{kind.unit}s") }

// For example, "“Frost” and “Thaw”".
pub fn titles(pieces: [Piece]) -> Text { locale.list(pieces.map(it => "“{it.title}”")) }

// For example, "Amara Okafor · Story, 4,200 words".
pub fn byline(piece: Piece, book: Logbook) -> Text {
  "{book.author_of(piece).name} · {piece.kind.label}, {length(piece.length, piece.kind)}"
}

// For example, "Ann sent “Frost” and “Thaw” to Quill on Feb 1."
pub fn packet(sent: Packet, book: Logbook, today: Date) -> Text {
  first = sent.submissions[0]
  writer = book.author_of(book.piece_of(first)).name
  "{writer} sent {titles(book.pieces_of(sent.submissions))} to {book.magazine_of(first).name} on {date(first.sent, today)}."
}

// The year is left out when it's this one.
pub fn date(day: Date, today: Date) -> Text {
  locale.date(day, if day.year == today.year { :month_and_day } else { :medium })
}

pub fn date_in(count: Int, today: Date) -> Text {
  date(today.plus_days(count) else return "in {days(count)}", today)
}

pub fn shortlisted(news: Date, today: Date) -> Text { "Shortlisted {date(news, today)}" }

pub fn typical_wait(typical: Typical) -> Text? {
  match typical {
    :days(count) => days(count)
    :over(count) => "over {days(count)}"
    :unknown => none
  }
}

// What to expect of a magazine that's reading today.
pub fn outlook(magazine: Magazine, typical: Typical, today: Date) -> Text {
  speed = if typical_wait(typical) is some(usual) {
    "Usually replies in {usual}"
  } else if magazine.stated_days is some(stated) {
    "Says it replies within {days(stated)}"
  } else {
    "Reply time not known yet"
  }

  "{speed} · open through {last_open_day(magazine, today) else return speed}"
}

pub fn reopening(opens: Date?, today: Date) -> Text {
  date(opens else return "further notice", today)
}

pub fn last_open_day(magazine: Magazine, today: Date) -> Text? {
  closed_from = try seasons.next_change(magazine.periods, today)
  date(try closed_from.plus_days(-1), today)
}

pub fn contents(book: Logbook) -> Text {
  "{book.pieces.size.with_noun("piece", "pieces")} and {book.submissions.size.with_noun("submission", "submissions")}"
}
