// A magazine's conditions, in words.
import locale
import time { Date }
import ./rules/magazines { Magazine }
import ./rules/pieces { Kind }
import ./rules/seasons { MonthDay }
import ./words

// Each is a heading and what the magazine says about it.
pub fn all(magazine: Magazine) -> List<(Text, Text)> {
  [
    ("Stories", lengths(magazine, :story)),
    ("Poems", poems(magazine)),
    (
      "Sent elsewhere too",
      if magazine.is_exclusive { "No, it demands exclusivity" } else { "Allowed" },
    ),
    ("Reprints", if magazine.takes_reprints { "Considered" } else { "Not considered" }),
    ("Pieces at once", at_once(magazine)),
    ("After a rejection", magazine.rest_days.map(days => "Wait {words.days(days)}") else "No wait"),
    ("Reads", periods(magazine)),
    ("Rights return", rights(magazine)),
  ]
}

fn lengths(magazine: Magazine, kind: Kind) -> Text {
  if not magazine.takes(kind) { return "Not taken" }
  match (magazine.shortest(kind), magazine.longest(kind)) {
    (some(least), some(most)) => "{least.with_commas()} to {words.length(most, kind)}"
    (some(least), none) => "At least {words.length(least, kind)}"
    (none, some(most)) => "Up to {words.length(most, kind)}"
    (none, none) => "Any length"
  }
}

fn poems(magazine: Magazine) -> Text {
  if magazine.takes_poems and magazine.max_per_packet is some(most) {
    return "{lengths(magazine, :poem)}, {most} per packet"
  }

  lengths(magazine, :poem)
}

fn at_once(magazine: Magazine) -> Text {
  most = magazine.max_at_once else return "No limit"
  if magazine.max_per_packet is none { return "{most} from each writer" }
  "{words.at_once(most, magazine)} from each writer"
}

fn periods(magazine: Magazine) -> Text {
  if magazine.periods.is_empty() { return "All year" }
  locale.list(magazine.periods.map(period => "{month_day(period.from)} to {month_day(period.to)}"))
}

fn month_day(day: MonthDay) -> Text { "{locale.month_name(day.month, short: true)} {day.day}" }

fn rights(magazine: Magazine) -> Text {
  if magazine.rights_months == 0 { return "On publication" }
  "{magazine.rights_months.with_noun("month", "months")} after publication"
}

pub fn kinds(magazine: Magazine) -> Text {
  if not magazine.takes_poems { return "Stories" }
  if magazine.takes_stories { "Stories and poems" } else { "Poems" }
}

pub fn opening(magazine: Magazine, today: Date) -> Text {
  if not magazine.is_reading(today) {
    return "Closed until {words.reopening(magazine.reopens(today), today)}"
  }

  "Open through {words.last_open_day(magazine, today) else return "Open"}"
}
