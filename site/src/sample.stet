// A made-up writing group for the first visit. Its dates count back from today, so it's always in
// the middle of things.
import time { Date }
import ./rules/logbook { Logbook }
import ./rules/magazines { Magazine, MagazineId, Months }
import ./rules/pieces { Count, Kind, Member, MemberId, Piece, PieceId }
import ./rules/seasons { MonthDay, Period }
import ./rules/submissions { Outcome, Sale, Submission, SubmissionId }

table Writer | full_name: Str {
  amara      | "Amara Okafor"
  dev        | "Dev Raman"
  ilse       | "Ilse Brandt"
  tom        | "Tom Whitlock"
}

type Market =
  | tidewater
  | lantern
  | flashbulb
  | quarry
  | night_train
  | second_wind
  | heron
  | long_acre
  | stove
  | harbor

table Work  | title: Str                | author: Writer | kind: Kind | length: Count {
  salt      | "The Salt Orchard"        | :amara         | :story     | 4200
  bees      | "Telling the Bees"        | :amara         | :poem      | 28
  ferry     | "Last Ferry to Inch"      | :amara         | :story     | 2900
  keys      | "Other People’s Keys"     | :amara         | :story     | 850
  clock     | "A Clock for Mr. Adeyemi" | :dev           | :story     | 5400
  monsoon   | "Monsoon Inventory"       | :dev           | :poem      | 36
  signal    | "Signal Box"              | :dev           | :story     | 3300
  winter    | "Winter Rules"            | :ilse          | :story     | 3800
  plums     | "Ode to Late Plums"       | :ilse          | :poem      | 22
  maps      | "Maps My Mother Drew"     | :ilse          | :poem      | 54
  dog       | "The Borrowed Dog"        | :tom           | :story     | 960
  weir      | "At the Weir"             | :tom           | :poem      | 14
  lodger    | "The Lodger’s Piano"      | :tom           | :story     | 4700
  tin       | "Tin Wedding"             | :ilse          | :story     | 990
  night_bus | "Night Bus Psalm"         | :dev           | :poem      | 18
  frost     | "First Frost"             | :ilse          | :poem      | 16
  pears     | "Windfall Pears"          | :ilse          | :poem      | 24
  ladder    | "The Orchard Ladder"      | :ilse          | :poem      | 31
}

// What came of a submission, and how many days that took.
type Fate =
  | waiting
  | maybe(Int)
  | no(Int)
  | pulled(Int)
  | yes(Int)
  | printed(took: Int, days_ago: Int)

// Each is a piece, where it went, how many days ago, and what came of it.
const journeys: List<(Work, Market, Int, Fate)> = [
  (:salt, :night_train, 410, :no(31)),
  (:salt, :tidewater, 372, :no(104)),
  (:salt, :lantern, 131, :waiting),
  (:salt, :long_acre, 126, :waiting),
  (:salt, :heron, 118, :yes(116)),
  (:bees, :quarry, 520, :no(96)),
  (:bees, :lantern, 505, :no(19)),
  (:bees, :tidewater, 410, :printed(88, 205)),
  (:ferry, :lantern, 300, :no(26)),
  (:ferry, :heron, 290, :no(71)),
  (:ferry, :night_train, 200, :no(44)),
  (:ferry, :tidewater, 58, :waiting),
  (:keys, :flashbulb, 96, :no(6)),
  (:keys, :lantern, 84, :no(12)),
  (:clock, :tidewater, 560, :no(76)),
  (:clock, :night_train, 470, :no(22)),
  (:clock, :long_acre, 430, :no(163)),
  (:clock, :heron, 255, :no(58)),
  (:monsoon, :tidewater, 480, :no(121)),
  (:monsoon, :heron, 330, :no(83)),
  (:monsoon, :lantern, 47, :waiting),
  (:monsoon, :quarry, 40, :waiting),
  (:signal, :long_acre, 540, :no(141)),
  (:signal, :lantern, 380, :no(33)),
  (:signal, :tidewater, 330, :no(97)),
  (:signal, :night_train, 66, :waiting),
  (:winter, :night_train, 690, :no(38)),
  (:winter, :long_acre, 640, :pulled(60)),
  (:winter, :lantern, 638, :printed(58, 380)),
  (:plums, :lantern, 420, :no(15)),
  (:plums, :quarry, 400, :no(132)),
  (:plums, :tidewater, 250, :no(83)),
  (:plums, :second_wind, 12, :waiting),
  (:maps, :heron, 350, :no(64)),
  (:maps, :lantern, 340, :pulled(150)),
  (:dog, :flashbulb, 210, :no(9)),
  (:dog, :night_train, 190, :no(27)),
  (:dog, :lantern, 61, :maybe(47)),
  (:weir, :quarry, 310, :printed(109, -24)),
  (:weir, :lantern, 305, :pulled(104)),
  (:lodger, :night_train, 450, :no(49)),
  (:lodger, :long_acre, 390, :no(188)),
  (:lodger, :lantern, 190, :no(71)),
  (:lodger, :second_wind, 110, :no(40)),
  (:tin, :flashbulb, 30, :no(4)),
  (:plums, :stove, 150, :no(18)),
  (:monsoon, :stove, 220, :no(29)),
  (:ferry, :stove, 120, :no(24)),
  // These three are a packet.
  (:frost, :quarry, 52, :waiting),
  (:pears, :quarry, 52, :waiting),
  (:ladder, :quarry, 52, :waiting),
]

pub fn logbook(today: Date) -> Logbook {
  fill(today) catch _ { panic("the sample keeps the log's rules") }
}

fn fill(today: Date) -> Logbook {
  var book = Logbook()
  for writer in Writer.all {
    book.put_member(Member { id: MemberId(Int(writer)), name: writer.full_name })
  }

  for market in Market.all { book.put_magazine(magazine(market, today)) }
  for work in Work.all {
    (id, author) = (PieceId(Int(work)), MemberId(Int(work.author)))
    book.put_piece(Piece { id, author, title: work.title, kind: work.kind, length: work.length })
  }

  for number, (work, market, ago, fate) in journeys {
    sent = later(today, -ago)
    submission = Submission {
      id: SubmissionId(number),
      piece: PieceId(Int(work)),
      magazine: MagazineId(Int(market)),
      sent,
      outcome: outcome(fate, sent, today, magazine(market, today).rights_months),
    }

    book.put_submission(submission, today)
  }

  book
}

fn outcome(fate: Fate, sent: Date, today: Date, rights_months: Months) -> Outcome {
  match fate {
    :waiting => :waiting
    :maybe(took) => :shortlisted(later(sent, took))
    :no(took) => :rejected(later(sent, took))
    :pulled(took) => :withdrawn(later(sent, took))
    :yes(took) => :accepted(Sale { accepted: later(sent, took), rights_months })
    :printed(took, ago) =>
      :accepted(Sale { accepted: later(sent, took), published: later(today, -ago), rights_months })
  }
}

fn magazine(market: Market, today: Date) -> Magazine {
  id = MagazineId(Int(market))
  contact = "editors@{market.name.replace("_", "")}.example"
  match market {
    :tidewater => Magazine {
      id,
      contact,
      name: "The Tidewater Review",
      is_exclusive: true,
      min_words: 1000,
      max_words: 6000,
      max_lines: 60,
      stated_days: 90,
      notes: "Likes a strong sense of place. Pays $40 a page.",
    }
    :lantern => Magazine {
      id,
      contact,
      name: "Lantern & Moth",
      max_words: 5000,
      stated_days: 60,
      notes: "Quick to say no, and slow to say anything else.",
    }
    :flashbulb => Magazine {
      id,
      contact,
      name: "Flashbulb",
      takes_poems: false,
      max_words: 1000,
      takes_reprints: true,
      rest_days: 7,
      stated_days: 14,
      rights_months: 3,
    }
    :quarry => Magazine {
      id,
      contact,
      name: "Quarry Verse",
      takes_stories: false,
      max_lines: 40,
      max_at_once: 3,
      max_per_packet: 4,
      stated_days: 120,
      rights_months: 6,
    }
    :night_train => Magazine {
      id,
      contact,
      name: "Night Train",
      takes_poems: false,
      is_exclusive: true,
      max_words: 7500,
      max_at_once: 1,
      rest_days: 14,
      stated_days: 45,
    }
    :second_wind => Magazine {
      id,
      contact,
      name: "Second Wind",
      takes_reprints: true,
      max_words: 5000,
      rights_months: 0,
      notes: "Mostly reprints. Say where it first appeared.",
    }
    :stove => Magazine {
      id,
      contact,
      name: "Kitchen Stove",
      max_words: 5500,
      stated_days: 30,
      rights_months: 6,
    }
    :harbor => Magazine {
      id,
      contact,
      name: "Harbor Lights",
      takes_reprints: true,
      max_at_once: 2,
      periods: [period(today, -30, 45)],
      stated_days: 100,
    }
    :heron => Magazine {
      id,
      contact,
      name: "Paper Heron",
      max_words: 6000,
      periods: [period(today, 9, 270)],
      stated_days: 90,
      rights_months: 6,
    }
    :long_acre => Magazine {
      id,
      contact,
      name: "The Long Acre",
      takes_poems: false,
      min_words: 3000,
      max_words: 12_000,
      takes_reprints: true,
      periods: [period(today, -200, 20)],
      stated_days: 180,
    }
  }
}

// A reading period that begins and ends these many days from today.
fn period(today: Date, from: Int, to: Int) -> Period {
  (first, last) = (later(today, from), later(today, to))
  Period {
    from: MonthDay { month: first.month, day: first.day },
    to: MonthDay { month: last.month, day: last.day },
  }
}

fn later(date: Date, days: Int) -> Date {
  date.plus_days(days) else panic("today is far from the year 9999")
}

test "the sample keeps the log's rules on any day of the year" {
  for days in 0..366 by 5 {
    expect logbook(later(Date { year: 2028, month: 1, day: 1 }, days)).submissions.size
      == journeys.size
  }
}
