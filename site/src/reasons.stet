// Says in words why something can't be done.
import time
import ./rules/inquiries { Patience }
import ./rules/limits
import ./rules/logbook { Logbook, Refusal }
import ./rules/magazines { Magazine }
import ./rules/pieces { Count, MemberId, Piece }
import ./rules/placement { Hold, Obstacle, Situation }
import ./rules/submissions { Submission }
import ./rules/withdrawals { Listing }
import ./sending_day { SendingDay }
import ./words

pub table refusal(why: Refusal) -> Str {
  :gone                 => "Something that this refers to has been deleted."
  :changed_elsewhere    => "This was changed in another tab. Cancel, and open it again."
  :name_taken           => "That name is already in the log."
  :still_used           => "That’s still in use."
  :takes_nothing        => "Choose stories, poems or both."
  :limits_crossed       => "The fewest words can’t be more than the most."
  :already_there        => "This piece is already waiting at that magazine."
  :dates_out_of_order   => "The dates are out of order. A piece is sent, then answered, then published."
  :asked_before_sending => "An inquiry is dated before this was sent. Edit the date, or remove the inquiry."
  :in_the_future        => "That date hasn’t come yet."
  :too_long_ago         => "That’s too long ago. Check the year."
}

pub fn packet_refusal(why: Refusal) -> Str {
  if why == :already_there {
    return "One of these poems is already waiting at that magazine."
  }

  refusal(why)
}

// The warnings against sending a piece on a given day.
pub fn against(book: Logbook, piece: Piece, to: Magazine?, day: SendingDay) -> List<Text> {
  faults(day.log_for_warnings(book), piece, to, day)
}

// The same for several of one writer's poems. Those that have the same fault share its warning.
pub fn against_packet(book: Logbook, poems: [Piece], to: Magazine?, day: SendingDay) -> List<Text> {
  writer = poems.first()?.author else return []
  then = day.log_for_warnings(book)
  var at_fault = Map<Text, List<Piece>>()
  for poem in poems {
    for fault in faults(then, poem, to, day) { at_fault.get_or_insert(fault, []).push(poem) }
  }

  var warnings = at_fault.map((fault, named) => "{words.titles(named)}: {fault}")
  if poems.size > 1 and to is some(magazine) {
    warnings.append(limits_broken(then, writer, poems.size, magazine, day))
  }

  warnings
}

// The warning against logging an outcome anew, if the magazine has the piece open.
pub fn still_reading(book: Logbook, piece: Piece, at: Magazine?) -> Text? {
  magazine = try at
  if not book.history(piece.id).any(it => it.is_open() and it.magazine == magazine.id) {
    return none
  }

  "{magazine.name} is reading it now. To say what came of that, cancel this and use its Update menu."
}

fn faults(then: Logbook, piece: Piece, to: Magazine?, day: SendingDay) -> List<Text> {
  var found = List<Text>()
  if placement.hold_on(then, piece, day.date) is some(why) { found.push(hold(why, then, day)) }
  magazine = to else return found
  for why in Situation(then, piece).obstacles(magazine, day.date) {
    found.push("{magazine.name} {obstacle(why, piece, magazine, day)}.")
  }

  found
}

// Poems that would each fit can still be too many together.
fn limits_broken(
  then: Logbook,
  writer: MemberId,
  adding: Count,
  magazine: Magazine,
  day: SendingDay,
) -> List<Text> {
  earlier = limits.sendings(then, then.sent_by(writer))
  var found = List<Text>()
  if limits.over_packet(earlier, magazine, adding, day.date) is some(excess) {
    found.push(
      "{magazine.name} takes {words.poems(excess.most)} in a packet, and this one would have {excess.total}."
    )
  }

  if limits.over_queue(earlier, magazine, :poem, adding, day.date) is some(excess) {
    would_have = day.tense("would have", "would have had")
    found.push(
      "{magazine.name} reads {words.at_once(excess.most, magazine)} at once from a writer, and {would_have} {excess.total}."
    )
  }

  found
}

pub fn hold(why: Hold, book: Logbook, day: SendingDay) -> Text {
  match why {
    :sold(submission) => {
      buyer = book.magazine_of(submission).name
      back = submission.sale()?.rights_return()
        else return "{buyer} has accepted it, and the rights won’t return until after it’s published."
      has = day.tense_until(back, "has", "had")
      "{buyer} {has} the rights until {words.date(back, day.today)}."
    }
    :exclusive(submission) => {
      holder = book.magazine_of(submission).name
      day.tense(
        "{holder} is reading it exclusively, so it can’t go anywhere else.",
        "{holder} had it exclusively{day.mention()}, so it couldn’t go anywhere else.",
      )
    }
    :shelved => "It’s in the drawer for now."
  }
}

// These words follow the magazine's name.
pub fn obstacle(why: Obstacle, piece: Piece, magazine: Magazine, day: SendingDay) -> Text {
  match why {
    :has_seen_it(earlier) => seen(earlier, day)
    :wrong_kind => if piece.kind == :story { "takes only poems" } else { "takes only stories" }
    :too_short(least) => "wants at least {words.length(least, piece.kind)}"
    :too_long(most) => "takes up to {words.length(most, piece.kind)}"
    :no_reprints => "takes no reprints"
    :closed | :out_of_season => {
      opens = magazine.reopens(day.date)
      "{day.tense_until(opens, "is", "was")} closed until {words.reopening(opens, day.today)}"
    }
    :wants_exclusivity =>
      "demands exclusivity, and this {day.tense("is", "was")} out elsewhere{day.mention()}"
    :queue_full(already, most) => {
      has = day.tense("has", "had")
      limit = if already == most { "which is its limit" } else { "and its limit is {most}" }
      "already {has} {words.at_once(already, magazine)} by this writer{day.mention()}, {limit}"
    }
    :packet_full(most) => "takes {words.poems(most)} in a packet, and this writer’s packet of {words.date(day.date, day.today)} is full"
    :resting(days) => {
      asks = day.tense_until(day.date.plus_days(days), "asks", "asked")
      days_from_today = days - time.days_between(day.date, day.today)
      "{asks} for a pause after a rejection, until {words.date_in(days_from_today, day.today)}"
    }
  }
}

fn seen(earlier: Submission, day: SendingDay) -> Text {
  match earlier.stage() {
    :waiting | :shortlisted => day.tense("is reading it now", "was reading it{day.mention()}")
    :accepted => "has accepted it already"
    :rejected => "has turned it down"
    :withdrawn => "had it before it was withdrawn"
    :unanswered => "had it, and never answered"
  }
}

// Why some submissions get no inquiry, given why each of them is listed for withdrawal.
pub fn listed(listings: [Listing]) -> Str {
  match Set.of(listings).keys() {
    [:accepted_there] => "Already accepted there"
    [:in_breach] => "Out against the rules"
    // They've been accepted elsewhere, or they're listed for different reasons.
    else => "To be withdrawn"
  }
}

// Why a magazine is given as long as it is before an inquiry.
pub fn patience(wait: Patience) -> Text {
  days = words.days(wait.days)
  match wait.basis {
    :stated => "Its guidelines say {days}."
    :learned => "It answers nine in ten within {days}."
    :slowest_reply => "Its slowest reply took {days}."
    :customary => "It states no reply time, so it gets the customary {days}."
    :least => "Even a quick magazine gets {days}."
    :most => "Even a slow magazine gets only {days}."
  }
}
