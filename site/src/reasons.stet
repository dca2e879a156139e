// Says in words why something can't be done.
import time { Date }
import ./rules/inquiries { Patience }
import ./rules/logbook { Logbook, Refusal }
import ./rules/magazines { Magazine }
import ./rules/pieces { Piece }
import ./rules/placement { Hold, Obstacle, Situation }
import ./rules/seasons
import ./rules/submissions { Submission }
import ./rules/withdrawals { Listing }
import ./words

pub table refusal(why: Refusal) -> Str {
  :gone                 => "Something that this refers to has been deleted."
  :changed_elsewhere    => "This was changed in another tab. Cancel, and open it again."
  :name_taken           => "That name is already in the log."
  :still_used           => "That’s still in use."
  :takes_nothing        => "Choose stories, poems or both."
  :limits_crossed       => "The fewest words can’t be more than the most."
  :already_there        => "This piece is already waiting at that magazine."
  :dates_out_of_order   => "The dates are out of order. A piece is sent, then answered, then published."
  :asked_before_sending => "An inquiry is dated before this was sent. Edit the date, or remove the inquiry."
  :in_the_future        => "That date hasn’t come yet."
  :too_long_ago         => "That’s too long ago. Check the year."
}

pub fn packet_refusal(why: Refusal) -> Str {
  if why == :already_there {
    return "One of these poems is already waiting at that magazine."
  }

  refusal(why)
}

// All that stood in the way of sending a piece on a given day, in words that are true today.
pub fn against(book: Logbook, piece: Piece, to: Magazine?, sent: Date, today: Date) -> List<Text> {
  then = book.as_of(sent)
  var found = List<Text>()
  if placement.hold_on(then, piece, sent) is some(why) { found.push(hold(why, then, sent, today)) }
  magazine = to else return found
  for why in Situation(then, piece).obstacles(magazine, sent) {
    found.push("{magazine.name} {obstacle(why, piece, magazine, sent, today)}.")
  }

  found
}

// Why a wait gets no inquiry.
pub table listing(why: Listing) -> Str {
  :accepted_elsewhere => "To be withdrawn"
  :accepted_there     => "Already accepted there"
  :in_breach          => "Out against the rules"
}

// Here and in `obstacle`, `day` is the day of sending, which is before `today` for a late entry.
pub fn hold(why: Hold, book: Logbook, day: Date, today: Date) -> Text {
  match why {
    :sold(submission) => {
      buyer = book.magazine_of(submission).name
      back = submission.sale()?.rights_return()
        else return "{buyer} has accepted it, and the rights won’t return until after it’s published."
      "{buyer} {if back > today { "has" } else { "had" }} the rights until {words.date(back, today)}."
    }
    :exclusive(submission) if day < today => "{book.magazine_of(submission).name} had it exclusively on {words.date(day, today)}, so it couldn’t go anywhere else."
    :exclusive(submission) =>
      "{book.magazine_of(submission).name} is reading it exclusively, so it can’t go anywhere else."
    :shelved => "It’s in the drawer for now."
  }
}

// These words follow the magazine's name.
pub fn obstacle(why: Obstacle, piece: Piece, magazine: Magazine, day: Date, today: Date) -> Text {
  (be, have, then) = if day < today {
    ("was", "had", " on {words.date(day, today)}")
  } else {
    ("is", "has", "")
  }

  match why {
    :has_seen_it(earlier) if earlier.is_open() and day < today => "was reading it{then}"
    :has_seen_it(earlier) => seen(earlier)
    :wrong_kind => if piece.kind == :story { "takes only poems" } else { "takes only stories" }
    :too_short(least) => "wants at least {words.length(least, piece.kind)}"
    :too_long(most) => "takes up to {words.length(most, piece.kind)}"
    :no_reprints => "takes no reprints"
    :out_of_season
      if seasons.next_change(magazine.periods, day) is some(opens) and opens <= today =>
        "was closed until {words.date(opens, today)}"
    :closed | :out_of_season => "is closed until {reopening(magazine, day, today)}"
    :wants_exclusivity => "demands exclusivity, and this {be} out elsewhere{then}"
    :queue_full(already, most) => {
      limit = if already == most { "which is its limit" } else { "and its limit is {most}" }
      "already {have} {words.at_once(already, magazine)} by this writer{then}, {limit}"
    }
    :packet_full(most) => "takes {words.poems(most)} in a packet, and this writer’s packet of {words.date(day, today)} is full"
    :resting(days) => {
      days_left = days - time.days_between(day, today)
      "{if days_left > 0 { "asks" } else { "asked" }} for a pause after a rejection, until {words.date_in(days_left, today)}"
    }
  }
}

pub fn reopening(magazine: Magazine, day: Date, today: Date) -> Text {
  if not magazine.is_closed and seasons.next_change(magazine.periods, day) is some(opens) {
    return words.date(opens, today)
  }

  "further notice"
}

fn seen(earlier: Submission) -> Str {
  match earlier.stage() {
    :waiting | :shortlisted => "is reading it now"
    :accepted => "has accepted it already"
    :rejected => "has turned it down"
    :withdrawn => "had it before it was withdrawn"
    :unanswered => "had it, and never answered"
  }
}

// Why a magazine is given as long as it is before an inquiry.
pub fn patience(wait: Patience) -> Text {
  days = words.days(wait.days)
  match wait.basis {
    :stated => "Its guidelines say {days}."
    :learned => "It answers nine in ten within {days}."
    :slowest_reply => "Its slowest reply took {days}."
    :custom => "It states no reply time, so it gets the customary {days}."
    :least => "Even a quick magazine gets {days}."
    :most => "Even a slow magazine gets only {days}."
  }
}
