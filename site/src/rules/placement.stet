// Where a piece may go on a given day, and what stands in the way elsewhere. `day` is the day of
// sending, which is before today for a late entry.
import time { Date }
import ./limits { Sending }
import ./logbook { Logbook }
import ./magazines { Magazine }
import ./pieces { Count, Piece }
import ./submissions { Submission }

// What keeps a piece from going anywhere at all.
pub type Hold =
  // It has been accepted, and its rights haven't come back.
  | sold(Submission)
  // A magazine that demands exclusivity is reading it.
  | exclusive(Submission)
  | shelved

// What keeps a piece from going to one magazine. Those that won't pass with time come first.
pub type Obstacle =
  | has_seen_it(Submission)
  | wrong_kind
  | too_short(least: Count)
  | too_long(most: Count)
  | no_reprints
  | closed
  | out_of_season
  | wants_exclusivity
  // It's already reading as many of this writer's pieces as it allows, or more.
  | queue_full(already: Int, most: Count)
  // The day's packet already has as many poems as it allows.
  | packet_full(most: Count)
  // It has lately turned down one of this writer's pieces.
  | resting(days_left: Int)

// What the log says about one piece, gathered once so that each magazine is quick to judge.
pub type Situation {
  piece: Piece,
  history: List<Submission>,
  // The submissions of all its author's pieces.
  authors_history: List<Submission>,
  authors_sendings: List<Sending>,
}

pub fn Situation.new(book: Logbook, piece: Piece) -> Situation {
  claim result.piece == piece
  claim result.history == book.submissions.values().filter(it => it.piece == piece.id)
  claim result.authors_history
    == book.submissions.values().filter(it => book.pieces.get(it.piece)?.author == piece.author)
  claim result.authors_sendings == limits.sendings(book, result.authors_history)

  authors_history = book.sent_by(piece.author)
  authors_sendings = limits.sendings(book, authors_history)
  Situation { piece, history: book.history(piece.id), authors_history, authors_sendings }
}

pub fn hold_on(book: Logbook, piece: Piece, day: Date) -> Hold? {
  claim (result is none) == is_free(book, piece, day)

  // The reason that the page gives is true.
  claim match result {
    some(:sold(it)) => book.submissions.get(it.id) == it
      and it.piece == piece.id
      and it.outcome is :accepted(sale)
      and not sale.has_rights_back(day)
    some(:exclusive(it)) => book.submissions.get(it.id) == it
      and it.piece == piece.id
      and it.outcome is :waiting | :shortlisted(_)
      and book.magazines.get(it.magazine)?.is_exclusive == true
    some(:shelved) => piece.is_shelved
    none => true
  }

  history = book.history(piece.id)
  binding = history.filter(it => it.sale() is some(sale) and not sale.has_rights_back(day))
  if binding.max_by(it => it.rights_order()) is some(sold) { return :sold(sold) }

  if history.first_where(it => it.is_open() and book.magazine_of(it).is_exclusive) is some(holder) {
    return :exclusive(holder)
  }

  if piece.is_shelved { :shelved } else { none }
}

pub fn Situation.obstacles(self, magazine: Magazine, day: Date) -> List<Obstacle> {
  claim result.is_empty() == @is_welcome(magazine, day)

  var found = List<Obstacle>()
  if @history.last_where(it => it.magazine == magazine.id) is some(earlier) {
    found.push(:has_seen_it(earlier))
  }

  if misfit(@piece, magazine) is some(obstacle) { found.push(obstacle) }
  if @is_reprint() and not magazine.takes_reprints { found.push(:no_reprints) }
  if not magazine.is_reading(day) {
    found.push(if magazine.is_closed { :closed } else { :out_of_season })
  }

  if magazine.is_exclusive and @history.any(it => it.is_open() and it.magazine != magazine.id) {
    found.push(:wants_exclusivity)
  }

  if limits.over_queue(@authors_sendings, magazine, @piece.kind, 1, day) is some(excess) {
    found.push(:queue_full(excess.already, excess.most))
  }

  if @piece.kind == :poem
      and limits.over_packet(@authors_sendings, magazine, 1, day) is some(excess) {
    found.push(:packet_full(excess.most))
  }

  if @rest_left(magazine, day) is some(days) { found.push(:resting(days)) }

  found
}

fn misfit(piece: Piece, magazine: Magazine) -> Obstacle? {
  if not magazine.takes(piece.kind) { return :wrong_kind }
  if magazine.shortest(piece.kind) is some(least) and piece.length < least {
    return :too_short(least)
  }

  if magazine.longest(piece.kind) is some(most) and piece.length > most { return :too_long(most) }

  none
}

pub fn Situation.is_reprint(self) -> Bool {
  @piece.was_published or @history.any(it => it.outcome is :accepted(_))
}

// How many more days the magazine asks this writer to wait, if any. On a clock that has been set
// back, a rejection may be still to come.
fn Situation.rest_left(self, magazine: Magazine, day: Date) -> Int? {
  claim (result is none) == @has_rested(magazine, day)

  // Whatever day is asked about, nobody is told to wait longer than the magazine asks.
  claim if result is some(days) { 0 < days <= (magazine.rest_days else 0) }

  rest = try magazine.rest_days
  var most_left = 0
  for submission in @authors_history {
    if submission.magazine == magazine.id
        and submission.outcome is :rejected(date)
        and date <= day {
      most_left = max(most_left, rest - time.days_between(date, day))
    }
  }

  if most_left > 0 { most_left } else { none }
}

// The magazines that a piece may go to. Every suggestion that the page makes comes from here.
pub fn suggestions(book: Logbook, piece: Piece, day: Date) -> List<Magazine> {
  // These two are the brief's rule 1, stated plainly. A piece that's out anywhere is never
  // suggested to a magazine that demands exclusivity.
  claim every _, out in book.submissions {
    if out.piece == piece.id and out.outcome is :waiting | :shortlisted(_) {
      result.all(it => not it.is_exclusive)
    }
  }

  // While such a magazine holds it, it isn't suggested to anyone.
  claim every _, out in book.submissions {
    if out.piece == piece.id and out.outcome is :waiting | :shortlisted(_) {
      if book.magazines.get(out.magazine)?.is_exclusive == true { result.is_empty() }
    }
  }

  // Nobody is led to sell rights that they don't have. An accepted piece goes nowhere until the
  // agreed months after its publication are up, and then only as a reprint.
  claim every _, sold in book.submissions {
    if sold.piece == piece.id and sold.outcome is :accepted(sale) and not result.is_empty() {
      result.all(it => it.takes_reprints)
        and sale.published is some(published)
        and published.plus_months(sale.rights_months) is some(back)
        and back <= day
    }
  }

  // No editor is sent the same piece twice.
  claim every _, earlier in book.submissions {
    if earlier.piece == piece.id { result.all(it => it.id != earlier.magazine) }
  }

  // No editor is sent more poems in a day than a packet may have.
  claim every next in result {
    if piece.kind == :poem and next.max_per_packet is some(most) {
      most > book.submissions.values().count(it => {
        book.pieces.get(it.piece) is some(sent)
          and sent.author == piece.author
          and sent.kind == :poem
          and it.magazine == next.id
          and it.sent == day
      })
    }
  }

  // Nothing is left out: a free piece is suggested to just those magazines whose conditions it
  // meets.
  claim every _, magazine in book.magazines {
    result.has(magazine)
      == (is_free(book, piece, day) and Situation(book, piece).is_welcome(magazine, day))
  }

  // Each is one of the log's magazines, with its present terms.
  claim every it in result { book.magazines.get(it.id) == it }

  if hold_on(book, piece, day) is not none { return [] }
  situation = Situation(book, piece)
  book.magazines.values().filter(magazine => situation.obstacles(magazine, day).is_empty())
}

spec fn is_free(book: Logbook, piece: Piece, day: Date) -> Bool {
  not piece.is_shelved and every _, it in book.submissions {
    it.piece != piece.id or match it.outcome {
      :waiting | :shortlisted(_) => book.magazines.get(it.magazine)?.is_exclusive == false
      :accepted(sale) => sale.has_rights_back(day)
      else => true
    }
  }
}

spec fn Situation.is_welcome(self, magazine: Magazine, day: Date) -> Bool {
  length = @piece.length
  fits = match @piece.kind {
    :story => magazine.takes_stories
      and (magazine.min_words else 0) <= length <= (magazine.max_words else length)
    :poem => magazine.takes_poems and length <= (magazine.max_lines else length)
  }

  suits_its_history = every it in @history {
    it.magazine != magazine.id
      and not (it.outcome is :waiting | :shortlisted(_) and magazine.is_exclusive)
      and not (it.outcome is :accepted(_) and not magazine.takes_reprints)
  }

  has_room = limits.fits_queue(@authors_sendings, magazine, @piece.kind, 1, day)
    and (@piece.kind == :story or limits.fits_packet(@authors_sendings, magazine, 1, day))

  fits
    and suits_its_history
    and has_room
    and @has_rested(magazine, day)
    and magazine.is_reading(day)
    and (magazine.takes_reprints or not @piece.was_published)
}

spec fn Situation.has_rested(self, magazine: Magazine, day: Date) -> Bool {
  rest = magazine.rest_days else return true
  every it in @authors_history {
    if it.magazine == magazine.id and it.outcome is :rejected(date) {
      not (0 <= time.days_between(date, day) < rest)
    }
  }
}
