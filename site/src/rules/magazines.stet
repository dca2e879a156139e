// A magazine, and the conditions that it sets.
import time { Date }
import ./pieces { Count, Kind, Name }
import ./seasons { Period }

pub type MagazineId = distinct Int

// The limits are only there to catch a slip of the finger.
pub type Days = Int where 1 <= it <= 3650, "Enter from 1 to 3650 days."
pub type Months = Int where 0 <= it <= 1200, "Enter from 0 to 1200 months."

pub const usual_rights_months = 12

pub data Magazine {
  key id: MagazineId,
  name: Name,
  // An email address or a web address.
  contact: Text = "",
  notes: Text = "",
  takes_stories: Bool = true,
  min_words: Count? = none,
  max_words: Count? = none,
  takes_poems: Bool = true,
  max_lines: Count? = none,
  // It won't read a piece that another magazine is reading.
  is_exclusive: Bool = false,
  takes_reprints: Bool = false,
  // How many pieces it will read from one writer at a time.
  max_at_once: Count? = none,
  // How many poems it will take in one packet. If it says, a packet counts as one piece at once.
  max_per_packet: Count? = none,
  // How long it asks a writer to wait after a rejection.
  rest_days: Days? = none,
  periods: List<Period> = [],
  // It's closed until further notice, whatever its periods say.
  is_closed: Bool = false,
  // The reply time that its guidelines give.
  stated_days: Days? = none,
  // How long it usually keeps the rights to a piece after publishing it.
  rights_months: Months = usual_rights_months,
}

pub fn Magazine.takes(self, kind: Kind) -> Bool {
  match kind {
    :story => @takes_stories
    :poem => @takes_poems
  }
}

pub fn Magazine.shortest(self, kind: Kind) -> Count? {
  if kind == :story { @min_words } else { none }
}

pub fn Magazine.longest(self, kind: Kind) -> Count? {
  if kind == :story { @max_words } else { @max_lines }
}

pub fn Magazine.is_reading(self, date: Date) -> Bool {
  claim result == (not @is_closed and (@periods.is_empty() or any it in @periods { it.has(date) }))

  not @is_closed and seasons.is_in_season(@periods, date)
}

// The day on which a magazine that isn't reading on `date` opens again, if that's known.
pub fn Magazine.reopens(self, date: Date) -> Date? {
  if @is_closed { none } else { seasons.next_change(@periods, date) }
}
