import icons { Icon }
import locale
import time
import ../rules/seasons { Period }

// A day of the year as it's being chosen, when it may be one that doesn't exist, such as April 31.
data DayEntry { month: time.Month, day: time.Day }

// `row` stays with its row while others are removed.
pub type PeriodEntry { key row: Int, from: DayEntry, to: DayEntry }

pub fn entries_for(periods: [Period]) -> List<PeriodEntry> {
  List.filled_by(periods.size, row => {
    Period { from, to } = periods[row]
    PeriodEntry {
      row,
      from: DayEntry { month: from.month, day: from.day },
      to: DayEntry { month: to.month, day: to.day },
    }
  })
}

pub fn PeriodEntry.period(self) -> Period {
  Period {
    from: seasons.nearest_day(@from.month, @from.day),
    to: seasons.nearest_day(@to.month, @to.day),
  }
}

pub view PeriodFields(edit entries: List<PeriodEntry>) {
  var next_row = @entries.size

  fn add() {
    @entries.push(PeriodEntry {
      row: @next_row,
      from: DayEntry { month: 1, day: 1 },
      to: DayEntry { month: 12, day: 31 },
    })

    @next_row += 1
  }

  for i, entry in @entries {
    <div class="period">
      <span>"From"</span>
      <DayField label="Period {i + 1} opens" entry={edit @entries[i].from}/>
      <span>"to"</span>
      <DayField label="Period {i + 1} closes" entry={edit @entries[i].to}/>
      <button
        type="button"
        class="ghost icon"
        aria-label="Remove period {i + 1}"
        on.click={@entries.retain(it => it.row != entry.row)}
      >
        <Icon name={icons.x}/>
      </button>
    </div>
  }
  <div class="row">
    <button type="button" class="small" on.click={add()}>
      <Icon name={icons.plus}/>"Add a reading period"
    </button>
    if @entries.is_empty() { <small class="muted">"With none, it reads all year."</small> }
  </div>
}

view DayField(label: Str, edit entry: DayEntry) {
  <select
    aria-label="{label}, month"
    value={edit @entry.month}
    on.change={@entry.day = seasons.nearest_day(@entry.month, @entry.day).day}
  >
    for month in 1..=12 {
      <option value={month}>{locale.month_name(month, short: true)}</option>
    }
  </select>
  <select aria-label="{label}, day" value={edit @entry.day}>
    for day in 1..=seasons.nearest_day(@entry.month, 31).day { <option value={day}>{day}</option> }
  </select>
}
