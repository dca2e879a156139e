// Every magazine, with what the group has learned about it.
import fields
import icons { Icon }
import extra/data_table { DataTable, column }
import ../conditions
import ../dialogs
import ../layout { Layout }
import ../rules/magazines { Magazine }
import ../rules/tally
import ../store
import ../words

data Row {
  id: Int,
  name: Text,
  takes: Text,
  exclusivity: Text,
  opening: Text,
  is_reading: Bool,
  // The column sorts by the number, and shows the words.
  usual_days: Int?,
  usual: Text?,
  open: Int,
  accepted: Int,
  replies: Int,
}

Row is fields.Fields

fn row_for(magazine: Magazine) -> Row {
  typical = store.times_of(magazine).typical()
  totals = tally.of(store.book.sent_to(magazine.id))
  Row {
    id: Int(magazine.id),
    name: magazine.name,
    takes: conditions.kinds(magazine),
    exclusivity: if magazine.is_exclusive { "Exclusive" } else { "Simultaneous" },
    opening: conditions.opening(magazine, store.today),
    is_reading: magazine.is_reading(store.today),
    usual_days: typical.at_least(),
    usual: words.typical_wait(typical),
    open: totals.open(),
    accepted: totals.accepted,
    replies: totals.replies(),
  }
}

view Magazines() at "/magazines" in Layout {
  live columns = [
    column("name", "Magazine", cell_class: "wrap"),
    column("takes", "Takes", filter: true),
    column("exclusivity", "Terms", filter: true),
    column("opening", "Today"),
    column("usual_days", "Usual reply"),
    column("open", "Waiting"),
    column("accepted", "Accepted"),
  ]
  live rows = store.magazines.map(row_for)
  live table = data_table.table(@rows, row => "{row.id}", @columns)

  <title>"Magazines · Submission Log"</title>
  <header>
    <hgroup>
      <h1>"Magazines"</h1>
      <p>"Reply times are learned from the whole group, and count those still waiting."</p>
    </hgroup>
    <button class="primary" on.click={dialogs.open(:magazine(none))}>
      <Icon name={icons.plus}/>"Add a magazine"
    </button>
  </header>
  <DataTable table={@table} label="Magazines" empty="There are no magazines here yet.">
    view cell(row, field) {
      match field {
        "name" => <a class="row-link title" href="/magazines/{row.id}">{row.name}</a>
        "exclusivity" => <span
          class={if row.exclusivity == "Exclusive" { "badge warning" } else { "muted" }}
        >
          {row.exclusivity}
        </span>
        "opening" => <span class="status" class.success={row.is_reading}>{row.opening}</span>
        "usual_days" => <span class.muted={row.usual is none}>
          {row.usual else "not known yet"}
        </span>
        "accepted" => "{row.accepted} of {row.replies}"
        else => "{@table.cell_text(row, field)}"
      }
    }
  </DataTable>
}
