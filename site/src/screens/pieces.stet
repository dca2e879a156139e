// Every piece, and how it stands.
import fields
import icons { Icon }
import extra/data_table { DataTable, column }
import ../dialogs
import ../layout { Layout }
import ../parts/badges { StandingBadge }
import ../parts/writer_picker { WriterPicker }
import ../rules/pieces { Kind, Piece }
import ../rules/standing { Standing }
import ../store
import ../words

data Row {
  id: Int,
  title: Text,
  writer: Text,
  kind: Kind,
  length: Int,
  standing: Standing,
  sent: Int,
  free: Int,
}

Row is fields.Fields

fn row_for(piece: Piece) -> Row {
  Row {
    id: Int(piece.id),
    title: piece.title,
    writer: store.book.author_of(piece).name,
    kind: piece.kind,
    length: piece.length,
    standing: standing.of(store.book, piece, store.today),
    sent: store.book.history(piece.id).size,
    free: store.suggestions(piece).size,
  }
}

view Pieces() at "/pieces" in Layout {
  live columns = [
    column("title", "Title", cell_class: "wrap"),
    column("writer", "Writer", cell_class: "wrap"),
    column("kind", "Kind", options: Kind.all.map(it => data_table.FilterOption {
      value: it.name,
      label: it.label,
    })),
    column("length", "Length"),
    column("standing", "Status", options: Standing.all.map(it => data_table.FilterOption {
      value: it.name,
      label: it.label,
    })),
    column("sent", "Times sent"),
    column("free", "May go to"),
  ]
  live rows = store.pieces.filter(store.is_shown).map(row_for)
  live table = data_table.table(@rows, row => "{row.id}", @columns)

  <title>"Pieces · Submission Log"</title>
  <header>
    <hgroup>
      <h1>"Pieces"</h1>
      <p>"Open one to see where it may go today."</p>
    </hgroup>
    <button class="primary" on.click={dialogs.open(:piece(none))}>
      <Icon name={icons.plus}/>"Add a piece"
    </button>
  </header>
  <WriterPicker/>
  <DataTable table={@table} label="Pieces" empty="There are no stories or poems here yet.">
    view cell(row, field) {
      match field {
        "title" => <a class="row-link title" href="/pieces/{row.id}">{row.title}</a>
        "length" => "{words.length(row.length, row.kind)}"
        "standing" => <StandingBadge standing={row.standing}/>
        "free" => if row.free == 0 {
          <span class="muted">"nowhere"</span>
        } else {
          {words.magazines(row.free)}
        }
        else => "{@table.cell_text(row, field)}"
      }
    }
  </DataTable>
}
