// Every submission that the group has made, to search, filter or take away as a spreadsheet.
import browser
import csv
import fields
import icons { Icon }
import locale
import time { Date }
import extra/data_table { DataTable, FilterOption, column }
import ../layout { Layout }
import ../parts/badges { StageBadge }
import ../parts/submission_menu { SubmissionMenu }
import ../parts/writer_picker { WriterPicker }
import ../rules/submissions { Stage, Submission, SubmissionId }
import ../store

data Row {
  id: Int,
  piece_id: Int,
  magazine_id: Int,
  sent: Date,
  title: Text,
  writer: Text,
  magazine: Text,
  stage: Stage,
  ended: Date?,
  days: Int,
  note: Text,
}

Row is fields.Fields

fn row_for(submission: Submission) -> Row {
  piece = store.book.piece_of(submission)
  Row {
    id: Int(submission.id),
    piece_id: Int(piece.id),
    magazine_id: Int(submission.magazine),
    sent: submission.sent,
    title: piece.title,
    writer: store.book.author_of(piece).name,
    magazine: store.book.magazine_of(submission).name,
    stage: submission.stage(),
    ended: submission.ended(),
    days: submission.days_out(store.today),
    note: submission.note,
  }
}

view History() at "/history" in Layout {
  live columns = [
    column("title", "Piece", cell_class: "wrap", also_shows: ["note"]),
    column("writer", "Writer", cell_class: "wrap"),
    column("magazine", "Magazine", filter: true, cell_class: "wrap"),
    column("sent", "Sent"),
    column("stage", "Outcome", options: Stage.all.map(it => FilterOption {
      value: it.name,
      label: it.label,
    })),
    column("ended", "Ended", hidden: true),
    column("days", "Days out"),
    data_table.actions_column("Actions", width: 104),
  ]
  live rows = store.submissions_shown.map(row_for)
  live table = data_table.table(@rows, row => "{row.id}", @columns, default_sort: "-sent")

  <title>"History · Submission Log"</title>
  <header>
    <hgroup>
      <h1>"History"</h1>
      <p>"Every submission, and what came of it."</p>
    </hgroup>
    <button disabled={@rows.is_empty()} on.click={download(@table.matching_rows())}>
      <Icon name={icons.sheet}/>"Download as a spreadsheet"
    </button>
  </header>
  <WriterPicker/>
  <DataTable table={@table} label="Submissions" empty="Nothing has been sent yet.">
    view cell(row, field) {
      match field {
        "title" => <div class="what">
          <a class="title" href="/pieces/{row.piece_id}">{row.title}</a>
          if not row.note.is_empty() { <small>{row.note}</small> }
        </div>
        "magazine" => <a class="masthead" href="/magazines/{row.magazine_id}">{row.magazine}</a>
        "sent" => "{locale.date(row.sent)}"
        "ended" => if row.ended is some(day) { "{locale.date(day)}" }
        "stage" => <StageBadge stage={row.stage}/>
        "actions" => if store.book.submissions.get(SubmissionId(row.id)) is some(submission) {
          <SubmissionMenu submission={submission}/>
        }
        else => "{@table.cell_text(row, field)}"
      }
    }
  </DataTable>
}

fn download(rows: [Row]) {
  var sheet = csv.Writer.for_people(',', columns: [
    :words, :words, :words, :general, :words, :general, :general, :words,
  ])
  sheet.write_row(["Piece", "Writer", "Magazine", "Sent", "Outcome", "Ended", "Days out", "Note"])
  for row in rows {
    ended = row.ended?.text() else ""
    sheet.write_row([
      row.title,
      row.writer,
      row.magazine,
      "{row.sent}",
      row.stage.label,
      ended,
      "{row.days}",
      row.note,
    ])
  }

  // Excel needs the byte-order mark to read the file as UTF-8.
  Files.download(File(["\u{feff}{sheet.take_text()}"], "submissions-{store.today}.csv"))
}
