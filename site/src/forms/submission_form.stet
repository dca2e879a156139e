// Logs a submission, or what came of one.
import router
import time { Date }
import ../dialogs
import ../parts/warnings { Warnings }
import ../reasons
import ../rules/magazines { MagazineId, Months }
import ../rules/pieces { PieceId }
import ../rules/submissions { Stage, Submission, SubmissionId }
import ../sending_day { SendingDay }
import ../store
import ../words
import ./form_dialog { FormDialog }
import ./outcome_fields { OutcomeFields }
import ./pickers { MagazinePicker, PiecePicker }
import ./sale_fields { SaleFields }

pub view SubmissionForm(
  piece: PieceId?,
  magazine: MagazineId?,
  was: Submission? = none,
  first_stage: Stage = :waiting,
) {
  var piece_id = piece
  var magazine_id = magazine
  var sent: Date? = was?.sent else store.today
  var outcome = outcome_fields.entry_for(was, first_stage, usual_rights(magazine))
  var inquiries: List<Date> = was?.inquiries else []
  var note = was?.note else ""
  var problem: Text? = none

  // The warnings read this, and not all of the outcome, so that typing its date doesn't redo them.
  live stage = @outcome.stage

  // An edit only corrects the record, so it gets no warning.
  live warnings = if was is none {
    warnings_for(@piece_id, @magazine_id, @sent, @stage)
  } else {
    []
  }

  fn entry() -> Submission? {
    Submission {
      id: was?.id else SubmissionId(store.new_id()),
      piece: try @piece_id,
      magazine: try @magazine_id,
      sent: try @sent,
      outcome: try @outcome.outcome(),
      inquiries: @inquiries,
      note: @note.trim(),
    }
  }

  // The browser doesn't send the form while a required field is blank.
  fn save() {
    submission = entry() else return
    save_and_close(submission, was) catch why { @problem = reasons.refusal(why) }
  }

  is_opened_for_new_stage = was is some(earlier) and earlier.stage() != first_stage

  <FormDialog
    title={if was is none { "Log a submission" } else { "Update a submission" }}
    save={if @warnings.is_empty() { "Save" } else { "Log it anyway" }}
    problem={@problem}
    on.save={save()}
  >
    <div class="fields">
      <PiecePicker chosen={edit @piece_id}/>
      <MagazinePicker
        chosen={edit @magazine_id}
        piece={if was is none { @piece_id } else { none }}
        on.change={@outcome.sale.suggest_months(usual_rights(@magazine_id))}
      />
    </div>
    <Warnings
      heading="Think twice before {if @stage == :waiting { "sending" } else { "logging" }} this"
      warnings={@warnings}
    />
    <div class="fields">
      <label>"Sent on" <input type="date" required value={edit @sent}/></label>
      <OutcomeFields entry={edit @outcome} was={was} has_focus={is_opened_for_new_stage}/>
    </div>
    if @stage == :accepted {
      <SaleFields entry={edit @outcome.sale} has_focus={was?.sale() is not none}>
        <small class="hint">{sale_fields.hint}</small>
      </SaleFields>
    }
    <Inquiries inquiries={edit @inquiries}/>
    <label>
      "Note"
      <textarea
        placeholder="What the editor said, the fee, a reference number…"
        value={edit @note}
      ></textarea>
    </label>
  </FormDialog>
}

view Inquiries(edit inquiries: List<Date>) {
  for asked in @inquiries key asked {
    <p class="row muted inquiry">
      "Inquired on {words.date(asked, store.today)}"
      <button type="button" class="link" on.click={@inquiries.retain(it => it != asked)}>
        "Remove"
      </button>
    </p>
  }
}

fn usual_rights(id: MagazineId?) -> Months? { store.book.magazines.get(try id)?.rights_months }

fn warnings_for(
  piece_id: PieceId?,
  magazine_id: MagazineId?,
  sent: Date?,
  stage: Stage,
) -> List<Text> {
  piece = store.book.pieces.get(piece_id else return []) else return []
  magazine = if magazine_id is some(id) { store.book.magazines.get(id) } else { none }

  // An outcome that's logged as a new submission would leave the real one open for good.
  if stage != :waiting and reasons.still_reading(store.book, piece, magazine) is some(warning) {
    return [warning]
  }

  // Once a submission has ended, it's too late for the magazine's conditions to matter.
  if stage is not :waiting | :shortlisted { return [] }
  day = SendingDay { date: sent else store.today, today: store.today }
  reasons.against(store.book, piece, magazine, day)
}

fn save_and_close(submission: Submission, was: Submission?) {
  store.save_submission(submission, was)
  dialogs.close()

  // After a new acceptance, the piece's page begins with whom to tell.
  if submission.sale() is not none and was?.sale() is none {
    router.push("/pieces/{Int(submission.piece)}")
  }
}
