// Logs a submission, or what came of one.
import router
import time { Date }
import ../dialogs
import ../parts/warnings { Warnings }
import ../reasons
import ../rules/magazines { MagazineId, Months }
import ../rules/pieces { PieceId }
import ../rules/submissions { Outcome, Sale, Stage, Submission, SubmissionId }
import ../sending_day { SendingDay }
import ../store
import ../words
import ./form_dialog { FormDialog }
import ./pickers { MagazinePicker, PiecePicker }

pub view SubmissionForm(
  piece: PieceId?,
  magazine: MagazineId?,
  was: Submission? = none,
  first_stage: Stage = :waiting,
) {
  var piece_id = piece
  var magazine_id = magazine
  var sent: Date? = was?.sent else store.today
  var stage = first_stage
  var dated: Date? = first_date(was, first_stage)
  var is_date_typed = false
  var published = was?.sale()?.published
  var rights_months: Months? = was?.sale()?.rights_months else usual_rights(magazine)

  // The months follow the magazine's usual terms only until they've been typed or saved.
  var are_months_agreed = was?.sale() is not none
  var inquiries: List<Date> = was?.inquiries else []
  var note = was?.note else ""
  var problem: Text? = none

  live warnings = if was is not none {
    []
  } else if @stage != :waiting and still_reading(@piece_id, @magazine_id) is some(warning) {
    [warning]
  } else if @stage is :waiting | :shortlisted {
    warnings_for(@piece_id, @magazine_id, @sent else store.today) else []
  } else {
    []
  }

  // A decision that took the shortlisting's date would make the magazine look quicker than it is.
  fn follow_stage() {
    if was?.stage() == :shortlisted and not @is_date_typed { @dated = first_date(was, @stage) }
  }

  fn outcome() -> Outcome? {
    match @stage {
      :waiting => :waiting
      :shortlisted => :shortlisted(try @dated)
      :accepted => :accepted(Sale {
        accepted: try @dated,
        published: @published,
        rights_months: try @rights_months,
      })
      :rejected => :rejected(try @dated)
      :withdrawn => :withdrawn(try @dated)
      :unanswered => :unanswered(try @dated)
    }
  }

  fn entry() -> Submission? {
    Submission {
      id: was?.id else SubmissionId(store.new_id()),
      piece: try @piece_id,
      magazine: try @magazine_id,
      sent: try @sent,
      outcome: try outcome(),
      inquiries: @inquiries,
      note: @note.trim(),
    }
  }

  // The browser doesn't send the form while a required field is blank.
  fn save() {
    submission = entry() else return
    store.save_submission(submission, was) catch why {
      @problem = reasons.refusal(why)
      return
    }

    dialogs.close()

    // The piece's page begins with whom to tell.
    if @stage == :accepted and was?.sale() is none {
      router.push("/pieces/{Int(submission.piece)}")
    }
  }

  is_news = was is some(earlier) and earlier.stage() != first_stage

  <FormDialog
    title={if was is none { "Log a submission" } else { "Update a submission" }}
    save={if @warnings.is_empty() { "Save" } else { "Log it anyway" }}
    problem={@problem}
    on.save={save()}
  >
    <div class="fields">
      <PiecePicker chosen={edit @piece_id}/>
      <MagazinePicker
        chosen={edit @magazine_id}
        piece={if was is none { @piece_id } else { none }}
        on.change={if not @are_months_agreed { @rights_months = usual_rights(@magazine_id) }}
      />
    </div>
    <Warnings
      heading="Think twice before {if @stage == :waiting { "sending" } else { "logging" }} this"
      warnings={@warnings}
    />
    <div class="fields">
      <label>"Sent on" <input type="date" required value={edit @sent}/></label>
      <label>
        "Outcome"
        <select value={edit @stage} on.change={follow_stage()}>
          for choice in Stage.all { <option value={choice.name}>{choice.label}</option> }
        </select>
      </label>
      if @stage != :waiting {
        <label>
          {date_label(@stage)}
          <input
            type="date"
            required
            autofocus={is_news}
            value={edit @dated}
            on.input={@is_date_typed = true}
          />
        </label>
      }
    </div>
    if @stage == :accepted {
      <div class="fields">
        <label>
          "Publication date"
          <input type="date" autofocus={was?.sale() is not none} value={edit @published}/>
        </label>
        <label>
          "Months of rights"
          <input
            inputmode="numeric"
            required
            value={edit @rights_months}
            on.input={@are_months_agreed = true}
          />
        </label>
        <small class="hint">
          "Reprint rights return that many months after publication. Leave the date blank until you know it."
        </small>
      </div>
    }
    for asked in @inquiries key asked {
      <p class="row muted inquiry">
        "Inquired on {words.date(asked, store.today)}"
        <button type="button" class="link" on.click={@inquiries.retain(it => it != asked)}>
          "Remove"
        </button>
      </p>
    }
    <label>
      "Note"
      <textarea
        placeholder="What the editor said, the fee, a reference number…"
        value={edit @note}
      ></textarea>
    </label>
  </FormDialog>
}

fn first_date(was: Submission?, stage: Stage) -> Date {
  if was?.stage() == stage { was?.outcome_date() else store.today } else { store.today }
}

table date_label(stage: Stage) -> Str {
  :shortlisted => "Shortlisted on"
  :withdrawn   => "Withdrawn on"
  :unanswered  => "Given up on"
  else         => "Replied on"
}

fn usual_rights(id: MagazineId?) -> Months? { store.book.magazines.get(try id)?.rights_months }

fn warnings_for(piece_id: PieceId?, magazine_id: MagazineId?, sent: Date) -> List<Text>? {
  piece = try store.book.pieces.get(try piece_id)
  magazine = if magazine_id is some(id) { store.book.magazines.get(id) } else { none }
  reasons.against(store.book, piece, magazine, SendingDay { date: sent, today: store.today })
}

// A reply that's logged as a new submission would leave the real one open for good.
fn still_reading(piece_id: PieceId?, magazine_id: MagazineId?) -> Text? {
  magazine = try store.book.magazines.get(try magazine_id)
  if not store.book.history(try piece_id).any(it => it.is_open() and it.magazine == magazine.id) {
    return none
  }

  "{magazine.name} is reading it now. To say what came of that, cancel this and use its Update menu."
}
