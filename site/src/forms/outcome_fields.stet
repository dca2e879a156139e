// What came of a submission, and when, as it's being entered.
import time { Date }
import ../rules/magazines { Months }
import ../rules/submissions { Outcome, Sale, Stage, Submission }
import ../store
import ./sale_fields { SaleEntry }

// The date and the sale are kept while a stage that doesn't use them is chosen.
pub data OutcomeEntry { stage: Stage, dated: Date?, is_date_typed: Bool = false, sale: SaleEntry }

pub fn entry_for(was: Submission?, stage: Stage, usual_months: Months?) -> OutcomeEntry {
  sale = if was?.sale() is some(sold) {
    SaleEntry {
      published: sold.published,
      rights_months: sold.rights_months,
      are_months_agreed: true,
    }
  } else {
    SaleEntry { rights_months: usual_months }
  }

  OutcomeEntry { stage, dated: first_date(was, stage), sale }
}

fn first_date(was: Submission?, stage: Stage) -> Date {
  if was?.stage() == stage { was?.outcome_date() else store.today } else { store.today }
}

// It's none while a field that the stage needs is blank.
pub fn OutcomeEntry.outcome(self) -> Outcome? {
  match @stage {
    :waiting => :waiting
    :shortlisted => :shortlisted(try @dated)
    :accepted => :accepted(Sale {
      accepted: try @dated,
      published: @sale.published,
      rights_months: try @sale.rights_months,
    })
    :rejected => :rejected(try @dated)
    :withdrawn => :withdrawn(try @dated)
    :unanswered => :unanswered(try @dated)
  }
}

// The stage and its date. `was` is the submission that's being updated.
pub view OutcomeFields(edit entry: OutcomeEntry, was: Submission?, has_focus: Bool) {
  // A decision that took the shortlisting's date would make the magazine look quicker than it is.
  fn follow_stage() {
    if was?.stage() == :shortlisted and not @entry.is_date_typed {
      @entry.dated = first_date(was, @entry.stage)
    }
  }

  <label>
    "Outcome"
    <select value={edit @entry.stage} on.change={follow_stage()}>
      for choice in Stage.all { <option value={choice.name}>{choice.label}</option> }
    </select>
  </label>
  if @entry.stage != :waiting {
    <label>
      {date_label(@entry.stage)}
      <input
        type="date"
        required
        autofocus={has_focus}
        value={edit @entry.dated}
        on.input={@entry.is_date_typed = true}
      />
    </label>
  }
}

table date_label(stage: Stage) -> Str {
  :shortlisted => "Shortlisted on"
  :withdrawn   => "Withdrawn on"
  :unanswered  => "Given up on"
  else         => "Replied on"
}
