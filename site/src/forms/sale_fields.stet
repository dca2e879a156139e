// The terms of an acceptance, for a submission's form and a packet's reply.
import time { Date }
import ../rules/magazines { Months }

pub const hint = "Reprint rights return that many months after publication. Leave the date blank until you know it."

pub data SaleEntry {
  published: Date? = none,
  rights_months: Months?,
  // The months have been typed or saved, and aren't just the magazine's usual ones.
  are_months_agreed: Bool = false,
}

pub fn SaleEntry.suggest_months(edit self, usual: Months?) {
  if not @are_months_agreed { @rights_months = usual }
}

// `title` tells the fields apart in a form that has them for several poems.
pub view SaleFields(
  edit entry: SaleEntry,
  title: Text? = none,
  has_focus: Bool = false,
  children: view(),
) {
  <div class="fields">
    <label>
      "Publication date"
      <input
        type="date"
        aria-label={title.map(it => "Publication date for {it}")}
        autofocus={has_focus}
        value={edit @entry.published}
      />
    </label>
    <label>
      "Months of rights"
      <input
        inputmode="numeric"
        required
        aria-label={title.map(it => "Months of rights for {it}")}
        value={edit @entry.rights_months}
        on.input={@entry.are_months_agreed = true}
      />
    </label>
    children()
  </div>
}
