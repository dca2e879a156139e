import ../dialogs
import ../reasons
import ../rules/magazines { Magazine, MagazineId, Months }
import ../rules/pieces { Name }
import ../store
import ./form_dialog { FormDialog }
import ./period_fields { PeriodFields }

pub view MagazineForm(was: Magazine?) {
  // The fields that can't be blank in a magazine have vars of their own, since they can be in a
  // form.
  var terms = was else Magazine { id: MagazineId(store.new_id()), name: "New" }
  var name: Text = was?.name else ""
  var rights_months: Months? = @terms.rights_months
  var periods = period_fields.entries_for(@terms.periods)
  var problem: Text? = none

  fn entry() -> Magazine? {
    Magazine {
      ..@terms,
      name: try Name.of(@name.trim()),
      contact: @terms.contact.trim(),
      notes: @terms.notes.trim(),
      rights_months: try @rights_months,
      periods: @periods.map(it => it.period()),
    }
  }

  fn save() {
    magazine = entry() else {
      @problem = "A magazine needs a name, and the months of rights that it takes."
      return
    }

    store.save_magazine(magazine, was) catch why {
      @problem = reasons.refusal(why)
      return
    }

    dialogs.close()
  }

  <FormDialog
    title={if was is none { "Add a magazine" } else { "Edit a magazine" }}
    save="Save"
    problem={@problem}
    on.save={save()}
  >
    <div class="fields">
      <label>"Name" <input value={edit @name}/></label>
      <label>"Email or web address" <input value={edit @terms.contact}/></label>
    </div>
    <Lengths terms={edit @terms}/>
    <fieldset>
      <legend>"Its conditions"</legend>
      <label>
        <input type="checkbox" checked={edit @terms.is_exclusive}/>
        "Demands exclusivity (no simultaneous submissions)"
      </label>
      <label>
        <input type="checkbox" checked={edit @terms.takes_reprints}/>"Considers reprints"
      </label>
      <div class="fields pairs">
        <label>
          "Pieces per writer at once"
          <input inputmode="numeric" placeholder="No limit" value={edit @terms.max_at_once}/>
        </label>
        <label>
          "Poems per packet"
          <input inputmode="numeric" placeholder="Not stated" value={edit @terms.max_per_packet}/>
        </label>
        <small class="hint">
          if @terms.max_per_packet is none {
            "With no number per packet, each poem counts as a piece."
          } else {
            "A packet counts as one piece."
          }
        </small>
        <label>
          "Days to wait after a rejection"
          <input inputmode="numeric" placeholder="No wait" value={edit @terms.rest_days}/>
        </label>
        <label>
          "Days it says a reply takes"
          <input inputmode="numeric" placeholder="Not stated" value={edit @terms.stated_days}/>
        </label>
        <label>
          "Months of rights after publication"
          <input inputmode="numeric" value={edit @rights_months}/>
        </label>
      </div>
    </fieldset>
    <fieldset>
      <legend>"When it reads"</legend>
      <PeriodFields entries={edit @periods}/>
      <label>
        <input type="checkbox" checked={edit @terms.is_closed}/>"Closed until further notice"
      </label>
    </fieldset>
    <label>
      "Notes"
      <textarea placeholder="What it likes, what it pays…" value={edit @terms.notes}></textarea>
    </label>
  </FormDialog>
}

view Lengths(edit terms: Magazine) {
  <fieldset>
    <legend>"What it takes"</legend>
    <div class="row">
      <label><input type="checkbox" checked={edit @terms.takes_stories}/>"Stories"</label>
      <label><input type="checkbox" checked={edit @terms.takes_poems}/>"Poems"</label>
    </div>
    <div class="fields">
      if @terms.takes_stories {
        <label>
          "Fewest words"
          <input inputmode="numeric" placeholder="No limit" value={edit @terms.min_words}/>
        </label>
        <label>
          "Most words"
          <input inputmode="numeric" placeholder="No limit" value={edit @terms.max_words}/>
        </label>
      }
      if @terms.takes_poems {
        <label>
          "Most lines"
          <input inputmode="numeric" placeholder="No limit" value={edit @terms.max_lines}/>
        </label>
      }
    </div>
  </fieldset>
}
