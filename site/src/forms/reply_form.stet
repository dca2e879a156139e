// Logs a magazine's reply to a packet.
import router
import time { Date }
import ../dialogs
import ../reasons
import ../rules/packet_changes { Decision }
import ../rules/packets { Packet }
import ../rules/submissions { SubmissionId }
import ../store
import ../words
import ./form_dialog { FormDialog }
import ./sale_fields { SaleEntry, SaleFields }

table Verdict | label: Str {
  accepted    | "Accepted"
  rejected    | "Rejected"
  shortlisted | "Shortlisted"
  waiting     | "Still waiting"
}

data Entry {
  key id: SubmissionId,
  title: Text,
  shortlisted_on: Date?,
  verdict: Verdict = :rejected,
  sale: SaleEntry,
}

pub view ReplyForm(was: Packet) {
  var about = words.packet(was, store.book, store.today)
  var replied: Date? = store.today
  var entries = was.open().map(it => Entry {
    id: it.id,
    title: store.book.piece_of(it).title,
    shortlisted_on: it.shortlisted_on(),
    sale: SaleEntry { rights_months: store.book.magazine_of(it).rights_months },
  })

  var problem: Text? = none

  // The browser doesn't send the form while a required field is blank.
  fn save() {
    (some(date), some(decisions)) = (@replied, decisions_of(@entries)) else return
    if decisions.is_empty() {
      @problem = "There’s nothing to log while every poem is still waiting."
      return
    }

    save_reply(was, date, decisions) catch why { @problem = reasons.packet_refusal(why) }
  }

  <FormDialog title="Log a packet’s reply" save="Save" problem={@problem} on.save={save()}>
    <p class="muted">{@about}</p>
    <div class="fields">
      <label>"Replied on" <input type="date" required value={edit @replied}/></label>
    </div>
    <ul class="rows">
      for i, _ in @entries key i { <EntryFields entry={edit @entries[i]}/> }
    </ul>
    if @entries.any(it => it.verdict == :accepted) {
      <small class="muted">{sale_fields.hint}</small>
    }
  </FormDialog>
}

view EntryFields(edit entry: Entry) {
  <li>
    <div class="verdict">
      <div class="what">
        <span class="title">{@entry.title}</span>
        if @entry.shortlisted_on is some(news) {
          <small>{words.shortlisted(news, store.today)}</small>
        }
      </div>
      <select aria-label="Reply to {@entry.title}" value={edit @entry.verdict}>
        for choice in Verdict.all { <option value={choice.name}>{choice.label}</option> }
      </select>
    </div>
    if @entry.verdict == :accepted {
      <SaleFields entry={edit @entry.sale} title={@entry.title}/>
    }
  </li>
}

fn decisions_of(entries: [Entry]) -> Map<SubmissionId, Decision>? {
  var decisions = Map<SubmissionId, Decision>()
  for entry in entries {
    match entry.verdict {
      :accepted =>
        decisions[entry.id] = :accepted(entry.sale.published, try entry.sale.rights_months)
      :rejected => decisions[entry.id] = :rejected
      :shortlisted => decisions[entry.id] = :shortlisted
      :waiting => {}
    }
  }

  decisions
}

fn save_reply(was: Packet, replied: Date, decisions: Map<SubmissionId, Decision>) {
  today = store.today
  store.change(
    "Reply logged.",
    book => packet_changes.log_reply(edit book, was, replied, decisions, today),
  )
  dialogs.close()
  if decisions.keys().first_where(id => decisions.get(id) is some(:accepted(_, _))) is some(sold) {
    router.push("/acceptances/{Int(sold)}")
  }
}
