// Offers a letter to send, and logs it once it has gone. The page itself sends nothing.
import email { Email }
import icons { Icon }
import widgets/toasts
import ../dialogs
import ../letters { Purpose, Scope }
import ../parts/links { Contact }
import ../reasons
import ../rules/submissions { Submission }
import ../store
import ../words
import ./form_dialog { FormDialog }

pub view LetterForm(purpose: Purpose, submission: Submission) {
  var letter = letters.draft(purpose, submission, store.book)
  var drafted = letters.scope_of(store.book, purpose, submission)
  var problem: Text? = none
  live contact = store.book.magazines.get(submission.magazine)?.contact else ""
  live advice = store.out_now.first_where(it => it.to_ask.has(submission))?.advice

  fn save() {
    log_letter(purpose, submission, copy @drafted) catch why { @problem = reasons.refusal(why) }
  }

  <FormDialog title={purpose.title} save={purpose.done} problem={@problem} on.save={save()}>
    if purpose == :inquiry and @advice is some(:wait(days)) {
      <p class="alert warning">
        "It’s early to ask. It would be kinder to wait until {words.date_in(days, store.today)}."
      </p>
    }
    if letters.scope_of(store.book, purpose, submission) != @drafted {
      <p class="alert warning">"The log has changed since this was drafted, so don’t send it."</p>
    }
    <dl class="envelope">
      if not @contact.is_empty() { <dt>"To"</dt><dd><Contact contact={@contact}/></dd> }
      <dt>"Subject"</dt><dd>{@letter.subject}</dd>
    </dl>
    <textarea class="letter" aria-label="Letter" value={edit @letter.body}></textarea>
    <div class="row">
      <button type="button" autofocus on.click={copy_letter(@letter.body)}>
        <Icon name={icons.clipboard}/>"Copy the letter"
      </button>
      if Email.read(@contact) is not none {
        <a class="button" href="mailto:{@contact}?subject={@letter.subject}&body={@letter.body}">
          <Icon name={icons.mail}/>"Open in email"
        </a>
      }
      <small class="muted">"Send it yourself, and then log it."</small>
    </div>
  </FormDialog>
}

fn log_letter(purpose: Purpose, opened: Submission, drafted: Scope) {
  today = store.today
  store.change(purpose.notice, book => letters.log(edit book, purpose, opened, drafted, today))
  dialogs.close()
}

action copy_letter(body: Text) {
  skip if running

  if await Clipboard.write(body) {
    toasts.show("Copied.")
  } else {
    toasts.show(
      "This browser wouldn’t copy it. Select the letter and copy it by hand.",
      kind: :warning,
    )
  }
}
