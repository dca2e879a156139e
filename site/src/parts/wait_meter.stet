import ../reasons
import ../rules/inquiries
import ../rules/pending { Pending }
import ../store
import ../words

// A bar that fills from the day a piece was sent to the day an inquiry is due. Its notch is where
// half of that magazine's submissions have been answered.
pub view WaitMeter(pending: Pending) {
  <div
    class="meter"
    class.late={pending.advice is some(:inquire | :give_up)}
    class.recalled={pending.advice is none}
  >
    <div class="track" aria-hidden="true">
      <div class="fill" style.width="{percent(pending.days_out, pending)}%"></div>
      if pending.typical is :days(days) {
        <div class="notch" style.left="{percent(days, pending)}%"></div>
      }
    </div>
    <div class="legend">
      <span class="waited">
        <b>"Day {pending.days_out}"</b>
        if words.typical_wait(pending.typical) is some(usual) { " · usually {usual}" }
      </span>
      <span class="next">{next_step(pending)}</span>
    </div>
  </div>
}

fn percent(days: Int, pending: Pending) -> Int { min(100, days * 100 / pending.due_after) }

fn next_step(pending: Pending) -> Text {
  if pending.listing is some(why) { return reasons.listing(why) }
  is_last = pending.submission.inquiries.size >= inquiries.most_inquiries
  match pending.advice else return "To be withdrawn" {
    :wait(days) if is_last => "Wait until {words.date_in(days, store.today)}"
    :wait(days) if pending.submission.inquiries.is_empty() =>
      "Ask from {words.date_in(days, store.today)}"
    :wait(days) => "Ask again from {words.date_in(days, store.today)}"
    :inquire => "Inquiry due"
    :give_up => "Time to move on"
  }
}
