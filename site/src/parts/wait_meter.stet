import ../reasons
import ../rules/inquiries
import ../rules/pending { Pending }
import ../rules/withdrawals
import ../store
import ../words

// A bar that fills from the day a packet was sent to the day an inquiry is due. Its notch is where
// half of that magazine's submissions have been answered.
pub view WaitMeter(pending: Pending) {
  <div
    class="meter"
    class.late={pending.advice is some(:inquire | :give_up)}
    class.recalled={pending.advice is none}
  >
    <div class="track" aria-hidden="true">
      <div class="fill" style.width="{percent(pending.days_out, pending)}%"></div>
      if pending.typical is :days(days) {
        <div class="notch" style.left="{percent(days, pending)}%"></div>
      }
    </div>
    <div class="legend">
      <span class="waited">
        <b>"Day {pending.days_out}"</b>
        if words.typical_wait(pending.typical) is some(usual) { " · usually {usual}" }
      </span>
      <span class="next">{next_step(pending)}</span>
    </div>
  </div>
}

fn percent(days: Int, pending: Pending) -> Int { min(100, days * 100 / pending.due_after) }

fn next_step(pending: Pending) -> Text {
  asked = pending.packet.unanswered_inquiries().size
  match pending.advice else return why_not_asked(pending) {
    :wait(days) if asked >= inquiries.most_inquiries =>
      "Wait until {words.date_in(days, store.today)}"
    :wait(days) if asked == 0 or is_put_off_by_decision(pending) =>
      "Ask from {words.date_in(days, store.today)}"
    :wait(days) => "Ask again from {words.date_in(days, store.today)}"
    :inquire => "Inquiry due"
    :give_up => "Time to move on"
  }
}

fn is_put_off_by_decision(pending: Pending) -> Bool {
  pending.packet.submissions.any(it => {
    it.was_answered() and it.days_out(store.today) + inquiries.days_after_news == pending.due_after
  })
}

fn why_not_asked(pending: Pending) -> Text {
  listings = pending.packet.open().filter_map(it => withdrawals.listing(store.book, it))
  if Set.of(listings).keys() is [shared] { reasons.listing(shared) } else { "To be withdrawn" }
}
