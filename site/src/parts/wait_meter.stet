import ../reasons
import ../rules/inquiries
import ../rules/pending { Pending }
import ../rules/withdrawals
import ../store
import ../words

// A bar that fills from the day a packet was sent to the day an inquiry is due. Its notch is where
// half of that magazine's submissions have been answered.
pub view WaitMeter(pending: Pending) {
  <div
    class="meter"
    class.late={pending.advice is some(:inquire | :give_up)}
    class.recalled={pending.advice is none}
  >
    <div class="track" aria-hidden="true">
      <div class="fill" style.width="{percent(pending.days_out, pending)}%"></div>
      if pending.typical is :days(days) {
        <div class="notch" style.left="{percent(days, pending)}%"></div>
      }
    </div>
    <div class="legend">
      <span class="waited">
        <b>"Day {pending.days_out}"</b>
        if words.typical_wait(pending.typical) is some(usual) { " · usually {usual}" }
      </span>
      <span class="next">{next_step(pending)}</span>
    </div>
  </div>
}

fn percent(days: Int, pending: Pending) -> Int { min(100, days * 100 / pending.due.days) }

fn next_step(pending: Pending) -> Text {
  advice = pending.advice else {
    listings = pending.packet.open().filter_map(it => withdrawals.listing(store.book, it))
    return reasons.listed(listings)
  }

  match advice {
    :wait(days) => "{until_due(pending)} {words.date_in(days, store.today)}"
    :inquire => "Inquiry due"
    :give_up => "Time to move on"
  }
}

// The owner chose not to say "again" when a decision on another poem has set the day.
fn until_due(pending: Pending) -> Str {
  asked = pending.packet.unanswered_inquiries().size
  if asked >= inquiries.most_inquiries { return "Wait until" }
  if asked == 0 or pending.due.set_by is :decision(_) { "Ask from" } else { "Ask again from" }
}
