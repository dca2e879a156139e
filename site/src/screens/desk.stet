// The first screen: what needs doing today, and what's out.
import icons { Icon }
import locale
import ../dialogs
import ../layout { Layout }
import ../parts/chore_card { ChoreCard }
import ../parts/pending_row { PendingRow }
import ../parts/send_button { PacketButton }
import ../parts/writer_picker { WriterPicker }
import ../rules/tally
import ../store
import ./desk_margin { ReadyToGo, ReprintRights }
import ./first_steps { FirstSteps }

view Desk() at "/" in Layout {
  <title>"Submission Log"</title>
  <header>
    <hgroup>
      <h1>
        if store.writer is some(writer) { "{writer.name}’s desk" } else { "The group’s desk" }
      </h1>
      <p>{locale.date(store.today, :full)}</p>
    </hgroup>
    <PacketButton/>
    if not store.book.submissions.is_empty() {
      <button class="primary" on.click={dialogs.open(:send(none, none))}>
        <Icon name={icons.send}/>"Log a submission"
      </button>
    }
  </header>
  if store.book.submissions.is_empty() {
    <FirstSteps/>
  } else {
    <WriterPicker/>
    <div class="desk">
      <div><ToDo/><OutNow/></div>
      <div><Totals/><ReadyToGo/><ReprintRights/></div>
    </div>
  }
}

view Totals() {
  live totals = tally.of(store.submissions_shown)

  <dl class="stats">
    <div><dt>"Waiting"</dt><dd>{@totals.waiting}</dd></div>
    <div><dt>"Shortlisted"</dt><dd>{@totals.shortlisted}</dd></div>
    <div><dt>"Accepted"</dt><dd>{@totals.accepted}</dd></div>
    <div><dt>"Rejected"</dt><dd>{@totals.rejected}</dd></div>
  </dl>
}

view ToDo() {
  live shown = store.to_do.filter(it => store.is_shown(store.book.piece_of(it.submissions()[0])))

  <section>
    <h2>"To do today"</h2>
    if @shown.is_empty() {
      <p class="muted">"Nobody is owed a letter. Go and write something."</p>
    }
    <ul class="chores" tabindex="-1">
      for chore in @shown key chore.subject() { <ChoreCard chore={chore}/> }
    </ul>
  </section>
}

view OutNow() {
  live shown = store.out_now.filter(it => store.shows_writer(it.packet.envelope.writer))

  <section id="out-now">
    <h2>"Out now"</h2>
    <p class="muted">
      if @shown.is_empty() {
        "Nothing is waiting for a reply."
      } else {
        "A bar is full when it’s polite to ask. Its notch is the day by which half have heard."
      }
    </p>
    <ul class="rows" tabindex="-1">
      for pending in @shown key pending.packet.envelope { <PendingRow pending={pending}/> }
    </ul>
  </section>
}
