// One magazine: how fast it replies, what it asks for, and which pieces may go to it.
import icons { Icon }
import router
import ../conditions
import ../dialogs
import ../layout { Layout, Missing }
import ../parts/links { Contact, PieceLink }
import ../parts/reply_curve { ReplyCurve }
import ../parts/send_button { PacketButton, SendButton }
import ../reasons
import ../rules/inquiries
import ../rules/magazines { Magazine, MagazineId }
import ../rules/reply_times { ReplyTimes }
import ../rules/tally
import ../store
import ../words

view MagazineScreen(id: Int) at "/magazines/{id}" in Layout {
  if store.book.magazines.get(MagazineId(id)) is some(magazine) {
    <Details magazine={magazine}/>
  } else {
    <Missing what="magazine"/>
  }
}

view Details(magazine: Magazine) {
  <title>"{magazine.name} · Submission Log"</title>
  <header>
    <hgroup>
      <h1>{magazine.name}</h1>
      <p>
        {conditions.opening(magazine, store.today)}
        if not magazine.contact.is_empty() { " · " <Contact contact={magazine.contact}/> }
      </p>
    </hgroup>
    // One that has had submissions stays, since they refer to it. It can be marked as closed.
    if store.book.sent_to(magazine.id).is_empty() {
      <button class="ghost" on.click={delete(magazine)}>
        <Icon name={icons.trash_2}/>"Delete"
      </button>
    }
    <button on.click={dialogs.open(:magazine(magazine))}><Icon name={icons.pencil}/>"Edit"</button>
    if magazine.takes_poems { <PacketButton magazine={magazine.id}/> }
    <button class="primary" on.click={dialogs.open(:send(none, magazine.id))}>
      <Icon name={icons.send}/>"Log a submission"
    </button>
  </header>
  <Figures magazine={magazine}/>
  <div class="columns">
    <Replies magazine={magazine}/>
    <section>
      <h2>"Its conditions"</h2>
      <dl class="conditions">
        for (heading, says) in conditions.all(magazine) key heading {
          <div><dt>{heading}</dt><dd>{says}</dd></div>
        }
      </dl>
      if not magazine.notes.is_empty() { <p class="notes">{magazine.notes}</p> }
    </section>
  </div>
  <Candidates magazine={magazine}/>
}

fn delete(magazine: Magazine) {
  store.change_or_explain("{magazine.name} deleted.", book => book.remove_magazine(magazine.id))
  router.replace("/magazines")
}

view Figures(magazine: Magazine) {
  live totals = tally.of(store.book.sent_to(magazine.id))

  <dl class="stats">
    <div>
      <dt>"Usual reply (median)"</dt>
      <dd>{words.typical_wait(store.times_of(magazine).typical()) else "–"}</dd>
    </div>
    <div>
      <dt>"Its guidelines say"</dt>
      <dd>{magazine.stated_days.map(it => words.days(it)) else "–"}</dd>
    </div>
    <div><dt>"Waiting now"</dt><dd>{@totals.open()}</dd></div>
    <div><dt>"Accepted"</dt><dd>"{@totals.accepted} of {@totals.replies()}"</dd></div>
  </dl>
}

view Replies(magazine: Magazine) {
  live times = store.times_of(magazine)
  live wait = inquiries.patience(magazine, @times)
  live ask_after = @wait.days + inquiries.grace_days

  <section class="wide">
    <h2>"How long it takes"</h2>
    <p class="evidence">{evidence(@times)}</p>
    if not @times.curve.is_empty() { <ReplyCurve times={@times} ask_after={@ask_after}/> }
    <p class="when-to-ask">
      "{reasons.patience(@wait)} With a week’s grace, an inquiry is polite from day {@ask_after}."
    </p>
  </section>
}

fn evidence(times: ReplyTimes) -> Text {
  replies = times.curve.size.with_noun("reply", "replies")
  if not times.has_enough() {
    return "The group has had {replies} from it. It takes {reply_times.enough_replies} to learn its pace."
  }

  silences = times.waits.size - times.curve.size
  if silences == 0 { return "Learned from {replies}." }
  learned =
    "Learned from {replies}, and {silences.with_noun("submission", "submissions")} with none."
  alone = times.replies_alone().typical()
  if alone == times.typical() { return learned }
  "{learned} The replies alone would say {words.typical_wait(alone) else return learned}, which flatters it."
}

view Candidates(magazine: Magazine) {
  live free = store.pieces.filter(piece => store.suggestions(piece).has(magazine))

  <section id="candidates">
    <h2>"What may go here today"</h2>
    if @free.is_empty() {
      <p class="muted">"None of the group’s pieces may go here today."</p>
    }
    <ul class="rows" tabindex="-1">
      for piece in @free {
        <li>
          <div class="what">
            <PieceLink piece={piece}/>
            <small>{words.byline(piece, store.book)}</small>
          </div>
          <SendButton piece={piece} magazine={magazine}/>
        </li>
      }
    </ul>
  </section>
}
