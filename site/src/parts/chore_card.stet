// One thing to do today, with the buttons that do it.
import icons { Icon }
import locale
import ../dialogs
import ../letters { Purpose }
import ../reasons
import ../rules/chores { Chore }
import ../rules/inquiries
import ../rules/pending { Pending }
import ../rules/pieces { Piece, PieceId }
import ../rules/submissions { Submission }
import ../rules/withdrawals
import ../store
import ../words
import ./links { Contact, MagazineLink, PieceLink, PieceLinks }
import ./submission_menu { SubmissionMenu }

pub view ChoreCard(chore: Chore) {
  pieces = store.book.pieces_of(chore.submissions())
  writer = store.book.author_of(pieces[0]).name

  match chore {
    :withdraw(piece, recalled) => <li class="chore good-news">
      <Icon name={icons.party_popper}/>
      <div>
        <h3><PieceLink piece={piece}/> " has been accepted"</h3>
        <p>
          "{buyers(piece)} said yes to {writer}."
          others = recalled.count(it => not withdrawals.is_at_buyer(store.book, it))
          if others > 0 {
            " Now withdraw it from {others.with_noun("other magazine", "other magazines")}."
          }
        </p>
        <Recalls submissions={recalled} purpose={:sold_elsewhere}/>
      </div>
    </li>
    :breach(piece, in_breach) => <li class="chore trouble">
      <Icon name={icons.triangle_alert}/>
      <div>
        <h3><PieceLink piece={piece}/> " is out against the rules"</h3>
        <p>
          "A magazine that demands exclusivity isn’t the only one reading it. {writer} should withdraw it until that’s put right."
        </p>
        <Recalls submissions={in_breach} purpose={:breach}/>
      </div>
    </li>
    :inquire(pending) => <FollowUp pending={pending} purpose={:inquiry} button="Write an inquiry">
      <h3>"Ask after " <PieceLinks pieces={pieces}/></h3>
      <p>"{waited(pending, writer)} {why_ask(pending)}"</p>
    </FollowUp>
    :give_up(pending) => <FollowUp pending={pending} purpose={:farewell} button="Write a last note">
      <h3>"Time to take back " <PieceLinks pieces={pieces}/></h3>
      <p>
        "{waited(pending, writer)} {pending.packet.unanswered_inquiries().size} inquiries have brought no decision."
      </p>
    </FollowUp>
  }
}

// The cards that name one piece.
pub view PieceChores(piece: PieceId) {
  live own = store.to_do.filter(chore => chore.submissions().any(it => it.piece == piece))

  if @own.is_empty() { return }
  <ul class="chores">
    for chore in @own key chore.subject() { <ChoreCard chore={chore}/> }
  </ul>
}

view Recalls(submissions: [Submission], purpose: Purpose) {
  <ul class="rows recalls">
    for submission in submissions {
      magazine = store.book.magazines.get(submission.magazine) else continue
      is_at_buyer = withdrawals.is_at_buyer(store.book, submission)
      <li>
        <div class="what">
          <MagazineLink magazine={magazine}/>
          <small>
            "Sent {words.date(submission.sent, store.today)}"
            if purpose == :breach and magazine.is_exclusive { " · demands exclusivity" }
            if not magazine.contact.is_empty() { " · " <Contact contact={magazine.contact}/> }
          </small>
          if is_at_buyer {
            <small>
              "It’s also logged as accepted here, so don’t write. If that’s the same submission, delete one of the two."
            </small>
          }
        </div>
        if is_at_buyer {
          <SubmissionMenu submission={submission}/>
        } else {
          <button
            class="small"
            aria-label="Withdraw from {magazine.name}"
            on.click={dialogs.open(:letter(purpose, submission))}
          >
            "Withdraw"
          </button>
        }
      </li>
    }
  </ul>
}

view FollowUp(pending: Pending, purpose: Purpose, button: Str, children: view()) {
  <li class="chore overdue">
    <Icon name={icons.hourglass}/>
    <div>children()</div>
    <button
      class="small"
      aria-label="{button} to {pending.magazine.name}"
      on.click={dialogs.open(:letter(purpose, pending.to_ask[0]))}
    >
      {button}
    </button>
  </li>
}

fn buyers(piece: Piece) -> Text {
  locale.list(withdrawals.causes(store.book, piece.id).map(it => store.book.magazine_of(it).name))
}

fn waited(pending: Pending, writer: Str) -> Text {
  "{writer} has waited {words.days(pending.days_out)} for {pending.magazine.name}."
}

fn why_ask(pending: Pending) -> Text {
  (event, day) = match inquiries.latest_event(pending.packet) {
    :sending => return reasons.patience(pending.wait)
    :inquiry(asked) => ("inquiry", asked)
    :shortlisting(news) => ("shortlisting", news)
    :decision(news) => ("reply", news)
  }

  "There’s been no decision since the {event} on {words.date(day, store.today)}."
}
