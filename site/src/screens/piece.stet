// One piece: where it may go today, why not elsewhere, and where it has been.
import icons { Icon }
import router
import widgets/dialog
import widgets/toasts
import ../dialogs
import ../layout { Layout, Missing }
import ../parts/chore_card { PieceChores }
import ../parts/journey { Journey }
import ../parts/links { MagazineLink }
import ../parts/rivals { Rivals }
import ../parts/send_button { PacketButton, SendButton }
import ../reasons
import ../rules/logbook { Refusal }
import ../rules/magazines { Magazine }
import ../rules/pieces { Piece, PieceId }
import ../rules/placement { Hold, Situation }
import ../rules/submissions { Submission }
import ../sending_day { SendingDay }
import ../store
import ../words

view PieceScreen(id: Int) at "/pieces/{id}" in Layout {
  if store.book.pieces.get(PieceId(id)) is some(piece) {
    <Details piece={piece}/>
  } else {
    <Missing what="piece"/>
  }
}

view Details(piece: Piece) {
  live history = store.book.history(piece.id)
  live hold = placement.hold_on(store.book, piece, store.today)
  live free = store.suggestions(piece)

  <title>"{piece.title} · Submission Log"</title>
  <header>
    <hgroup>
      <h1>{piece.title}</h1>
      <p>{words.byline(piece, store.book)}</p>
    </hgroup>
    <button class="ghost" on.click={delete(piece, @history)}>
      <Icon name={icons.trash_2}/>"Delete"
    </button>
    <button on.click={dialogs.open(:piece(piece))}><Icon name={icons.pencil}/>"Edit"</button>
    if piece.kind == :poem { <PacketButton poem={piece}/> }
    <button class="primary" on.click={dialogs.open(:send(piece.id, none))}>
      <Icon name={icons.send}/>"Log a submission"
    </button>
  </header>
  <PieceChores piece={piece.id}/>
  if @hold is some(hold) {
    <Held hold={hold}/>
  } else {
    <Destinations piece={piece} free={@free}/>
  }
  <section>
    <h2>"Its travels"</h2>
    if @history.is_empty() {
      <p class="muted">"It hasn’t been sent anywhere yet."</p>
    } else {
      <Journey history={@history}/>
    }
  </section>
  if @hold is none {
    <ClosedDoors piece={piece} others={store.magazines.filter(it => not @free.has(it))}/>
  }
}

action delete(piece: Piece, history: List<Submission>) {
  skip if running

  if not history.is_empty() {
    detail = "Its {history.size.with_noun("submission", "submissions")} will go too, and no longer count toward reply times. To keep its history, edit it and put it in the drawer."
    if not await dialog.confirm(
      "Delete “{piece.title}”?",
      detail: detail,
      accept: "Delete it",
      is_destructive: true,
    ) {
      return
    }
  }

  store.change("“{piece.title}” deleted.", book => {
    if book.pieces.get(piece.id) != piece or book.history(piece.id) != history {
      fail Refusal.changed_elsewhere
    }

    book.remove_piece(piece.id)
  }) catch _ {
    toasts.show("This was changed in another tab, so nothing was deleted.", kind: :error)
    return
  }

  router.replace("/pieces")
}

view Held(hold: Hold) {
  <section>
    <h2>"It can’t go anywhere today"</h2>
    <p class="hold">
      <Icon name={icons.lock}/>{reasons.hold(hold, store.book, SendingDay.now(store.today))}
    </p>
    if hold is :sold(submission) { <Rivals piece={submission.piece}/> }
    if hold is :sold(submission) and submission.sale()?.published is none {
      <div class="row">
        <button on.click={dialogs.open(:update(submission, :accepted))}>
          "Enter the publication date"
        </button>
      </div>
    }
  </section>
}

view Destinations(piece: Piece, free: [Magazine]) {
  <section id="free">
    <h2>
      "Where it may go today" if Situation(store.book, piece).is_reprint() { ", as a reprint" }
    </h2>
    if store.magazines.is_empty() {
      <div class="row">
        <button on.click={dialogs.open(:magazine(none))}>"Add the group’s first magazine"</button>
      </div>
    } else if free.is_empty() {
      <p class="muted">"None of the group’s magazines can take it today."</p>
    }
    <ul class="destinations" tabindex="-1">
      for magazine in free {
        <li class="card">
          <div class="what">
            <MagazineLink magazine={magazine}/>
            <small>
              {words.outlook(magazine, store.times_of(magazine).typical(), store.today)}
            </small>
          </div>
          <div class="row">
            <SendButton piece={piece} magazine={magazine}/>
            if magazine.is_exclusive { <span class="badge warning">"Exclusive"</span> }
          </div>
        </li>
      }
    </ul>
  </section>
}

view ClosedDoors(piece: Piece, others: [Magazine]) {
  live situation = Situation(store.book, piece)

  if others.is_empty() { return }
  <section id="not-today">
    <h2>"Where it can’t go, and why"</h2>
    <ul class="doors">
      for magazine in others {
        obstacle = @situation.obstacles(magazine, store.today).first() else continue
        <li>
          <MagazineLink magazine={magazine}/>
          " {reasons.obstacle(obstacle, piece, magazine, SendingDay.now(store.today))}."
        </li>
      }
    </ul>
  </section>
}
