// The desk's narrow column: what could go out next, and when rights return.
import time { Date }
import ../parts/links { PieceLink }
import ../rules/rights { Rights }
import ../rules/standing
import ../store
import ../words

const most_listed = 6

pub view ReadyToGo() {
  live idle = store.pieces.filter(piece => {
    store.is_shown(piece) and standing.of(store.book, piece, store.today) is :ready | :reprintable
  })

  <section id="ready">
    <h2>"Ready to go out"</h2>
    if @idle.is_empty() { <p class="muted">"Nothing is lying idle."</p> }
    <ul class="rows">
      for piece in @idle[..min(@idle.size, most_listed)] {
        <li>
          <div class="what">
            <PieceLink piece={piece}/>
            <small>{where_to(store.suggestions(piece).map(it => it.name))}</small>
          </div>
        </li>
      }
    </ul>
    if @idle.size > most_listed { <a href="/pieces">"And {@idle.size - most_listed} more"</a> }
  </section>
}

fn where_to(names: [Text]) -> Text {
  match names {
    [] => "No magazine can take it today"
    [only] => "May go to {only}"
    [first, second] => "May go to {first} or {second}"
    else => "May go to {names[0]} or {names.size - 1} others"
  }
}

pub view ReprintRights() {
  live all = rights.all(store.book).filter(it => store.is_shown(it.piece))

  <section id="rights">
    <h2>"Reprint rights"</h2>
    if @all.is_empty() {
      <p class="muted">"After an acceptance, this says when they return."</p>
    }
    <ul class="rows">
      for held in @all key held.piece.id {
        <li>
          <div class="what">
            <PieceLink piece={held.piece}/>
            <small>{when_back(held, store.today)}</small>
          </div>
        </li>
      }
    </ul>
  </section>
}

fn when_back(held: Rights, today: Date) -> Text {
  back = held.back else return "Needs a publication date"
  if back <= today { return "Back since {words.date(back, today)}" }
  "Back on {words.date(back, today)}, in {words.days(time.days_between(today, back))}"
}
