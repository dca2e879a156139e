import locale
import ../rules/pieces { PieceId }
import ../rules/rights
import ../store

// For a piece that has been accepted, says if several magazines own it, or if none has to be told.
pub view Rivals(piece: PieceId) {
  owners = rights.owners(store.book, piece, store.today).map(it => it.name)

  if owners.size > 1 {
    <p class="alert warning rivals">
      "{locale.list(owners)} have each accepted it. Unless they’ve agreed to share it, choose one and tell the rest."
    </p>
  } else if store.book.history(piece).all(it => not it.is_open()) {
    <p class="muted">"No other magazine is reading it, so there’s nobody to tell."</p>
  }
}
