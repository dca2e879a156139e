import ../rules/magazines { Magazine }
import ../rules/pieces { Piece }

pub view PieceLink(piece: Piece) {
  <a class="title" href="/pieces/{Int(piece.id)}">{piece.title}</a>
}

pub view MagazineLink(magazine: Magazine) {
  <a class="masthead" href="/magazines/{Int(magazine.id)}">{magazine.name}</a>
}
