import email { Email }
import ../rules/magazines { Magazine }
import ../rules/pieces { Piece }

pub view PieceLink(piece: Piece) {
  <a class="title" href="/pieces/{Int(piece.id)}">{piece.title}</a>
}

pub view PieceLinks(pieces: [Piece]) {
  for i, piece in pieces {
    if i > 0 {
      {if i < pieces.size - 1 { ", " } else if i == 1 { " and " } else { ", and " }}
    }
    <PieceLink piece={piece}/>
  }
}

pub view MagazineLink(magazine: Magazine) {
  <a class="masthead" href="/magazines/{Int(magazine.id)}">{magazine.name}</a>
}

// An email address or a web address is a link, and anything else is shown as it was typed.
pub view Contact(contact: Str) {
  if Email.read(contact) is not none {
    <a href="mailto:{contact}">{contact}</a>
  } else if contact.starts_with("http") and safe_href(contact) is some(address) {
    <a href={address} target="_blank" rel="noreferrer">{contact}</a>
  } else {
    {contact}
  }
}
