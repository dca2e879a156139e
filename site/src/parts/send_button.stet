import icons { Icon }
import ../dialogs
import ../rules/magazines { Magazine, MagazineId }
import ../rules/pieces { Piece }
import ../store

pub view SendButton(piece: Piece, magazine: Magazine) {
  <button
    class="small"
    aria-label="Log {piece.title} as sent to {magazine.name}"
    on.click={dialogs.open(:send(piece.id, magazine.id))}
  >
    <Icon name={icons.send}/>"Log as sent"
  </button>
}

pub view PacketButton(poem: Piece? = none, magazine: MagazineId? = none) {
  if store.poems.is_empty() or store.magazines.is_empty() { return }

  <button on.click={dialogs.open(:send_packet(poem, magazine))}>
    <Icon name={icons.mails}/>"Log a packet"
  </button>
}
