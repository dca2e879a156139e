import icons { Icon }
import ../dialogs
import ../rules/magazines { Magazine }
import ../rules/pieces { Piece }

pub view SendButton(piece: Piece, magazine: Magazine) {
  <button
    class="small"
    aria-label="Log {piece.title} as sent to {magazine.name}"
    on.click={dialogs.open(:send(piece.id, magazine.id))}
  >
    <Icon name={icons.send}/>"Log as sent"
  </button>
}
