import ../rules/magazines { Magazine, MagazineId }
import ../rules/pieces { PieceId }
import ../store

// The pieces are grouped by their writers, beginning with the one whose work is being shown.
pub view PiecePicker(edit chosen: PieceId?) {
  <label>
    "Piece"
    <select required value={edit @chosen}>
      <option value="">"Choose…"</option>
      for member in store.members.sorted_by(it => it.id != store.writer?.id) {
        written = store.pieces.filter(it => it.author == member.id)
        if written.is_empty() { continue }
        <optgroup label={member.name}>
          for piece in written { <option value={Int(piece.id)}>{piece.title}</option> }
        </optgroup>
      }
    </select>
  </label>
}

// Given a piece, it puts the magazines that it may go to first. The others can still be chosen,
// since the log has to be able to record a mistake.
pub view MagazinePicker(edit chosen: MagazineId?, piece: PieceId?, on.change) {
  <label>
    "Magazine"
    <select required value={edit @chosen} on.change={on.change()}>
      <option value="">"Choose…"</option>
      if piece is some(id) and store.book.pieces.get(id) is some(sending) {
        free = store.suggestions(sending)
        <Group label="It may go here today" magazines={free}/>
        <Group label="Not today" magazines={store.magazines.filter(it => not free.has(it))}/>
      } else {
        for magazine in store.magazines {
          <option value={Int(magazine.id)}>{magazine.name}</option>
        }
      }
    </select>
  </label>
}

view Group(label: Str, magazines: [Magazine]) {
  if magazines.is_empty() { return }

  <optgroup label={label}>
    for magazine in magazines {
      <option value={Int(magazine.id)}>{magazine.name}</option>
    }
  </optgroup>
}
