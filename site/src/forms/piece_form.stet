import router
import text_search
import widgets/combobox { Combobox }
import ../dialogs
import ../reasons
import ../rules/pieces { Count, Kind, Member, MemberId, Name, Piece, PieceId, is_same_name }
import ../store
import ./form_dialog { FormDialog }

pub view PieceForm(was: Piece?) {
  var title: Text = was?.title else ""
  var opened_for = first_writer(was)
  var writer: Text = @opened_for?.name else ""
  var kind = was?.kind else :story
  var length = was?.length
  var was_published = was?.was_published else false
  var is_shelved = was?.is_shelved else false
  var problem: Text? = none

  live member = member_meant(@writer, @opened_for)
  live names = store.members.map(it => it.name).filter(it => text_search.contains(it, @writer))

  fn entry() -> (Member, Piece)? {
    author = @member else Member { id: MemberId(store.new_id()), name: try Name.of(@writer.trim()) }
    piece = Piece {
      id: was?.id else PieceId(store.new_id()),
      author: author.id,
      title: try Name.of(@title.trim()),
      kind: @kind,
      length: try @length,
      was_published: @was_published,
      is_shelved: @is_shelved,
    }

    (author, piece)
  }

  fn save() {
    (author, piece) = entry() else {
      @problem = "A piece needs a title, a writer and a length."
      return
    }

    store.save_piece(piece, was, author) catch why {
      @problem = if why == :name_taken {
        "{author.name} already has a piece with that title."
      } else {
        reasons.refusal(why)
      }

      return
    }

    dialogs.close()
    if was is none { router.push("/pieces/{Int(piece.id)}") }
  }

  <FormDialog
    title={if was is none { "Add a piece" } else { "Edit a piece" }}
    save="Save"
    problem={@problem}
    on.save={save()}
  >
    <label>"Title" <input value={edit @title}/></label>
    <div class="fields">
      <label>
        "Writer"
        <Combobox
          text={@writer}
          options={@names}
          no_options=""
          on.input={@writer = value}
          on.pick={@writer = value}
        >
          view row(name) { {name} }
        </Combobox>
      </label>
      <label>
        "Kind"
        <select value={edit @kind}>
          for choice in Kind.all { <option value={choice.name}>{choice.label}</option> }
        </select>
      </label>
      <label>"Length in {@kind.unit}s" <input inputmode="numeric" value={edit @length}/></label>
      if @member is none and not @writer.is_blank() {
        <small class="hint">"{@writer.trim()} will join the group."</small>
      }
    </div>
    <label>
      <input type="checkbox" checked={edit @was_published}/>
      "It has already appeared elsewhere, such as on a blog"
    </label>
    <label>
      <input type="checkbox" checked={edit @is_shelved}/>
      "Keep it in the drawer, and suggest nothing for it"
    </label>
  </FormDialog>
}

fn first_writer(was: Piece?) -> Member? {
  if was is some(piece) { store.book.members.get(piece.author) } else { store.writer }
}

// The name that the form opened with still means that member, even if they've since been renamed.
fn member_meant(typed: Str, opened_for: Member?) -> Member? {
  if opened_for is some(first)
      and is_same_name(first.name, typed)
      and store.book.members.get(first.id) is some(member) {
    return member
  }

  store.members.first_where(it => is_same_name(it.name, typed))
}
