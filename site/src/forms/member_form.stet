import ../dialogs
import ../reasons
import ../rules/pieces { Member, MemberId, Name }
import ../store
import ./form_dialog { FormDialog }

pub view MemberForm(was: Member?) {
  var typed: Text = was?.name else ""
  var problem: Text? = none

  fn save() {
    name = Name.of(@typed.trim()) else {
      @problem = "A member needs a name."
      return
    }

    member = Member { id: was?.id else MemberId(store.new_id()), name }
    store.save_member(member, was) catch why {
      @problem = reasons.refusal(why)
      return
    }

    dialogs.close()
  }

  <FormDialog
    title={if was is none { "Add a member" } else { "Rename a member" }}
    save="Save"
    problem={@problem}
    on.save={save()}
  >
    <label>"Name" <input value={edit @typed}/></label>
  </FormDialog>
}
