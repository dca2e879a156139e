import ../dialogs
import ../reasons
import ../rules/logbook { Refusal }
import ../rules/pieces { Member, MemberId, Name }
import ../store
import ./form_dialog { FormDialog }

pub view MemberForm(was: Member?) {
  var typed: Text = was?.name else ""
  var problem: Text? = none

  fn save() {
    name = Name.of(@typed.trim()) else {
      @problem = "A member needs a name."
      return
    }

    member = Member { id: was?.id else MemberId(store.new_id()), name }
    save_member(member, was) catch why { @problem = reasons.refusal(why) }
  }

  <FormDialog
    title={if was is none { "Add a member" } else { "Rename a member" }}
    save="Save"
    problem={@problem}
    on.save={save()}
  >
    <label>"Name" <input value={edit @typed}/></label>
  </FormDialog>
}

fn save_member(member: Member, was: Member?) {
  store.change("{member.name} saved.", book => {
    if book.members.get(member.id) != was { fail Refusal.changed_elsewhere }
    book.put_member(member)
  })

  dialogs.close()
}
