// Corrects the date or the magazine of all of a packet's poems.
import time { Date }
import ../dialogs
import ../reasons
import ../rules/magazines { MagazineId }
import ../rules/packet_changes
import ../rules/packets { Packet }
import ../store
import ../words
import ./form_dialog { FormDialog }
import ./pickers { MagazinePicker }

pub view CorrectionForm(was: Packet) {
  var about = words.packet(was, store.book, store.today)
  var magazine: MagazineId? = was.envelope.magazine
  var sent: Date? = was.envelope.sent
  var problem: Text? = none

  // The browser doesn't send the form while a required field is blank.
  fn save() {
    (some(to), some(date)) = (@magazine, @sent) else return
    save_correction(was, to, date) catch why { @problem = reasons.packet_refusal(why) }
  }

  <FormDialog title="Correct a packet" save="Save" problem={@problem} on.save={save()}>
    <p class="muted">{@about}</p>
    <div class="fields">
      <MagazinePicker chosen={edit @magazine} piece={none}/>
      <label>"Sent on" <input type="date" required value={edit @sent}/></label>
    </div>
  </FormDialog>
}

fn save_correction(was: Packet, magazine: MagazineId, sent: Date) {
  today = store.today
  store.change(
    "Packet corrected.",
    book => packet_changes.correct(edit book, was, magazine, sent, today),
  )
  dialogs.close()
}
