import ../backups
import ../dialogs
import ../reasons
import ../store { Saved }
import ../words
import ./form_dialog { FormDialog }

// This isn't a `dialog.confirm`, which can be called off when the file button resets its field.
pub view RestoreForm(backup: Saved, was: Saved) {
  var problem: Text? = none

  fn restore() {
    backups.put_back(backup, was) catch why {
      @problem = reasons.refusal(why)
      return
    }

    dialogs.close()
  }

  <FormDialog title="Restore this backup?" save="Restore it" problem={@problem} on.save={restore()}>
    <p>
      "The backup has {words.contents(backup.book)}. It will replace the {words.contents(was.book)} that are here now."
    </p>
  </FormDialog>
}
