import ../backups
import ../dialogs
import ../store { Saved }
import ../words
import ./form_dialog { FormDialog }

// This isn't a `dialog.confirm`, which can be called off when the file button resets its field.
pub view RestoreForm(backup: Saved) {
  fn restore() {
    backups.put_back(backup)
    dialogs.close()
  }

  <FormDialog title="Restore this backup?" save="Restore it" problem={none} on.save={restore()}>
    <p>
      "The backup has {words.contents(backup.book)}. It will replace the {words.contents(store.book)} that are here now."
    </p>
  </FormDialog>
}
