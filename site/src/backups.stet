// A library's computer may be wiped at any time, so the log can be kept in a file too.
import browser
import json
import router
import storage
import time { Date }
import widgets/dialog
import widgets/toasts
import ./dialogs
import ./rules/logbook { Logbook }
import ./store { Saved }
import ./words

live last = storage.slot<Date?>("last_backup", none)

pub live last_made = @last.value

pub fn download() {
  text = json.encode(store.everything)
  Files.download(File([text], "submission-log-{store.today}.json"))
  if not store.is_sample { @last.set(store.today) }
}

pub action restore(file: File) {
  skip if running

  text = await Files.read_text(file) else ""
  backup = json.try_decode<Saved>(text) else {
    toasts.show(
      "That file isn’t a backup of a submission log, or it has been damaged.",
      kind: :error,
    )
    return
  }

  dialogs.open(:restore(backup, copy store.everything))
}

pub action start_afresh() {
  skip if running

  was = copy store.everything
  detail = if was.is_sample {
    "The sample group will go, along with anything that you’ve added to it."
  } else {
    "This erases {words.contents(was.book)} for the whole group, with every member and magazine. Download a backup first if you may want them."
  }

  if await dialog.confirm(
    "Start an empty log?",
    detail: detail,
    accept: "Start afresh",
    is_destructive: true,
  ) {
    erase(was) catch _ {
      toasts.show("This was changed in another tab, so nothing was erased.", kind: :error)
      return
    }

    router.push("/")
  }
}

pub fn erase(was: Saved) {
  store.replace_all(Saved { book: Logbook() }, was, "The log is empty, and yours.")
}

pub fn put_back(backup: Saved, was: Saved) { store.replace_all(backup, was, "Backup restored.") }

// Hands over what was saved but can't be read, which someone may be able to mend.
pub fn download_unreadable() {
  Files.download(File([store.damaged_text() else ""], "unreadable-log.json"))
}
