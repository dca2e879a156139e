import ../backups
import ../store

// Says so when what's on the screen isn't the group's own saved log.
pub view Banner() {
  is_standing_in = store.is_sample and store.has_damaged_log

  if store.is_unreadable or (is_standing_in and not store.has_save_failed) {
    <div class="banner trouble" role="alert">
      <span>
        "The saved log can’t be read, so this is the sample. Download it to have it mended, or restore a backup."
      </span>
      <button class="small" on.click={backups.download_unreadable()}>
        "Download what was saved"
      </button>
    </div>
  } else if store.has_save_failed {
    <div class="banner trouble" role="alert">
      <span>
        "This browser couldn’t save the latest changes. Download a backup before you close the page."
      </span>
      <button class="small" on.click={backups.download()}>"Download a backup"</button>
    </div>
  } else if store.is_sample {
    <div class="banner">
      <span><b>"This is a made-up writing group."</b> " Try anything you like."</span>
      <button class="small" on.click={backups.start_afresh()}>"Start your own log"</button>
    </div>
  }
}
