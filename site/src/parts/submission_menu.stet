import icons { Icon }
import widgets/floating
import widgets/menus { Menu, MenuItem }
import ../dialogs
import ../rules/packets
import ../rules/submissions { Submission }
import ../rules/withdrawals
import ../store

// All that can be done with a submission.
pub view SubmissionMenu(submission: Submission) {
  live piece = store.book.pieces.get(submission.piece)?.title else ""
  live magazine = store.book.magazines.get(submission.magazine)?.name else ""

  <Menu
    class="small"
    aria-label="Update {@piece} at {@magazine}"
    placement={floating.Placement { align: :end }}
  >
    view label() { "Update" <Icon name={icons.chevron_down}/> }
    if submission.is_open() {
      <MenuItem on.click={dialogs.open(:update(submission, :accepted))}>
        <Icon name={icons.party_popper}/>"Accepted…"
      </MenuItem>
      <MenuItem on.click={dialogs.open(:update(submission, :rejected))}>
        <Icon name={icons.mail_x}/>"Rejected…"
      </MenuItem>
      <MenuItem on.click={dialogs.open(:update(submission, :shortlisted))}>
        <Icon name={icons.star}/>"Shortlisted…"
      </MenuItem>
      <MenuItem on.click={dialogs.open(:update(submission, :withdrawn))}>
        <Icon name={icons.undo_2}/>"Withdrawn…"
      </MenuItem>
      <MenuItem on.click={dialogs.open(:update(submission, :unanswered))}>
        <Icon name={icons.ghost}/>"Never answered…"
      </MenuItem>
      <hr/>
      if withdrawals.listing(store.book, submission) is none {
        <MenuItem on.click={dialogs.open(:letter(:inquiry, submission))}>
          <Icon name={icons.mail}/>"Write an inquiry…"
        </MenuItem>
      }
    }
    <MenuItem on.click={dialogs.open(:update(submission, submission.stage()))}>
      <Icon name={icons.pencil}/>"Edit…"
    </MenuItem>
    packet = packets.of(store.book, submission)
    if packet.submissions.size > 1 {
      <MenuItem on.click={dialogs.open(:correct(packet))}>
        <Icon name={icons.mails}/>"Correct its packet…"
      </MenuItem>
    }
    <MenuItem class="danger" on.click={delete(submission)}>
      <Icon name={icons.trash_2}/>"Delete"
    </MenuItem>
  </Menu>
}

fn delete(submission: Submission) {
  store.change_or_explain("Submission deleted.", book => book.remove_submission(submission.id))
}
