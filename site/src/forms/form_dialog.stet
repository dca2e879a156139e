import widgets/dialog
import ../dialogs

// A form in a dialog. A click outside doesn't close it, since that would lose what's been typed.
pub view FormDialog(title: Str, save: Str, problem: Text?, children: view(), on.save) {
  <dialog.AlertDialog role="dialog" aria-label={title} on.close={dialogs.close()}>
    <form on.submit={on.save()}>
      <h2>{title}</h2>
      children()
      <footer>
        if problem is some(message) { <p class="alert danger" role="alert">{message}</p> }
        <button type="button" on.click={dialogs.close()}>"Cancel"</button>
        <button class="primary">{save}</button>
      </footer>
    </form>
  </dialog.AlertDialog>
}
