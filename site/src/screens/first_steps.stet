// What the desk shows until the first submission has been logged.
import icons { Icon }
import ../dialogs { Dialog }
import ../store

pub view FirstSteps() {
  has_magazine = not store.magazines.is_empty()
  has_piece = not store.pieces.is_empty()

  <ol class="steps">
    <Step
      number={1}
      title="A magazine"
      button="Add a magazine"
      dialog={:magazine(none)}
      is_done={has_magazine}
    >
      "Copy its conditions from its guidelines: what it takes, when it reads, and whether it demands exclusivity."
    </Step>
    <Step number={2} title="A piece" button="Add a piece" dialog={:piece(none)} is_done={has_piece}>
      "Name a story or a poem, and its writer. Its page will say where it may go today."
    </Step>
    <Step
      number={3}
      title="A submission"
      button="Log a submission"
      dialog={:send(none, none)}
      is_ready={has_magazine and has_piece}
    >
      "Old ones count too. The more replies the group logs, the better each reply time gets."
    </Step>
  </ol>
}

view Step(
  number: Int,
  title: Str,
  button: Str,
  dialog: Dialog,
  is_done: Bool = false,
  is_ready: Bool = true,
  children: view(),
) {
  <li class="card stack" class.done={is_done}>
    <span class="mark">
      if is_done {
        <Icon name={icons.check}/><span class="sr-only">"Done"</span>
      } else {
        "{number}"
      }
    </span>
    <h2>{title}</h2>
    <p>children()</p>
    <button
      class.primary={is_ready and not is_done}
      disabled={not is_ready}
      on.click={dialogs.open(dialog)}
    >
      {button}
    </button>
  </li>
}
