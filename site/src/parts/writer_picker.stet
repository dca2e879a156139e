import avatar { Avatar }
import ../store

// Lets whoever is at the shared computer see just their own work.
pub view WriterPicker() {
  if store.members.size < 2 { return }

  <div class="writers" role="group" aria-label="Whose work to show">
    <button
      class="everyone"
      aria-pressed={store.writer is none}
      on.click={store.choose_writer(none)}
    >
      "Everyone"
    </button>
    for member in store.members {
      <button
        aria-pressed={store.writer?.id == member.id}
        aria-label={member.name}
        on.click={store.choose_writer(member.id)}
      >
        <Avatar name={member.name}/>
        <span class="name">{member.name}</span>
      </button>
    }
  </div>
}
