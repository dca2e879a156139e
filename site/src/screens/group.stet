// The members, and the safekeeping of the log.
import avatar { Avatar }
import icons { Icon }
import locale
import uploads
import ../backups
import ../dialogs
import ../layout { Layout }
import ../rules/pieces { Member }
import ../rules/tally
import ../store

view Group() at "/group" in Layout {
  <title>"Group · Submission Log"</title>
  <header>
    <hgroup>
      <h1>"The group"</h1>
      <p>"Anyone at this computer can see and change everyone’s work."</p>
    </hgroup>
    <button class="primary" on.click={dialogs.open(:member(none))}>
      <Icon name={icons.plus}/>"Add a member"
    </button>
  </header>
  <div class="columns">
    <section class="wide">
      <h2>"Members"</h2>
      if store.members.is_empty() { <p class="muted">"Nobody has joined yet."</p> }
      <ul class="rows" tabindex="-1">
        for member in store.members { <MemberRow member={member}/> }
      </ul>
    </section>
    <Safekeeping/>
  </div>
}

view MemberRow(member: Member) {
  live written = store.pieces.count(it => it.author == member.id)
  live totals = tally.of(store.book.sent_by(member.id))

  <li class="member">
    <Avatar name={member.name}/>
    <div class="what">
      <span class="title">{member.name}</span>
      <small>
        "{@written.with_noun("piece", "pieces")} · {@totals.open()} out · {@totals.accepted} accepted · {@totals.rejected} rejected"
      </small>
    </div>
    if @written == 0 {
      <button class="small ghost" aria-label="Remove {member.name}" on.click={remove(member)}>
        "Remove"
      </button>
    }
    <button
      class="small"
      aria-label="Rename {member.name}"
      on.click={dialogs.open(:member(member))}
    >
      "Rename"
    </button>
  </li>
}

fn remove(member: Member) {
  store.change_or_explain("{member.name} removed.", book => book.remove_member(member.id))
}

view Safekeeping() {
  <section>
    <h2>"Safekeeping"</h2>
    <p>
      "The log is kept in this browser and nowhere else, and shared computers are often wiped. Take a backup after each meeting."
    </p>
    <p class="muted" id="last-backup">
      if backups.last_made is some(day) {
        "The last backup was made on {locale.date(day)}."
      } else {
        "No backup has been made here yet."
      }
    </p>
    <div class="stack">
      <button on.click={backups.download()}>
        <Icon name={icons.download}/>"Download a backup"
      </button>
      <uploads.FileButton
        accept=".json"
        multiple={false}
        on.files={for file in value { backups.restore(file) }}
      >
        <Icon name={icons.upload}/>"Restore a backup"
      </uploads.FileButton>
      if store.has_damaged_log {
        <button on.click={backups.download_unreadable()}>
          <Icon name={icons.download}/>"Download the log that couldn’t be read"
        </button>
      }
      <button class="ghost danger" on.click={backups.start_afresh()}>
        <Icon name={icons.eraser}/>"Start an empty log"
      </button>
    </div>
  </section>
}
