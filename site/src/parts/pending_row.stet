// One wait on the desk: a story, a lone poem, or a packet with its open poems.
import icons { Icon }
import widgets/floating
import widgets/menus { Menu, MenuItem }
import ../dialogs
import ../reasons
import ../rules/pending { Pending }
import ../rules/withdrawals
import ../store
import ../words
import ./badges { ShortlistBadge }
import ./links { MagazineLink, PieceLink }
import ./submission_menu { SubmissionMenu }
import ./wait_meter { WaitMeter }

pub view PendingRow(pending: Pending) {
  sent = pending.packet.submissions
  writer = store.book.members.get(pending.packet.envelope.writer)?.name else return

  <li class="pending" class.packet={sent.size > 1}>
    <div class="what">
      if sent is [alone] {
        <PieceLink piece={store.book.piece_of(alone)}/>
      } else {
        <span class="packet-name">
          "A packet of {words.poems(store.book.pieces_of(sent).size)}"
        </span>
      }
      <small>
        if store.writer is none { "{writer} · " }
        "at " <MagazineLink magazine={pending.magazine}/>
        if pending.magazine.is_exclusive { ", exclusively" }
      </small>
      if sent is [alone] { <ShortlistBadge submission={alone}/> }
    </div>
    <WaitMeter pending={pending}/>
    if sent is [alone] {
      <SubmissionMenu submission={alone}/>
    } else {
      <PacketMenu pending={pending} writer={writer}/>
      <OpenPoems pending={pending}/>
    }
  </li>
}

view OpenPoems(pending: Pending) {
  <ul class="poems">
    for poem in pending.packet.open() {
      <li>
        <div class="poem">
          <PieceLink piece={store.book.piece_of(poem)}/>
          <ShortlistBadge submission={poem}/>
          if not pending.to_ask.has(poem) and withdrawals.listing(store.book, poem) is some(why) {
            <small class="listing">{reasons.listed([why])}</small>
          }
        </div>
        <SubmissionMenu submission={poem}/>
      </li>
    }
  </ul>
}

view PacketMenu(pending: Pending, writer: Str) {
  sent = words.date(pending.packet.envelope.sent, store.today)

  <Menu
    class="small"
    aria-label="Packet from {writer}, sent {sent} to {pending.magazine.name}"
    placement={floating.Placement { align: :end }}
  >
    view label() { "Packet" <Icon name={icons.chevron_down}/> }
    <MenuItem on.click={dialogs.open(:reply(pending.packet))}>
      <Icon name={icons.mail_open}/>"Log the reply…"
    </MenuItem>
    if pending.to_ask.first() is some(poem) {
      <MenuItem on.click={dialogs.open(:letter(:inquiry, poem))}>
        <Icon name={icons.mail}/>"Write an inquiry…"
      </MenuItem>
    }
    <MenuItem on.click={dialogs.open(:correct(pending.packet))}>
      <Icon name={icons.pencil}/>"Correct the packet…"
    </MenuItem>
  </Menu>
}
