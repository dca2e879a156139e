# Story Submission Log

A writing group's record of the stories and poems that it sends to magazines. It learns how long each
magazine takes, and says when an inquiry is polite, where each piece may go today, whom to tell after
an acceptance, and when reprint rights return.

It's a web page with no server, written in Stet. Stet's pages are experimental, and this one has been
tried only in Chromium.

    stet run --watch    # serves it at http://127.0.0.1:8080 (needs Node 22.15 or later)
    stet test           # runs the tests
    stet prove          # proves the claims
    stet release        # writes the site to site/dist

A host has to serve index.html for addresses such as /pieces/3.

## Using it

The first visit shows a made-up group to play with. **Start your own log** clears it.

- **Desk** has today's withdrawals and inquiries, each with a letter ready to copy, and everything
  that's out. Log a reply or a shortlisting from a submission's **Update** menu. Choose a name to see
  one writer's work.
- **Log a packet,** on the desk or a poem's or magazine's page, sends several poems at once. They share
  a row on the desk, whose **Packet** menu logs the reply, writes an inquiry, or corrects the date or
  the magazine. After an acceptance, the reply leads to a page of whom to tell.
- **Pieces** has a page for each piece: where it may go today, why not elsewhere, and where it has been.
- **Magazines** has each one's conditions, and a chart of its reply times.
- **History** has every submission, to search, correct or download as a spreadsheet.
- **Group** has the members and the backups. The log is kept in one browser, with no passwords, so
  take backups.

The page sends nothing itself. The latest change can be undone from its notice. A form, an Undo or a
yes to erasing is refused if another tab has since changed what it would overwrite. A saved log that
can't be read is set aside, and **Group** offers it for download.

## The rules

These two are the brief's.

1. A piece is never suggested to a magazine that demands exclusivity while it's out elsewhere, or to
   anyone while such a magazine holds it.
2. An acceptance lists every other open submission of that piece exactly once for withdrawal.

They hold for each piece, in a packet or not. These always hold as well.

3. A packet is one wait in its magazine's reply times, and at most one inquiry or last note on the
   desk, however many poems it has.
4. No letter asks after a poem that's listed for withdrawal, or says that it's still on offer. Logging
   a letter changes no poem but those that it asks after or withdraws.
5. The desk never says to ask after a story or a packet, or to give it up, sooner than 60 days after
   its latest news.
6. Marking a waiting piece as shortlisted changes no magazine's reply times.
7. A yes to erasing never destroys a change made since the question was put.
8. A late entry gets the warnings that it would have got on its day.

Where the brief is silent, these were decided.

- **The log records what happened.** A new submission that breaks a magazine's conditions gets a
  warning, but can be logged. One that already has its outcome gets a warning only if the piece is
  still waiting at that magazine. A breach of exclusivity stays on the desk until it's put right,
  however it came about. A magazine that has to be told of an acceptance is listed only for that.
- **Warnings go by the day of sending,** both limits included. Another submission was out if it had been
  sent by that day and hadn't ended by it, and an acceptance or a rejection counts from its own date.
  The magazine's and the piece's present details still count. The words are for reading today, so
  what's over is in the past tense, and a date outside this year has its year. A late packet's poems are
  set apart by whether they could go that day.
- **An edit gets no warning,** even one that reopens a submission or moves it to another magazine. A
  breach of exclusivity then shows on the desk, but one of any other condition shows nowhere.
- **A second acceptance isn't a chore.** The piece's page names the magazines, but the desk doesn't,
  since the log has no way to say that they've agreed to share it.
- **The magazine that accepted a piece isn't told that it was accepted elsewhere.** If the log also
  has the piece waiting there, the desk lists that submission with the others, as one to correct.
- **A magazine's present terms count,** so one that turns exclusive holds what it already has.
- **Rights return** the agreed number of months after publication. Until then an accepted piece is
  suggested to nobody, and afterward only as a reprint. A reprint that's sent after the rights are
  back isn't listed for withdrawal by that old acceptance, which is the one exception to rule 2.
- **No magazine is suggested a piece that it has had before,** even one that was withdrawn.
- **A reply time** is the median of the Kaplan–Meier estimate. A submission that's still out, or was
  withdrawn or given up, counts as taking longer than it has been out. It takes three replies to learn one.
- **An inquiry is due** a week after the latest of 30 days, the magazine's stated time, and the time
  in which it answers nine in ten (up to a year). If too many are unanswered to know that last time,
  its slowest reply stands in. With neither a stated time nor that time, it gets at least 90 days.
  A second inquiry is due 30 days after the first, and 30 days after that it's time to give up. A
  submission that's listed for withdrawal, after an acceptance or for a breach, gets neither, and
  news puts both off.
- **Names and titles** are the same if they differ only in case, in spacing, or in whether their
  quotation marks are curly. No two members or magazines can share one, nor two pieces by one writer.
- **Deleting** a piece deletes its submissions. A magazine that has submissions can't be deleted, and
  nor can a member who has pieces.
- **A yes to restoring a backup or starting afresh** is refused if the log has changed in any way since
  the question was put, which then has to be asked again. A yes to deleting a piece is refused if the
  piece or its submissions have changed. Deleting a piece that was never sent, or anything else, asks
  no question, and can be undone.
- **A backup that was edited by hand opens** even if it repeats a name, or has a piece waiting twice at
  one magazine, since refusing would lock the group out. Those records have to be renamed, closed or
  deleted before they can be saved again, and a withdrawal lists both submissions.
- **A long address, name or title wraps,** and hides no button in a window from 360 pixels wide up. The
  buttons for choosing a writer cut a name short instead. A table with too many columns for the window
  scrolls sideways, whatever is in it.
- **A half-filled form isn't kept.** Cancel, Escape and a reload drop it without asking. Nor does the
  browser ask before closing a tab whose save has failed, though a banner says to take a backup.

### Packets

- **A packet** is all of one writer's poems that were sent to one magazine on one day, however they
  were logged and whatever has come of them. A lone poem is a packet of one, and a story goes alone.
- **Poems per packet** limits that whole number, so a poem that has been withdrawn keeps its place.
  Where it's set, a packet counts as one toward **Pieces per writer at once** while any of its poems is
  waiting. Where it's blank, each waiting poem counts. A piece is suggested only if both limits would
  be kept once it was sent, so a poem may join the packet that went today if there's room in it.
- **A packet's reply time** runs to its first acceptance or rejection. With neither, it counts as
  unanswered for as long as its longest-out poem. The totals of waiting, accepted and rejected count
  pieces.
- **A packet's inquiries** are the different days logged on any of its poems, closed ones included.
  An inquiry or a last note covers every waiting poem that isn't listed for withdrawal. An inquiry that
  was logged by mistake counts until it's undone, or removed from each poem.
- **The letter after an acceptance** withdraws every waiting poem of the packet that's listed as
  accepted elsewhere. One for a breach withdraws just its own poem. Both name the other waiting poems
  as still on offer, unless those are listed for withdrawal too.
- **A reply** has one date, and touches only the poems that it accepts, rejects or shortlists.
  **Correcting** a packet's date or magazine moves all its poems, closed ones included.
- **A change to a packet** is saved whole or refused whole, and one Undo takes it back. It's refused if
  another tab has changed the packet since a reply or a correction was opened, or has changed what a
  letter would name.

### Shortlists and other news

- **A shortlisted piece is still out.** Wherever a rule here says open, out or waiting, that includes
  it: for exclusivity, withdrawals, letters, both limits and reply times. Only the desk's totals and
  History count it apart from those that are waiting. It hasn't ended, so its days out run on.
- **A shortlisting has a date,** from the day of sending to today. A new submission that's logged as
  shortlisted is warned of a magazine's conditions, like one that's waiting.
- **News** is a shortlisting, or the acceptance or rejection of any poem in a packet. Withdrawing a
  poem or giving it up is no news. A packet goes by its latest, even that of a poem that's listed for
  withdrawal.
- **No inquiry or last note is due** until 60 days after the news, or later if it would have been
  anyway. Inquiries on or before the day of the news have been answered. They stay in the log, but it
  takes two more to give up. A last note says that there's been no decision, and not that nothing has
  been heard.
- **The desk's row** says "Ask again from" while one inquiry is unanswered, except that it says "Ask
  from" when the day is the 60th after another poem's acceptance or rejection.
- **A later reply** offers the shortlisted poems again. "Still waiting" leaves one as it is, and
  "Shortlisted" gives it the new reply's date.
- **Any other outcome replaces a shortlisting,** whatever its date, and the log keeps no trace of it.
  So once a shortlisted poem is withdrawn or given up, the rest of its packet are due as if it hadn't
  been shortlisted. The form doesn't carry a shortlisting's date over to a decision.

## Known limits

- A day to ask that was learned from a few replies can move later, to the customary 90 days, once a
  piece outlasts them.
- A reprint that's sent on the very day of an acceptance with 0 months of rights is suggested, but then
  listed for withdrawal.
- An inquiry is logged only as of today, and early ones count toward giving up.
- Edit keeps a closed submission's date when its outcome is changed, and a packet's reply may be dated
  before its news.
- Withdrawing a packet's shortlisted poem drops that news.

## What's proved, and what's only tested

The rules are in site/src/rules, which has no state or views. These are proved for every log, except
where a part is called only tested. As above, "out" and "waiting" include shortlisted.

**Packets** (packets.stet)

- Two submissions are in one packet just when they're one writer's poems, sent to one magazine on one
  day.
- A packet's inquiries are the different days logged on any of its poems. Only those after its latest
  news count toward giving up. With no news, they all count.

**Suggestions** (placement.stet, limits.stet, seasons.stet, rights.stet, store.stet)

- A piece isn't suggested to an exclusive magazine while it's out, or to anyone while such a magazine
  holds it (rule 1).
- An accepted piece isn't suggested until its rights are back, and then only to magazines that take
  reprints. No piece is suggested to a magazine that has had it.
- A piece that's free to go, and not in the drawer, is suggested to exactly those magazines whose
  conditions it meets, reading periods and both limits included. So no suggestion overfills a packet.
- Several poems that are sent together today are found to break a limit just when they would. The
  numbers in a warning, such as how many pieces a magazine already has, are only tested.
- A pause after a rejection is never longer than the magazine asks.
- The desk never says that a piece's rights are back on a day when a magazine would still have them.
  The magazines that are named as having each accepted it are just those that still have the rights.
- The log as of a day has just the submissions that had been sent by then, each with its outcome if
  that had come, and otherwise waiting (logbook.stet). That a late entry's warnings are taken from it
  (rule 8) is only tested, by filling in the forms on the day and again years later.

**The desk's chores** (chores.stet, withdrawals.stet, pending.stet, inquiries.stet)

- An acceptance lists every other open submission of the piece exactly once for withdrawal (rule 2),
  and nothing else. It spares only a reprint that was sent once the rights were back, and on a later
  day than the acceptance.
- A listed submission at the accepting magazine itself is told apart from the others. That it gets no
  button for a letter is only tested.
- While an exclusive magazine and another both have a piece, at least one of the two is listed for
  withdrawal. If withdrawing after an acceptance wouldn't end the breach, every magazine that would
  still have the piece is listed, once. No breach is reported where there's none.
- An inquiry, or after two of them a last note, is a chore from the day that it's due, and never
  sooner. A packet has at most one, for just its waiting poems that aren't listed for withdrawal.
- However slow a magazine is, the first inquiry is due by a year and a week, or by its stated time and
  a week if that's longer. Only news puts it off further.
- No inquiry or last note is a chore for a story or a packet until 60 days after each shortlisting,
  acceptance or rejection that's logged in it (rule 5). Once a shortlisted poem is withdrawn or given
  up, the rest of its packet can be due the same day.

**Reply times** (reply_times.stet)

- A magazine's reply times count each packet to it once, and no other: at its first acceptance or
  rejection, or else as unanswered for as long as its longest-out poem.
- Its chart of the share answered rises only on the day of a reply, and never falls. How far it rises
  is only tested. The usual reply time is read from that, and so is the time for nine in ten, on which
  an inquiry's day depends.
- Shortlisting a waiting piece leaves a magazine's reply times the same (rule 6), provided that its
  submissions are still sorted into the same packets. That they are is only tested.

**Changes** (logbook.stet, packet_changes.stet, letters.stet, app.stet)

- No change leaves a submission without its piece or magazine, or a piece without its writer. None
  puts a reply or a shortlisting before its sending, or a publication before its acceptance.
- Saving or deleting a record leaves every other as it was, except that a piece takes its own
  submissions with it. A refusal changes nothing.
- A single submission is refused just when its piece or magazine has gone, the piece is already
  waiting there, or its dates can't be right. So a magazine's conditions never keep one out. An
  inquiry's date only has to be on or after the sending.
- A packet's poems are saved together or not at all. A new packet is refused only if one of its poems
  would be, or if it has a poem twice. That a packet is refused for a date after today, or for a poem
  that's already waiting there, is only tested.
- A packet's reply changes just the waiting poems that it decides or shortlists. A correction moves
  all the packet's poems and no others.
- A letter asks after, withdraws or offers just the poems that the rules above give, so none that's
  listed for withdrawal is asked after or offered. That its words name those poems is only tested.
- Logging a letter changes just the poems that it asks after or withdraws. An inquiry only adds today's
  date, and any other letter only closes them.
- Starting an empty log needs a yes. What the question says, and that restoring a backup needs one
  too, are only tested.

**Where the proofs stop.** They cover the lists and answers that the rules give, and don't rule out a
panic. Those in store.stet and app.stet rest on Stet's experimental model of a page. These are only
tested:

- The page gives the rules the saved log and today's date.
- A screen draws all of a list, with the right words and dates, and a form saves what was typed.
- A reply, a correction or a letter isn't refused without cause.
- Undo puts back just the latest change, and no form, Undo or yes to erasing overwrites another tab's
  (rule 7).
- Two names that are the same are taken for the same.

**Checked at run time.** A saved log or a backup is checked as it's read, and is refused if it has a
missing piece, magazine or writer, a reply or a shortlisting before its sending, or a publication before
its acceptance. Repeated names, an inquiry before its sending, and a piece that's waiting twice at one
magazine are refused only as they're entered, so an older log or a file edited by hand can have them.

**Only tested.** rules/model.tests works the rules out again, the slow way. On made-up logs in which
the cases overlap, screens/agreement.tests compares it with the desk, each piece's and magazine's
page, the list of pieces, and the forms' offers and warnings, and letters.tests compares it with each
letter. The reply times are compared with a textbook example, and with the plain formula on generated
data. Other page tests cover the wording, the forms and that their buttons are in view, the charts,
saving, backups, a damaged log, a log from before packets, long names and addresses in windows from 360
to 1,366 pixels wide, and logs of 3,000 submissions. Each form that overwrites and each destructive
question is tried against another tab's changes, and Undo on generated runs of two tabs with failed and
missed saves. A browser has no lock on its storage, so if two tabs save within a few milliseconds of
each other, one change may be lost.

## The code

In site/src, store.stet has the saved log and what follows from it. The views are in screens/, parts/
and forms/, each beside its styles and its tests. saved/ records the layout of the saved log, so run
`stet accept` after changing that.

It uses Stet's look, data tables, dialogs, toasts, menus, combobox, file button, avatars and icons.
These parts were left:

- **combobox's SearchableSelect,** for choosing a piece or a magazine. A plain select shows the groups
  at a glance: pieces by writer, and magazines by whether the piece may go there.
- **combobox's MultiSelect,** for a packet's poems. Tick boxes keep those that may go and those that
  may not in sight together.
- **extra/undo.** On a shared computer, a long history would let one member undo another's work.
- **extra/data_table,** for the desk's lists and a piece's travels, which are drawings with captions
  and have no columns to sort.
- **tabs, tooltips and shortcuts.** Each screen has an address, every control has its words on it or
  is a plain ×, and people who come once a week won't learn keys.
