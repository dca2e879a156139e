# Story Submission Log

This is a web page on which a writing group records the stories and poems that it sends to magazines.
It learns how long each magazine takes to reply, and says when an inquiry is polite. It also says where
each piece may go today, whom to tell after an acceptance, and when reprint rights return.

The page has no server, and sends nothing itself. The log is kept in one browser, with no passwords, so
the group should take backups.

## Running it

The page is written in Stet. Stet's pages are experimental, and this one has been tried only in
Chromium. Run these commands in this folder.

    stet run --watch    # serves it at http://127.0.0.1:8080 (needs Node 22.15 or later)
    stet test           # runs the tests
    stet prove          # proves the claims
    stet release        # writes the site to site/dist

A host has to serve index.html for addresses such as /pieces/3.

## An example

In this example, Ann sends a story to two magazines, and withdraws it from one when the other accepts
it. Every date starts as today's, and can be left so. If your browser already has a real log, use a
private window.

1. Open the page. The first visit shows a made-up group to play with. Press **Start your own log**, and
   then **Start afresh**.
2. Press **Add a magazine**, type the name Quill, and press **Save**. Add Heron in the same way.
3. Press **Add a piece**. Type the title Frost, the writer Ann and a length of 900 words, and press
   **Save**. Frost's page opens, and lists both magazines under "Where it may go today".
4. Press **Log as sent** on Quill's card, and then **Save**. Do the same for Heron.
5. Go to the **Desk**, which has both submissions under "Out now". On Quill's row, open the **Update**
   menu, choose **Accepted…**, and press **Save**.
6. Frost's page opens again, and says "Quill said yes to Ann. Now withdraw it from 1 other magazine."
   Press **Withdraw** beside Heron, and the page drafts a letter for Ann to copy and send.
7. Press **Log the withdrawal**. The page now says "No other magazine is reading it, so there’s nobody
   to tell."

## Finding your way

- The **Desk** has today's withdrawals and inquiries, each with a letter ready to copy, and everything
  that's out. A submission's **Update** menu logs a reply or a shortlisting. Choose a name to see one
  writer's work.
- **Log a packet** logs several poems at once, from the desk or from a poem's or a magazine's page. The
  poems share a row on the desk, whose **Packet** menu logs the reply, writes an inquiry, or corrects
  the date or the magazine. A reply that accepts a poem leads to a page of whom to tell.
- **Pieces** has a page for each piece, which says where it may go today, why it can't go elsewhere, and
  where it has been.
- **Magazines** has each magazine's conditions, and a chart of its reply times.
- **History** has every submission, to search, correct or download as a spreadsheet.
- **Group** has the members and the backups.

## How far to trust it

It's proved, for every log, that a suggestion never breaks a magazine's exclusivity, and that an
acceptance lists each of the piece's other open submissions for withdrawal once, unless it's a later
reprint. Most of how the desk's chores are chosen, and of how the log may change, is proved too. What
the screens draw, the wording, the forms and saving in the browser are only tested.
[The full account](#whats-proved-and-whats-only-tested) follows the rules.

## The rules

The eight numbered rules must always hold. The first two are the brief's, and all the rest were decided
where the brief is silent.

A submission is **open** while it's waiting or shortlisted, and its piece is then **out**. A **breach**
is a piece that's open at a magazine that demands exclusivity, and at another too. A submission is
**listed for withdrawal** after an acceptance or for a breach.

### Where a piece may go

**Rule 1.** A piece is never suggested to a magazine that demands exclusivity while it's out elsewhere,
or to anyone while such a magazine holds it. This holds for each piece, in a packet or not.

- A magazine's present terms count, so one that turns exclusive holds what it already has.
- No magazine is suggested a piece that it has had before, even one that was withdrawn.
- Rights return the agreed number of months after publication. Until then an accepted piece is
  suggested to nobody, and afterward only as a reprint.

### Withdrawals

**Rule 2.** An acceptance lists every other open submission of that piece exactly once for withdrawal.
This holds for each piece, in a packet or not. The one exception is a reprint that's sent after the
rights are back, which that old acceptance doesn't list.

- The magazine that accepted a piece isn't told that it was accepted elsewhere. If the log also has the
  piece open there, the desk lists that submission with the others, as one to correct.
- A second acceptance isn't a chore. The piece's page names the magazines, but the desk doesn't, since
  the log has no way to say that they've agreed to share it.
- A breach stays on the desk until it's put right, however it came about. A magazine that has to be
  told of an acceptance is listed only for that.

### Packets

A packet is all of one writer's poems that were sent to one magazine on one day, however they were
logged and whatever has come of them. A lone poem is a packet of one, and a story goes alone.

**Rule 3.** A packet is one wait in its magazine's reply times, and at most one inquiry or last note on
the desk, however many poems it has.

- "Poems per packet" limits the whole number, so a poem that has been withdrawn keeps its place. Where
  it's set, a packet counts as one toward "Pieces per writer at once" while any of its poems is open.
  Where it's blank, each open poem counts. A piece is suggested only if both limits would be kept once
  it was sent, so a poem may join the packet that went today if there's room in it.
- A reply has one date, and touches only the poems that it accepts, rejects or shortlists.
- Correcting a packet's date or magazine moves all its poems, closed ones included.
- The totals of waiting, accepted and rejected count pieces, and not packets.

### Letters

**Rule 4.** No letter asks after a poem that's listed for withdrawal, or says that it's still on offer.
Logging a letter changes no poem but those that it asks after or withdraws.

- An inquiry or a last note covers every open poem of the packet that isn't listed for withdrawal. A
  last note says that there's been no decision, and not that nothing has been heard.
- The letter after an acceptance withdraws every open poem of the packet that's listed as accepted
  elsewhere. One for a breach withdraws just its own poem. Both name the other open poems as still on
  offer, unless those are listed for withdrawal too.

### Reply times and inquiries

- A magazine's reply time is the median of the Kaplan–Meier estimate. A submission that's still open,
  or was withdrawn or given up, counts as taking longer than it has been out. It takes three replies to
  learn a reply time.
- A packet's wait runs to its first acceptance or rejection. With neither, it counts as unanswered for
  as long as its longest-out poem.
- An inquiry is due a week after the latest of 30 days, the magazine's stated time, and the time in
  which it answers nine in ten (up to a year). If too many are unanswered to know that last time, its
  slowest reply stands in. With neither a stated time nor that time, it gets at least 90 days.
- A second inquiry is due 30 days after the first, and 30 days after that it's time to give up with a
  last note. A submission that's listed for withdrawal gets neither an inquiry nor a last note.
- A packet's inquiries are the different days logged on any of its poems, closed ones included. One
  that was logged by mistake counts until it's undone, or removed from each poem.

### News

News is a shortlisting, or the acceptance or rejection of any poem in a packet. Withdrawing a poem or
giving it up is no news. A packet goes by its latest news, even that of a poem that's listed for
withdrawal.

**Rule 5.** The desk never says to ask after a story or a packet, or to give it up, sooner than 60 days
after its latest news. If that would have been due later anyway, the later day stands.

- Inquiries on or before the day of the news have been answered. They stay in the log, but it takes two
  more to give up.
- The desk's row says "Ask again from" while one inquiry is unanswered, except that it says "Ask from"
  when the day is the 60th after another poem's acceptance or rejection.

### Shortlists

**Rule 6.** Marking a waiting piece as shortlisted changes no magazine's reply times.

- A shortlisted submission is still open for exclusivity, withdrawals, letters, both limits and reply
  times, and its days out run on. Only the desk's totals and History count it apart from those that are
  waiting.
- A shortlisting has a date, from the day of sending to today.
- A later reply offers the shortlisted poems again. "Still waiting" leaves one as it is, and
  "Shortlisted" gives it the new reply's date.
- Any other outcome replaces a shortlisting, whatever its date, and the log keeps no trace of it. So
  once a shortlisted poem is withdrawn or given up, the rest of its packet are due as if it hadn't been
  shortlisted. The form doesn't carry a shortlisting's date over to a decision.

### Saving and erasing

**Rule 7.** A yes to erasing never destroys a change made since the question was put. A yes to restoring
a backup or starting afresh is refused if the log has changed in any way, and the question then has to
be asked again. A yes to deleting a piece is refused if the piece or its submissions have changed.

- Deleting a piece deletes its submissions. A magazine that has submissions can't be deleted, and nor
  can a member who has pieces. Deleting a piece that was never sent, or anything else, asks no question,
  and can be undone.
- The latest change can be undone from its notice. A form or an Undo is refused if another tab has since
  changed what it would overwrite.
- A change to a packet is saved whole or refused whole, and one Undo takes it back. It's refused if
  another tab has changed the packet since a reply or a correction was opened, or has changed what a
  letter would name.
- A half-filled form isn't kept. Cancel, Escape and a reload drop it without asking. Nor does the
  browser ask before closing a tab whose save has failed, though a banner says to take a backup.
- A saved log that can't be read is set aside, and **Group** offers it for download.
- A backup that was edited by hand opens even if it repeats a name, or has a piece open twice at one
  magazine, since refusing would lock the group out. Those records have to be renamed, closed or deleted
  before they can be saved again, and a withdrawal lists both submissions.

### Warnings and late entries

The log records what happened. So a new submission that breaks a magazine's conditions gets a warning,
whether it's waiting or shortlisted, but can be logged.

**Rule 8.** A late entry gets the warnings that it would have got on its day of sending, both limits
included. Another submission was open if it had been sent by that day and hadn't ended by it, and an
acceptance or a rejection counts from its own date. The magazine's and the piece's present details still
count.

- The words are for reading today, so what's over is in the past tense, and a date outside this year has
  its year. A late packet's poems are set apart by whether they could go that day.
- A new submission that has already ended gets a warning only if the piece is still open at that
  magazine.
- An edit gets no warning, even one that reopens a submission or moves it to another magazine. A breach
  then shows on the desk, but any other broken condition shows nowhere.

### Names

- Names and titles are the same if they differ only in case, in spacing, or in whether their quotation
  marks are curly. No two members or magazines can share one, nor two pieces by one writer.
- A long address, name or title wraps, and hides no button in a window from 360 pixels wide up. The
  buttons for choosing a writer cut a name short instead. A table with too many columns for the window
  scrolls sideways, whatever is in it.

## Known limits

- A day to ask that was learned from a few replies can move later, to the customary 90 days, once a
  piece outlasts them.
- A reprint that's sent on the very day of an acceptance with 0 months of rights is suggested, but then
  listed for withdrawal.
- An inquiry is logged only as of today, and early ones count toward giving up.
- Edit keeps a closed submission's date when its outcome is changed, and a packet's reply may be dated
  before its news.
- Withdrawing a packet's shortlisted poem drops that news.

## What's proved, and what's only tested

The rules are in site/src/rules, which has no state or views. These are proved for every log, except
where a part is called only tested.

**Packets** (packets.stet)

- Two submissions are in one packet just when they're one writer's poems, sent to one magazine on one
  day.
- A packet's inquiries are the different days logged on any of its poems. Only those after its latest
  news count toward giving up. With no news, they all count.

**Suggestions** (placement.stet, limits.stet, seasons.stet, rights.stet, store.stet)

- A piece isn't suggested to an exclusive magazine while it's out, or to anyone while such a magazine
  holds it (rule 1).
- An accepted piece isn't suggested until its rights are back, and then only to magazines that take
  reprints. No piece is suggested to a magazine that has had it.
- A piece that's free to go, and not in the drawer, is suggested to exactly those magazines whose
  conditions it meets, reading periods and both limits included. So no suggestion overfills a packet.
- Several poems that are sent together today are found to break a limit just when they would. The
  numbers in a warning, such as how many pieces a magazine already has, are only tested.
- A pause after a rejection is never longer than the magazine asks.
- The desk never says that a piece's rights are back on a day when a magazine would still have them.
  The magazines that are named as having each accepted it are just those that still have the rights.
- The log as of a day is as rule 8 describes it (logbook.stet). That a late entry's warnings are taken
  from it is only tested, by filling in the forms on the day and again years later.

**The desk's chores** (chores.stet, withdrawals.stet, pending.stet, inquiries.stet)

- An acceptance lists every other open submission of the piece exactly once for withdrawal (rule 2),
  and nothing else. It spares only a reprint that was sent once the rights were back, and on a later
  day than the acceptance.
- A listed submission at the accepting magazine itself is told apart from the others. That it gets no
  button for a letter is only tested.
- While an exclusive magazine and another both have a piece, at least one of the two is listed for
  withdrawal. If withdrawing after an acceptance wouldn't end the breach, every magazine that would
  still have the piece is listed, once. No breach is reported where there's none.
- An inquiry, or after two of them a last note, is a chore from the day that it's due, and never
  sooner. A packet has at most one, for just its open poems that aren't listed for withdrawal.
- However slow a magazine is, the first inquiry is due by a year and a week, or by its stated time and
  a week if that's longer. Only news puts it off further.
- No inquiry or last note is a chore within 60 days of any news that's still in the log (rule 5).
  Whether a row says "again", and which inquiry or news a card names, are only tested.

**Reply times** (reply_times.stet)

- A magazine's reply times count each packet to it once, and no other: at its first acceptance or
  rejection, or else as unanswered for as long as its longest-out poem.
- Its chart of the share answered rises only on the day of a reply, and never falls. How far it rises
  is only tested. The usual reply time is read from that, and so is the time for nine in ten, on which
  an inquiry's day depends.
- Shortlisting a waiting piece leaves a magazine's reply times the same (rule 6), provided that its
  submissions are still sorted into the same packets. That they are is only tested.

**Changes** (logbook.stet, packet_changes.stet, letters.stet, app.stet)

- No change leaves a submission without its piece or magazine, or a piece without its writer. None
  puts a reply or a shortlisting before its sending, or a publication before its acceptance.
- Saving or deleting a record leaves every other as it was, except that a piece takes its own
  submissions with it. A refusal changes nothing.
- A single submission is refused just when its piece or magazine has gone, the piece is already
  open there, or its dates can't be right. So a magazine's conditions never keep one out. An
  inquiry's date only has to be on or after the sending.
- A packet's poems are saved together or not at all. A new packet is refused only if one of its poems
  would be, or if it has a poem twice. That a packet is refused for a date after today, or for a poem
  that's already open there, is only tested.
- A packet's reply changes just the open poems that it decides or shortlists. A correction moves
  all the packet's poems and no others.
- A letter asks after, withdraws or offers just the poems that the rules above give, so none that's
  listed for withdrawal is asked after or offered. That its words name those poems is only tested.
- Logging a letter changes just the poems that it asks after or withdraws. An inquiry only adds today's
  date, and any other letter only closes them.
- Starting an empty log needs a yes. What the question says, and that restoring a backup needs one
  too, are only tested.

**Where the proofs stop.** They cover the lists and answers that the rules give, and don't rule out a
panic. Those in store.stet and app.stet rest on Stet's experimental model of a page. These are only
tested:

- The page gives the rules the saved log and today's date.
- A screen draws all of a list, with the right words and dates, and a form saves what was typed.
- A reply, a correction or a letter isn't refused without cause.
- Undo puts back just the latest change, and no form, Undo or yes to erasing overwrites another tab's
  (rule 7).
- Two names that are the same are taken for the same.

**Checked at run time.** A saved log or a backup is checked as it's read, and is refused if it has a
missing piece, magazine or writer, a reply or a shortlisting before its sending, or a publication before
its acceptance. Repeated names, an inquiry before its sending, and a piece that's open twice at one
magazine are refused only as they're entered, so an older log or a file edited by hand can have them.

**Only tested.** rules/model.tests works the rules out again, the slow way. On made-up logs in which
the cases overlap, screens/agreement.tests compares it with the desk, each piece's and magazine's
page, the list of pieces, and the forms' offers and warnings, and letters.tests compares it with each
letter. The reply times are compared with a textbook example, and with the plain formula on generated
data. Other page tests cover the wording, the forms and that their buttons are in view, the charts,
saving, backups, a damaged log, a log from before packets, long names and addresses in windows from 360
to 1,366 pixels wide, and logs of 3,000 submissions. Each form that overwrites and each question about
erasing is tried against another tab's changes, and Undo on generated runs of two tabs with failed and
missed saves. A browser has no lock on its storage, so if two tabs save within a few milliseconds of
each other, one change may be lost. A test also follows the example above, on several days.

## The code

In site/src, store.stet has the saved log and what follows from it. reasons.stet words the refusals and
warnings, and sending_day.stet gives a late entry its log and its tenses. rules/inquiries.stet says why
a packet is due when it is. The views are in screens/, parts/ and forms/, each beside its styles and its
tests. A test that crosses several views is in a file named for its subject, such as news.tests, and
browsing.tests has the helpers that the page tests share. saved/ records the layout of the saved log, so
run `stet accept` after changing that.

The page uses Stet's look, data tables, dialogs, toasts, menus, combobox, file button, avatars and
icons. It leaves these parts out.

- **combobox's SearchableSelect** isn't used to choose a piece or a magazine. A plain select shows the
  groups at a glance: pieces by writer, and magazines by whether the piece may go there.
- **combobox's MultiSelect** isn't used for a packet's poems. Tick boxes keep those that may go and
  those that may not in sight together.
- **extra/undo** isn't used, since on a shared computer a long history would let one member undo
  another's work.
- **extra/data_table** isn't used for the desk's lists or a piece's travels, which are drawings with
  captions and have no columns to sort.
- **tabs, tooltips and shortcuts** aren't needed. Each screen has an address, every control has its
  words on it or is a plain ×, and people who come once a week won't learn keys.
