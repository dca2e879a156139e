# Reviews

## January 9, 2027, at f475c62

I found three small bugs. None loses data. I found no way to break the brief's two rules, to get an
inquiry or a last note as a chore within 60 days of a piece's logged shortlisting, or to cause a panic.

**Tried in Chromium:** shortlistings meeting packets, inquiries, acceptances and edits; backdated
entries; double clicks; Undo under an open form; restoring and undoing that; failed saves in one tab
and two; a damaged log with full storage; backups cut short or edited by hand; odd text in letters,
email links and the spreadsheet; four languages and time zones; and a page left open overnight. With
10,000 submissions, 1,000 poems and 150 magazines, each screen that I tried took under 5 seconds.
**In the simulated browser,** the desk and the letters agreed with the model on 120 new made-up logs.
I didn't try two saves within milliseconds of each other.

Below, today is March 1, 2027. Ann has the story S and the poems A and B. A magazine has no
conditions unless they're given.

### Bugs

1. **The page suggests a reprint, and then says to withdraw it.** Heron considers reprints. Quill
   accepts S today and publishes it today, with 0 months of rights. S's page lists Heron under "Where
   it may go today, as a reprint". Press "Log as sent" and Save.
   - Right: it isn't listed for withdrawal, as README.md says of a reprint that's sent after the
     rights are back. Or else it isn't suggested until tomorrow.
   - Seen: a card at once says "Now withdraw it from 1 other magazine", and drafts a letter that tells
     Heron that S "has been accepted elsewhere".
2. **A submission that's logged late is warned by how things are now, and not when it was sent.**
   - Quill demands exclusivity, and had S from January 1 until it rejected it on February 20. Log S as
     sent to Heron on February 1, and waiting. Right: a warning, which README.md promises for a new
     submission that breaks a magazine's conditions. Seen: none, and a plain Save.
   - Lantern accepted A on February 28. Log A as sent to Heron on January 10, and waiting. Right: no
     fault with Heron's conditions, since A was unsold that day. Seen: "Heron takes no reprints."
3. **A date in such a warning can lose its year.** Quill published S on December 1, 2025, with 12
   months of rights. Heron considers reprints. Log S as sent to Heron on November 20, 2026.
   - Right: "Dec 1, 2026". Everywhere else, a date with no year is in this year.
   - Seen: "Quill has the rights until Dec 1.", which reads as nine months off, though they're back.
     The end of a pause after a rejection, and a magazine's reopening, lose their years too.

### For the owner to decide

I saw each of these. They look deliberate, or README.md allows them, but they could hurt a writer.

1. **Should a packet's inquiries count again once its shortlisted poem is decided?** A and B went to
   Quill on September 1, with inquiries on December 15 and January 20. A was shortlisted on February 20,
   so the row says "Ask from Apr 21". Today's reply accepts A and leaves B waiting. The desk at once
   says "Time to take back B", with a last note to the editor who has just bought A.
2. **Should an older reply replace newer news?** B was shortlisted on February 25. Log a reply to its
   packet that's dated December 1. B starts at "Rejected", so if it's overlooked it's closed as of
   December 1. If "Shortlisted" is chosen, the news moves back, and the desk says to ask after B today,
   four days after the real news.
3. **Should new news start from today's date?** S was closed as "Never answered" on December 1, and is
   shortlisted today. In Edit, choosing Shortlisted fills in December 1. So does "Shortlisted…" for a
   piece that was first shortlisted that day. Unless the date is retyped, the desk says to ask today.
4. **Should a second acceptance be harder to miss?** If Quill and Heron both accept S, only S's page
   says so, and the desk says "Nobody is owed a letter". If Quill has already published it with 0
   months of rights, even that page says "there's nobody to tell", though the second magazine takes no
   reprints and was sent S as unpublished.
5. **Should early inquiries count toward giving up?** S went to Quill on November 24, and was asked
   after on December 1 and 2. On the first day that it's polite to ask, the desk says to take it back.
6. **Should these letters say something else?** A last note says "As I haven't heard about my story"
   to an editor who shortlisted it, and closes it as "Never answered". A withdrawal for a breach says
   "I sent it out by mistake while it wasn't free" even to the magazine that had the piece first.
7. **Should an edit get a warning?** Moving S to a magazine that takes only poems shows nothing.
8. **Should work be this easy to lose?** After a failed save, a reload drops the change without
   asking, and the banner with it. If another tab saves meanwhile, the first can't save again even
   once there's room, and neither tab has all the work. Escape drops a half-filled form. Restoring a
   backup can be undone for only about ten seconds.

## January 9, 2027, a second review, at 79fb46b

I looked where the first review didn't, and found three more bugs. One loses another tab's work, in a
rare case. I found no way to break the brief's two rules, or to cause a panic. The code hasn't changed
since the first review, and I didn't try its bugs again.

**Tried in Chromium, on the released site:** long titles, names and web addresses in windows from 360
to 1,920 pixels wide; forms by keyboard; odd numbers, years and titles; reading periods; the tables'
search, filters and pages; Back under a form; bad addresses; a backup with a byte-order mark; another
tab's edits under a question or a letter; and two saves at once. Killing the browser just after a save
lost nothing, five times out of five. In about 5,600 random steps, the screen after each of 471 saves
matched a fresh tab's. With one poet's 500 poems and 5,000 submissions, and 150 magazines, the packet
form took 1.5 seconds to choose a magazine and 5 to type a date. The 58 tests that `stet test --js` can
run pass as JavaScript.

The date, the pieces and the magazines are as in the first review, and Ann also has the poem C.

### Bugs

1. **Restoring a backup erases another tab's new work without warning.** S is waiting at Quill and
   Heron. On Group, choose a backup of that log, and leave "Restore this backup?" open. In a second
   tab, log Quill's acceptance and add the magazine Wren. Press "Restore it" in the first.
   - Right: it's refused, as "Start afresh" is. README.md says that a form or a yes to erasing "is
     refused if another tab has since changed what it would overwrite".
   - Seen: the question still says "4 pieces and 2 submissions" of both logs, and then "Backup
     restored." The acceptance and Wren are gone, unless Undo is pressed in time.
   - Likewise, "Delete “S”?" goes through after another tab has changed S's title or length.
2. **A magazine's long web address makes the desk's Withdraw button unclickable.** Heron's address is
   `https://docs.google.com/forms/d/e/1FAIpQLSdK3vQm8ZxT7bWn2RyLp5HcJ9uGfA4sEoVtXiN6qBwMzYkD0g/viewform`.
   S is waiting at Heron, and Quill accepts it. Open the desk in a window of 1366 by 768.
   - Right: the card fits its column, and Withdraw opens the letter.
   - Seen: the card and the "Out now" rows run under the totals and "Ready to go out". Withdraw shows
     through the totals, and no part of it takes a click. The one on S's own page works.
   - It's covered at 1,280 pixels too, and off the right edge at 1,024. At 390, even
     `https://heronreview.submittable.com/submit` pushes it half off the screen.
3. **A magazine that's over its limit is said to have fewer pieces than it has.** Quill reads 1 piece
   per writer at once, and has no number per packet. A, B and C are waiting there. Open S's page.
   - Right: Quill has 3, and its limit is 1. The writer would have to close all three to send S.
   - Seen: "Quill already has 1 piece by this writer, which is its limit."

### For the owner to decide

I saw each of these. They look deliberate, or README.md allows them, but they could hurt a writer.

1. **Should a learned day to ask hold once it's been shown?** Quill has replied in 20, 30 and 40 days.
   S goes there today, and its row says "Ask from Apr 17" until April 9. On April 10 it says "Ask from
   Jun 6", because S's own silence keeps the share answered under nine in ten, and Quill goes back to
   "the customary 90 days". So the day that the page had learned never comes.
2. **Should an inquiry have a date that can be typed?** It's always logged as today's, though members
   may write from home and log it at the next meeting. S went to Quill on October 1. Ann asked on
   February 22, was shortlisted on February 26, and logs both today. The inquiry counts as unanswered,
   so after just one more, on April 27, the desk says on May 27 to take S back.
3. **Should one old silence set a magazine's usual time?** Quill has replied in 10, 11 and 12 days, and
   has had three more stories for 14. One from March 1, 2022 is closed today as "Never answered". A
   piece's page then says of Quill "Usually replies in over 1,826 days".
4. **Should Group say more exactly what's been backed up?** After "Start an empty log", it still gives
   the old log's "last backup". A group that keeps its real work in the sample is told "No backup has
   been made here yet" just after making one. Its banner goes on telling everyone "Try anything you
   like", and the question before erasing gives no counts and doesn't suggest a backup.
5. **Should a letter notice a new title?** If another tab renames A while its packet's inquiry is open,
   the letter keeps the old title, and is logged with no warning.
6. **Is the gap between two tabs small enough?** As README.md warns, two saves at the same instant lost
   one of the changes each time, and neither tab said so. With 5 to 200 milliseconds between
   them, both were kept. It took a script to do it.
