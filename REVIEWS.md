# Reviews

## January 9, 2027, at f475c62

I found three small bugs. None loses data. I found no way to break the brief's two rules, to get an
inquiry or a last note as a chore within 60 days of a piece's logged shortlisting, or to cause a panic.

**Tried in Chromium:** shortlistings meeting packets, inquiries, acceptances and edits; backdated
entries; double clicks; Undo under an open form; restoring and undoing that; failed saves in one tab
and two; a damaged log with full storage; backups cut short or edited by hand; odd text in letters,
email links and the spreadsheet; four languages and time zones; and a page left open overnight. With
10,000 submissions, 1,000 poems and 150 magazines, each screen that I tried took under 5 seconds.
**In the simulated browser,** the desk and the letters agreed with the model on 120 new made-up logs.
I didn't try two saves within milliseconds of each other.

Below, today is March 1, 2027. Ann has the story S and the poems A and B. A magazine has no
conditions unless they're given.

### Bugs

1. **The page suggests a reprint, and then says to withdraw it.** Heron considers reprints. Quill
   accepts S today and publishes it today, with 0 months of rights. S's page lists Heron under "Where
   it may go today, as a reprint". Press "Log as sent" and Save.
   - Right: it isn't listed for withdrawal, as README.md says of a reprint that's sent after the
     rights are back. Or else it isn't suggested until tomorrow.
   - Seen: a card at once says "Now withdraw it from 1 other magazine", and drafts a letter that tells
     Heron that S "has been accepted elsewhere".
2. **A submission that's logged late is warned by how things are now, and not when it was sent.**
   - Quill demands exclusivity, and had S from January 1 until it rejected it on February 20. Log S as
     sent to Heron on February 1, and waiting. Right: a warning, which README.md promises for a new
     submission that breaks a magazine's conditions. Seen: none, and a plain Save.
   - Lantern accepted A on February 28. Log A as sent to Heron on January 10, and waiting. Right: no
     fault with Heron's conditions, since A was unsold that day. Seen: "Heron takes no reprints."
3. **A date in such a warning can lose its year.** Quill published S on December 1, 2025, with 12
   months of rights. Heron considers reprints. Log S as sent to Heron on November 20, 2026.
   - Right: "Dec 1, 2026". Everywhere else, a date with no year is in this year.
   - Seen: "Quill has the rights until Dec 1.", which reads as nine months off, though they're back.
     The end of a pause after a rejection, and a magazine's reopening, lose their years too.

### For the owner to decide

I saw each of these. They look deliberate, or README.md allows them, but they could hurt a writer.

1. **Should a packet's inquiries count again once its shortlisted poem is decided?** A and B went to
   Quill on September 1, with inquiries on December 15 and January 20. A was shortlisted on February 20,
   so the row says "Ask from Apr 21". Today's reply accepts A and leaves B waiting. The desk at once
   says "Time to take back B", with a last note to the editor who has just bought A.
2. **Should an older reply replace newer news?** B was shortlisted on February 25. Log a reply to its
   packet that's dated December 1. B starts at "Rejected", so if it's overlooked it's closed as of
   December 1. If "Shortlisted" is chosen, the news moves back, and the desk says to ask after B today,
   four days after the real news.
3. **Should new news start from today's date?** S was closed as "Never answered" on December 1, and is
   shortlisted today. In Edit, choosing Shortlisted fills in December 1. So does "Shortlisted…" for a
   piece that was first shortlisted that day. Unless the date is retyped, the desk says to ask today.
4. **Should a second acceptance be harder to miss?** If Quill and Heron both accept S, only S's page
   says so, and the desk says "Nobody is owed a letter". If Quill has already published it with 0
   months of rights, even that page says "there's nobody to tell", though the second magazine takes no
   reprints and was sent S as unpublished.
5. **Should early inquiries count toward giving up?** S went to Quill on November 24, and was asked
   after on December 1 and 2. On the first day that it's polite to ask, the desk says to take it back.
6. **Should these letters say something else?** A last note says "As I haven't heard about my story"
   to an editor who shortlisted it, and closes it as "Never answered". A withdrawal for a breach says
   "I sent it out by mistake while it wasn't free" even to the magazine that had the piece first.
7. **Should an edit get a warning?** Moving S to a magazine that takes only poems shows nothing.
8. **Should work be this easy to lose?** After a failed save, a reload drops the change without
   asking, and the banner with it. If another tab saves meanwhile, the first can't save again even
   once there's room, and neither tab has all the work. Escape drops a half-filled form. Restoring a
   backup can be undone for only about ten seconds.
