# Reviews

## 8 January 2027, at cbbd836
Two small bugs. I found no way to overload a deck, keep an out-of-date acceptance, read another customer's messages or get a wrong figure in a sheet.

### What I tried
- **On the built server:** 4,000 random steps with ten kills and restarts, comparing every sheet with a separate model. 200 races between an acceptance, a concern, a neighbor's edit and a download. Calls from a visitor and a neighbor, inviting people who already have accounts, figures at their limits, odd names and reasons, and a journal that was cut short.
- **In Chromium:** odd file names, decimal commas, dragging, a double click on Propose, the table's sorting and filters, nine tabs through a restart, and 30, 60 and 200 instruments with Suggest. An engineer was demoted with a thread open, and a customer signed in to a disabled engineer's tab.
- **In scenes:** downloading offline and after midnight, a move while a concern was being typed, and signing out with a plan.
- **Not tried:** a spreadsheet program, since there's none here, and an earlier release's data.

### Bugs
**1. One customer's long thread stops the engineers from downloading that deck's sheet.** It takes a script, so it wouldn't happen by accident.
- Input: Camera, Mirror and Drill are on Top. Bo raises the concern "Too dusty." for Mirror, and then sends 18,000 messages about it, each of 2,000 "🌒". All are accepted, in about 25 seconds. An engineer presses "Download sheet" on Top.
- Right answer: the three rows, with Mirror's ending `Has a concern,Too dusty.` The ticket gives a sheet to everyone who's signed in, and none of the later messages is in it. README.md warns only that a flood will stop additions once memory is nearly full, and the server was using about 200 MB.
- What it did: no file, and "Something went wrong." The reply was 507, "this needs more than a request's memory limit", for Bo too, and after a restart. Mirror's thread was refused in the same way, so no engineer could read the reason at all. Ann still got her sheet. The engineer's worked at 16,000 messages, and again once Bo had accepted.

**2. A name can hold a tab or a line break, or show nothing.** This is minor.
- Input: Ann puts `Camera`, a tab and `5` in her instrument's Name, as pasting two cells of a spreadsheet would, and saves. By a direct call, she also renames it to `A`, a line feed and `B`, and to a single blank Braille cell (U+2800).
- Right answer: none is saved as it stands. NOTES.md says that a name "has to show something, and can't hold a control character".
- What it did: saved each unchanged, and likewise names with U+000B, U+000D and U+0085. The page shows "Camera 5", while the sheet's cell has the tab. src/names.tests treats a tab as spacing, so it may be NOTES.md that should change.

### For the owner to decide
README.md or NOTES.md allows each of these, and I saw each happen.
- **Withdrawing an instrument and entering it again gets it off everyone's "Keep apart from", and nobody is told.** Ann listed Drill, so a proposal to put them together was refused. Cy withdrew Drill from no deck, and entered it again with the same name and figures. Ann got no mail, and Camera's history still gave "added Drill" as the last change to its list. The same proposal then went through. Ann does still have to accept it.
- **A neighbor can become something else on an agreed deck.** Cy renamed Drill to "Plaque", and described it as "Inert". All three acceptances stood, and the history had no entry.
- **A sheet alters a reason that's a list.** The lines "- dust" and "- heat" come out as "'- dust" and "'- heat", in one cell. Only the first apostrophe is one that the ticket asks for.
- **Nothing in an engineer's sheet says that it's private.** It has the same name and heading as a customer's, but holds every customer's reasons. Only README.md warns against passing it on. Whether customers should get those reasons is still the open question in NOTES.md.
