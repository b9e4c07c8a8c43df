# Reviews

The five bugs below have since been fixed, and the owner has chosen to leave the six other things as they are.

## 8 January 2027, second review, at 0ff2fb8
Three small bugs: two in Suggest, and one in the home screen's layout. None loses data, leaks anything or breaks a deck's limits. The code is the same as for the first review, below, so its two bugs are still open.

### What I tried
I looked where the first review didn't.
- **Earlier releases:** data that the builds of fffd945, 969bde2 and 8212c5f saved, with repeated and earlier concerns, and with an edit form left open through the upgrade. The figures, answers, history and sheets were right. Going back to the old build was refused, with the reason.
- **Mail, through a relay on this machine:** an outage with a kill, recipients who were deferred, refused or left hanging, and names that look like SMTP commands. Only the refused mail never came.
- **Accounts:** 60 races between two admins demoting each other, changes held back until their sender was demoted or disabled, withdrawn and disabled invitations, an engineer re-inviting an admin, and a customer's address as ADMIN_EMAIL.
- **In Chromium:** thousands separators in three languages, one form in two tabs, a reload or Back with unsaved typing, typing during a slow send, Back from "Withdraw?", changes under an open dialog, Pairs as instruments come and go, and long and Hebrew names at three widths.
- **Suggest:** one scope after another, and 800 random landers of 8 to 14 instruments on four decks, each with 10% to spare. It placed everything on all 800.
- **Not tried:** backups and `stet deploy docker`, which need a tool that isn't on this machine, and a spreadsheet program.

### Bugs
**1. After one suggestion, the next calls a plan the best when a better one exists.** An engineer meets this by trying the menu from top to bottom.
- Input: Top and Belly each take 20 MU. Camera is on Top and Mirror is on Belly, both unanswered. Drill, Lens and Prism have no deck. Nothing makes noise. Choose "Fill the gaps", which plans Drill for Top, and then, without proposing it, "Regroup every deck".

  | Instrument | Mass | Heat given off | Heat tolerated |
  |-|-|-|-|
  | Camera and Mirror, each | 10 | 10 | 50 |
  | Drill | 5 | 10 | 50 |
  | Lens and Prism, each | 8 | 0 | 5 |

- Right answer: Camera and Mirror on one deck, and Lens and Prism on the other, which leaves out just Drill. NOTES.md says that in every scope a suggestion "places as many instruments as it can", unless it says that it was cut short. Drill has no place to lose, since nothing has been proposed. If Suggest is meant to keep the unsent plan's instruments on a deck, neither the page nor NOTES.md says so.
- What it did: changed nothing, and said "The best such plan leaves 2 instruments with no deck." After Discard, the same choice on the same lander gave the right plan, and "The best such plan leaves 1 instrument with no deck."

**2. With just nine instruments, Suggest gives up, and leaves one out while three decks stay empty.**
- Input: add Top, of 100 MU, and then Fore, Aft and Belly, of 40 each. Enter Rover, of 95 MU, and eight probes of 10. None has a deck, a need or a list, or gives off anything. Choose any scope.
- Right answer: Rover on Top, and the probes on the others, which the server accepts. README.md says that the search may stop early "from about 15 instruments".
- What it did: put all eight probes on Top, and said "This leaves 1 instrument with no deck. There were too many plans to try them all." Asking again gave the same. It placed everything with seven probes, and also with eight once one of them listed Rover.

**3. An ordinary team's name runs out of its card on the home screen, and hides the mass.** This is minor.
- Input: invite "NASA Goddard Space Flight Center" and "Johns Hopkins University Applied Physics Laboratory", and put an instrument of each on Top. Add another deck after Top. Someone else opens the home screen, 1,280 pixels wide.
- Right answer: each line stays in its card, as it does in the planner. A name may have 100 characters.
- What it did: both lines ran under the next deck's card. The first lost its "MU", and the second lost "Laboratory" and its whole mass. At 390 pixels, the page scrolled sideways. A description with a long link in it likewise makes its instrument's page scroll sideways.

### For the owner to decide
I saw each of these happen.
- **A concern and its reply can both go unnoticed.** Bo raised a concern on an agreed deck, and an engineer wrote "Fixed, please accept by Friday." Nobody was mailed, as NOTES.md says. Yet the deck waits until Bo happens to open the app.
- **A customer who misses the one mail isn't asked again.** Ann's edit cleared Bo's acceptance while he was disabled. He got no mail then, on being enabled, or after her next edit, since he already owed an answer. A mail that the relay refuses is also given up, and only the server's log says so.

## 8 January 2027, at cbbd836
Two small bugs. I found no way to overload a deck, keep an out-of-date acceptance, read another customer's messages or get a wrong figure in a sheet.

### What I tried
- **On the built server:** 4,000 random steps with ten kills and restarts, comparing every sheet with a separate model. 200 races between an acceptance, a concern, a neighbor's edit and a download. Calls from a visitor and a neighbor, inviting people who already have accounts, figures at their limits, odd names and reasons, and a journal that was cut short.
- **In Chromium:** odd file names, decimal commas, dragging, a double click on Propose, the table's sorting and filters, nine tabs through a restart, and 30, 60 and 200 instruments with Suggest. An engineer was demoted with a thread open, and a customer signed in to a disabled engineer's tab.
- **In scenes:** downloading offline and after midnight, a move while a concern was being typed, and signing out with a plan.
- **Not tried:** a spreadsheet program, since there's none here, and an earlier release's data.

### Bugs
**1. One customer's long thread stops the engineers from downloading that deck's sheet.** It takes a script, so it wouldn't happen by accident.
- Input: Camera, Mirror and Drill are on Top. Bo raises the concern "Too dusty." for Mirror, and then sends 18,000 messages about it, each of 2,000 "🌒". All are accepted, in about 25 seconds. An engineer presses "Download sheet" on Top.
- Right answer: the three rows, with Mirror's ending `Has a concern,Too dusty.` The ticket gives a sheet to everyone who's signed in, and none of the later messages is in it. README.md warns only that a flood will stop additions once memory is nearly full, and the server was using about 200 MB.
- What it did: no file, and "Something went wrong." The reply was 507, "this needs more than a request's memory limit", for Bo too, and after a restart. Mirror's thread was refused in the same way, so no engineer could read the reason at all. Ann still got her sheet. The engineer's worked at 16,000 messages, and again once Bo had accepted.

**2. A name can hold a tab or a line break, or show nothing.** This is minor.
- Input: Ann puts `Camera`, a tab and `5` in her instrument's Name, as pasting two cells of a spreadsheet would, and saves. By a direct call, she also renames it to `A`, a line feed and `B`, and to a single blank Braille cell (U+2800).
- Right answer: none is saved as it stands. NOTES.md says that a name "has to show something, and can't hold a control character".
- What it did: saved each unchanged, and likewise names with U+000B, U+000D and U+0085. The page shows "Camera 5", while the sheet's cell has the tab. src/names.tests treats a tab as spacing, so it may be NOTES.md that should change.

### For the owner to decide
README.md or NOTES.md allows each of these, and I saw each happen.
- **Withdrawing an instrument and entering it again gets it off everyone's "Keep apart from", and nobody is told.** Ann listed Drill, so a proposal to put them together was refused. Cy withdrew Drill from no deck, and entered it again with the same name and figures. Ann got no mail, and Camera's history still gave "added Drill" as the last change to its list. The same proposal then went through. Ann does still have to accept it.
- **A neighbor can become something else on an agreed deck.** Cy renamed Drill to "Plaque", and described it as "Inert". All three acceptances stood, and the history had no entry.
- **A sheet alters a reason that's a list.** The lines "- dust" and "- heat" come out as "'- dust" and "'- heat", in one cell. Only the first apostrophe is one that the ticket asks for.
- **Nothing in an engineer's sheet says that it's private.** It has the same name and heading as a customer's, but holds every customer's reasons. Only README.md warns against passing it on. Whether customers should get those reasons is still the open question in NOTES.md.
