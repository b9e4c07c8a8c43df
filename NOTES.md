# Notes

## Rules that always hold
Each of the first seven has a file of the same name in src/rules/, with the checks that every saved change has to pass. `State.rules` in src/state.stet has the eighth's.

1. **Limits.** A deck never carries more than its mass limit, and no instrument on it gets more heat or noise than it tolerates. What it gets is the sum from all its neighbors, leaving out its own output. Nobody may waive a tolerance.
2. **Terms.** An instrument is on one deck at most. That deck exists, has all that the instrument needs, and carries none that it lists.
3. **Ownership.** Only an instrument's customer can change its details, which include its needs and its list. Editing an instrument never moves another. Only an engineer or an admin can set up a deck, or put an instrument on one.
4. **Answers.** Only an instrument's customer answers for it, and not while they're an engineer or an admin. Nobody is held to companions that they didn't accept. New figures, an arrival or a departure clear every answer on that deck, and an answer from an out-of-date screen is refused. Otherwise an answer stands until its customer changes it.
5. **Concerns.** A concern stays before the engineers until its own customer answers again, or the instrument leaves that deck.
6. **Staff.** Nobody who has an instrument is made an engineer or an admin, and nobody enters an instrument while they're either. An admin who tries to promote such a person is told why. Someone whom an earlier release promoted keeps their instruments and answers, and can edit or withdraw those instruments, but can be given no role except customer.
7. **Messages.** What a customer and the engineers write to each other is hidden from every other customer. That includes a concern's reason, even in a sheet.
8. **History.** The history is never rewritten.
9. **Sheets.** Anyone who is signed in can download a deck's sheet, however long its threads are, and nobody else can. It has the figures and answers that the deck's page would show at that moment. Downloading it changes nothing, adds nothing to the history, and mails nobody.
10. **Suggestions.** Suggest keeps to rules 1 and 2. It may move a proposed instrument, but never to no deck, and calls a plan the best only if none in its scope places more.
11. **Saved data.** Everything that an earlier release saved still loads, and can still be edited, even under a name that would now be refused.

| Who | Sees | Does |
|-|-|-|
| A visitor | Nothing | Signs in, or resets their password |
| A customer | Every instrument, deck and answer, with all features, needs and lists, the history, and the messages about their own instruments | Enters, edits and withdraws their own instruments. Accepts their companions, or raises a concern |
| An integration engineer | All that, everyone's messages, everyone's email address, and who is disabled | Sets up decks, proposes groups, replies to messages, withdraws any instrument, and invites or disables customers |
| An admin | The same as an engineer | The same as an engineer, and gives out roles |

## Other rules
### Instruments and decks
- There's one lander, and a customer is one account.
- A figure has at most one decimal place, and is at most 1,000,000. A mass is above zero, and the others may be zero. Being exactly at a limit or a tolerance is allowed.
- A name has up to 40 characters. A new one has to show something besides spaces, blank Braille cells (U+2800) and the characters that Unicode calls ignorable, and can't hold a control character, U+2028, U+2029 or a mark that reverses text. It has to differ from the other instruments' names, or the other decks', by more than capitals, spacing or invisible characters. Characters that merely look alike, such as O and 0, count as different. share/names.stet has these rules.
- An instrument's list ("Keep apart from") names any others, and never itself. One side's word is enough, and only that side can lift it. It survives renaming, and is shown in the order that its instruments were entered.
- New figures, needs and lists are always saved. If the instrument can no longer stay, it comes off its deck. The form warns of this first, but it happens even if a neighbor changed a moment before.
- Withdrawing an instrument deletes its messages, and drops it from every list. A form that still names it is saved without it, and isn't held up as out of date.
- A deck's limit can't be set below what it carries, a feature can't be taken away while an instrument there needs it, and only an empty deck can be removed.

### Answers and mail
- A customer can change their answer at any time. Their neighbors see it, but not a concern's reason.
- An instrument whose concern has been cleared shows "Earlier concern" to everyone, in place of "Not answered" and on its card in the planner. That's so even if its own customer made the change.
- A customer is mailed just when someone else's change moves or withdraws their instrument, or clears their answer. While they still owe an answer, more changes to that deck send nothing.
- A disabled customer gets no mail, and their instruments and answers stay. While one is on a deck and isn't accepted, staff see it marked "Customer disabled".
- "Needs an engineer" has the concerns first, then the other instruments with that mark, and then those with no deck. No instrument is listed twice. One is marked "No deck suits it" if there are decks and none has all that it needs, whatever its mass.

### Plans
- A plan that hasn't been proposed is kept only in its engineer's tab, until that's closed or they sign out. A move leaves the plan once the planner shows that someone has made it.
- A proposal is saved whole or not at all, and is refused if it names an instrument twice.
- A suggestion places as many instruments as it can. Then it takes back as few decks as it can from those that have one only in the unsent plan, moves as few placed ones as it can, and clears as few acceptances as it can, in that order. "Fill the gaps" keeps all of the unsent plan. Only "Regroup every deck" changes an agreed deck, and one that the unsent plan changes doesn't count as agreed.

### History and sheets
- The history records each edit to figures, features, needs and lists, with the names as they were then. What a deck or an instrument starts with isn't an edit, and a withdrawal is one entry, however many lists it leaves. A withdrawn instrument's entries stay, for every customer to read.
- A sheet is a CSV file, named after the deck and the server's day in UTC. It has a heading, and then thirteen cells for each instrument, in the page's order. Figures are plain numbers, and Customer is never "Yours". A removed deck gives no file, and the person is told that there's no such deck.
- A sheet's Reason is what the customer wrote on raising the concern that the row shows, current or earlier. Raising another replaces it only after accepting, or after "Earlier concern".
- In a sheet, text that would run as a formula gets an apostrophe in front. So does a part of a cell that would if the spreadsheet split cells by another separator, such as a line that starts with "- ". Nothing else is marked, so a spreadsheet may show the name 007 as 7.

### The page
- Any name, description or message wraps within its card or column, hides no figure or answer, and never makes the page scroll sideways. A wide table scrolls within itself. Only your own name in the top bar, the home screen's latest messages and the row names in Pairs are cut short. In the drawing, a name that wouldn't fit on its instrument is on a flag above it.
- A neighbor who follows a link to an instrument's messages is shown its Neighbors tab.
- After Older or Newest, the keyboard's focus stays within the history. After an answer, it stays on that answer's card.
