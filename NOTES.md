# Notes

## Rules that always hold
1. A deck never carries more than its mass limit.
2. No instrument on a deck gets more heat, or more noise, than it tolerates. What it gets is the sum from all its neighbors, leaving out its own output. Nobody may waive a tolerance.
3. Changing an instrument's figures clears every acceptance on its deck.
4. Nobody is held to companions that they didn't accept: an instrument's joining or leaving clears every acceptance too, and an answer from an out-of-date screen is refused.
5. Only an instrument's customer can change its details, which include its needs and its list, or answer for it. Their answer stands until they change it, or the deck's group or figures change.
6. Only an engineer can set up a deck, which includes its features, or put an instrument on one.
7. An instrument is on one deck at most, and that deck exists.
8. What a customer and the engineers write to each other is hidden from every other customer. That includes a concern's reason in a sheet.
9. The history is never rewritten.
10. Nobody who has an instrument is made an engineer or an admin, and nobody enters an instrument or answers for one while they're either.
11. A concern stays before the engineers until its own customer answers again, or the instrument leaves that deck.
12. No instrument is on a deck that doesn't suit it, or on the same deck as one that it lists.
13. Editing an instrument never moves another.
14. Every figure and answer in a deck's sheet is what its page would show at that moment.
15. Downloading a sheet changes nothing, adds nothing to the history, and mails nobody. Nobody who isn't signed in gets one.
16. No thread's length stops anyone from downloading a sheet.
17. Suggest may move a proposed instrument, but never to no deck, and calls a plan the best only if none in its scope places more.
18. Everything that an earlier release saved still loads, and can still be edited.

| Who | Sees | Does |
|-|-|-|
| A visitor | Nothing | Signs in, or resets their password |
| A customer | Every instrument, deck and answer, with all features, needs and lists, the history, and the messages about their own instruments | Enters, edits and withdraws their own instruments. Accepts their companions, or raises a concern. Downloads any deck's sheet |
| An integration engineer | All that, everyone's messages, everyone's email address, and who is disabled | Sets up decks, proposes groups, replies to messages, withdraws any instrument, downloads any deck's sheet, and invites or disables customers |
| An admin | The same as an engineer | The same as an engineer, and gives out roles |

## Other rules
- There's one lander, and a customer is one account.
- The units are the lander company's, the same for every customer, so nothing is converted. They're shown as MU (mass), HU (heat) and NU (noise). Noise is added up, so its unit has to be a linear one, and not decibels.
- Customers see each other's figures, which is why nobody can join without an invitation.
- There's no limit on what an invited customer saves.
- A figure has at most one decimal place, and is at most 1,000,000. A mass is above zero, and the others may be zero.
- Being exactly at a limit or a tolerance is allowed.
- The features are Sky view, Earth view, Ground access and Shade. A deck suits an instrument if it has all that the instrument needs.
- An instrument's list ("Keep apart from") names any others that it mustn't share a deck with, and never itself. One side's word is enough, and only that side can lift it. It survives renaming, and is shown in the order that its instruments were entered.
- Withdrawing an instrument drops it from every list. A form that still names it is saved without it, and isn't held up as out of date.
- New figures, needs and lists are always saved. If the instrument can no longer stay, it comes off its deck. The form warns of this first, but it happens even if a neighbor changed a moment before.
- Two instruments "could share" if each tolerates the other, neither lists the other, and some one deck suits both and could carry both. If no deck suits both, mass isn't mentioned. While there are no decks, neither mass nor needs rule anything out.
- No two instruments have the same name, and no two decks, whatever the capitals, the spacing or any invisible characters. Characters that merely look alike, such as O and 0 or a space and a blank Braille cell, count as different.
- A new name for an instrument or a deck can't hold a control character, such as a tab or a line feed, or U+2028, U+2029 or a mark that reverses text. Nor can it be just blanks, and a blank Braille cell (U+2800) counts as one. The person is told "Enter a name with no hidden characters." A name that's already saved stays, and holds up no other edit.
- Changing a name, a description, or a deck's limit or features clears no acceptance. Nor does saving the same figures again, or new needs or a new list with which the instrument can stay.
- Whatever clears a deck's acceptances clears its other answers too, and each customer is asked again. An instrument that had a concern then shows "Earlier concern" to everyone, in place of "Not answered" and on its card in the planner. That's so even if its own customer made the change.
- A deck's limit can't be set below what it carries, a feature can't be taken away while an instrument there needs it, and only an empty deck can be removed.
- A proposal is saved whole or not at all. Decks whose groups it doesn't change keep their acceptances. It's refused if it names an instrument twice.
- A customer can change their answer at any time. Their neighbors see that they have a concern, but not the reason.
- A neighbor who follows a link to an instrument's messages is shown its Neighbors tab.
- After Older or Newest, the keyboard's focus stays within the history. After an answer, it stays on that answer's card.
- A deck is agreed when it has instruments and every one of them has accepted, even if there's only one.
- A disabled customer's instruments and answers stay, and aren't handed to anyone. While one is on a deck and isn't accepted, it's in "Needs an engineer", marked "Customer disabled". Only staff see that mark.
- "Needs an engineer" has the concerns first, then the other instruments with that mark, and then those with no deck. No instrument is listed twice. One is marked "No deck suits it" if there are decks and none has all that it needs, whatever its mass.
- The history records each edit to features, needs and lists, with the names as they were then. What a deck or an instrument starts with isn't an edit, and a withdrawal is one entry, however many lists it leaves.
- Withdrawing an instrument deletes its messages, and keeps its history. Any figures, needs or lists that were edited stay there, and every customer can still read them.
- A customer is mailed when someone else's change moves or withdraws their instrument, or clears their answer. While they still owe an answer, more changes to that deck send nothing. Concerns and messages send no mail.
- A plan that hasn't been proposed is kept only in its engineer's tab, until that's closed or they sign out. A move leaves the plan once the planner shows that someone has made it.
- In every scope, a suggestion places as many instruments as it can, then moves as few placed ones as it can, and then clears as few acceptances as it can. Any remaining tie may go either way, and a search that's cut short says so. It changes an agreed deck only if it's asked to regroup every deck.
- A suggestion goes on from the unsent plan, so a deck that the plan changes doesn't count as agreed. "Fill the gaps" keeps all of that plan. In both Regroup scopes, an instrument that has a deck only there may lose it, but only if that places more instruments. As few lose theirs as can, even if that takes more moves.
- A suggestion obeys needs and lists. Even one that's cut short tries to save a deck with a scarce feature, or a strong deck, for the instruments that need it, unless that would place fewer.
- Any name, description or message wraps within its card or column, hides no figure or answer, and never makes the page scroll sideways. A wide table scrolls within itself. Only your own name in the top bar, the home screen's latest messages and the row names in Pairs are cut short.
- In the drawing, a name that wouldn't fit on its instrument is on a flag above it.
- An admin who tries to give a staff role to someone with an instrument, on a deck or not, is told why, and nothing changes.
- Someone who is already staff and has instruments keeps them and their saved answers, and can still edit or withdraw them. They can't answer until they're a customer, which is the only role that they can be given.
- "Download sheet" saves a CSV file of the deck as it's saved, named after the deck and the server's day in UTC. The browser replaces any character that a file's name can't have. A removed deck gives no file, and the person is told that there's no such deck.
- A sheet has a heading, and then thirteen cells for each instrument, in the page's order. Figures are plain numbers, and Customer is never "Yours".
- A sheet's Reason is what the customer wrote on raising the concern that the row shows, current or earlier. No later message replaces it, even one that's sent from a form for raising a concern while the row still says "Has a concern". Raising one after accepting, or after "Earlier concern", does.
- In a sheet, text that would run as a formula gets an apostrophe in front. So does a part of a cell that would if the spreadsheet split cells by another separator, such as a line that starts with "- ". Nothing else is marked, so a spreadsheet may show the name 007 as 7.
