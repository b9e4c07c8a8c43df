# Good Neighbors on the Lander

This web app helps a lunar lander's company decide which instruments go on which mounting deck. Several customers' instruments share each deck, and one's heat or electrical noise can spoil another's work.

Each customer enters an instrument's mass, what it gives off, and how much it tolerates from all its neighbors together. They can also tick what it needs of a deck (Sky view, Earth view, Ground access or Shade), and list instruments that it must be kept apart from. The app shows whom it could share with, and what rules out the rest. An integration engineer tries groups on a planning board, or has them suggested, and proposes them. Each customer then accepts their companions, or raises a concern in private. A deck is agreed once all of its instruments have accepted, and they're asked again if its group or its figures change.

Figures are in the company's own units, which are shown as MU for mass, HU for heat and NU for noise. Nothing is converted. Noise is added up, so its unit has to be a linear one, and not decibels.

SPEC.md is the brief, NOTES.md has the rules, and AGENTS.md shows a programmer around the code.

## From an empty lander to an agreed deck
Build the server, and start it. It keeps its data in a new folder, data/, and `SMTP=log` has it print each mail in place of sending it.

    stet build
    ADMIN_EMAIL=admin@example.com ADMIN_PASSWORD=a-long-password SMTP=log tmp/main

1. **Add a deck.** Open http://127.0.0.1:8080, and sign in with that address and password. An admin can do all that an engineer can. Under Planner, press "Add a deck", and add Top, with a mass limit of 40.
2. **Invite two customers.** Under People, invite Ann at ann@example.com, and Bo at bo@example.com. The server prints a link for each.
3. **Enter their instruments.** Open Ann's link, choose a password, and sign in as her. Press "Add an instrument", and enter Camera. Then do the same for Bo, who has two. Drill's page says "Could share with 2 of 2", since each pair would get along.

   | Customer | Name | Mass | Heat it gives off | Heat it tolerates | Noise it gives off | Noise it tolerates |
   |-|-|-|-|-|-|-|
   | Ann | Camera | 5 | 1.5 | 10 | 2 | 8 |
   | Bo | Mirror | 12.5 | 0 | 6 | 3 | 20 |
   | Bo | Drill | 18 | 4 | 50 | 6 | 30 |

4. **Plan the deck.** Sign out, and sign in as the admin again. Under Planner, press Suggest, and choose "Fill the gaps on decks that aren't agreed". It puts Camera and Mirror on Top, and says "The best such plan leaves 1 instrument with no deck." To see why, move Drill to Top too. Its noise adds to Mirror's, so "Camera would get 9 NU of noise, and tolerates 8." Take Drill off again.
5. **Propose it.** Press Propose, and then "Send to customers".
6. **Accept it.** Sign in as Ann, and press Review and then Accept. Do the same as Bo.

Top's page now says "Agreed", and that it carries 17.5 of 40 MU. Camera gets 0 of the 10 HU and 3 of the 8 NU that it tolerates, and Mirror gets 1.5 of 6 HU and 2 of 20 NU. "Download sheet" saves those figures as a spreadsheet.

## What's proved
In short, it's proved that no saved change overloads a deck, exceeds a tolerance, ignores a need or a list, or keeps an acceptance after its group has changed. Suggest, the mail and everything on the page are only tested. `stet prove` checks the proofs, and `stet test --scripts` runs the tests.

**The arithmetic is proved** in share/fit.stet, share/lander.stet and share/matching.stet.
- A group may share a deck exactly when its mass is within the deck's limit, each instrument tolerates the summed heat and noise of the others, the deck has all that each needs, and none lists another of them.
- In such a group no single neighbor is too much for another, and the rest stay within every limit if some leave.
- Two instruments could share exactly when each tolerates the other, neither lists the other, and one deck has all that both need and could carry both. If no deck has all that they need, that's given as a reason, and mass isn't. While there are no decks, only tolerances and lists count.
- Every figure that rules out a group or a pair is listed once, with the right instrument, kind and amount, and no other is. Putting that into words is only tested, and so is having one reason for each missing feature and each side that asked.

**Every change that's saved is proved to keep these rules,** which src/state.stet lists. They're also checked at run time.
- Every deck is within its mass limit and every tolerance, and every instrument's deck exists. That's because a change that could spoil a deck tests it, and then is refused or takes the changed instrument off.
- In the same way, no instrument is on a deck that lacks something it needs, or on the same deck as one that it lists.
- New figures, an arrival or a departure clear all of that deck's answers, and start a new *round* of answering. Nothing else erases an answer from a deck, and a round that has ended never comes back.
- A concern stays on its deck until its own customer answers again or its instrument leaves. It doesn't follow the instrument to another deck, and an "Earlier concern" is always one that was raised on that deck.
- Only its customer enters, edits or answers for an instrument, and no other customer moves or withdraws it. Its needs and its list are that customer's too, except that a withdrawn instrument drops off the list.
- Staff, who are the engineers and admins, never answer and never enter an instrument. That goes by their role when the request began. Refusing an instrument from someone who was promoted while it was on its way is only tested.
- Only staff set up decks, change their features or put instruments on them, and a loaded deck isn't removed.
- A message is filed under its instrument's customer, and none outlasts its instrument. A customer can't add to or delete another's messages.
- No entry in the history is edited or removed.

**These are proved of single calls,** by the claims on each in src/.
- An answer is saved exactly when it's from the instrument's customer, who isn't staff, and neither the deck's group nor their own answer has changed since they looked. It changes no other instrument's answer or earlier concern.
- Changing someone's role never makes staff of them if they have an instrument.
- When an instrument or a deck is added or edited, what was sent is what's saved, less any withdrawn instruments in its list.
- Editing an instrument moves no other, and only new figures, needs or a new list can take it off its deck. With the same figures, it stays exactly when its deck suits it and has none that it lists, and then no answer is cleared.
- Withdrawing an instrument removes it, drops it from every list, and changes nothing else in any other's details or place.
- The lander that people are sent has each saved deck and instrument once, with its saved figures, features, needs, list, place, answer and earlier concern. A deck counts as agreed exactly when it has instruments, and each has a saved acceptance.
- An engineer's proposal is accepted exactly when it's up to date, names only instruments and decks that exist, names no instrument twice, and would leave every deck working. The places, answers and earlier concerns that are then saved are those of the planner's preview, and it clears as many acceptances as the planner counted.
- The list of disabled customers' instruments that's made for anyone but staff is empty. That they're sent just that list is only tested.
- Someone who is signed in gets a deck's sheet exactly when that deck exists. A row that's made for them has thirteen cells, and has a Reason only if it shows a concern and they're that instrument's customer or staff. What's in the cells, and that the file has just one such row for each instrument, are only tested.

**These are proved of private messages,** in src/messages.stet, src/access.stet and src/secrecy.stet.
- A saved message can be opened by just one function, which does so only for its customer and for staff. Just those people can fetch its thread or write in it, and nobody else finds it among their latest messages. The store's indexes also read each message, to file it by its author, its time and whether it's a reason.
- Sending a message, or the reason for a concern, saves it as it was sent, with its author and time, and changes no other message. It counts as a concern's reason exactly when it raises one that didn't already stand.
- What a customer gets on asking for the lander, the history or a neighbor's thread doesn't depend on that neighbor's saved messages. That writing a message leaves no trace of it elsewhere, as in the history, is only tested.

The proofs trust Stet's store and its sign-in, and don't cover what the page shows. They say nothing of a call that panics or runs out of memory.

## What's checked at run time
These aren't proved, but the server refuses any change that would break one.
- No two instruments have the same name, capitals aside, and a customer can't rename another person.
- A list names only other instruments, and only those that are still there.
- No change at all, including an invitation, gives a staff role to someone who has an instrument.

The server also doesn't start if the decks or the messages that an older release saved break the rules above.

## What's only tested
- **Allowed changes go through.** That's proved just for answers, proposals and messages. src/model.tests compares the rest with a plain model, including whether an instrument with new figures keeps its place, the form's warning, and who is mailed about what. Other tests cover races, lost replies and crashes.
- **Suggest finds the best plan.** It's compared in each scope with every layout of five instruments on two decks, with and without agreed decks, needs, lists and an unsent plan, and of six on three. Saving a scarce or a strong deck is tested on landers of up to 30 instruments.
- **Names can be told apart.** Decks' names differ, no name passes for another by its spacing or invisible characters, and a new one isn't blank and has no control character.
- **The history says what happened,** and how many acceptances it cleared.
- **Messages show as they were saved,** in order. A long thread doesn't slow the home screen, and doesn't slow or stop a sheet, which test/long_thread.py tries with 18,000 of the longest messages.
- **No other reply gives away another customer's messages,** and none gives away their email address, or that they're disabled.
- **A sheet has the page's figures and answers, and the right reason.** The tests also cover its name, its quoting and its apostrophes, that downloading changes nothing and mails nobody, and that a visitor or a disabled person gets none. They read it back with CSV readers, and not with a spreadsheet.
- **Earlier releases' data still works,** with its concerns and their reasons, any staff who have instruments, and any names that would now be refused. Each src/data_*.tests starts on a store that one of them saved.
- **The page shows the right figures, lists and words,** and keeps the keyboard's focus. That includes "Needs an engineer" with its disabled customers, the refusal to take away a needed feature, saving a form that names a withdrawn instrument, and the example above. src/screens/plan.tests compares the planner's unsent plan with a model, and src/screens/long_text.tests measures each screen with the longest texts, in Chromium at 1,280 and 390 pixels.

## Limits
**Invite only people whom you trust.** Everyone who is signed in sees every customer's figures, so nobody can join uninvited. Any admin can demote or disable another. There's no limit on what a customer saves, and a script can add about 5 MB of messages a second, until the server's memory is nearly full and it refuses everyone's additions. A thread of about 140 MB is too large to open. Withdrawing an instrument frees its messages, but nothing frees the history.

**Suggest may not try every plan.** It always finds the best for up to 9 instruments on two decks, 7 on three or 6 on four. In general, that's while (decks + 1) to the power of the instruments is at most 50,000. With more, it may stop early, and then says so. It still tries to save a strong deck, or one with a scarce feature, for what needs it, unless that would place fewer. That isn't certain on every lander.

**Suggest is slow on a large lander.** It searches in the engineer's tab, and starts to keep the page waiting at about 60 instruments, where a hard search took 0.2 to 0.4 s in Chromium. Crowded decks are the slowest: 200 instruments took about 1 s on four decks, 2 s on two, and 10 s on one. Needs, lists or decks that differ in strength can add about half as much again. Regrouping on top of an unsent plan can take twice as long.

**An engineer's sheet shouldn't be passed on to customers,** since it has every concern's reason. For a concern that was saved before there were sheets, the reason is the message that its customer wrote in the same millisecond as the history says it was raised. If that isn't exactly one message, Reason is left empty, and the thread still has it.

**A name may still look blank in some font.** Only the blanks that NOTES.md lists are refused.

## The page's parts
The page uses Stet's look, data table, sortable board, dialogs, menus, tabs, toasts and tooltips, and the combobox's MultiSelect for "Keep apart from". A deck is chosen from a menu, since a lander has few. It leaves out shortcuts, since there are no frequent commands and the board has keys of its own.

## Putting it online
For a hosting service, run `stet release --verify --target x86_64-linux-gnu` and then `stet deploy docker`, which adds a Dockerfile and out/backup. Ship everything in out/, and give it these settings. `stet doc DEPLOY BACKUPS` has the rest.
- HOST=0.0.0.0 serves other machines, and PORT is 8080 by default. HOSTS lists the names that people call it by, separated by commas, such as lander.example.com. The server refuses any other, apart from an address or a local name such as localhost.
- STET_BEHIND_PROXY=https says that a proxy in front of it handles TLS. With no proxy, as on a local network, set it to `none`. Passwords and cookies then travel unencrypted.
- DATA is the folder that it saves in, which has to be on a disk that lasts. After the first start, set DATA_THERE=1, so that it won't start empty if that disk is missing. Back it up with `out/backup --from FOLDER --to NEW_FOLDER`, and never with cp.
- ADMIN_EMAIL and ADMIN_PASSWORD add an admin. Use an address that's yours, since its mail can reset the password. If no admin can sign in, a new address adds another.
- SMTP is the mail relay's HOST:PORT, and SMTP_LOGIN is user:password@HOST if it needs a login. MAIL_FROM is the sender's address, and SITE_URL is where a mail's links lead.
