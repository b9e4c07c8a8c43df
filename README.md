# Good Neighbors on the Lander

A web app that groups lunar payloads on shared mounting decks. Customers enter each instrument's mass, the heat and electrical noise that it gives off, and how much it tolerates. They can also say which features it needs of a deck, and list instruments that it must be kept apart from. The app shows whom it could share with, and what rules out the rest. An integration engineer tries groups on a planning board, or has them suggested, and proposes them. Each customer then accepts their companions, or raises a concern in private. Anyone who is signed in can download a deck as a spreadsheet from its page.

SPEC.md is the brief, and NOTES.md has the rules.

## Starting it
    stet build
    ADMIN_EMAIL=you@example.com ADMIN_PASSWORD=… SMTP=log tmp/main

Open http://127.0.0.1:8080 and sign in as that admin. Add the decks under Planner, and invite customers and engineers under People. `SMTP=log` prints each invitation's link in place of mailing it. Nobody can join uninvited, and any admin can demote or disable another.

There's no limit on what an invited customer saves, so invite only people whom you trust. A script can add about 5 MB of messages a second, until the server's memory is nearly full and it refuses everyone's additions. Withdrawing an instrument frees its messages, but nothing frees the history.

Suggest searches in the engineer's tab, and starts to keep the page waiting at about 60 instruments, where a hard search took 0.2 to 0.4 s in Chromium. Crowded decks are the slowest: 200 instruments took about 1 s on four decks, 2 s on two, and 10 s on one. Needs, lists or decks that differ in strength can add about half as much again. Regrouping on top of an unsent plan can take twice as long.

It always finds the best plan for up to 9 instruments on two decks, 7 on three or 6 on four. In general, that's while (decks + 1) to the power of the instruments is at most 50,000. With more, it may stop before it has tried every plan, and then says so. It still tries to save a strong deck, or one with a scarce feature, for what needs it, but that isn't certain on every lander.

A deck's sheet has a concern's reason only for that customer and for staff, so an engineer's copy shouldn't be passed on to customers. For a concern that was saved before there were sheets, the reason is the message that its customer wrote in the same millisecond as the history says it was raised. If that isn't exactly one message, Reason is left empty, and the thread still has it.

An instrument's or a deck's name has to show something besides spaces, the characters that Unicode calls ignorable, and the blank Braille cell. Other characters may look blank in some font, and aren't refused.

To work on it, use `stet run --watch`, `stet test --scripts` and `stet prove`. The tests need Node 22.15 or later, Chromium and Python 3.

## What's proved
**Of the arithmetic,** in share/fit.stet, share/lander.stet and share/matching.stet:
- A group may share a deck exactly when its mass is within the deck's limit, each instrument tolerates the summed heat and noise of the others, the deck has all that each needs, and none lists another of them.
- In such a group no single neighbor is too much for another, and the rest stay within every limit if some leave.
- Two instruments could share exactly when each tolerates the other, neither lists the other, and one deck has all that both need and could carry both. If no deck has all that they need, that's given as a reason, and mass isn't. While there are no decks, only tolerances and lists count.
- Every figure that rules out a group or a pair is listed once, with the right instrument, kind and amount, and no other is. Putting that into words is only tested, and so is having one reason for each missing feature and each side that asked.

**Of every change that's saved,** by the rules in src/state.stet, which are also checked at run time:
- Every deck is within its mass limit and every tolerance, and every instrument's deck exists. That's because a change that could spoil a deck tests it, and then is refused or takes the changed instrument off.
- In the same way, no instrument is on a deck that lacks something it needs, or on the same deck as one that it lists.
- New figures, an arrival or a departure clear all of that deck's answers, and start a new *round* of answering. Nothing else erases an answer from a deck, and a round that has ended never comes back.
- A concern stays on its deck until its own customer answers again or its instrument leaves. It doesn't follow the instrument to another deck, and an "Earlier concern" is always one that was raised on that deck.
- Only its customer enters, edits or answers for an instrument, and no other customer moves or withdraws it. Its needs and its list are that customer's too, except that a withdrawn instrument drops off the list.
- Staff, who are the engineers and admins, never answer and never enter an instrument. That goes by their role when the request began. Refusing an instrument from someone who was promoted while it was on its way is only tested.
- Only staff set up decks, change their features or put instruments on them, and a loaded deck isn't removed.
- A message is filed under its instrument's customer, and none outlasts its instrument. A customer can't add to or delete another's messages.
- No entry in the history is edited or removed.

**Of single calls,** by the claims on each in src/:
- An answer is saved exactly when it's from the instrument's customer, who isn't staff, and neither the deck's group nor their own answer has changed since they looked. It changes no other instrument's answer or earlier concern.
- Changing someone's role never makes staff of them if they have an instrument.
- When an instrument or a deck is added or edited, what was sent is what's saved, less any withdrawn instruments in its list.
- Editing an instrument moves no other, and only new figures, needs or a new list can take it off its deck. With the same figures, it stays exactly when its deck suits it and has none that it lists, and then no answer is cleared.
- Withdrawing an instrument removes it, drops it from every list, and changes nothing else in any other's details or place.
- The lander that people are sent has each saved deck and instrument once, with its saved figures, features, needs, list, place, answer and earlier concern. A deck counts as agreed exactly when it has instruments, and each has a saved acceptance.
- An engineer's proposal is accepted exactly when it's up to date, names only instruments and decks that exist, names no instrument twice, and would leave every deck working. The places, answers and earlier concerns that are then saved are those of the planner's preview, and it clears as many acceptances as the planner counted.
- The list of disabled customers' instruments that's made for anyone but staff is empty. That they're sent just that list is only tested.
- Someone who is signed in gets a deck's sheet exactly when that deck exists. A row that's made for them has thirteen cells, and has a Reason only if it shows a concern and they're that instrument's customer or staff. What's in the cells, and that the file has just one such row for each instrument, are only tested.

**Of private messages,** in src/messages.stet, src/access.stet and src/secrecy.stet:
- A saved message can be opened by just one function, which does so only for its customer and for staff. Just those people can fetch its thread or write in it, and nobody else finds it among their latest messages. The store's indexes also read each message, to file it by its author, its time and whether it's a reason.
- Sending a message, or the reason for a concern, saves it as it was sent, with its author and time, and changes no other message. It counts as a concern's reason exactly when it raises one that didn't already stand.
- What a customer gets on asking for the lander, the history or a neighbor's thread doesn't depend on that neighbor's saved messages. That writing a message leaves no trace of it elsewhere, as in the history, is only tested.

The proofs trust Stet's store and its sign-in, and don't cover what the page shows. They say nothing of a call that panics or runs out of memory. For example, a thread of about 140 MB is too large to open.

## What's checked at run time
- That no two instruments have the same name, capitals aside, and that a customer can't rename another person.
- That a list names only other instruments, and only those that are still there.
- That no change at all, including an invitation, gives a staff role to someone who has an instrument.
- That the decks and messages which an older release saved obey the rules above. If they don't, the server doesn't start.

## What's only tested
- That allowed changes other than answers, proposals and messages go through, and that an instrument with new figures keeps its place if it still fits. src/model.tests compares the server, and the form's warning, with a plain model.
- That a form which names a withdrawn instrument is saved at the first press, and that taking away a needed feature names the instrument.
- That a thread and the latest messages show what was saved, in order, and that a long thread doesn't slow the home screen. Nor does one slow or stop a sheet, which test/long_thread.py tries with 18,000 of the longest messages.
- That decks' names differ, that no name passes for another by its spacing or invisible characters, that a new name isn't blank and has no control character, that the history says what happened, and what happens in a race, after a lost reply and after a crash.
- That no other reply gives away anything of another customer's messages, and that none gives away their email address, or that they're disabled.
- Suggestions in each scope, with and without agreed decks, against every layout of five instruments on two decks, with and without needs, lists and an unsent plan, and of six on three. On a large lander the search stops early, and says so. That it still saves a scarce or a strong deck is tested on landers of up to 30 instruments.
- What's listed under "Needs an engineer", and finding the instruments whose customers are disabled.
- That an earlier release's data still works, with its concerns, any staff who have instruments, and any names that would now be refused. src/data_before_separate_roles.tests, src/data_before_terms.tests and src/data_with_hidden_names.tests each start on a store that one saved.
- That a sheet has the page's figures and answers and the right reason, against the model and against the page, and for concerns that earlier releases saved. The same goes for its name, its quoting, its apostrophes, that downloading changes nothing and mails nobody, and that a visitor or a disabled person gets none. The tests read it back with CSV readers, and not with a spreadsheet.
- Who is mailed, and about which instruments, against the same model.
- Everything on the page: its figures, lists, wording, drawing and focus. src/screens/plan.tests compares the planner's unsent plan with a model, and src/screens/long_text.tests measures each screen with the longest texts, in Chromium at 1,280 and 390 pixels.

## Finding your way
- share/ is what both sides use: the figures, the features, the fit of a group, the words for an answer, plans and suggestions. The code calls an instrument's needs and list its *terms*.
- src/ is the server. Start at state.stet for the data and its rules, and access.stet for who may do what. src/proofs/ has the longer proofs, and src/screens/ has most of the page's tests.
- site/src/ is the page, which starts in app.stet.

The page uses Stet's look, data table, sortable board, dialogs, menus, tabs, toasts and tooltips, and the combobox's MultiSelect for "Keep apart from". A deck is chosen from a menu, since a lander has few. It leaves out shortcuts, since there are no frequent commands and the board has keys of its own.

## Putting it online
For a hosting service, run `stet release --verify --target x86_64-linux-gnu` and then `stet deploy docker`, which adds a Dockerfile and out/backup. Ship everything in out/, and give it these settings. `stet doc DEPLOY BACKUPS` has the rest.
- HOST=0.0.0.0 serves other machines, and PORT is 8080 by default. HOSTS lists the names that people call it by, separated by commas, such as notes.example.com or a router's nas.lan or nas.fritz.box. The server refuses any other, apart from an address or a local name such as localhost.
- STET_BEHIND_PROXY=https says that a proxy in front of it handles TLS. With no proxy, as on a local network, set it to `none`. Passwords and cookies then travel unencrypted.
- DATA is the folder that it saves in, which has to be on a disk that lasts. After the first start, set DATA_THERE=1, so that it won't start empty if that disk is missing. Back it up with `out/backup --from FOLDER --to NEW_FOLDER`, and never with cp.
- ADMIN_EMAIL and ADMIN_PASSWORD add an admin. Use an address that's yours, since its mail can reset the password. If no admin can sign in, a new address adds another.
- SMTP is the mail relay's HOST:PORT, and SMTP_LOGIN is user:password@HOST if it needs a login. MAIL_FROM is the sender's address, and SITE_URL is where a mail's links lead.
