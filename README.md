# Good Neighbors on the Lander

A web app that groups lunar payloads on shared mounting decks. Customers enter each instrument's mass, the heat and electrical noise that it gives off, and how much it tolerates. The app shows whom it could share with, and what rules out the rest. An integration engineer tries groups on a planning board, or has them suggested, and proposes them. Each customer then accepts their companions, or raises a concern in private.

SPEC.md is the brief, and NOTES.md has the rules and the open questions.

## Starting it
    stet build
    ADMIN_EMAIL=you@example.com ADMIN_PASSWORD=… SMTP=log tmp/main

Open http://127.0.0.1:8080 and sign in as that admin. Add the decks under Planner, and invite customers and engineers under People. `SMTP=log` prints each invitation's link in place of mailing it. Nobody can join uninvited, and any admin can demote or disable another.

To work on it, use `stet run --watch`, `stet test --scripts` and `stet prove`. The tests need Node 22.15 or later, Chromium and Python 3.

## What's proved
Of the arithmetic, in share/fit.stet and share/matching.stet:
- A group passes exactly when its mass is within the deck's limit, and each instrument tolerates the summed heat and noise of the others.
- In such a group no single neighbor is too much for another, and the group still passes if one leaves.
- Two instruments have no clash exactly when each tolerates the other and some deck, if there are any, could carry both.

Of every mutation, by the rules in src/state.stet, which are also checked on each change:
- A deck's group passes whenever an instrument joins it, figures on it change, or its limit changes. That's because each such mutation tests the group, and then refuses or takes the changed instrument off.
- New figures, an arrival or a departure clear all of that deck's acceptances.
- Only its customer enters, edits or answers for an instrument, and no other customer moves or withdraws it.
- Only staff set up decks or put instruments on them, and a loaded deck isn't removed.
- No entry in the history is edited or removed.

A saved message can be opened by just one function, which does so only for its customer and for staff. The proofs trust Stet's store and its sign-in.

## What's only tested
- That allowed changes go through, that other decks keep their acceptances, and that the history says what happened.
- That answers and proposals from an out-of-date screen are refused, and what happens in a race, after a lost reply and after a crash.
- That a message is filed under the right customer, and that no reply gives away another customer's messages or email address. That a customer can't add to or delete another's messages is checked on every change.
- Suggestions, against every layout of five instruments on two decks. On a large lander the search stops early, and says so.
- The mail, and everything on the page: its figures, lists, wording and drawing.

## Finding your way
- share/ is what both sides use: the figures, the fit of a group, plans and suggestions.
- src/ is the server. Start at state.stet for the data and its rules, and access.stet for who may do what. src/screens/ has most of the page's tests.
- site/src/ is the page, which starts in app.stet.

The page uses Stet's look, data table, sortable board, dialogs, menus, tabs, toasts and tooltips. It leaves out the combobox, since a lander has few enough decks for a menu, and shortcuts, since there are no frequent commands and the board has keys of its own.

## Putting it online
For a hosting service, run `stet release --verify --target x86_64-linux-gnu` and then `stet deploy docker`, which adds a Dockerfile and out/backup. Ship everything in out/, and give it these settings. `stet doc DEPLOY BACKUPS` has the rest.
- HOST=0.0.0.0 serves other machines, and PORT is 8080 by default. HOSTS lists the names that people call it by, separated by commas, such as notes.example.com or a router's nas.lan or nas.fritz.box. The server refuses any other, apart from an address or a local name such as localhost.
- STET_BEHIND_PROXY=https says that a proxy in front of it handles TLS. With no proxy, as on a local network, set it to `none`. Passwords and cookies then travel unencrypted.
- DATA is the folder that it saves in, which has to be on a disk that lasts. After the first start, set DATA_THERE=1, so that it won't start empty if that disk is missing. Back it up with `out/backup --from FOLDER --to NEW_FOLDER`, and never with cp.
- ADMIN_EMAIL and ADMIN_PASSWORD add an admin. Use an address that's yours, since its mail can reset the password. If no admin can sign in, a new address adds another.
- SMTP is the mail relay's HOST:PORT, and SMTP_LOGIN is user:password@HOST if it needs a login. MAIL_FROM is the sender's address, and SITE_URL is where a mail's links lead.
