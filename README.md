# All the Children or None

This is an admissions list for an international school, where many families will only come if all their children get in. Admissions officers enter each family, and the registrar sets the places, makes the offers and records the answers.

The app walks down the list in the order that families were entered, and proposes places to each one that fits. A family that doesn't fit is passed over, but keeps its position, and the list says which grade blocks it.

## Try it
You need Stet and Node 22.15 or later. Run this in the project's folder, and open http://127.0.0.1:8081.

    ADMIN_EMAIL=admin@example.com ADMIN_PASSWORD=try-the-waiting-list stet run --watch

1. Sign in as `admin@example.com`, with the password `try-the-waiting-list`. An admin can do everything that the registrar can.
2. Open **Places**, type 1 for Grade 1, and press **Save places**.
3. Open **List**, and press **Add a family**. Enter the family name Okafor, the parent Ngozi Okafor, the email okafor@example.org, and a child Ada in Grade 1. Press **Add a child** for Chidi in Grade 3, and then **Add to the list**.
4. Add the Kim family in the same way, with the parent Sora Kim, the email kim@example.org, and one child, Jin in Grade 1.
5. Open **List** again. The Okafors are first, but they need both places, so it says "Passed over" and "Grade 3 is full". For the Kims it says "Everyone fits".
6. Press **Offer** in the Kims' row, and then **Confirm the offer**. The place is now held for Jin. The app sends nothing to families, but a family's page can draft the email for you.
7. Open **Offers**, press **Accepted**, and then **Record it**. Jin is admitted, and the Okafors are still first on the list.

Had you wanted the Okafors instead, "One more place", beside the list, showed at step 5 that a place in Grade 3 would admit them both. From a family's page, the registrar can also reserve places for siblings until they all fit, move a child to another grade, or withdraw the family.

Invite your colleagues under **People**. Until mail is set up, each invitation's link is printed in the terminal. [NOTES.md](NOTES.md) has the rules, and says who may do what.

## Before you rely on it
- **A child is known only by its name,** so the app can't tell a mended name from another child's. The registrar can type a newcomer over any child. An officer can do that to a waiting child in the newest application, or add a declined "Ali" there again as "Aly". In any application, an officer can change the family's name, its contact details and a waiting child's grade. A child can also be entered again at the end of the list, under another spelling or email address. Each of these leaves a line in the history.
- **Names are compared by one simple rule,** for children and accounts alike. Case, spaces and characters that can't be seen don't count, and I, İ, ı and i are one letter. Other accents, hyphens, spellings and look-alike letters of another alphabet make another name, so "Zoë" isn't "Zoe". A pair that's already saved isn't pointed out, and that child can hold two places until someone mends it.
- **A reservation can keep places empty** for up to a year at a time, while the family waits for a grade that may never open. An officer can end one by withdrawing or correcting the family, and only the registrar can start it again.
- **A child can only be moved in its family's turn.** The new grade needs a free place that isn't proposed to, or reserved for, a family ahead, either now or once the old place is free. A family behind can lose its proposal or its reserved place to the move, and a family ahead can lose what it would if the child had declined. The dialog names neither.
- **Disabling or demoting someone only ends the unused invitations that they were the last to send.** People who have joined stay, and so do invitations from before the app saved who sent them. So look through People when someone leaves. Any admin can demote or disable the others.
- **A family can't be erased.** After it's withdrawn, everyone who signs in can still read its application, contact details and history.
- **The app suits one school, and not a district.** Each query reads the whole list, and an open screen repeats its queries every two seconds. It's tested with 2,000 families.

## What's proved
`stet prove` shows that no change to the saved data can break these rules, even from code that's added later. They're also checked on every save.
- No grade is overfilled, and the children of an all-or-none family always have the same status.
- A family only gains a place by being offered just what the walk proposes, or by a move in its turn. Neither brings an open offer's deadline forward.
- No family is removed or renumbered, siblings keep their order, and a family that leaves the list keeps the children who were waiting.
- An officer can't set the places, a deadline or a reservation, give or free a place, or record or undo a decline. Nor can they undo a withdrawal, or make the three corrections that NOTES.md keeps for the registrar.
- Each change to a family or to the places gets a line of history, with the account and the time, and no line is ever altered.

It also shows these of today's server.
- The list has just the families that are waiting or have an open offer, in the order that they were entered.
- Each family is proposed, or reserves, just what it can take of the free places that those ahead have left. The grades that are said to block it are the ones that do, and "One more place" names just the children who would gain or lose.
- The families behind don't change what a family is proposed or reserves, so long as the free places stay the same. That's the lemma `those_ahead_are_unchanged`. A place that's been offered to one of them is no longer free.
- An offer goes to just the children whom the registrar saw, and uses up no reserved place. If it's declined or taken back, all of its places are free again.
- A move leaves every family ahead just what it would have if the child had given up its old place.
- An answer, a move, a withdrawal, a correction or a reservation changes no other family's application, offer or accepted places. A correction gives and frees no place.

The proofs trust Stet's store and sign-in, and say nothing of a call that panics, as one does if it finds a stored family damaged. They trust the server's clock too, so setting it back past midnight would revive a lapsed reservation. They share a few short definitions with the code, such as which statuses hold a place and which day it is in Dubai, and those are only tested.

## What's only tested
`stet test --scripts` covers the rest, and needs Python 3 as well.
- The whole server is compared with a plain model of the office, over generated steps by each role.
- Tests cover the screens, the wording and order of refusals, the history's wording, which dates are allowed, duplicate children, accounts and invitations, and what a visitor can see.
- They also cover outdated screens, people acting at once, lost replies and crashes.
- That a valid change is accepted is only tested, apart from accepting, declining or taking back an offer, and moving a child.

Three rules are checked on every save, and aren't proved: a visitor changes no family or places, an officer can't set someone else's name, and no account is given a name that another has.

## Reading the code
Start with share/family.stet for the data, src/walk.stet for the walk, src/state.stet for what's saved, and src/rules.stet for the rules. src/access.stet says who may do what, and most other files in src/ export what the screens in site/src/ call. src/school.tests has the families that the tests share, and src/model.tests has the plain model.

The page uses Stet's look, data tables, dialogs, menus, toasts, tooltips and icons. It leaves out extra/sortable, since nobody may reorder the list; the combobox, since 15 grades fit a plain select; and tabs and panes, since each screen has its own address and scrolls as one page.

## Putting it online
Stet's pages are experimental, and `stet doc KNOWN.pages` lists their known bugs.

For a hosting service, run `stet release --verify --target x86_64-linux-gnu` and then `stet deploy docker`, which adds a Dockerfile and out/backup. Ship everything in out/, and give it these settings. `stet doc DEPLOY BACKUPS` has the rest.
- HOST=0.0.0.0 serves other machines, and PORT is 8080 by default. HOSTS lists the names that people call it by, separated by commas, such as notes.example.com or a router's nas.lan or nas.fritz.box. The server refuses any other, apart from an address or a local name such as localhost.
- STET_BEHIND_PROXY=https says that a proxy in front of it handles TLS. With no proxy, as on a local network, set it to `none`. Passwords and cookies then travel unencrypted.
- DATA is the folder that it saves in, which has to be on a disk that lasts. After the first start, set DATA_THERE=1, so that it won't start empty if that disk is missing. Back it up with `out/backup --from FOLDER --to NEW_FOLDER`, and never with cp.
- ADMIN_EMAIL and ADMIN_PASSWORD add an admin. Use an address that's yours, since its mail can reset the password. If no admin can sign in, a new address adds another.
- SMTP is the mail relay's HOST:PORT, and SMTP_LOGIN is user:password@HOST if it needs a login. MAIL_FROM is the sender's address, and SITE_URL is where a mail's links lead.

Data from before there were reservations opens with none, and older invitations have no sender. A release from before either refuses this one's data, so take a backup before upgrading.
