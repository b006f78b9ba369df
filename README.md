# All the Children or None

An international school's admissions list that follows whole families. Officers enter each family, its children's grades and whether it would accept a partial offer. The app walks the list in order, and shows who can be offered places, which grade blocks the rest, and where one more place would admit several siblings. The registrar sets the places, makes the offers and records the answers. From a family's page, they can also reserve places for siblings as those open, until all of them fit, and move a child who holds a place to another grade.

    ADMIN_EMAIL=you@example.com ADMIN_PASSWORD=… stet run --watch    # then open http://127.0.0.1:8081

Sign in, set the numbers under **Places**, and invite a registrar and some officers under **People**. Until mail is set up, each invitation's link is printed in the terminal. This needs Node 22.15 or later, and one test script needs Python 3.

[NOTES.md](NOTES.md) has the rules, and says who may do what.

## Before you rely on it
- **A child is known only by its name,** so the app can't tell a mended name from another child's. Once a later application has been entered, only the registrar can add a child or change a child's name. That still allows the following, each of which leaves a line in the history.
  - The registrar can type a newcomer over any child, who then has that child's turn or place.
  - In the newest application, an officer can type a newcomer over a waiting child. While a sibling is still on the list, they can also add a declined "Ali" again as "Aly".
  - In any application, an officer can change the family's name, its contact details and a waiting child's grade. So another child with the same name could be given the turn, and a reservation follows the new grade.
  - A child can be entered in a second application, at the end of the list, under another spelling or another email address.
- **A reservation can keep places empty** for up to a year at a time, while the family waits for a grade that may never open. The Offers screen lists them all. An officer can end one by withdrawing or correcting the family, and only the registrar can start it again.
- **A child can only be moved in its family's turn.** The new grade needs a free place that isn't proposed to, or reserved for, a family ahead. A family behind can lose its proposal or its reserved place to the move, and the dialog doesn't say which.
- **A family can't be erased.** One that's withdrawn leaves the list, but its application, its contact details and its history stay, and everyone who signs in can read them. A correction can type over the contact details, but not over the names in the history.

## What's proved
`stet prove` shows that no mutation can break these, even one that's added later. They're also checked on every save.
- No grade has more children offered or accepted than it has places.
- The children of an all-or-none family always have the same status, so they're offered every place at once, or none.
- A family only gains places in a grade if the walk proposes them, and then it's offered just those, or if one child who holds a place is moved there. That child keeps its status, and the grade still has as many free places as were proposed to, or reserved for, the families ahead.
- A family only has a reservation while it's all or none, with two or more children who are all waiting. So an offer, a withdrawal or a correction that changes that leaves none behind.
- Only a registrar or an admin starts or moves a reservation, or ends one while the family could still have it.
- A family that gains a place while it has an open offer keeps its deadline, or gets a later one.
- The applications are numbered from 1 with no gaps, and none is removed or renumbered.
- Only a registrar or an admin sets the places, gives, confirms or frees one, renames or moves a child who holds one, sets a deadline, or records a decline.
- Only they can change or remove a child who has declined or been withdrawn, or bring back a family that has left the list. That the same name can't be entered again beside it is only tested.
- Only they can add or rename a child in any application but the newest. After an officer changes an earlier one, each of its children has exactly the name that it had before. That an officer can't enter one of those children a second time is only tested.
- Each family that changes gets a new line of history about that family, and a change to the places gets a line for each grade. A line records the caller's account and the time, and is never altered. What it says, and the name that's shown for that account, are only tested.
- Each change to a family raises its revision, by which an outdated decision is noticed.

These are proved of today's queries and mutations, from the saved rows to the reply or to what's saved.
- **The list** has every family that's waiting or has an open offer, and no other, in the order that they were entered, with positions from 1. A new family comes after all the others.
- **The walk** gives each family, in order, what it can take of the places that those ahead weren't proposed and didn't reserve, with its first child first. Nobody is proposed a place for which a family ahead is left waiting, unless that family stays together and doesn't fit.
- **A family reserves** just when it doesn't fit and its reservation's last day isn't over. It keeps the smaller of what it needs and what's left in each grade, with its first child first, and the list shows those children and that day. Nobody behind is proposed a place in a grade, or reserves one, until that family has all that it needs there. After any offer, each grade still has as many free places as were reserved.
- **A family ahead is never affected.** Its turn in the walk is the same whatever the families behind it are, and whether or not they have reservations.
- **Starting, moving or ending a reservation** changes just its last day, at the revision that the page sent, so no position, offer or accepted place changes. One that has ended or lapsed can't be moved. A correction, an answer or putting back starts none. Each start is checked, as it's saved, against the effect that the page sent. Working out that effect is only tested.
- **The blocking grades** are just those with fewer places left than the family needs, with both numbers. A family is left waiting if and only if it has one. Each grade's places, its free, proposed and reserved places, and its count of blocked families are right.
- **An offer** is saved for just the children in the proposals that the page sent, at the revision that it sent, and those are the walk's. Its deadline is the date that was entered, unless the family had an open offer with a later one, which then stays.
- **An answer** changes just the children in the offer, so a waiting sibling stays waiting. They wait again if it's taken back, and unless it's accepted, all of its places are free again. The registrar is never refused an acceptance, a decline or taking back, for an open offer that they've just seen.
- **"One more place"** names just the children who would gain or lose a proposal, with the right total. It lists every grade where a family would gain and end up with two places or more, and no other, with the best first. Adding the place changes the list in just that way.
- **Withdrawing one child** is only done to a child who has accepted, at the revision that the page sent. It frees that child's place and no other, and changes no sibling and no deadline.
- **Moving a child** is only done to one who is offered or accepted, to another grade, at the revision that the page sent. It changes just that child's grade, so no status, sibling or deadline changes, and no family joins or leaves the list. The old grade has one more free place, and the new one has one fewer. Every grade still has as many as were proposed to, or reserved for, the families ahead. If the new grade has one beyond those, the registrar is never refused such a move for a family that they've just seen.
- **Putting back** changes just the children whom the registrar chose, so a sibling's decline stands.
- **Nobody else is touched.** Entering, correcting, offering, answering, moving a deadline or a child, withdrawing and putting back leave every other family as it was, and setting the places changes no family. A correction gives and frees no place.

The compiler checks that only one function can open a family's saved contact details. It takes a signed-in user.

### Where the proofs stop
- They trust Stet's store, which makes one change at a time, and its sign-in, which gives the caller's role. They trust the server's clock too: nothing is saved at a lapse, so setting it back past midnight would revive a reservation.
- They say nothing of a call that panics. They rely on a check, made on every call, that each stored family is under its own number and isn't split.
- They share a few one-line definitions with the code, such as which statuses hold a place, which families can have a reservation, which day it is in Dubai and each role's rank. Those are only tested.
- They can't tell a mended name from another person's. "Before you rely on it" says what that allows.
- They end at the server. That the page draws its answers, and sends back what it drew, is only tested.
- Apart from those three answers and a move, that a valid change is accepted is only tested.

Three rules are checked on every save, and aren't proved: a visitor changes no family or places, an officer can't set someone else's name, and no account is given a name that another has.

## What's only tested
`stet test --scripts` covers the rest, including:
- That the whole office agrees with a plain model, over generated steps by each role. That compares what's refused, the families, their deadlines and reservations, the list, each grade's figures, the effect of starting a reservation, "One more place" and who is in each family's history.
- Which dates a deadline or a last day may have, duplicates, what a correction and the places' form save, the history's wording, and the screens.
- Who may invite, disable and give roles, and that nothing a visitor is sent depends on whether a family has applied.
- Whom a reason names as having places reserved, whom a refused move names, the order of the reservations on the Offers screen, the warnings before one is ended, and that an open screen catches up with a lapse.
- That a phone shows each grade's free, proposed and reserved places in the Places table without scrolling sideways, and cuts off nothing about a reservation.
- Outdated screens, half-entered forms, people acting at once, lost replies and crashes.
- A list of 2,000 families, with 100 reservations. Each query reads the whole list, and an open screen runs its queries every two seconds so as to notice a lapse. So the app suits one school and not a district.

## Reading the code
Start with share/family.stet for the data, src/walk.stet for the walk, src/state.stet for what's saved, and src/rules.stet for the rules. src/access.stet says who may do what, and the other files in src/ export what the screens in site/src/ call. src/school.tests has the small school that most scenes use, and src/model.tests has the plain model.

The page uses Stet's look, data tables, dialogs, menus, toasts, tooltips and icons. It leaves out extra/sortable, since nobody may reorder the list; the combobox, since 15 grades fit a plain select; and tabs and panes, since each screen has its own address and scrolls as one page.

## Putting it online
Stet's pages are experimental, and `stet doc KNOWN.pages` lists their known bugs.

For a hosting service, run `stet release --verify --target x86_64-linux-gnu` and then `stet deploy docker`, which adds a Dockerfile and out/backup. Ship everything in out/, and give it these settings. `stet doc DEPLOY BACKUPS` has the rest.
- HOST=0.0.0.0 serves other machines, and PORT is 8080 by default. HOSTS lists the names that people call it by, separated by commas, such as notes.example.com or a router's nas.lan or nas.fritz.box. The server refuses any other, apart from an address or a local name such as localhost.
- STET_BEHIND_PROXY=https says that a proxy in front of it handles TLS. With no proxy, as on a local network, set it to `none`. Passwords and cookies then travel unencrypted.
- DATA is the folder that it saves in, which has to be on a disk that lasts. After the first start, set DATA_THERE=1, so that it won't start empty if that disk is missing. Back it up with `out/backup --from FOLDER --to NEW_FOLDER`, and never with cp.
- ADMIN_EMAIL and ADMIN_PASSWORD add an admin. Use an address that's yours, since its mail can reset the password. If no admin can sign in, a new address adds another.
- SMTP is the mail relay's HOST:PORT, and SMTP_LOGIN is user:password@HOST if it needs a login. MAIL_FROM is the sender's address, and SITE_URL is where a mail's links lead.

Data from before there were reservations opens with none. A release from before then refuses this one's data, so take a backup before upgrading.
