# All the Children or None

An international school's admissions list that follows whole families. Officers enter each family, its children's grades and whether it would accept a partial offer. The app walks the list in order, and shows who can be offered places, which grade blocks the rest, and where one more place would admit several siblings. The registrar sets the places, makes the offers and records the answers. From a family's page, they can also reserve places for siblings as those open, until all of them fit, and move a child who holds a place to another grade.

    ADMIN_EMAIL=you@example.com ADMIN_PASSWORD=… stet run --watch    # then open http://127.0.0.1:8081

Sign in, set the numbers under **Places**, and invite a registrar and some officers under **People**. Until mail is set up, each invitation's link is printed in the terminal. This needs Node 22.15 or later, and one test script needs Python 3.

[NOTES.md](NOTES.md) has the rules, and says who may do what.

## Before you rely on it
- **A child is known only by its name,** so the app can't tell a mended name from another child's. Once a later application has been entered, only the registrar can add a child or change a child's name. That still allows the following, each of which leaves a line in the history.
  - The registrar can type a newcomer over any child, who then has that child's turn or place.
  - In the newest application, an officer can type a newcomer over a waiting child. While a sibling is still on the list, they can also add a declined "Ali" again as "Aly".
  - In any application, an officer can change the family's name, its contact details and a waiting child's grade. So another child with the same name could be given the turn, and a reservation follows the new grade.
  - A child can be entered in a second application, at the end of the list, under another spelling or another email address.
- **Names are compared by one simple rule,** for children and accounts alike. Case and spaces don't count, and I, İ, ı and i are one letter. Other accents, hyphens and spellings make another name, as do look-alike letters of another alphabet, so "Zoë" isn't "Zoe", and "Аdmin" with a Cyrillic А isn't "Admin". A pair that's already saved isn't pointed out, and that child can hold two places until someone withdraws or mends one of its applications.
- **A reservation can keep places empty** for up to a year at a time, while the family waits for a grade that may never open. The Offers screen lists them all. An officer can end one by withdrawing or correcting the family, and only the registrar can start it again.
- **A child can only be moved in its family's turn.** The new grade needs a free place that isn't proposed to, or reserved for, a family ahead, either now or once the old place is free. A family behind can lose its proposal or its reserved place to the move. A family ahead can only lose what it would if the child had declined, when the old place lets an even earlier family fit. The dialog names neither.
- **Disabling or demoting someone only ends their unused invitations,** which are those that they were the last to send. People who have already joined stay. So do invitations from before the app saved who sent them. So look through People when someone leaves.
- **A family can't be erased.** One that's withdrawn leaves the list, but its application, its contact details and its history stay, and everyone who signs in can read them. A correction can type over the contact details, but not over the names in the history.

## What's proved
Here "the registrar" includes admins. "The walk" is the app's pass down the list, which proposes places to each family in turn.

`stet prove` shows that no change to the saved data can break these rules, even from code that's added later. They're also checked on every save.
- No grade has more children offered or accepted than it has places.
- The children of an all-or-none family always have the same status, so they're offered every place at once, or none.
- A family gains a place in a grade in just two ways. It's offered exactly what the walk proposes, or one of its children who holds a place is moved there.
- A child who is moved there keeps its status, and that grade is left with at least as many free places as were proposed to, or reserved for, the families ahead, and as would be with the child's old place free.
- A family that gains a place while it has an open offer keeps its deadline, or gets a later one.
- A family only has a reservation while it's all or none, with two or more children who are all waiting.
- Only the registrar starts a reservation or changes its last day. An officer can only end one by changing the family so that it can't have one, as a withdrawal does.
- Only the registrar sets the places, sets a deadline or records a decline.
- Only the registrar gives, confirms or frees a place, or renames or moves a child who holds one.
- Only the registrar changes or removes a child who has declined or been withdrawn, or brings back a family that has left the list.
- Only the registrar adds or renames a child in any application but the newest. That doesn't stop an officer from removing a waiting child or changing its grade.
- Siblings keep their order, and a new one comes after them.
- A change that takes a family off the list removes none of the children who were waiting.
- The applications are numbered from 1 with no gaps, and none is removed or renumbered.
- Each family that changes gets a new line of history, and so does each grade whose places change. A line records the account and the time, and is never altered. Its wording, and the name that's shown for the account, are only tested.
- Each change to a family raises its revision, a number by which the server can tell that a screen is out of date.

These are proved of what the server does today, from the saved data to what it answers or saves.
- **The list** has every family that's waiting or has an open offer, and no other, in the order that they were entered, with positions from 1. A new family comes after all the others.
- **The walk** proposes to each family what it can take of the free places, less those proposed to or reserved for the families ahead. Siblings go in the order that the application lists them. Nobody is proposed a place for which a family ahead is left waiting, unless that family is all or none and doesn't fit.
- **The families behind** don't change what a family is proposed or reserves, even if they have reservations, so long as the free places stay the same. But a place that's been offered to one of them is no longer free, and that can block a family ahead later.
- **A reservation** keeps places just when the family doesn't fit and its last day isn't over. In each grade it keeps what the family needs, or what's left if that's less, and the list shows for which children and until when. Nobody behind is proposed or reserves a place in that grade until the family has all that it needs there. An offer never uses up a reserved place.
- **Starting or ending a reservation, or changing its last day,** changes no position, offer or accepted place. One that has ended or lapsed can't be given a new last day. A correction, an answer or putting back starts none. Each start is checked, as it's saved, against the effect that the registrar was shown. Working out that effect is only tested.
- **The blocking grades** are just those with fewer places left than the family needs, with both numbers. A child is left waiting just when its family has such a grade.
- **Each grade's figures** are right for its places, its free, proposed and reserved places, and its blocked families. Its counts of accepted, offered and waiting children are only tested.
- **An offer** goes to just the children whom the registrar confirmed, and those are the ones that the walk proposes. Its deadline is the date that was entered, unless the family had an open offer with a later one, which then stays.
- **An answer** changes just the children in the offer, so a waiting sibling stays waiting. If the offer is taken back, they wait again. Unless it's accepted, all of its places are free again. The registrar can always accept, decline or take back an open offer that they've just seen.
- **"One more place"** lists just the grades where it would give some family a proposal that brings it to two places or more, with the largest gain first. It names just the children who would gain or lose a proposal, with the right total. Adding the place changes the list in just that way.
- **Withdrawing one child** is only done to a child who has accepted. It frees that child's place and no other, and changes no sibling and no deadline.
- **Moving a child** changes just the grade of one child who is offered or accepted. No status, sibling, deadline or position changes. The old grade has one more free place, and the new one has one fewer. Every family ahead is then proposed, and reserves, just what it would had the child simply given up its old place. The registrar can always move such a child, in a family that they've just seen, if the new grade has a free place beyond those proposed to, or reserved for, the families ahead, both now and with the old place free.
- **Putting back** changes just the children whom the registrar chose, so a sibling's decline stands.
- **A correction** gives and frees no place. If it takes the family off the list, each child who was waiting is withdrawn, with the same name and grade. The form's warning of that is only tested.
- **A family that has changed since it was shown** can't be made an offer, or have an answer recorded, a child moved, one child withdrawn or its reservation changed. The same check for withdrawing a whole family, putting back, moving a deadline and correcting isn't proved.
- **A change to one family** leaves every other family's application, offer and places as they were, and setting the places changes none. What the walk proposes for them can still change. After a move that can happen even to a family ahead, as "Before you rely on it" says.

The compiler checks that only one function can open a family's saved contact details, and that function needs someone who is signed in.

### Where the proofs stop
- They trust Stet's store, which makes one change at a time, and its sign-in, which gives the caller's role. They trust the server's clock too: nothing is saved at a lapse, so setting it back past midnight would revive a reservation.
- They say nothing of a call that panics. They rely on a check, made on every call, that each stored family is under its own number and isn't split.
- They share a few one-line definitions with the code, such as which statuses hold a place, which families can have a reservation, which day it is in Dubai and each role's rank. Those are only tested.
- They can't tell a mended name from another person's. "Before you rely on it" says what that allows. That one child can't be entered twice, in the same application or another, is only tested, and so is which names count as the same.
- They end at the server. That the page draws its answers, and sends back what it drew, is only tested.
- That a valid change is accepted is only tested, apart from accepting, declining or taking back an offer, and moving a child.

Three rules are checked on every save, and aren't proved: a visitor changes no family or places, an officer can't set someone else's name, and no account is given a name that another has.

## What's only tested
`stet test --scripts` covers the rest, including:
- That the whole office agrees with a plain model, over generated steps by each role. That compares what's refused, the families, their deadlines and reservations, the list, each grade's figures, the effect of starting a reservation, "One more place" and who is in each family's history.
- Which dates a deadline or a last day may have, duplicates, what a correction and the places' form save, the history's wording, and the screens.
- Who may invite, disable and give roles, that an unused invitation ends when its sender is disabled or demoted, and that nothing a visitor is sent depends on whether a family has applied.
- Whom a reason names as having places reserved, whom a refused move names, the order of the reservations on the Offers screen, the warnings before one is ended, and that an open screen catches up with a lapse.
- That a phone shows each grade's free, proposed and reserved places in the Places table without scrolling sideways, and cuts off nothing about a reservation.
- Outdated screens, half-entered forms, people acting at once, lost replies and crashes.
- A list of 2,000 families, with 100 reservations. Each query reads the whole list, and an open screen runs its queries every two seconds so as to notice a lapse. So the app suits one school and not a district.

## Reading the code
Start with share/family.stet for the data, src/walk.stet for the walk, src/state.stet for what's saved, and src/rules.stet for the rules. src/access.stet says who may do what, and the other files in src/ export what the screens in site/src/ call. src/school.tests has the small school that most scenes use, and src/model.tests has the plain model.

The page uses Stet's look, data tables, dialogs, menus, toasts, tooltips and icons. It leaves out extra/sortable, since nobody may reorder the list; the combobox, since 15 grades fit a plain select; and tabs and panes, since each screen has its own address and scrolls as one page.

## Putting it online
Stet's pages are experimental, and `stet doc KNOWN.pages` lists their known bugs.

For a hosting service, run `stet release --verify --target x86_64-linux-gnu` and then `stet deploy docker`, which adds a Dockerfile and out/backup. Ship everything in out/, and give it these settings. `stet doc DEPLOY BACKUPS` has the rest.
- HOST=0.0.0.0 serves other machines, and PORT is 8080 by default. HOSTS lists the names that people call it by, separated by commas, such as notes.example.com or a router's nas.lan or nas.fritz.box. The server refuses any other, apart from an address or a local name such as localhost.
- STET_BEHIND_PROXY=https says that a proxy in front of it handles TLS. With no proxy, as on a local network, set it to `none`. Passwords and cookies then travel unencrypted.
- DATA is the folder that it saves in, which has to be on a disk that lasts. After the first start, set DATA_THERE=1, so that it won't start empty if that disk is missing. Back it up with `out/backup --from FOLDER --to NEW_FOLDER`, and never with cp.
- ADMIN_EMAIL and ADMIN_PASSWORD add an admin. Use an address that's yours, since its mail can reset the password. If no admin can sign in, a new address adds another.
- SMTP is the mail relay's HOST:PORT, and SMTP_LOGIN is user:password@HOST if it needs a login. MAIL_FROM is the sender's address, and SITE_URL is where a mail's links lead.

Data from before there were reservations opens with none, and older invitations have no sender. A release from before either refuses this one's data, so take a backup before upgrading.
