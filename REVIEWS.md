# Reviews

## 2027-01-08, at 84ff19c

Two bugs, both outside what's proved. I found no way to overfill a grade, split an all-or-none family, or make an offer that the walk doesn't propose.

### What I tried
All of it was on the built server, over HTTP and in Chromium.
- 10,000 random steps by an admin and an officer, with the list, each grade's counts and every move compared with a separate model. Then 5,000 more from eight callers at once, and a `kill -9` and restart after each batch.
- A visitor, an officer who tries the registrar's jobs, and a registrar who is demoted and then disabled with a dialog open.
- A move that's pressed twice, sent again after a restart, or confirmed while the server is down.
- Dialogs, forms and restored drafts while someone else changes the family or the places, and two tabs with a new family each.
- Names in Arabic, Chinese and Turkish, invisible names, odd email addresses, the drafted email, a browser in another time zone, and dates 365 and 366 days on.
- 2,000 families under one agent's address, with 1,945 offers made at once. No step took over four seconds.

I didn't try a deadline passing, a reservation lapsing or the clock being set back, since the built server uses the real clock.

### Bugs
**1. One child can hold two places, if its name is typed with and without a space, or in Turkish capitals.**
- **Input:** Grade 1 has two places. Add Haddad, with haddad@example.org and "Abdul Rahman" in Grade 1. Add Haddad again, with the same address and "Abdulrahman". Add Tanaka, with Yuki in Grade 1. Press "Offer to all who fit", and confirm.
- **Right answer:** The second application is refused, and Yuki gets the other place. NOTES.md says that a child can't be in two applications under one address, and that "two names are the same if they differ only in case, spacing or characters that can't be seen".
- **What it did:** It saved both with no warning, offered the child both places, and left Yuki waiting.
- These pairs are taken for two children too: "عبد الله" and "عبدالله", "王 伟" and "王伟", "Işık" and "IŞIK" (even within one application), and "İpek" and "ipek". "Mary Ann" with one space and with two is refused, as it should be.

**2. An officer can change which twin gets the one place.** This is minor, since it takes a hand-made call, and the history shows the new order.
- **Input:** Grade 7 has one place. A family that accepts a partial offer has T1 and then T2 in Grade 7, and a later application has been entered. An officer calls `corrections/save` with the same two children, with the same ids, in the other order.
- **Right answer:** T1 is still proposed. NOTES.md says that one place for two siblings "goes to the one entered first".
- **What it did:** It saved the change, and proposed T2 in place of T1.

### For the owner to decide
I saw each of these. They follow NOTES.md, but could hurt a family.
1. **Should a move be able to cost a family ahead its proposal?** Adams (all or none, Grades 1 and 2) is first, Baker (Grade 2) is second, and Chen is third and has been offered the only place in Grade 1. Grade 2 then gets two places, and Baker is proposed one. The registrar moves Chen's child to Grade 2. Adams now fits and is proposed the other place there, so Baker has none, while Chen, who is behind, has one. The dialog only warns about families further down.
2. **Should a move say who loses by it?** Okafor's Ada was moved to the last place in Grade 2, and Haddad, who was behind and all or none, lost the proposals for both its children. Nobody was named, before or after.
3. **Should removing a family's last waiting child be undoable?** Rossi's Gia has accepted, and Marco is waiting. An officer removes Marco in the form, and saves. With no warning, the family leaves the list. Even an admin is then refused adding him again or putting him back, and is told that he needs a new application.
4. **Should an officer be able to type over the contact details of a family that holds a place?** The drafted offer then goes to the new address. The history says only "Changed the contact details or notes", so the old address is gone.
5. **Should an officer be able to end a reservation?** Ticking "would accept a partial offer", saving and unticking it leaves the family as it was, but with no reservation, and its place is proposed to a family behind. The form warns of this, and the history records it.
6. **Should siblings be able to swap grades?** With one in Grade 5, one in Grade 6 and both grades full, the first move is refused, though the swap would overfill nothing.
7. **Are the other gaps in README.md's "Before you rely on it" acceptable?** The registrar can type a newcomer over an offered child, and an officer over a waiting child in the newest application. A reservation can keep a place empty for 365 days. Every officer can still read a withdrawn family's contact details.

## 2027-01-08, at 16f75d8

No new bug. The code hasn't changed since the review above, so its two bugs and seven questions are still open. This one looked where that didn't.

### What I tried
In scenes, which run the real page and server on a simulated clock:
- A deadline on each side of midnight in Dubai, a sibling added to an overdue offer, and the clock set back.
- A reservation that lapses while a dialog is open to make an offer, move its last day or end it. An offer that's taken back and made again while "Declined?" is being asked.
- Places and dates that are typed and abandoned, a sorted Places table that someone else changes, and two people who each remove a different sibling.
- A session that ends during a correction, and what stays on the device after Cancel and after signing out.
- Searches, a list that loses its last page under an open dialog, made-up addresses, and 200 random steps in Chromium from each of seven screens.

On the built server:
- Data from before reservations, the older release on today's data, and two servers on one folder.
- Each data file cut short, emptied, altered or removed after a `kill -9`. It either had every family or refused to start.
- Two admins who demote each other at once, 150 times. ADMIN_EMAIL set to a disabled admin, a registrar, an invitee and a new address.
- Invitations while the mail relay is down, through a crash, and with a refused address among good ones.
- Markup in names and notes, in each first screen that the server sends.
- 2,000 families, with 15 callers each running the list's queries every two seconds during 388 offers. No round of queries took a second.

I couldn't try `out/backup` or the Dockerfile, since `stet deploy docker` needs a tool that this copy of Stet lacks.

### For the owner to decide
I saw each of these. None breaks a rule in NOTES.md.
1. **Should disabling someone end the invitations that they sent?** The registrar invites another address of her own as an officer, and an admin then disables her. Six days later the link still works, and the new account reads a family's contact details and withdraws another family. People lists the invitation, but not who sent it.
2. **Should a name that only looks like another's be refused?** The registrar can invite "Аdmin", with a Cyrillic А. The history shows just names, so that account's changes read as the admin's.
3. **Should the registrar be able to enable an officer whom an admin disabled?** She can, and the officer signs in again. NOTES.md only says that she may "invite or disable officers".
4. **Should the sender be told when an invitation can't be delivered?** When the relay refuses the address, People still says "invited", and only the server's log says that the mail was given up.
5. **Is it acceptable that setting the clock back revives a reservation?** README.md names this gap. Okafor's reservation lapsed at midnight, and Yuki, who was behind, was offered its place. The clock then went back five minutes, and her offer was taken back. The place was reserved for Okafor again, and Yuki wasn't proposed.
6. **Should an overdue offer's email still be drafted as it is?** On March 2 it says "Please let us have your answer by Mar 1, 2027".
