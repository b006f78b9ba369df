# Notes

## Open questions about the spec
There are none.

## Rules that must always hold
1. A family that wants to stay together is offered every place at once, or none.
2. No grade has more children offered or accepted than it has places, however many offers are made at the same time.
3. A family that's passed over keeps its position. A new family joins at the end.
4. A declined offer frees all of its places.
5. Nobody is offered a place that a family ahead of them could take now.
6. Every change to a family or to the places is recorded with who made it, and that record is never altered.
7. Withdrawing one child frees that child's place, and changes no other child.
8. Making an offer never brings an open offer's deadline forward.
9. An officer can't put a new name among the children of any application but the newest.
10. A place that's reserved for a family is never offered to a family behind it.
11. A reservation never changes what's proposed to a family ahead, or anyone's position, offer or accepted place.
12. No place is reserved once its reservation has ended or lapsed.
13. A child who is moved to another grade holds exactly one place, before and after.
14. Moving a child changes no other child, no deadline and no family's position.
15. A move leaves every family ahead just what it would be proposed, or would reserve, had the child simply given up its old place.
16. A correction never reorders siblings, or erases a waiting child in taking its family off the list.
17. Nobody joins by an invitation whose sender has since been disabled or demoted, unless it's from before senders were saved.
18. Each person does only their own job:

| Who | May |
|-|-|
| A visitor | Sign in, and see nothing else. Nobody joins without an invitation, and families have no accounts. |
| An admissions officer | See every family, offer, reservation and grade. Enter and correct families, and withdraw one that holds no place. |
| The registrar | Do all that, and set the places, make offers, take them back, record answers, move a child who holds a place to another grade, start, move or end a reservation, withdraw any family or one child who has accepted, put them back, correct a child who holds a place or has left, add or rename a child in an application that isn't the newest, and invite or disable officers. |
| An admin | Do all that, and give out roles. An admin can demote or disable another. |

## Other rules
- There's one list for all school years, and one number of places for each grade from Pre-K to Grade 12.
- The list is in the order in which families were entered. There's no priority for staff children or for siblings of pupils, and nobody can move a family up or down it.
- Nobody is offered a place out of turn. The registrar can offer what the walk proposes, to any of the proposed families and in any order, and nothing else. The only other way to a place is a move from another grade.
- Unless a family that's passed over has a reservation, the places that it can't use go to the next family that fits.
- The registrar enters each grade's places for new pupils, up to 999. Its free places are those less the ones offered or accepted, so the number can't be set below what's taken.
- On a phone, the Places table shows each grade's free places, and how many of them are proposed and reserved, without scrolling sideways. Each grade's tile has those three figures too.
- An application has from 1 to 20 children.
- A child can't be in two applications under the same email address, unless it has left one of them. That goes for two families who share an agent's address too, so the second child of one name is refused until a surname is added. Nor can one application have a name twice, even if one of the two has left.
- Two names are the same, for children and accounts alike, if they differ only in case, spaces or characters that can't be seen. Spaces don't count at all, and I, İ, ı and i are one letter.
- If saved data already has one name twice, both children or accounts stay as they are, and their families can be corrected, offered places and withdrawn as usual. A change that adds, renames or puts back one of the two, or invites one again, is refused unless it mends the pair.
- If there's one place for two siblings whose family accepts a partial offer, it goes to the one entered first.
- Positions count the families that are waiting or have an open offer.
- Several offers that are confirmed together are all made, or none is.
- An offer has a deadline, from today in Dubai to 365 days on. The app sends nothing to families, but a family's page drafts the offer in your own mail program.
- If a place opens for a waiting sibling while a partial offer is open, offering it adds it to that offer, and the children get one answer. The deadline becomes the later of the old date and the one entered, for each family on its own. The dialog shows the old date first, and the history and the drafted email give the one that applies.
- "Move the deadline" can bring a date forward, as well as put it off.
- An overdue offer holds its places until the registrar records an answer, so a late acceptance still counts. "No reply" is a decline, and can only be recorded after the deadline.
- When a family declines, the children in that offer leave the list, and any sibling who was still waiting stays. A family that declines a partial offer can instead wait for every place at once, at the same position, unless one of its children has already accepted or left.
- An offer that's taken back frees its places, and the family waits at the same position.
- "One more place" lists each grade where one would admit siblings together, or let a child join a sibling. It also names whoever would then be passed over, so the gain can be none, or less. Both of its walks have the reservations in them, and a place that would only be reserved admits nobody.
- A correction keeps the family's position, and the children's order, with new ones last. If it only lists them in another order, nothing is saved. It can't remove a child who holds a place or change that child's grade, and its refusal points to the move. Nor can it add a child to a family that's no longer on the list.
- When a correction takes a family off the list, the waiting children that it removes stay in the application as withdrawn, with the names and grades that they had. The form warns of that first, and the history names them. The registrar can then put them back, or remove them for good. If that correction also makes the family all or none, it's refused as a split, even where the other children are withdrawn too.
- Once a later application has been entered, whatever has become of it, only the registrar can add a child to a family or change a child's name, even its case or spacing. The form tells an officer so before they type, and a refusal saves nothing. An officer can still remove a waiting child.
- Only the registrar can rename a child who holds a place, since that could pass the place to another child.
- Only the registrar can change or remove a child who has declined or been withdrawn, since it could then be entered again in the family's original turn.
- Withdrawing a family frees every place that it holds, even an accepted one. No family is ever deleted.
- The registrar can withdraw one child who has accepted, after confirming, unless the family has changed since it was shown. Its siblings, any open offer and the family's turn stay as they were. An all-or-none family of two or more first has to be noted as accepting a partial offer.
- The registrar can undo a decline or a withdrawal, for the children that they choose, or for the whole of an all-or-none family. Those children then wait in the family's original turn, so the families behind move down again.
- Nobody can be invited under a name that another account has, even a disabled one, since the history shows just names. The admins that the settings add are Admin, Admin 2 and so on.
- Disabling or demoting someone ends every unused invitation that they were the last to send, whatever role it gives. It goes from People, and its address and name can be invited again. Undoing the change doesn't bring it back. An invitee who asks for a new link keeps the same sender.
- What's typed about a family stays on the device, through a reload, until it's saved or canceled, or the person signs out.

### Moving a child to another grade
- From a family's page, the registrar can move one child who has an offer or has accepted, by choosing another grade and confirming. That goes for an all-or-none family too, and for one that's off the list. It's refused if the family has changed since it was shown.
- The child stays offered or accepted, and an open offer keeps its deadline, even one that has passed. The old place is free at once. If the child later waits again, it's for the new grade.
- A child, offered or accepted, is only moved in its family's turn. The new grade needs a free place that isn't proposed to, or reserved for, a family ahead, both as the list stands and with the child's old place counted as free. A family that's off the list has its original turn.
- The old place goes to the walk as usual. If it lets a family fit, a later one can lose its proposal in another grade, as it would after a decline.
- The move can take a place that's proposed to, or reserved for, a family behind, or proposed to the child's own waiting sibling.
- A refusal says why, and saves nothing. It names the family ahead that would have lost the place. If the grade has none to spare as the list stands, that's the reason given.
- The history gets one line, with the child and both grades.

### Reservations
- The registrar can start one for an all-or-none family of two or more children who are all waiting, even if it fits now. A family has one at a time.
- Its last day is from today in Dubai to 365 days on, and the form suggests 30. While it's running, the registrar can move that day within the same limits, or end it.
- Before confirming, the registrar sees which places it would reserve now, and which children would lose or gain a proposal. It's refused if the family or that effect has changed since.
- A family that fits at its turn is proposed as usual, and reserves nothing. Otherwise it reserves, in each grade, the smaller of what it needs and what those ahead have left, for its children in the order that they were entered. Reservations are served in the list's order.
- That's worked out on every walk, so it gathers places as they open, and follows a corrected grade or an added child. A reserved place isn't promised: it still counts as free, the registrar can cut it, and a family ahead that comes to fit takes it.
- A reservation lapses when its last day ends in Dubai, by the server's clock, and open screens catch up by themselves. A lapse has no line in the history.
- It ends when the family is made an offer, is withdrawn, or is corrected by anyone to accept a partial offer or to have one child. The correction form, and the dialogs for an offer and a withdrawal, warn of that first. The change's own line in the history says so. Undoing the change doesn't bring it back.
- The list and the family's page show its last day, the children who have a place reserved, and the grades that still block the family.
- A family that's short in a grade where places are reserved ahead of it is blocked by that grade, and its reason names each family that they're reserved for.
- The Offers screen lists every running reservation, the soonest to lapse first, with ties in the list's order.
