# Notes

## Open questions about the spec
There are none.

## Rules that must always hold
1. A family that wants to stay together is offered every place at once, or none.
2. No grade has more children offered or accepted than it has places, however many offers are made at the same time.
3. A family that's passed over keeps its position. A new family joins at the end.
4. A declined offer frees all of its places.
5. Nobody is offered a place that a family ahead could take now, or that's reserved for one.
6. Making an offer never brings an open offer's deadline forward.
7. A reservation never changes what's proposed to a family ahead, or anyone's position, offer or accepted place. It keeps no place once it has ended or lapsed.
8. A child who is moved to another grade holds exactly one place, before and after. No status, sibling, deadline or position changes. Every family ahead is proposed, and reserves, just what it would had the child simply given up its old place.
9. Withdrawing one child frees that child's place, and changes no other child, deadline or position.
10. A correction keeps the children's order, with new ones last. If it takes the family off the list, the waiting children that it removes stay as withdrawn, with the names and grades that they had.
11. Every change to a family or to the places is recorded with who made it, and that record is never altered.
12. Nobody joins without an invitation, or by one whose last sender has since been disabled or demoted, unless it's from before senders were saved.
13. Each person does only their own job:

| Who | May |
|-|-|
| A visitor | Sign in, and see nothing else. Families have no accounts. |
| An admissions officer | See everything about the families and the places. Enter and correct families, and withdraw one that holds no place. |
| The registrar | Also set the places, make or change offers, record answers, move a child, start, change or end a reservation, withdraw any family or one child who has accepted, put them back, and invite or disable officers. |
| An admin | Also give out roles, and demote or disable another admin. |

14. Three corrections are the registrar's alone, since each could give one child another's place or turn:
    - renaming a child who holds a place;
    - changing or removing a child who has declined or been withdrawn;
    - adding a child, or changing even the case or spacing of a child's name, once a later application has been entered, whatever has become of that one.

## Other rules

### The list and the places
- There's one list for all school years, with no priority for anyone, and nobody can reorder it. Positions count the families that are waiting or have an open offer.
- Each grade from Pre-K to Grade 12 has up to 999 places for new pupils. Its free places are those that aren't offered or accepted, and its number can't be set below what's taken.
- If there's one place for two siblings whose family accepts a partial offer, it goes to the one entered first.
- "One more place" lists each grade where one would admit siblings together, or let a child join a sibling, with the largest gain first and ties in the grades' order. It names whoever would then be passed over, so the gain can be none, or less. A place that would only be reserved admits nobody.
- Each grade's tile shows its free, proposed and reserved places. So does the Places table, even on a phone, without scrolling sideways.
- A decision is refused if what it rests on has changed since it was shown. A refusal says why, and saves nothing.

### Applications and corrections
- An application has from 1 to 20 children, and no name twice, even if one of the two has left.
- A child can't be in two applications under one email address, unless it has left one of them. That goes for two families who share an agent's address too.
- A pair of names that's already saved, for children or accounts, only stops a change that adds, renames, puts back or re-invites one of the two without mending the pair.
- A correction can't remove a child who holds a place or change that child's grade, add a child to a family that has left the list, or split an all-or-none family. Taking a family off the list and making it all or none in one save always counts as a split.
- If a correction has several things wrong, it's refused for the first. Those three come first, in that order, then rule 14's three, and then a duplicate. The refusal about a held place points to the move.
- A correction that only lists the children in another order saves nothing.
- The form warns an officer of the limit on names, and warns anyone whose save would take the family off the list. The history names the children who are then withdrawn.
- If the registrar's form removes a child who is withdrawn, her save removes that child for good, even if someone else withdrew the child while the form was open.
- What's typed about a family stays on the device, through a reload, until it's saved or canceled, or the person signs out.

### Offers and answers
- The registrar can offer just what the walk proposes, to any of the proposed families and in any order. Offers that are confirmed together are all made, or none is.
- An offer's deadline, like a reservation's last day, is from today in Dubai to 365 days on. The registrar can move either of them both ways.
- If a waiting sibling is offered a place while a partial offer is open, the children get one answer. That family's deadline becomes the later of the old date, which the dialog shows, and the one entered.
- An overdue offer holds its places until the registrar records an answer, so a late acceptance still counts. "No reply" is a decline, and can only be recorded after the deadline.
- When a family declines, the children in that offer leave the list, and a waiting sibling stays. It can instead turn down a partial offer and wait for every place at once, unless one of its children has accepted or left.
- An offer that's taken back frees its places, and the family waits at the same position.

### Withdrawing and putting back
- Withdrawing a family frees every place that it holds, even an accepted one.
- Before one child is withdrawn from an all-or-none family of two or more, the family has to be noted as accepting a partial offer.
- The registrar can undo a decline or a withdrawal, for the children that they choose, or for the whole of an all-or-none family. Those children wait in the family's original turn.

### Moving a child to another grade
- Any child who has an offer or has accepted can be moved, even in an all-or-none family. A family that's off the list moves in its original turn.
- A move can take a place that's proposed to the child's own waiting sibling. If the child later waits again, it's for the new grade.
- A refusal names the family ahead that would have lost the place. If the grade has none to spare as the list stands, that's the reason given.
- The history gets one line, with the child and both grades.

### Reservations
- One can be started for an all-or-none family of two or more children who are all waiting, even if it fits now. A family has one at a time, and the form suggests 30 days.
- Before confirming, the registrar sees which places it would reserve now, and which children would lose or gain a proposal.
- A family that fits is proposed as usual, and reserves nothing. Otherwise it reserves, in each grade, the smaller of what it needs and what those ahead have left, for its children in the order that they were entered. That's worked out on every walk, so it follows a correction.
- A reserved place isn't promised. It still counts as free, the registrar can cut it, and a family ahead that comes to fit takes it.
- It lapses when its last day ends in Dubai, with no line in the history, and open screens catch up by themselves.
- It also ends when the family is made an offer, is withdrawn, or is corrected to accept a partial offer or to have one child. The page warns of that first, and the change's line in the history says so. Undoing the change doesn't bring it back.
- The list and the family's page show its last day, the children who have a place reserved, and the grades that still block the family. A family that it blocks is told whom the places are reserved for.
- The Offers screen lists the running reservations, the soonest to lapse first, with ties in the list's order.

### Accounts
- Nobody can be invited under a name that another account has, even a disabled one, since the history shows just names. The admins that the settings add are Admin, Admin 2 and so on.
- An invitation that's deleted, or ended under rule 12, goes from People for good, and its address and name can be invited again. An invitee who asks for a new link keeps the same sender.
