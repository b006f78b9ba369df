// Making the offers that the walk proposes.
import calls { Seen }
import time
import zone
import server/backend { Tx, User }
import ../share/deadlines { latest_deadline, school_day }
import ../share/family { ChildId, Family, Version, names_and_grades }
import ../share/grades { Grade }
import ./access
import ./state { State }
import ./waiting_list
import ./walk { offer_places }

// What the registrar saw proposed for a family.
pub data Proposal { key number: Int, revision: Int, children: List<ChildId> }

// Makes all of these offers, or none of them if any is no longer what the walk proposes.
export mutation make(
  user: User,
  edit db: State,
  edit tx: Tx,
  seen: Seen<List<Proposal>>,
  reply_by: time.Date,
) {
  access.check_registrar(tx, :make_offers)
  check_deadline(reply_by, tx.now)
  chosen = Set.of(seen.value.map(proposal => proposal.number))
  if chosen.is_empty() { fail calls.invalid("There's nobody to make an offer to.") }

  current = proposals(db, user).filter(proposal => chosen.has(proposal.number))
  seen.check_unchanged(current, "The list has changed since you saw it, so no offer was made.")
  offer_to(edit db, tx, user, chosen, reply_by)
}

fn proposals(db: State, user: User) -> List<Proposal> {
  waiting_list.turns(db, user)
    .map(turn => Proposal {
      number: turn.family.number,
      revision: turn.family.revision,
      children: turn.proposed().map(child => child.id),
    })
    .filter(proposal => not proposal.children.is_empty())
}

// The families that weren't chosen have their turn too, so that their places are left for them.
fn offer_to(edit db: State, tx: Tx, user: User, chosen: Set<Int>, reply_by: time.Date) {
  var left = waiting_list.vacancies(db)
  for number in db.families.all().keys() {
    invariant every grade: Grade { left.of(grade) <= db.room(grade) }
    invariant every line: Int {
      (old db).history.row(line) is none or db.history.row(line) is not none
    }

    invariant every other: Int {
      identical(db.families.row(other), (old db).families.row(other))
        or db.is_recorded(old db, other)
    }

    family = access.family(db, user, number)
    children = offer_places(family, edit left)
    if not chosen.has(number) { continue }

    offered = Family { ..family, children, reply_by }
    who = names_and_grades(offered.children_who(:offered))
    db.save_family(tx, offered, "Made an offer for {who}, to be answered by {in_words(reply_by)}.")
  }
}

export mutation move_deadline(
  user: User,
  edit db: State,
  edit tx: Tx,
  seen: Seen<Version>,
  reply_by: time.Date,
) {
  access.check_registrar(tx, :make_offers)
  family = access.family_as_seen(db, user, seen)
  if not family.has(:offered) { fail calls.invalid("This family has no open offer.") }
  check_deadline(reply_by, tx.now)
  db.save_family(tx, Family { ..family, reply_by }, "Moved the deadline to {in_words(reply_by)}.")
}

fn check_deadline(reply_by: time.Date, now: Moment) {
  if reply_by < school_day(now) {
    fail calls.invalid("That date has already passed.", field: "reply_by")
  }

  if reply_by > latest_deadline(now) {
    fail calls.invalid("Choose a date within a year.", field: "reply_by")
  }
}

fn in_words(day: time.Date) -> Text { zone.format("%b %-d, %Y", day.start_of_day()) }
