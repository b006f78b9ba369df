// Open offers, and recording how each one ends.
import calls { Seen }
import server/backend { Tx, User }
import ../share/answer { Answer }
import ../share/calendar { school_day }
import ../share/family { Child, Family, Status, Version, names_and_grades, places_held }
import ../share/grades { Grade }
import ./access
import ./roles { Role }
import ./state { State }

// The families that have an open offer, with the earliest deadline first.
export query awaited(user: User, db: State) -> List<Family> {
  access.families(db, user)
    .filter(family => family.has(:offered))
    .sorted_by(family => family.reply_by?.day_number() else 0)
}

// What an answer does to a family. This doesn't use Answer's table, so that it checks that too.
spec fn is_answered(was: Family, now: Family, answer: Answer) -> Bool {
  outcome: Status = match answer {
    :accepted => :accepted
    :declined | :no_reply => :declined
    :waits_for_all | :taken_back => :waiting
  }

  accepts_partial = was.accepts_partial and answer is not :waits_for_all
  now == Family { ..was, children: now.children, revision: now.revision, accepts_partial }
    and now.children.size == was.children.size
    and every i, child in was.children {
      now.children[i]
        == if child.status is :offered { Child { ..child, status: outcome } } else { child }
    }
}

export mutation record(
  user: User,
  edit db: State,
  edit tx: Tx,
  seen: Seen<Version>,
  answer: Answer,
) {
  spec number = seen.value.number

  // The answer is saved for just the children who were in the offer that the registrar saw.
  claim if succeeds {
    (old db).families.row(number) is some(was)
      and db.families.row(number) is some(now)
      and was.revision == seen.value.revision
      and is_answered(was, now, answer)
  }

  claim db.changes_only_family(old db, number)

  // Unless the offer is accepted, each place in it is free again. No other place is.
  claim if succeeds and (old db).families.row(number) is some(was) {
    every grade: Grade {
      offered = was.children.count(child => child.grade == grade and child.status is :offered)
      db.room(grade) == (old db).room(grade) + if answer is :accepted { 0 } else { offered }
    }
  }

  // The registrar can always accept, decline or take back an open offer.
  claim if (old db).families.row(number) is some(was)
      and was.revision == seen.value.revision
      and was.has(:offered)
      and tx.role >= Role.registrar.rank()
      and answer is :accepted | :declined | :taken_back {
    succeeds
  }

  access.check_registrar(tx, :record_answers)
  family = access.family_as_seen(db, user, seen)
  if answer.refusal(family, school_day(tx.now)) is some(reason) { fail calls.invalid(reason) }

  prove every grade: Grade {
    places_held(family.children, grade)
      == family.children.count(child => child.grade == grade and child.status is :offered)
        + family.children.count(child => child.grade == grade and child.status is :accepted)
  }

  who = names_and_grades(family.children_who(:offered))
  db.save_family(tx, answer.applied_to(family), "{answer.wording} the offer for {who}.")
}
