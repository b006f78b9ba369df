// Open offers, and recording how each one ends.
import calls { Seen }
import server/backend { Tx, User }
import ../share/answer { Answer }
import ../share/deadlines { school_day }
import ../share/family { Family, Version, names_and_grades }
import ./access
import ./state { State }

// The families that have an open offer, with the earliest deadline first.
export query awaited(user: User, db: State) -> List<Family> {
  access.families(db, user)
    .filter(family => family.has(:offered))
    .sorted_by(family => family.reply_by?.day_number() else 0)
}

export mutation record(
  user: User,
  edit db: State,
  edit tx: Tx,
  seen: Seen<Version>,
  answer: Answer,
) {
  access.check_registrar(tx, :record_answers)
  family = access.family_as_seen(db, user, seen)
  if answer.refusal(family, school_day(tx.now)) is some(reason) { fail calls.invalid(reason) }

  who = names_and_grades(family.children_who(:offered))
  db.save_family(tx, answer.applied_to(family), "{answer.wording} the offer for {who}.")
}
