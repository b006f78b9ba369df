// Withdrawing a family or one child, and putting them back after a mistake. No family is ever
// deleted.
import calls { Seen }
import server/backend { Tx, User }
import ../share/family { Child, ChildId, Family, Status, Version, names_and_grades, places_held }
import ../share/grades { Grade }
import ./access
import ./details { check_no_duplicate }
import ./reservations { ending_note }
import ./state { State }

// The family's children for whom `moves` is true now have the status `to`, and the rest are as they
// were. Being withdrawn ends a reservation.
spec fn has_moved(
  db: State,
  before: State,
  number: Int,
  to: Status,
  moves: fn(Child) -> Bool,
) -> Bool {
  before.families.row(number) is some(was)
    and db.families.row(number) is some(now)
    and now == Family {
      ..was,
      children: now.children,
      revision: now.revision,
      reserved_until: if to is :withdrawn { none } else { was.reserved_until },
    }
    and now.children.size == was.children.size
    and every i, child in was.children {
      now.children[i] == if moves(child) { Child { ..child, status: to } } else { child }
    }
}

// This frees every place that the family holds, even one that it has accepted.
export mutation withdraw(user: User, edit db: State, edit tx: Tx, seen: Seen<Version>) {
  claim db.changes_only_family(old db, seen.value.number)
  claim if succeeds {
    has_moved(
      db,
      old db,
      seen.value.number,
      :withdrawn,
      it => it.status is :waiting | :offered | :accepted,
    )
  }

  // These are for the proofs of the saved data's rules.
  claim if succeeds and db.families.row(seen.value.number) is some(now) {
    every grade: Grade { places_held(now.children, grade) == 0 }
  }

  claim every grade: Grade { db.room(grade) >= (old db).room(grade) }

  family = access.family_as_seen(db, user, seen)
  if access.withdrawal_refusal(tx.role, family) is some(reason) { fail calls.forbidden(reason) }

  children = family.children.map(child => if child.has_left() {
    child
  } else {
    Child { ..child, status: :withdrawn }
  })

  prove every grade: Grade { places_held(children, grade) == 0 }
  db.save_family(
    tx,
    Family { ..family, children, reserved_until: none },
    "Withdrew the family's application." + ending_note(family, tx.now),
  )
}

// One child gives up a place that it has accepted.
export mutation withdraw_child(
  user: User,
  edit db: State,
  edit tx: Tx,
  seen: Seen<Version>,
  child_id: ChildId,
) {
  spec number = seen.value.number
  claim db.changes_only_family(old db, number)

  // That child is withdrawn and its place is free. Its siblings and any deadline are as they were.
  claim if succeeds {
    (old db).families.row(number) is some(was)
      and db.families.row(number) is some(now)
      and was.revision == seen.value.revision
      and now == Family { ..was, children: now.children, revision: now.revision }
      and now.children.size == was.children.size
      and any at, leaver in was.children {
        leaver.id == child_id
          and leaver.status is :accepted
          and now.children[at] == Child { ..leaver, status: :withdrawn }
          and (every i, child in was.children { i == at or now.children[i] == child })
          and every grade: Grade {
            db.room(grade) == (old db).room(grade) + if grade == leaver.grade { 1 } else { 0 }
          }
      }
  }

  access.check_registrar(tx, :withdraw_child)
  saved = access.family_as_seen(db, user, seen)
  at = saved.children.find_where(child => child.id == child_id and child.status is :accepted)
    else fail calls.invalid("Only a child who has accepted a place can be withdrawn alone.")

  var family = copy saved
  family.children[at].status = :withdrawn
  if family.is_split() {
    fail calls.invalid(
      "That would split an all-or-none family. First edit it, and note that the family would accept a partial offer."
    )
  }

  who = names_and_grades([saved.children[at]])
  db.save_family(tx, family, "Withdrew {who}, who had accepted a place.")
}

// The chosen children, who declined or were withdrawn, wait again in the family's original turn.
export mutation put_back(
  user: User,
  edit db: State,
  edit tx: Tx,
  seen: Seen<Version>,
  chosen: List<ChildId>,
) {
  claim db.changes_only_family(old db, seen.value.number)
  claim if succeeds {
    has_moved(
      db,
      old db,
      seen.value.number,
      :waiting,
      it => chosen.has(it.id) and it.status is :declined | :withdrawn,
    )
  }

  access.check_registrar(tx, :put_back)
  saved = access.family_as_seen(db, user, seen)
  returning = saved.children.filter(child => chosen.has(child.id) and child.has_left())
  if returning.is_empty() {
    fail calls.invalid("Choose a child who has declined or been withdrawn.")
  }

  children = saved.children.map(child => if chosen.has(child.id) and child.has_left() {
    Child { ..child, status: :waiting }
  } else {
    child
  })

  prove every grade: Grade {
    places_held(children, grade) == places_held(saved.children, grade)
  }

  family = Family { ..saved, children }
  if family.is_split() {
    fail calls.invalid("An all-or-none family is put back whole.")
  }

  contact = access.contact(db, user, family.number)
  check_no_duplicate(db, user, family, contact, fresh: returning.map(it => it.id))
  db.save_family(tx, family, "Put {names_and_grades(returning)} back on the list.")
}
