// Entering families, and looking them up.
import server/backend { Now, Tx, User }
import ../share/calendar { school_day }
import ../share/family { Child, Family }
import ./access
import ./details { Details, check_no_duplicate }
import ./state { Contact, State }

pub data FamilyFile {
  family: Family,
  details: Details,
  may_withdraw: Bool,
  may_name_children: Bool,
  has_reservation: Bool,
}

export query all(user: User, db: State) -> List<Family> { access.families(db, user) }

export query one(user: User, now: Now, db: State, number: Int) -> FamilyFile {
  family = access.family(db, user, number)
  FamilyFile {
    family,
    details: Details(family, access.contact(db, user, number)),
    may_withdraw: access.withdrawal_refusal(user.role, family) is none,
    may_name_children: access.may_name_children(db, user.role, number),
    has_reservation: family.has_reservation(school_day(now)),
  }
}

// Puts a family at the end of the list, and returns its number.
export mutation add(user: User, edit db: State, edit tx: Tx, entered: Details) -> Int {
  // It comes after every family that there is, and leaves them as they were.
  claim if succeeds and (old db).is_numbered() {
    every other: Int { (old db).families.row(other) is none or other < result }
  }

  claim if succeeds {
    db.changes_only_family(old db, result)
      and db.families.row(result) is some(added)
      and added.accepts_partial == entered.accepts_partial
      and added.children == entered.children.map(it => Child {
        id: it.id,
        name: it.name,
        grade: it.grade,
        status: :waiting,
      })
  }

  number = db.families.size() + 1
  if db.families.has(number) { panic("families are numbered from 1, with no gaps") }

  family = Family {
    number,
    name: entered.name,
    accepts_partial: entered.accepts_partial,
    children: entered.children.map(child => child.waiting()),
    entered_at: tx.now,
  }

  entered.check_ids_differ()
  check_no_duplicate(db, user, family, entered.contact(), fresh: family.children.map(it => it.id))
  db.save_family(tx, family, "Added the family to the waiting list.")
  db.save_contact(number, entered.contact())
  number
}
