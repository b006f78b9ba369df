// Who may see and do what. Everyone who can sign in works in admissions, and may read everything.
import calls { Seen }
import time
import server/backend { Tx, User }
import server/private_rows
import ../share/family { Family, Version }
import ../share/grades { Grade }
import ./child_change { ChildChange }
import ./roles { Role }
import ./state { Contact, State }
import ./walk { Turn }

// What an admissions officer may not do.
pub table Duty   | wording: Str {
  set_places     | "set the places"
  make_offers    | "make or change an offer"
  reserve_places | "start, move or end a reservation"
  record_answers | "record an answer"
  move_child     | "move a child to another grade"
  withdraw_child | "withdraw a child who has accepted"
  put_back       | "put a family back on the list"
  correct_leaver | "change or remove a child who has declined or been withdrawn"
  rename_holder  | "rename a child who holds a place"
  name_children  | "add a child or change a child's name once a later application has been entered"
}

// An admin can do all that the registrar can.
pub fn is_registrar(rank: Int) -> Bool { rank >= Role.registrar.rank() }

pub fn check_registrar(tx: Tx, duty: Duty) {
  if not is_registrar(tx.role) {
    fail calls.forbidden("Only the registrar can {duty.wording}.")
  }
}

// Returns why someone of this rank may not withdraw the family, or none if they may.
pub fn withdrawal_refusal(rank: Int, saved: Family) -> Text? {
  if saved.children.all(child => child.has_left()) { return "This family has already left." }
  if is_registrar(rank) or saved.places().is_empty() { return none }
  "Only the registrar can withdraw a family that holds a place."
}

// Whether someone of this rank may add a child to the application, or change a child's name. In the
// newest one, that puts nobody ahead of another family.
pub fn may_name_children(db: State, rank: Int, number: Int) -> Bool {
  is_registrar(rank) or number == db.families.size()
}

// Refuses an officer the corrections that are the registrar's, in this order.
pub fn check_may_correct(db: State, tx: Tx, number: Int, changes: [ChildChange]) {
  // The app can't tell a typo that's mended from a place that's passed to another child.
  if changes.any(it => it.renames_holder()) { check_registrar(tx, :rename_holder) }

  // A child who has left could be entered again, in the family's original turn, once its row had
  // been removed or renamed. That would put it back on the list, which is the registrar's decision.
  if changes.any(it => it.alters_leaver()) { check_registrar(tx, :correct_leaver) }

  if changes.any(it => it.is_new_name()) and not may_name_children(db, tx.role, number) {
    check_registrar(tx, :name_children)
  }
}

// ## Reading
// Each of these takes a User, which a visitor's request doesn't have.

// Every family, in the order of the list.
pub fn families(db: State, _user: User) -> List<Family> { db.families.all().values() }

pub fn listed_families(db: State, _user: User) -> List<Family> { db.listed_families() }

pub fn turns(db: State, _user: User, today: time.Date) -> List<Turn> { db.turns(today) }

pub fn turns_with_one_more(db: State, _user: User, grade: Grade, today: time.Date) -> List<Turn> {
  db.turns_with_one_more(grade, today)
}

pub fn family(db: State, _user: User, number: Int) -> Family {
  claim succeeds == (db.families.row(number) is not none)
  claim if succeeds {
    identical(db.families.row(number), some(result))
      and result.number == number
      and not result.is_split()
  }

  saved = db.families.get(number) else fail calls.not_found("There's no application {number}.")
  state.check_sound(number, saved)
  saved
}

// Refuses a decision if the family has changed since it was shown.
pub fn family_as_seen(db: State, user: User, seen: Seen<Version>) -> Family {
  saved = family(db, user, seen.value.number)
  seen.check_unchanged(saved.version())
  saved
}

pub fn contact(db: State, _user: User, number: Int) -> Contact {
  stored = db.contacts.get(number) else fail calls.not_found("There's no application {number}.")
  stored.read(private_rows.read_as(state.office)) else panic("the office owns every contact")
}
