// Correcting a family that's already entered. It keeps its position.
part correction_proofs

import calls { Edit }
import server/backend { Tx, User }
import ../share/family { Child, ChildId, Family, names_and_grades, places_held, spec_places }
import ../share/grades { Grade }
import ./access
import ./child_change { ChildChange }
import ./details { ChildDetails, Details, check_no_duplicate }
import ./reservations { ending_note }
import ./state { State, keeps_order }

export mutation save(
  user: User,
  edit db: State,
  edit tx: Tx,
  number: Int,
  change: Edit<Details>,
) -> Details {
  claim db.changes_only_family(old db, number)

  // Even the registrar's correction gives, confirms and frees no place.
  claim db.families.row(number)?.places() == (old db).families.row(number)?.places()

  // It starts and moves no reservation, and only ends one if the family can no longer have it.
  claim if (old db).families.row(number) is some(was) and db.families.row(number) is some(now) {
    now.reserved_until == was.reserved_until
      or (now.reserved_until is none and not now.may_reserve())
  }

  // If it takes the family off the list, each child who was waiting is withdrawn, and is otherwise
  // as it was.
  claim if (old db).families.row(number) is some(was)
      and db.families.row(number) is some(now)
      and not now.is_listed() {
    every child in was.children {
      child.status is not :waiting or now.children.has(Child { ..child, status: :withdrawn })
    }
  }

  saved = access.family(db, user, number)
  previous = Details(saved, access.contact(db, user, number))
  typed = change.over(previous)
  typed.check_ids_differ()
  correction = Correction(saved, typed)
  family = correction.family
  current = Details(family, typed.contact())
  if family == saved and current == previous { return current }

  // If several things are wrong, the first of these gives the refusal.
  correction.check_keeps_places()
  correction.check_may_take_new_child()
  correction.check_stays_together()
  access.check_may_correct(db, tx, number, correction.changes)
  check_no_duplicate(db, user, family, typed.contact(), fresh: correction.newly_named())

  var line = correction.describe(is_contact_changed: typed.contact() != previous.contact())
  if family.reserved_until is none { line.add(ending_note(saved, tx.now)) }
  prove every grade: Grade {
    places_held(family.children, grade) == places_held(saved.children, grade)
  }

  db.save_family(tx, family, line)
  db.save_contact(number, typed.contact())
  current
}

// ## What it does

// `family` is what `saved` becomes. `leaves_list` is true if the correction removes every child who
// was waiting, and nobody else keeps the family on the list.
data Correction { saved: Family, changes: List<ChildChange>, leaves_list: Bool, family: Family }

fn Correction.new(saved: Family, typed: Details) -> Correction {
  claim identical(result.saved, saved) and result.is_sound()

  changes = changes_to(saved.children, typed.children)
  leaves_list = saved.leaves_list_keeping(typed.children.map(it => it.id))
  children = changes.filter_map(change => child_after(change, leaves_list))
  proof children_follow_changes(saved.children, changes, leaves_list, children)
  var family = Family {
    ..saved,
    name: typed.name,
    accepts_partial: typed.accepts_partial,
    children,
  }

  if not family.may_reserve() { family.reserved_until = none }
  Correction { saved, changes, leaves_list, family }
}

// The saved children keep their order and status, however they're listed, and new ones come last.
fn changes_to(saved: [Child], rows: [ChildDetails]) -> List<ChildChange> {
  claim result.size >= saved.size and are_changes_to(result, saved)
  claim every i, child in saved {
    (result[i] is :kept(_, _)) == rows.any(it => it.id == child.id)
  }

  claim every row in rows { saved.any(it => it.id == row.id) or result.size > saved.size }

  added = rows.filter(row => not saved.any(it => it.id == row.id))
  saved.map(child => change_to(child, rows)) + added.map(row => ChildChange.added(row.waiting()))
}

fn change_to(child: Child, rows: [ChildDetails]) -> ChildChange {
  row = rows.first_where(it => it.id == child.id) else return :removed(child)
  :kept(child, Child { ..child, name: row.name, grade: row.grade })
}

// If the family leaves the list, its waiting children stay as withdrawn, so that it can be undone.
fn child_after(change: ChildChange, leaves_list: Bool) -> Child? {
  match change {
    :kept(_, child) | :added(child) => child
    :removed(child) if leaves_list and child.status is :waiting => Child {
      ..child,
      status: :withdrawn,
    }
    :removed(_) => none
  }
}

fn Correction.newly_named(self) -> List<ChildId> {
  @changes.filter(it => it.is_new_name()).map(it => it.child_id())
}

// ## What nobody may do

fn Correction.check_keeps_places(self) {
  if @changes.any(it => it.gives_up_place()) {
    fail calls.invalid(
      "A child who holds a place can't be removed or change grade here. The registrar can move the child to another grade from the family's page. To remove the child, ask the registrar to free the place first."
    )
  }
}

fn Correction.check_may_take_new_child(self) {
  if @changes.any(it => it is :added(_)) and not @saved.is_listed() {
    fail calls.invalid(
      "This family is no longer on the list, so a new child needs a new application."
    )
  }
}

// Leaving the list as all or none is a split even if the other children are withdrawn too, since
// those who were waiting couldn't then be put back alone.
fn Correction.check_stays_together(self) {
  if @family.is_split() or (@leaves_list and not @family.accepts_partial) {
    fail calls.invalid(
      "That would split an all-or-none family, since its children wouldn't all stand alike. Ask the registrar to return them to waiting first."
    )
  }
}

// ## Its line in the history

fn Correction.describe(self, is_contact_changed: Bool) -> Text {
  var sentences = List<Text>()
  if @family.name != @saved.name {
    sentences.push("Changed the name from {@saved.name} to {@family.name}.")
  }

  if @family.children.map(ChildDetails.new) != @saved.children.map(ChildDetails.new) {
    (previous, current) = (names_and_grades(@saved.children), names_and_grades(@family.children))
    sentences.push("Changed the children from {previous} to {current}.")
  }

  if @leaves_list {
    sentences.push(
      "Withdrew {names_and_grades(@saved.children_who(:waiting))}, which took the family off the list."
    )
  }

  if @family.accepts_partial != @saved.accepts_partial {
    would = if @family.accepts_partial { "would" } else { "wouldn't" }
    sentences.push("Noted that the family {would} accept a partial offer.")
  }

  if is_contact_changed { sentences.push("Changed the contact details or notes.") }
  sentences.join(" ")
}
