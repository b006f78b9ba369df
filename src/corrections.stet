// Correcting a family that's already entered. It keeps its position.
import calls { Edit }
import server/backend { Tx, User }
import ../share/family { Child, Family, names_and_grades, places_held }
import ../share/grades { Grade }
import ./access
import ./details { ChildDetails, Details, check_no_duplicate }
import ./reservations { ending_note }
import ./state { State, keeps_order }

export mutation save(
  user: User,
  edit db: State,
  edit tx: Tx,
  number: Int,
  change: Edit<Details>,
) -> Details {
  claim db.changes_only_family(old db, number)

  // Even the registrar's correction gives, confirms and frees no place.
  claim db.families.row(number)?.places() == (old db).families.row(number)?.places()

  // It starts and moves no reservation, and only ends one if the family can no longer have it.
  claim if (old db).families.row(number) is some(was) and db.families.row(number) is some(now) {
    now.reserved_until == was.reserved_until
      or (now.reserved_until is none and not now.may_reserve())
  }

  // If it takes the family off the list, each child who was waiting is withdrawn, and is otherwise
  // as it was.
  claim if (old db).families.row(number) is some(was)
      and db.families.row(number) is some(now)
      and not now.is_listed() {
    every child in was.children {
      child.status is not :waiting or now.children.has(Child { ..child, status: :withdrawn })
    }
  }

  saved = access.family(db, user, number)
  previous = Details(saved, access.contact(db, user, number))
  typed = change.over(previous)
  typed.check_ids_differ()
  family = corrected(saved, typed)
  current = Details(family, typed.contact())
  if family == saved and current == previous { return current }

  check_correction(saved, family)
  access.check_may_correct(db, tx, saved, family)
  check_no_duplicate(db, user, family, typed.contact())
  var line = describe(saved, family, is_contact_changed: typed.contact() != previous.contact())
  if family.reserved_until is none { line.add(ending_note(saved, tx.now)) }
  prove every grade: Grade {
    places_held(family.children, grade) == places_held(saved.children, grade)
  }

  db.save_family(tx, family, line)
  db.save_contact(number, typed.contact())
  current
}

// The children keep their saved order and status, however they're listed, and new ones wait after
// them. If removing those who are waiting takes the family off the list, they stay as withdrawn, so
// that it can be undone. A reservation ends if the family can no longer have one.
fn corrected(saved: Family, typed: Details) -> Family {
  claim (result.number, result.revision, result.reply_by)
    == (saved.number, saved.revision, saved.reply_by)
  claim result.reserved_until == if result.may_reserve() { saved.reserved_until } else { none }
  claim keeps_order(saved.children, result.children)
  claim result.is_listed() or every child in saved.children {
    child.status is not :waiting or result.children.has(Child { ..child, status: :withdrawn })
  }

  // Only a new child can bring a family back to the list.
  claim saved.is_listed() or every child in result.children {
    child.status is not :waiting | :offered or not saved.children.any(it => it.id == child.id)
  }

  is_leaving = saved.leaves_list_keeping(typed.children.map(it => it.id))
  var children = List<Child>()
  for at, child in saved.children {
    invariant keeps_order(saved.children, children)
    invariant every kept in children { saved.children[..at].any(it => it.id == kept.id) }
    invariant every done in saved.children[..at] {
      if typed.children.any(it => it.id == done.id) {
        any it in children { it.status == done.status }
      } else {
        not is_leaving
          or done.status is not :waiting
          or children.has(Child { ..done, status: :withdrawn })
      }
    }

    if typed.children.first_where(it => it.id == child.id) is some(row) {
      children.push(Child { ..child, name: row.name, grade: row.grade })
    } else if is_leaving and child.status is :waiting {
      children.push(Child { ..child, status: :withdrawn })
    }
  }

  spec earlier = children
  for at, row in typed.children {
    invariant keeps_order(saved.children, children)
    invariant every it in earlier { children.has(it) }
    invariant (every done in typed.children[..at] { saved.children.any(it => it.id == done.id) })
      or children.any(it => it.status is :waiting)

    if not saved.children.any(it => it.id == row.id) { children.push(row.waiting()) }
  }

  family = Family { ..saved, name: typed.name, accepts_partial: typed.accepts_partial, children }
  if family.may_reserve() { family } else { Family { ..family, reserved_until: none } }
}

fn check_correction(saved: Family, family: Family) {
  if family.places() != saved.places() {
    fail calls.invalid(
      "A child who holds a place can't be removed or change grade here. The registrar can move the child to another grade from the family's page. To remove the child, ask the registrar to free the place first."
    )
  }

  has_new_child = family.children.any(child => not saved.children.any(it => it.id == child.id))
  if has_new_child and not saved.is_listed() {
    fail calls.invalid(
      "This family is no longer on the list, so a new child needs a new application."
    )
  }

  // Leaving the list as all or none is a split even if the other children are withdrawn too, since
  // those who were waiting couldn't then be put back alone.
  has_left_list = saved.is_listed() and not family.is_listed()
  if family.is_split() or (has_left_list and not family.accepts_partial) {
    fail calls.invalid(
      "That would split an all-or-none family, since its children wouldn't all stand alike. Ask the registrar to return them to waiting first."
    )
  }
}

fn describe(saved: Family, family: Family, is_contact_changed: Bool) -> Text {
  var changes = List<Text>()
  if family.name != saved.name {
    changes.push("Changed the name from {saved.name} to {family.name}.")
  }

  if family.children.map(ChildDetails.new) != saved.children.map(ChildDetails.new) {
    (previous, current) = (names_and_grades(saved.children), names_and_grades(family.children))
    changes.push("Changed the children from {previous} to {current}.")
  }

  if saved.is_listed() and not family.is_listed() {
    changes.push(
      "Withdrew {names_and_grades(saved.children_who(:waiting))}, which took the family off the list."
    )
  }

  if family.accepts_partial != saved.accepts_partial {
    would = if family.accepts_partial { "would" } else { "wouldn't" }
    changes.push("Noted that the family {would} accept a partial offer.")
  }

  if is_contact_changed { changes.push("Changed the contact details or notes.") }
  changes.join(" ")
}
