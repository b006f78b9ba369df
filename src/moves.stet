// Moving a child who holds a place to another grade.
import calls { Seen }
import server/backend { Tx, User }
import ../share/calendar { school_day }
import ../share/family { Child, ChildId, Family, Version, places_held }
import ../share/grades { Grade }
import ./access
import ./roles { Role }
import ./state { State, those_ahead_lose_nothing }
import ./walk { Turn, spec_used_ahead, used_ahead_is_a_part, used_ahead }

// The child stays offered or accepted, and gives up its old place for one in the new grade.
export mutation move_child(
  user: User,
  edit db: State,
  edit tx: Tx,
  seen: Seen<Version>,
  child_id: ChildId,
  grade: Grade,
) {
  spec number = seen.value.number
  claim db.changes_only_family(old db, number)

  // Only that child's grade changes. It held one place, which is now free, and it holds one other.
  claim if succeeds {
    (old db).families.row(number) is some(was)
      and db.families.row(number) is some(now)
      and was.revision == seen.value.revision
      and now == Family { ..was, children: now.children, revision: now.revision }
      and now.children.size == was.children.size
      and any at, mover in was.children {
        mover.id == child_id
          and mover.status is :offered | :accepted
          and mover.grade != grade
          and now.children[at] == Child { ..mover, grade }
          and (every i, child in was.children { i == at or now.children[i] == child })
          and every it: Grade {
            change = if it == mover.grade { 1 } else if it == grade { -1 } else { 0 }
            db.room(it) == (old db).room(it) + change
          }
      }
  }

  // No family joins the list or leaves it, so every position stands.
  claim every it: Int {
    db.families.row(it)?.is_listed() == (old db).families.row(it)?.is_listed()
  }

  // Every place that was proposed to a family ahead, or reserved for one, is still free.
  claim if succeeds and (old db).turns(school_day(tx.now)) returns turns {
    every it: Grade { db.room(it) >= spec_used_ahead(turns, number, it) }
  }

  // Every family ahead is proposed, and reserves, just what it would if the child had simply given
  // up its old place.
  claim if succeeds and db.turns(school_day(tx.now)) returns now {
    every left: Grade {
      if db.room(left) > (old db).room(left)
          and (old db).turns_with_one_more(left, school_day(tx.now)) returns given_up {
        every i, turn in given_up {
          turn.family.number >= number or (i < now.size and now[i].fares_as(turn))
        }
      }
    }
  }

  // If there's a place to spare, both now and once the old one is free, the registrar is never
  // refused.
  claim if (old db).families.row(number) is some(was)
      and was.revision == seen.value.revision
      and tx.role >= Role.registrar.rank()
      and (any it in was.children { it.id == child_id and it.status is :offered | :accepted })
      and (every it in was.children { it.id != child_id or it.grade != grade })
      and (old db).turns(school_day(tx.now)) returns turns
      and (old db).room(grade) > spec_used_ahead(turns, number, grade)
      and every it in was.children {
        if it.id == child_id
            and (old db).turns_with_one_more(it.grade, school_day(tx.now)) returns given_up {
          (old db).room(grade) > spec_used_ahead(given_up, number, grade)
        }
      } {
    succeeds
  }

  access.check_registrar(tx, :move_child)
  saved = access.family_as_seen(db, user, seen)
  at = saved.children.find_where(child => child.id == child_id and child.has_place())
    else fail calls.invalid("Only a child who has an offer or has accepted can be moved.")

  child = saved.children[at]
  if child.grade == grade {
    fail calls.invalid("{child.name} is already in {grade.label}.")
  }

  turns = access.turns(db, user, school_day(tx.now))
  prove every it: Grade { 0 <= spec_used_ahead(turns, number, it) <= db.room(it) } by {
    used_ahead_is_a_part(turns, number, it)
  }

  free = db.free_in(grade)
  if free <= used_ahead(turns, saved.number, grade) {
    due = last_due(turns, saved.number, grade)
      else fail calls.invalid("{grade.label} has no free place.")
    fail calls.invalid("The last free place in {grade.label} is {due}.")
  }

  // The old place may let a family ahead fit, which changes who is due the new grade's places.
  once_free = access.turns_with_one_more(db, user, child.grade, school_day(tx.now))
  prove every it: Grade {
    spec_used_ahead(once_free, number, it) <= db.room(it) + if it == child.grade { 1 } else { 0 }
  } by {
    used_ahead_is_a_part(once_free, number, it)
  }

  if free <= used_ahead(once_free, saved.number, grade) {
    due = last_due(once_free, saved.number, grade) else panic("a family ahead uses the free places")
    fail calls.invalid(
      "With {child.name}'s place in {child.grade.label} free, the last free place in {grade.label} would be {due}."
    )
  }

  var family = copy saved
  family.children[at].grade = grade
  prove every it: Grade {
    change = if it == child.grade { 1 } else if it == grade { -1 } else { 0 }
    places_held(family.children, it) == places_held(saved.children, it) - change
  }

  db.save_family(tx, family, "Moved {child.name} from {child.grade.label} to {grade.label}.")
  prove every it: Grade {
    change = if it == child.grade { 1 } else if it == grade { -1 } else { 0 }
    db.room(it) == (old db).room(it) + change
  }

  proof those_ahead_lose_nothing(old db, db, number, child.grade, school_day(tx.now))
}

// Of the families ahead that are due a place in the grade, the last is the one that would lose it.
fn last_due(turns: [Turn], number: Int, grade: Grade) -> Text? {
  last = try turns.last_where(
    it => it.family.number < number and it.proposed_in(grade) + it.reserved_in(grade) > 0
  )

  how = if last.is_reserving { "reserved for" } else { "proposed to" }
  "{how} the {last.family.name} family, which is ahead of this one"
}
