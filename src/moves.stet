// Moving a child who holds a place to another grade.
import calls { Seen }
import server/backend { Tx, User }
import ../share/deadlines { school_day }
import ../share/family { ChildId, Version }
import ../share/grades { Grade }
import ./access
import ./state { State }
import ./walk { Turn, used_ahead }

// The child stays offered or accepted, and gives up its old place for one in the new grade.
export mutation move_child(
  user: User,
  edit db: State,
  edit tx: Tx,
  seen: Seen<Version>,
  child_id: ChildId,
  grade: Grade,
) {
  access.check_registrar(tx, :move_child)
  saved = access.family_as_seen(db, user, seen)
  at = saved.children.find_where(child => child.id == child_id and child.has_place())
    else fail calls.invalid("Only a child who has an offer or has accepted can be moved.")

  child = saved.children[at]
  if child.grade == grade {
    fail calls.invalid("{child.name} is already in {grade.label}.")
  }

  turns = access.turns(db, user, school_day(tx.now))
  if db.free_in(grade) <= used_ahead(turns, saved.number, grade) {
    fail calls.invalid(why_no_place(turns, saved.number, grade))
  }

  var family = copy saved
  family.children[at].grade = grade
  db.save_family(tx, family, "Moved {child.name} from {child.grade.label} to {grade.label}.")
}

// Of the families ahead that are due a place in the grade, the last is the one that would lose it.
fn why_no_place(turns: [Turn], number: Int, grade: Grade) -> Text {
  last = turns.last_where(
    it => it.family.number < number and it.proposed_in(grade) + it.reserved_in(grade) > 0
  ) else return "{grade.label} has no free place."

  how = if last.is_reserving { "reserved for" } else { "proposed to" }
  "The last free place in {grade.label} is {how} the {last.family.name} family, which is ahead of this one."
}
