// How many new pupils each grade can take.
import calls { Edit, Seen }
import server/backend { Tx, User }
import ../share/calendar { school_day }
import ../share/grades { Grade, PlaceCount }
import ./access
import ./openings { Opening }
import ./state { State, about_places }

pub data GradePlaces { key grade: Grade, places: PlaceCount }

fn saved_places(db: State) -> List<GradePlaces> {
  Grade.all.map(grade => GradePlaces { grade, places: db.places_in(grade) })
}

export query list(_user: User, db: State) -> List<GradePlaces> { saved_places(db) }

export mutation set(
  edit db: State,
  edit tx: Tx,
  change: Edit<List<GradePlaces>>,
) -> List<GradePlaces> {
  claim identical(db.families, (old db).families)

  access.check_registrar(tx, :set_places)
  for wanted in change.over(saved_places(db)) {
    invariant db.history.sum_change((old db).history, about_places) is some(lines)
      and lines >= db.grades_changed(old db)
      and (identical(db.places, (old db).places) or lines >= 1)

    spec previous = db
    set_grade(edit db, tx, wanted.grade, wanted.places)
    proof one_grade_more(old db, previous, db, wanted.grade)
  }

  saved_places(db)
}

// Adds the place only if it would still do what the registrar was shown.
export mutation add_one(user: User, edit db: State, edit tx: Tx, seen: Seen<Opening>) {
  claim identical(db.families, (old db).families)
  claim if succeeds {
    every it: Grade {
      db.places_in(it) == (old db).places_in(it) + if it == seen.value.grade { 1 } else { 0 }
    }
  }

  // The list then changes in just the way that the registrar was shown.
  spec today = school_day((old tx).now)
  claim if succeeds and (old db).turns(today) returns now and db.turns(today) returns then {
    seen.value.compares(now, then)
  }

  access.check_registrar(tx, :set_places)
  grade = seen.value.grade
  seen.check_unchanged(
    Opening(access.listed_families(db, user), db.vacancies(), school_day(tx.now), grade)
  )
  places = PlaceCount.of(db.places_in(grade) + 1)
    else fail calls.invalid("{grade.label} can't have any more places.")
  set_grade(edit db, tx, grade, places)
}

fn set_grade(edit db: State, tx: Tx, grade: Grade, places: PlaceCount) {
  claim if succeeds { db.places_in(grade) == places }
  claim every other: Grade {
    other == grade or db.places_in(other) == (old db).places_in(other)
  }

  (previous, taken) = (db.places_in(grade), db.taken_in(grade))
  if places == previous { return }
  if places < taken {
    fail calls.invalid(
      "{grade.label} has {taken.with_noun("place", "places")} offered or accepted, so it can't go down to {places}."
    )
  }

  db.places.put(Int(grade), places)
  db.record(tx, none, "Changed the places in {grade.label} from {previous} to {places}.")
}

proof fn one_grade_more(start: State, before: State, after: State, grade: Grade) {
  require every other: Grade {
    other == grade or after.places_in(other) == before.places_in(other)
  }

  claim after.grades_changed(start) <= before.grades_changed(start) + 1

  count_differs_at(
    Grade.all,
    Int(grade),
    it => after.places_in(it) != start.places_in(it),
    it => before.places_in(it) != start.places_in(it),
  )
}
