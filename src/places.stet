// How many new pupils each grade can take.
import calls { Edit, Seen }
import server/backend { Tx, User }
import ../share/grades { Grade, PlaceCount }
import ./access
import ./openings { Opening }
import ./state { State }
import ./waiting_list

pub data GradePlaces { key grade: Grade, places: PlaceCount }

fn saved_places(db: State) -> List<GradePlaces> {
  Grade.all.map(grade => GradePlaces { grade, places: db.places_in(grade) })
}

export query list(_user: User, db: State) -> List<GradePlaces> { saved_places(db) }

export mutation set(
  edit db: State,
  edit tx: Tx,
  change: Edit<List<GradePlaces>>,
) -> List<GradePlaces> {
  access.check_registrar(tx, :set_places)
  for wanted in change.over(saved_places(db)) {
    invariant db.history.size() >= (old db).history.size()
    invariant identical(db.places, (old db).places) or db.history.size() > (old db).history.size()

    set_grade(edit db, tx, wanted.grade, wanted.places)
  }

  saved_places(db)
}

// Adds the place only if it would still do what the registrar was shown.
export mutation add_one(user: User, edit db: State, edit tx: Tx, seen: Seen<Opening>) {
  access.check_registrar(tx, :set_places)
  grade = seen.value.grade
  seen.check_unchanged(
    Opening(waiting_list.listed_families(db, user), waiting_list.vacancies(db), grade)
  )
  places = PlaceCount.of(db.places_in(grade) + 1)
    else fail calls.invalid("{grade.label} can't have any more places.")
  set_grade(edit db, tx, grade, places)
}

fn set_grade(edit db: State, tx: Tx, grade: Grade, places: PlaceCount) {
  (previous, taken) = (db.places_in(grade), db.taken_in(grade))
  if places == previous { return }
  if places < taken {
    fail calls.invalid(
      "{grade.label} has {taken.with_noun("place", "places")} offered or accepted, so it can't go down to {places}."
    )
  }

  db.places.put(Int(grade), places)
  db.record(tx, none, "Changed the places in {grade.label} from {previous} to {places}.")
}
