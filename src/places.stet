// How many new pupils each grade can take.
import calls { Edit }
import server/backend { Tx, User }
import ../share/grades { Grade, PlaceCount }
import ./access
import ./state { State }

pub data GradePlaces { key grade: Grade, places: PlaceCount }

fn saved_places(db: State) -> List<GradePlaces> {
  Grade.all.map(grade => GradePlaces { grade, places: db.places_in(grade) })
}

export query list(_user: User, db: State) -> List<GradePlaces> { saved_places(db) }

export mutation set(
  edit db: State,
  edit tx: Tx,
  change: Edit<List<GradePlaces>>,
) -> List<GradePlaces> {
  access.check_registrar(tx, :set_places)
  for wanted in change.over(saved_places(db)) { db.places.put(Int(wanted.grade), wanted.places) }
  saved_places(db)
}
