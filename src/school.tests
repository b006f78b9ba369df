// A small school for the scenes. Its walk has been worked out by hand:
//
//   Free places    KG 1: 2   KG 2: 1   G1: 2   G3: 1   G5: 1   G7: 2
//   1 Okafor       G3, KG 1        Both fit.
//   2 Haddad       G3, G5, KG 2    Passed over, since the Okafors take Grade 3.
//   3 Rossi        G1, G9          Accepts a partial offer, and gets Grade 1.
//   4 Lindqvist    G1, G1          Passed over, since the Rossis leave only one place.
//   5 Tanaka       G5              Fits, in the place that the Haddads can't use.
//   6 Mehta        G9, G7          Passed over, since Grade 9 has no places.
import calls { Edit, Seen }
import server/scenarios { TestClient }
import ../share/family { Status, Version }
import ../share/grades { Grade, PlaceCount }
import ./families { enter }
import ./main { play }
import ./people { invited }
import ./places { GradePlaces }
import ./waiting_list

// Runs a scene with Rita, who is the registrar, and Omar, who is an admissions officer.
pub fn at_empty_school(scene: fn(TestClient, TestClient)) {
  play(() => {
    ((rita, _), (omar, _)) = (invited("rita", :registrar), invited("omar"))
    scene(rita, omar)
  })
}

pub fn at_school(scene: fn(TestClient, TestClient)) {
  at_empty_school((rita, omar) => {
    set_places(rita, [(:kg1, 2), (:kg2, 1), (:g1, 2), (:g3, 1), (:g5, 1), (:g7, 2)])
    enter(omar, "Okafor", [("Ada", :g3), ("Chidi", :kg1)])
    enter(omar, "Haddad", [("Lina", :g3), ("Sami", :g5), ("Noor", :kg2)])
    enter_rossi(omar)
    enter(omar, "Lindqvist", [("Elsa", :g1), ("Nils", :g1)])
    enter(omar, "Tanaka", [("Yuki", :g5)])
    enter(omar, "Mehta", [("Arjun", :g9), ("Diya", :g7)])
    scene(rita, omar)
  })
}

pub fn enter_rossi(officer: TestClient) {
  enter(officer, "Rossi", [("Gia", :g1), ("Marco", :g9)], accepts_partial: true)
}

pub fn set_places(registrar: TestClient, wanted: [(Grade, PlaceCount)]) {
  typed = wanted.map(((grade, count)) => GradePlaces { grade, places: count })
  _ = registrar.send(Server.places.set(Edit.of(registrar.send(Server.places.list()), typed)))
}

// Each line of the list and the children that it proposes, as in "1 Okafor: Ada Chidi".
pub fn listed(client: TestClient) -> List<Text> {
  client.send(Server.waiting_list.lines()).map(line => {
    "{line.position} {line.family.name}:{line.proposed.map(it => " {it.name}").join("")}"
  })
}

pub fn statuses(client: TestClient, number: Int) -> List<Status> {
  client.send(Server.families.one(number)).family.children.map(child => child.status)
}

pub fn free_in(client: TestClient, asked: [Grade]) -> List<Int> {
  totals = client.send(Server.waiting_list.by_grade())
  asked.map(grade => totals[Int(grade)].free)
}

pub fn version_of(client: TestClient, number: Int) -> Seen<Version> {
  Seen.of(client.send(Server.families.one(number)).family.version())
}
