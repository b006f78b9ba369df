// A small school for the scenes. Its walk has been worked out by hand:
//
//   Free places    KG 1: 2   KG 2: 1   G1: 2   G3: 1   G5: 1   G7: 2
//   1 Okafor       G3, KG 1        Both fit.
//   2 Haddad       G3, G5, KG 2    Passed over, since the Okafors take Grade 3.
//   3 Rossi        G1, G9          Accepts a partial offer, and gets Grade 1.
//   4 Lindqvist    G1, G1          Passed over, since the Rossis leave only one place.
//   5 Tanaka       G5              Fits, in the place that the Haddads can't use.
//   6 Mehta        G9, G7          Passed over, since Grade 9 has no places.
import server/scenarios { TestClient }
import ../share/family { Status }
import ../share/grades { Grade }
import ./leaving
import ./main { play }
import ./sessions { invited }
import ./steps { enter, offer, record_answer, set_places, version_of }

// Runs a scene with Rita, who is the registrar, and Omar, who is an admissions officer.
pub fn at_empty_school(scene: fn(TestClient, TestClient)) {
  play(() => {
    ((rita, _), (omar, _)) = (invited("rita", :registrar), invited("omar"))
    scene(rita, omar)
  })
}

pub fn at_school(scene: fn(TestClient, TestClient)) {
  at_empty_school((rita, omar) => {
    set_places(rita, [(:kg1, 2), (:kg2, 1), (:g1, 2), (:g3, 1), (:g5, 1), (:g7, 2)])
    enter(omar, "Okafor", [("Ada", :g3), ("Chidi", :kg1)])
    enter(omar, "Haddad", [("Lina", :g3), ("Sami", :g5), ("Noor", :kg2)])
    enter_rossi(omar)
    enter(omar, "Lindqvist", [("Elsa", :g1), ("Nils", :g1)])
    enter(omar, "Tanaka", [("Yuki", :g5)])
    enter(omar, "Mehta", [("Arjun", :g9), ("Diya", :g7)])
    scene(rita, omar)
  })
}

pub fn enter_rossi(officer: TestClient) {
  enter(officer, "Rossi", [("Gia", :g1), ("Marco", :g9)], accepts_partial: true)
}

pub type Surname = okafor | haddad | lindqvist | tanaka | mehta | rossi

// Runs a scene with these families entered in order, and one place in each of these grades.
pub fn with_families(surnames: [Surname], places: [Grade], scene: fn(TestClient, TestClient)) {
  at_empty_school((rita, omar) => {
    for surname in surnames {
      match surname {
        :okafor => enter(omar, "Okafor", [("Ada", :g1), ("Chidi", :g3)])
        :haddad => enter(omar, "Haddad", [("Lina", :g1), ("Noor", :g5)])
        :lindqvist => enter(omar, "Lindqvist", [("Elsa", :g1), ("Nils", :g1)])
        :tanaka => enter(omar, "Tanaka", [("Yuki", :g1)])
        :mehta => enter(omar, "Mehta", [("Diya", :g5)])
        :rossi => enter_rossi(omar)
      }
    }

    for grade in places { set_places(rita, [(grade, 1)]) }
    scene(rita, omar)
  })
}

// Rossi (Gia in Grade 1 and Marco in Grade 2) accepts a partial offer, and Tanaka (Yuki in Grade 2)
// is behind. Grade 1 has one place, and Gia has this status.
pub fn with_gia(status: Status, scene: fn(TestClient, TestClient)) {
  at_empty_school((rita, omar) => {
    enter(omar, "Rossi", [("Gia", :g1), ("Marco", :g2)], accepts_partial: true)
    enter(omar, "Tanaka", [("Yuki", :g2)])
    set_places(rita, [(:g1, 1)])
    if status is not :waiting { offer(rita, [1]) }
    if status is :accepted | :withdrawn { record_answer(rita, 1, :accepted) }
    if status is :declined { record_answer(rita, 1, :declined) }
    if status is :withdrawn {
      rita.send(Server.leaving.withdraw_child(version_of(rita, 1), 0))
    }

    scene(rita, omar)
  })
}
