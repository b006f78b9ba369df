// The families that the scenes share, and the schools that they start from.
import server/scenarios { TestClient }
import ../share/family { Status }
import ../share/grades { Grade }
import ./leaving
import ./main { play }
import ./sessions { invited }
import ./steps { enter, offer, record_answer, set_places, version_of }

// Each of these surnames has the same children in every test. A test that needs another family
// enters its own, under another name.
pub type Surname =
  | boateng
  | costa
  | haddad
  | kim
  | lindqvist
  | mehta
  | nasser
  | okafor
  | rossi
  | sato
  | silva
  | tanaka

pub fn enter_families(officer: TestClient, surnames: [Surname]) {
  for surname in surnames {
    match surname {
      :boateng => enter(officer, "Boateng", [("Ama", :g3), ("Kofi", :kg1)])
      :costa => enter(officer, "Costa", [("Ines", :g1), ("Luis", :g9)], accepts_partial: true)
      :haddad => enter(officer, "Haddad", [("Lina", :g3), ("Sami", :g5), ("Noor", :kg2)])
      :kim => enter(officer, "Kim", [("Jin", :g1)])
      :lindqvist => enter(officer, "Lindqvist", [("Elsa", :g1), ("Nils", :g1)])
      :mehta => enter(officer, "Mehta", [("Arjun", :g9), ("Diya", :g7)])
      :nasser => enter(officer, "Nasser", [("Dana", :g1), ("Zaid", :g5)])
      :okafor => enter(officer, "Okafor", [("Ada", :g1), ("Chidi", :g3)])
      :rossi => enter(officer, "Rossi", [("Gia", :g1), ("Marco", :g2)], accepts_partial: true)
      :sato => enter(officer, "Sato", [("Hana", :g5)])
      :silva => enter(officer, "Silva", [("Tia", :g7), ("Tom", :g7)], accepts_partial: true)
      :tanaka => enter(officer, "Tanaka", [("Yuki", :g2)])
    }
  }
}

// Runs a scene with Rita, who is the registrar, and Omar, who is an admissions officer.
pub fn at_empty_school(scene: fn(TestClient, TestClient)) {
  play(() => {
    (rita, omar) = (invited("rita", :registrar), invited("omar"))
    scene(rita, omar)
  })
}

// Runs a scene with these families entered in order, and one place in each of these grades.
pub fn with_families(surnames: [Surname], places: [Grade], scene: fn(TestClient, TestClient)) {
  at_empty_school((rita, omar) => {
    enter_families(omar, surnames)
    for grade in places { set_places(rita, [(grade, 1)]) }
    scene(rita, omar)
  })
}

// A small school, whose walk has been worked out by hand:
//
//   Free places    KG 1: 2   KG 2: 1   G1: 2   G3: 1   G5: 1   G7: 2
//   1 Boateng      G3, KG 1        Both fit.
//   2 Haddad       G3, G5, KG 2    Passed over, since the Boatengs take Grade 3.
//   3 Costa        G1, G9          Accepts a partial offer, and gets Grade 1.
//   4 Lindqvist    G1, G1          Passed over, since the Costas leave only one place.
//   5 Sato         G5              Fits, in the place that the Haddads can't use.
//   6 Mehta        G9, G7          Passed over, since Grade 9 has no places.
pub fn at_school(scene: fn(TestClient, TestClient)) {
  at_empty_school((rita, omar) => {
    set_places(rita, [(:kg1, 2), (:kg2, 1), (:g1, 2), (:g3, 1), (:g5, 1), (:g7, 2)])
    enter_families(omar, [:boateng, :haddad, :costa, :lindqvist, :sato, :mehta])
    scene(rita, omar)
  })
}

// Rossi and then Tanaka are entered. Grade 1 has one place, and Gia Rossi has this status.
pub fn with_gia(status: Status, scene: fn(TestClient, TestClient)) {
  with_families([:rossi, :tanaka], [:g1], (rita, omar) => {
    if status is not :waiting { offer(rita, [1]) }
    if status is :accepted | :withdrawn { record_answer(rita, 1, :accepted) }
    if status is :declined { record_answer(rita, 1, :declined) }
    if status is :withdrawn {
      rita.send(Server.leaving.withdraw_child(version_of(rita, 1), 0))
    }

    scene(rita, omar)
  })
}
