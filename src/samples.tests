// Plain values that several tests use. None of these needs a server.
import email { Email }
import time
import ../share/family { Family, family_of }
import ../share/grades { Grade }
import ./details { ChildDetails, Details }
import ./walk { Vacancies }

// A scene starts on March 1, 2027.
pub fn march(day: Int) -> time.Date { time.Date.of(2027, 3, day) else panic("that's a date") }

// For tests that call the walk themselves.
pub const today = time.Date.from_day_number(100)

// One free place for each time that a grade is listed.
pub fn vacancies(places: [Grade]) -> Vacancies {
  var free = Vacancies {}
  for grade in places { free.set(grade, free.of(grade) + 1) }
  free
}

pub fn details_of(name: Str, children: [(Str, Grade)], accepts_partial: Bool = false) -> Details {
  address =
    Email.read("{name.lower_ascii().replace(" ", "")}@example.org") else panic("that's an address")
  Details {
    name,
    accepts_partial,
    children: List.filled_by(children.size, id => ChildDetails {
      id: u32(id),
      name: children[id].0,
      grade: children[id].1,
    }),
    parent: "Sam {name}",
    email: address,
    phone: "",
    notes: "",
  }
}

// ## Generated families
// These use only three grades, so that families compete for them.

pub type BusyGrade = Grade where Int(it) < 3

pub data Applicant { first: BusyGrade, siblings: [BusyGrade?; 3], accepts_partial: Bool }

pub fn families_of(applicants: [Applicant]) -> List<Family> {
  List.filled_by(applicants.size, i => {
    var wanted: List<Grade> = [applicants[i].first]
    for sibling in applicants[i].siblings { wanted.push(sibling else continue) }
    family_of(i + 1, wanted, accepts_partial: applicants[i].accepts_partial)
  })
}
