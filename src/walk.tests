import ../share/family { family_of }
import ./samples { Applicant, BusyGrade, families_of, today, vacancies }

// The ids of the children who are proposed in each family, as in "0 1".
fn proposals(families: [Family], places: [Grade]) -> List<Text> {
  walk(families, vacancies(places), today)
    .map(turn => turn.proposed().map(it => "{it.id}").join(" "))
}

test "a family that doesn't fit is passed over, and its places go to the next" {
  families = [family_of(1, [:g1, :g2, :g3]), family_of(2, [:g1, :g2]), family_of(3, [:g1])]
  expect proposals(families, [:g1, :g2]) == ["", "0 1", ""]
  expect proposals(families, [:g1, :g2, :g3]) == ["0 1 2", "", ""]
  expect proposals(families, []) == ["", "", ""]
  expect proposals([], [:g1]).is_empty()
}

test "twins need two places, unless the family would accept a partial offer" {
  expect proposals([family_of(1, [:g1, :g1])], [:g1]) == [""]
  expect proposals([family_of(1, [:g1, :g1])], [:g1, :g1]) == ["0 1"]
  expect proposals([family_of(1, [:g1, :g1], accepts_partial: true)], [:g1]) == ["0"]
}

test "a child keeps its turn while a sibling's offer is open" {
  var first = family_of(1, [:g1, :g2], accepts_partial: true)
  first.children[0].status = :offered
  expect proposals([first, family_of(2, [:g2]), family_of(3, [:g1])], [:g1, :g2]) == ["1", "", "0"]
}

test "a shortage is counted after the families ahead have had their turn" {
  turns = walk(
    [family_of(1, [:g1]), family_of(2, [:g3, :g1, :g1, :g2])],
    vacancies([:g1, :g1, :g2]),
    today,
  )
  expect turns[0].shortages().is_empty()
  expect turns[1].shortages()
    == [Shortage { grade: :g1, needed: 2, left: 1 }, Shortage { grade: :g3, needed: 1, left: 0 }]
}

// ## Reservations

fn reserving(family: Family, days_left: Int = 30) -> Family {
  Family { ..family, reserved_until: today.plus_days(days_left) }
}

// The ids of the children who have a place reserved in each family.
fn reserved(families: [Family], places: [Grade]) -> List<Text> {
  walk(families, vacancies(places), today)
    .map(turn => turn.reserved().map(it => "{it.id}").join(" "))
}

test "a reservation keeps what the family needs, for its first child first, until all fit" {
  families = [reserving(family_of(1, [:g1, :g2, :g1])), family_of(2, [:g1]), family_of(3, [:g2])]
  rows: List<(List<Grade>, List<Text>, Text)> = [
    ([], ["", "", ""], ""),
    ([:g1], ["", "", ""], "0"),
    ([:g1, :g2, :g2], ["", "", "0"], "0 1"),
    ([:g1, :g1, :g1], ["", "0", ""], "0 2"),
    ([:g1, :g1, :g2], ["0 1 2", "", ""], ""),
  ]
  for (places, proposed, kept) in rows {
    expect proposals(families, places) == proposed and reserved(families, places) == [kept, "", ""]
  }
}

test "a reservation counts on its last day, and not on the next" {
  (days_left, proposed, kept) = each((0, "", "0"), (-1, "0", ""))
  families = [reserving(family_of(1, [:g1, :g3]), days_left: days_left), family_of(2, [:g1])]
  expect proposals(families, [:g1]) == ["", proposed] and reserved(families, [:g1]) == [kept, ""]
}

// ## Generated lists

test "the walk agrees with handing out chairs one at a time" (
  applicants: List<Applicant>,
  places: List<BusyGrade>,
) {
  families = families_of(applicants)
  var chairs = List<Grade>()
  for grade in places { chairs.push(grade) }
  proposed = proposals(families, chairs)
  for i, family in families {
    var left = copy chairs, seated = List<Text>()
    for child in family.children {
      _ = left.remove(left.find(child.grade) else continue)
      seated.push("{child.id}")
    }

    is_taken = family.accepts_partial or seated.size == family.children.size
    if is_taken { chairs = left } else { seated.clear() }
    expect proposed[i] == seated.join(" ")
  }
}

// Some have reservations, which lapsed yesterday or have a day or two to run.
type DaysLeft = Int where -1 <= it <= 1

fn with_reservations(applicants: [(Applicant, DaysLeft?)]) -> List<Family> {
  var families = families_of(applicants.map(it => it.0))
  for i, (applicant, days_left) in applicants {
    if applicant.accepts_partial or families[i].children.size < 2 { continue }
    families[i].reserved_until = today.plus_days(days_left else continue)
  }

  families
}

// This is why the registrar may make the proposed offers in any order.
test "making one proposed offer changes no other proposal, and no reserved place" (
  applicants: List<(Applicant, DaysLeft?)>,
  places: List<BusyGrade>,
) {
  (families, free) = (with_reservations(applicants), vacancies(places))
  turns = walk(families, free, today)
  for i, turn in turns {
    var (offered, left) = (copy families, copy free)
    offered[i].children = turn.children
    for child in turn.proposed() { left.set(child.grade, left.of(child.grade) - 1) }
    expect walk(offered, left, today).map(it => (it.children, it.reserved()))
      == turns.map(it => (it.children, it.reserved()))
  }
}
