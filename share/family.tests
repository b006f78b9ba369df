// A family with a child in each of these grades.
pub fn family_of(
  number: Int,
  wanted: [Grade],
  accepts_partial: Bool = false,
  status: Status = :waiting,
) -> Family {
  children = List.filled_by(wanted.size, id => Child {
    id: u32(id),
    name: "Child {id}",
    grade: wanted[id],
    status,
  })

  Family { number, name: "Family {number}", accepts_partial, children, entered_at: Moment.epoch() }
}

test "a place is held while it's offered or accepted" {
  held = Status.all.map(
    status => places_held(family_of(1, [:g1, :g2, :g1], status: status).children, :g1)
  )
  expect held == [0, 2, 2, 0, 0]
}
