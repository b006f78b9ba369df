// What the walk's turns say: who is proposed, what's reserved, and which grades block a family.
part of walk

// ## Proposals and reservations

// The children who would be offered a place.
pub fn Turn.proposed(self) -> List<Child> { offered_since(@family.children, @children) }

// Compares two versions of one family's children.
pub fn offered_since(was: [Child], now: [Child]) -> List<Child> {
  claim result == spec_offered_since(was, now)

  var found = List<Child>()
  for i, child in was {
    if child.status is :waiting and now[i].status is :offered { found.push(child) }
  }

  found
}

// The children for whom a place is reserved.
pub fn Turn.reserved(self) -> List<Child> {
  claim result == @spec_reserved()
  claim every grade: Grade {
    result.count(child => child.grade == grade) == @spec_reserved_in(grade)
  }

  var found = List<Child>()
  if not @is_reserving { return found }

  for i, child in @family.children {
    earlier = places_needed(@family.children[..i], child.grade)
    if child.status is :waiting and earlier < @reserved_in(child.grade) { found.push(child) }
  }

  found
}

pub fn Turn.proposed_in(self, grade: Grade) -> Int {
  claim result == @spec_proposed_in(grade)

  places_held(@children, grade) - places_held(@family.children, grade)
}

pub fn Turn.reserved_in(self, grade: Grade) -> Int {
  claim result == @spec_reserved_in(grade)

  if @is_reserving { min(places_needed(@family.children, grade), @free.of(grade)) } else { 0 }
}

// How many of a grade's free places are proposed to, or reserved for, the families ahead of the one
// with this number, which needn't be on the list.
pub fn used_ahead(turns: [Turn], number: Int, grade: Grade) -> Int {
  claim result == spec_used_ahead(turns, number, grade)

  turns.sum(it => if it.family.number < number {
    it.proposed_in(grade) + it.reserved_in(grade)
  } else {
    0
  })
}

// ## The grades that block a family

// A grade that has fewer places left than a family needs in it.
pub data Shortage { key grade: Grade, needed: Int, left: Int }

pub fn Turn.shortage_in(self, grade: Grade) -> Shortage? {
  (needed, left) = (places_needed(@family.children, grade), @free.of(grade))
  if needed > left { Shortage { grade, needed, left } } else { none }
}

// The grades that keep some or all of the family waiting.
pub fn Turn.shortages(self) -> List<Shortage> {
  claim @is_blocked_by(result)

  // Nobody is left waiting without a grade to blame, and none is blamed unless a child waits for
  // it.
  claim if @gives_its_due() {
    result.is_empty() == every child in @children { child.status is not :waiting }
  }

  claim if @gives_its_due() {
    every it in result { places_needed(@children, it.grade) > 0 }
  }

  var found = List<Shortage>()
  for at, grade in Grade.all {
    invariant every other: Grade {
      found.count(it => it.grade == other)
        == if Int(other) < at and @is_short_in(other) { 1 } else { 0 }
    }

    if @shortage_in(grade) is some(shortage) { found.push(shortage) }
  }

  prove found.is_empty() == every grade: Grade { not @is_short_in(grade) }
  prove if @gives_its_due() {
    found.is_empty() == every grade: Grade { places_needed(@children, grade) == 0 }
  }

  found
}
