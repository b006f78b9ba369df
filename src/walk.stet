// The walk down the waiting list. Each family in turn is proposed what it can take of the places
// that those ahead of it have left. If it doesn't fit and has a reservation, it keeps the ones that
// it needs from those behind.
//
// turn.stet reads the result. walk_spec.stet says again, for the claims, what the walk should do,
// and walk_lemmas.stet has what follows from that.
part turn, walk_spec, walk_lemmas

import time
import ../share/family { Child, Family, places_held }
import ../share/grades { Grade }

// `free` is what's left when the walk reaches the family, and `children` is how its children would
// stand once the proposed offer was made. `is_reserving` is true if the family has a reservation
// and doesn't fit, even where there's nothing yet to reserve.
pub data Turn { family: Family, free: Vacancies, children: List<Child>, is_reserving: Bool }

// Each family's turn, in order. `free` has the places that nobody has been offered or has accepted.
pub fn walk(families: [Family], free: Vacancies, today: time.Date) -> List<Turn> {
  // Every family has one turn, in the order of the list.
  claim result.size == families.size and every i, turn in result { turn.family == families[i] }
  claim every i, turn in result { turn.is_fair(result[..i], free, today) }

  // If every proposal were offered at once, no grade would be overfilled, and every reserved place
  // would still be free.
  claim every grade: Grade {
    result.sum(turn => turn.places_used(grade)) <= free.of(grade)
  }

  // Nobody is given or reserves a place for which a family ahead is left waiting, unless that
  // family stays together, has no reservation, and couldn't fit in all that those ahead of it have
  // left.
  claim every j, turn in result {
    every i in 0..j { not turn.overtakes(result[i]) }
  }

  var turns = List<Turn>(), left = copy free
  for family in families {
    invariant every grade: Grade {
      left.of(grade) == free.of(grade) - turns.sum(it => it.places_used(grade))
        and left.of(grade) <= free.of(grade)
    }

    invariant every i, turn in turns { turn.is_fair(turns[..i], free, today) }

    invariant every j, turn in turns {
      every i in 0..j { not turn.overtakes(turns[i]) }
    }

    invariant every turn in turns {
      every grade: Grade {
        left.of(grade) <= turn.free.of(grade) - turn.places_used(grade)
      }
    }

    at_its_turn = copy left
    children = offer_places(family, edit left)
    is_reserving = family.has_reservation(today) and not may_be_offered(family, at_its_turn)
    if is_reserving { reserve_places(family, edit left) }
    turns.push(Turn { family, free: at_its_turn, children, is_reserving })
  }

  turns
}

// Returns the family's children, with an offer for each that can have one, and takes those places
// out of `free`.
pub fn offer_places(family: Family, edit free: Vacancies) -> List<Child> {
  claim every grade: Grade {
    places_held(result, grade)
        == places_held(family.children, grade) + places_due(family, old free, grade)
      and free.of(grade) == (old free).of(grade) - places_due(family, old free, grade)
  }

  claim is_due(result, family, old free)
  claim every grade: Grade {
    places_needed(result, grade)
      == places_needed(family.children, grade) - places_due(family, old free, grade)
  }

  // All that can happen to a child is that it goes from waiting to offered.
  claim result.size == family.children.size
  claim every i, child in family.children {
    result[i] == child
      or (child.status is :waiting and result[i] == Child { ..child, status: :offered })
  }

  // A family that stays together never has one child offered a place while another is left waiting.
  claim family.accepts_partial
    or result == family.children
    or every child in result { child.status is not :waiting }

  if not may_be_offered(family, free) { return family.children }

  var children = List<Child>()
  for at, child in family.children {
    invariant every grade: Grade {
      given = min(places_needed(family.children[..at], grade), (old free).of(grade))
      places_held(children, grade) == places_held(family.children[..at], grade) + given
        and places_needed(children, grade) == places_needed(family.children[..at], grade) - given
        and free.of(grade) == (old free).of(grade) - given
    }

    invariant children.size == at and every i, done in family.children[..at] {
      has_place = done.status is :waiting
        and places_needed(family.children[..i], done.grade) < (old free).of(done.grade)
      children[i] == if has_place { Child { ..done, status: :offered } } else { done }
    }

    invariant family.accepts_partial or every done in children { done.status is not :waiting }

    prove if child.status is :waiting {
      places_needed(family.children[..at], child.grade)
        < places_needed(family.children, child.grade)
    }

    if child.status is :waiting and free.of(child.grade) > 0 {
      free.set(child.grade, free.of(child.grade) - 1)
      children.push(Child { ..child, status: :offered })
    } else {
      children.push(child)
    }
  }

  children
}

// Takes what the family needs out of `free`, as far as that goes.
fn reserve_places(family: Family, edit free: Vacancies) {
  claim every grade: Grade {
    free.of(grade) == max(0, (old free).of(grade) - places_needed(family.children, grade))
  }

  for grade in Grade.all {
    free.set(grade, free.of(grade) - min(places_needed(family.children, grade), free.of(grade)))
  }
}

fn may_be_offered(family: Family, free: Vacancies) -> Bool {
  family.accepts_partial
    or Grade.all.all(grade => places_needed(family.children, grade) <= free.of(grade))
}

pub fn places_needed(children: [Child], grade: Grade) -> Int {
  children.count(child => child.grade == grade and child.status is :waiting)
}

// ## Free places

// How many places are free in each grade.
pub data Vacancies { counts: [Size; 15] = [0; 15] }

expect Vacancies {}.counts.size == Grade.all.size

pub fn Vacancies.of(self, grade: Grade) -> Size { @counts[Int(grade)] }
pub fn Vacancies.set(edit self, grade: Grade, count: Size) { @counts[Int(grade)] = count }

pub fn Vacancies.with_one_more(self, grade: Grade) -> Vacancies {
  claim every it: Grade {
    result.of(it) == @of(it) + if it == grade { 1 } else { 0 }
  }

  var more = copy self
  more.set(grade, @of(grade) + 1)
  more
}
