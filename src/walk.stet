// The walk down the waiting list. Each family in turn is proposed what it can take of the places
// that those ahead of it have left. If it doesn't fit and has a reservation, it keeps the ones that
// it needs from those behind.
import time
import ../share/family { Child, Family, places_held }
import ../share/grades { Grade }

// How many places are free in each grade.
pub data Vacancies { counts: [Size; 15] = [0; 15] }

expect Vacancies {}.counts.size == Grade.all.size

pub fn Vacancies.of(self, grade: Grade) -> Size { @counts[Int(grade)] }
pub fn Vacancies.set(edit self, grade: Grade, count: Size) { @counts[Int(grade)] = count }

pub fn Vacancies.with_one_more(self, grade: Grade) -> Vacancies {
  claim every it: Grade {
    result.of(it) == @of(it) + if it == grade { 1 } else { 0 }
  }

  var more = copy self
  more.set(grade, @of(grade) + 1)
  more
}

// `free` is what's left when the walk reaches the family, and `children` is how its children would
// stand once the proposed offer was made. `is_reserving` is true if the family has a reservation
// and doesn't fit, even where there's nothing yet to reserve.
pub data Turn { family: Family, free: Vacancies, children: List<Child>, is_reserving: Bool }

// A grade that has fewer places left than a family needs in it.
pub data Shortage { key grade: Grade, needed: Int, left: Int }

pub fn places_needed(children: [Child], grade: Grade) -> Int {
  children.count(child => child.grade == grade and child.status is :waiting)
}

fn may_be_offered(family: Family, free: Vacancies) -> Bool {
  family.accepts_partial
    or Grade.all.all(grade => places_needed(family.children, grade) <= free.of(grade))
}

// ## The rule that the walk follows, for claims to compare it with

spec fn may_take_places(family: Family, free: Vacancies) -> Bool {
  family.accepts_partial
    or every grade: Grade { places_needed(family.children, grade) <= free.of(grade) }
}

spec fn places_due(family: Family, free: Vacancies, grade: Grade) -> Int {
  if may_take_places(family, free) {
    min(places_needed(family.children, grade), free.of(grade))
  } else {
    0
  }
}

// A waiting child is offered a place if one is left once its earlier siblings have theirs. Nothing
// else happens to any child.
spec fn is_due(children: [Child], family: Family, free: Vacancies) -> Bool {
  children.size == family.children.size and every i, child in family.children {
    has_place = child.status is :waiting
      and may_take_places(family, free)
      and places_needed(family.children[..i], child.grade) < free.of(child.grade)
    children[i] == if has_place { Child { ..child, status: :offered } } else { child }
  }
}

pub spec fn Turn.places_given(self, grade: Grade) -> Int {
  places_held(@children, grade) - places_held(@family.children, grade)
}

pub spec fn Turn.places_reserved(self, grade: Grade) -> Int {
  if @is_reserving { min(places_needed(@family.children, grade), @free.of(grade)) } else { 0 }
}

// The places that the families behind can't have.
pub spec fn Turn.places_used(self, grade: Grade) -> Int {
  @places_given(grade) + @places_reserved(grade)
}

// A family reserves just when it doesn't fit, and has a reservation whose last day isn't over.
pub spec fn Turn.reserves_when_due(self, today: time.Date) -> Bool {
  is_running = @family.reserved_until is some(last_day) and not (last_day < today)
  @is_reserving == (is_running and not may_take_places(@family, @free))
}

pub spec fn Turn.gives_its_due(self) -> Bool {
  is_due(@children, @family, @free) and every grade: Grade {
    @places_given(grade) == places_due(@family, @free, grade)
      and places_needed(@children, grade)
        == places_needed(@family.children, grade) - @places_given(grade)
  }
}

// A family is given its due, out of all that those ahead of it weren't given and didn't reserve.
spec fn Turn.is_fair(self, ahead: [Turn], at_start: Vacancies, today: time.Date) -> Bool {
  @gives_its_due() and @reserves_when_due(today) and every grade: Grade {
    @free.of(grade) == at_start.of(grade) - ahead.sum(it => it.places_used(grade))
      and @free.of(grade) <= at_start.of(grade)
  }
}

pub spec fn Turn.overtakes(self, ahead: Turn) -> Bool {
  (may_take_places(ahead.family, ahead.free) or ahead.is_reserving) and any grade: Grade {
    @places_used(grade) > 0 and places_needed(ahead.children, grade) > ahead.places_reserved(grade)
  }
}

// The same family is proposed the same places in both turns, and reserves the same.
pub spec fn Turn.fares_as(self, other: Turn) -> Bool {
  @family == other.family
    and @children == other.children
    and every grade: Grade { @places_reserved(grade) == other.places_reserved(grade) }
}

// The children who were waiting, and now have an offer.
pub spec fn newly_offered(was: [Child], now: [Child]) -> [Child] {
  range_list(0, min(was.size, now.size))
    .filter(i => was[i].status is :waiting and now[i].status is :offered)
    .map(i => was[i])
}

// ## The walk

// Returns the family's children, with an offer for each that can have one, and takes those places
// out of `free`.
pub fn offer_places(family: Family, edit free: Vacancies) -> List<Child> {
  claim every grade: Grade {
    places_held(result, grade)
        == places_held(family.children, grade) + places_due(family, old free, grade)
      and free.of(grade) == (old free).of(grade) - places_due(family, old free, grade)
  }

  claim is_due(result, family, old free)
  claim every grade: Grade {
    places_needed(result, grade)
      == places_needed(family.children, grade) - places_due(family, old free, grade)
  }

  // All that can happen to a child is that it goes from waiting to offered.
  claim result.size == family.children.size
  claim every i, child in family.children {
    result[i] == child
      or (child.status is :waiting and result[i] == Child { ..child, status: :offered })
  }

  // A family that stays together never has one child offered a place while another is left waiting.
  claim family.accepts_partial
    or result == family.children
    or every child in result { child.status is not :waiting }

  if not may_be_offered(family, free) { return family.children }

  var children = List<Child>()
  for at, child in family.children {
    invariant every grade: Grade {
      given = min(places_needed(family.children[..at], grade), (old free).of(grade))
      places_held(children, grade) == places_held(family.children[..at], grade) + given
        and places_needed(children, grade) == places_needed(family.children[..at], grade) - given
        and free.of(grade) == (old free).of(grade) - given
    }

    invariant children.size == at and every i, done in family.children[..at] {
      has_place = done.status is :waiting
        and places_needed(family.children[..i], done.grade) < (old free).of(done.grade)
      children[i] == if has_place { Child { ..done, status: :offered } } else { done }
    }

    invariant family.accepts_partial or every done in children { done.status is not :waiting }

    prove if child.status is :waiting {
      places_needed(family.children[..at], child.grade)
        < places_needed(family.children, child.grade)
    }

    if child.status is :waiting and free.of(child.grade) > 0 {
      free.set(child.grade, free.of(child.grade) - 1)
      children.push(Child { ..child, status: :offered })
    } else {
      children.push(child)
    }
  }

  children
}

// Takes what the family needs out of `free`, as far as that goes.
fn reserve_places(family: Family, edit free: Vacancies) {
  claim every grade: Grade {
    free.of(grade) == max(0, (old free).of(grade) - places_needed(family.children, grade))
  }

  for grade in Grade.all {
    free.set(grade, free.of(grade) - min(places_needed(family.children, grade), free.of(grade)))
  }
}

pub fn walk(families: [Family], free: Vacancies, today: time.Date) -> List<Turn> {
  // Every family has one turn, in the order of the list.
  claim result.size == families.size and every i, turn in result { turn.family == families[i] }
  claim every i, turn in result { turn.is_fair(result[..i], free, today) }

  // If every proposal were offered at once, no grade would be overfilled, and every reserved place
  // would still be free.
  claim every grade: Grade {
    result.sum(turn => turn.places_used(grade)) <= free.of(grade)
  }

  // Nobody is given or reserves a place for which a family ahead is left waiting, unless that
  // family stays together, has no reservation, and couldn't fit in all that those ahead of it have
  // left.
  claim every j, turn in result {
    every i in 0..j { not turn.overtakes(result[i]) }
  }

  var turns = List<Turn>(), left = copy free
  for family in families {
    invariant every grade: Grade {
      left.of(grade) == free.of(grade) - turns.sum(it => it.places_used(grade))
        and left.of(grade) <= free.of(grade)
    }

    invariant every i, turn in turns { turn.is_fair(turns[..i], free, today) }

    invariant every j, turn in turns {
      every i in 0..j { not turn.overtakes(turns[i]) }
    }

    invariant every turn in turns {
      every grade: Grade {
        left.of(grade) <= turn.free.of(grade) - turn.places_used(grade)
      }
    }

    at_its_turn = copy left
    children = offer_places(family, edit left)
    is_reserving = family.has_reservation(today) and not may_be_offered(family, at_its_turn)
    if is_reserving { reserve_places(family, edit left) }
    turns.push(Turn { family, free: at_its_turn, children, is_reserving })
  }

  turns
}

pub proof fn stays_together(turn: Turn) {
  require turn.gives_its_due() and not turn.family.is_split()
  claim not Family { ..turn.family, children: turn.children }.is_split()
}

// Nothing about a family, such as its reservation, changes the turn of one that's ahead of it.
pub proof fn those_ahead_are_unchanged(
  families: [Family],
  changed: [Family],
  free: Vacancies,
  today: time.Date,
  ahead: Size,
) {
  require ahead <= families.size and ahead <= changed.size
  require every i in 0..ahead { families[i] == changed[i] }
  claim if walk(families, free, today) returns now and walk(changed, free, today) returns then {
    every i in 0..ahead { now[i] == then[i] }
  }

  if ahead > 0 {
    those_ahead_are_unchanged(families, changed, free, today, ahead - 1)
  }
}

// A family doesn't miss the places that it wouldn't have used.
proof fn fares_the_same_in_fewer(more: Turn, fewer: Turn, today: time.Date) {
  require fewer.family == more.family
  require more.gives_its_due() and more.reserves_when_due(today)
  require fewer.gives_its_due() and fewer.reserves_when_due(today)
  require every grade: Grade {
    more.places_used(grade) <= fewer.free.of(grade) <= more.free.of(grade)
  }

  claim fewer.fares_as(more)
  claim every grade: Grade { fewer.places_used(grade) == more.places_used(grade) }

  prove may_take_places(fewer.family, fewer.free) == may_take_places(more.family, more.free)
  prove every i in 0..more.children.size { fewer.children[i] == more.children[i] }
}

// Nor do the first `count` families, if they're all ahead of the one with this number, and there
// are still enough places for those.
pub proof fn those_ahead_fare_the_same(
  more: [Turn],
  fewer: [Turn],
  more_free: Vacancies,
  fewer_free: Vacancies,
  today: time.Date,
  number: Int,
  count: Size,
) {
  require count <= more.size and count <= fewer.size
  require every i in 0..count {
    fewer[i].family == more[i].family and more[i].family.number < number
  }

  require every i, turn in more { turn.is_fair(more[..i], more_free, today) }
  require every i, turn in fewer { turn.is_fair(fewer[..i], fewer_free, today) }
  require every grade: Grade {
    due_ahead(more, number, grade) <= fewer_free.of(grade) <= more_free.of(grade)
  }

  claim count == 0 or fewer[count - 1].fares_as(more[count - 1])
  claim every grade: Grade {
    fewer[..count].sum(it => it.places_used(grade))
      == more[..count].sum(it => it.places_used(grade))
  }

  if count > 0 {
    those_ahead_fare_the_same(more, fewer, more_free, fewer_free, today, number, count - 1)
    prove every grade: Grade {
      more[..count].sum(it => it.places_used(grade)) <= due_ahead(more, number, grade)
    } by {
      first_are_due_ahead(more, number, grade, count)
    }

    fares_the_same_in_fewer(more[count - 1], fewer[count - 1], today)
  }
}

proof fn first_are_due_ahead(turns: [Turn], number: Int, grade: Grade, count: Size) {
  require count <= turns.size and every i in 0..count { turns[i].family.number < number }
  require every turn in turns { turn.gives_its_due() }
  claim turns[..count].sum(it => it.places_used(grade)) <= due_ahead(turns, number, grade)

  if turns.size > 0 {
    first_are_due_ahead(turns[..turns.size - 1], number, grade, min(count, turns.size - 1))
  }
}

// The children who would be offered a place.
pub fn Turn.proposed(self) -> List<Child> { offered_since(@family.children, @children) }

// For claims: a waiting child has a place reserved if one is left once its earlier siblings have
// theirs.
pub spec fn Turn.due_a_reserved_place(self) -> [Child] {
  range_list(0, @family.children.size)
    .filter(i => {
      child = @family.children[i]
      child.status is :waiting
        and places_needed(@family.children[..i], child.grade) < @places_reserved(child.grade)
    })
    .map(i => @family.children[i])
}

// The children for whom a place is reserved.
pub fn Turn.reserved(self) -> List<Child> {
  claim result == @due_a_reserved_place()
  claim every grade: Grade {
    result.count(child => child.grade == grade) == @places_reserved(grade)
  }

  var found = List<Child>()
  if not @is_reserving { return found }

  for i, child in @family.children {
    earlier = places_needed(@family.children[..i], child.grade)
    if child.status is :waiting and earlier < @reserved_in(child.grade) { found.push(child) }
  }

  found
}

pub fn Turn.proposed_in(self, grade: Grade) -> Int {
  claim result == @places_given(grade)

  places_held(@children, grade) - places_held(@family.children, grade)
}

pub fn Turn.reserved_in(self, grade: Grade) -> Int {
  claim result == @places_reserved(grade)

  if @is_reserving { min(places_needed(@family.children, grade), @free.of(grade)) } else { 0 }
}

pub spec fn due_ahead(turns: [Turn], number: Int, grade: Grade) -> Int {
  turns.sum(it => if it.family.number < number { it.places_used(grade) } else { 0 })
}

pub proof fn due_ahead_is_a_part(turns: [Turn], number: Int, grade: Grade) {
  require every turn in turns { turn.gives_its_due() }
  claim 0
    <= due_ahead(turns, number, grade)
    <= turns.sum(it => it.places_given(grade)) + turns.sum(it => it.places_reserved(grade))
  claim due_ahead(turns, number, grade) <= turns.sum(it => it.places_used(grade))

  if turns.size > 0 { due_ahead_is_a_part(turns[..turns.size - 1], number, grade) }
}

// How many of a grade's free places are proposed to, or reserved for, the families ahead of the one
// with this number, which needn't be on the list.
pub fn used_ahead(turns: [Turn], number: Int, grade: Grade) -> Int {
  claim result == due_ahead(turns, number, grade)

  turns.sum(it => if it.family.number < number {
    it.proposed_in(grade) + it.reserved_in(grade)
  } else {
    0
  })
}

// Compares two versions of one family's children.
pub fn offered_since(was: [Child], now: [Child]) -> List<Child> {
  claim result == newly_offered(was, now)

  var found = List<Child>()
  for i, child in was {
    if child.status is :waiting and now[i].status is :offered { found.push(child) }
  }

  found
}

// For claims: each grade that's short is named once, with the right figures, and no other is.
pub spec fn Turn.is_blocked_by(self, shortages: [Shortage]) -> Bool {
  (every it in shortages {
    it.needed
        == @family.children.count(child => child.grade == it.grade and child.status is :waiting)
      and it.left == @free.of(it.grade)
  })
    and every grade: Grade {
      shortages.count(it => it.grade == grade) == if @is_short_in(grade) { 1 } else { 0 }
    }
}

pub spec fn Turn.is_short_in(self, grade: Grade) -> Bool {
  places_needed(@family.children, grade) > @free.of(grade)
}

pub fn Turn.shortage_in(self, grade: Grade) -> Shortage? {
  (needed, left) = (places_needed(@family.children, grade), @free.of(grade))
  if needed > left { Shortage { grade, needed, left } } else { none }
}

// The grades that keep some or all of the family waiting.
pub fn Turn.shortages(self) -> List<Shortage> {
  claim @is_blocked_by(result)

  // Nobody is left waiting without a grade to blame, and none is blamed unless a child waits for
  // it.
  claim if @gives_its_due() {
    result.is_empty() == every child in @children { child.status is not :waiting }
  }

  claim if @gives_its_due() {
    every it in result { places_needed(@children, it.grade) > 0 }
  }

  var found = List<Shortage>()
  for at, grade in Grade.all {
    invariant every other: Grade {
      found.count(it => it.grade == other)
        == if Int(other) < at and @is_short_in(other) { 1 } else { 0 }
    }

    if @shortage_in(grade) is some(shortage) { found.push(shortage) }
  }

  prove found.is_empty() == every grade: Grade { not @is_short_in(grade) }
  prove if @gives_its_due() {
    found.is_empty() == every grade: Grade { places_needed(@children, grade) == 0 }
  }

  found
}
