// The rule that the walk follows, for claims to compare the code with. A function named `spec_x`
// checks the code's `x`. Never merge the two, since one slip would then change both.
part of walk

// ## What a family is due

spec fn spec_may_be_offered(family: Family, free: Vacancies) -> Bool {
  family.accepts_partial
    or every grade: Grade { places_needed(family.children, grade) <= free.of(grade) }
}

spec fn places_due(family: Family, free: Vacancies, grade: Grade) -> Int {
  if spec_may_be_offered(family, free) {
    min(places_needed(family.children, grade), free.of(grade))
  } else {
    0
  }
}

// A waiting child is offered a place if one is left once its earlier siblings have theirs. Nothing
// else happens to any child.
spec fn is_due(children: [Child], family: Family, free: Vacancies) -> Bool {
  children.size == family.children.size and every i, child in family.children {
    has_place = child.status is :waiting
      and spec_may_be_offered(family, free)
      and places_needed(family.children[..i], child.grade) < free.of(child.grade)
    children[i] == if has_place { Child { ..child, status: :offered } } else { child }
  }
}

pub spec fn Turn.gives_its_due(self) -> Bool {
  is_due(@children, @family, @free) and every grade: Grade {
    @spec_proposed_in(grade) == places_due(@family, @free, grade)
      and places_needed(@children, grade)
        == places_needed(@family.children, grade) - @spec_proposed_in(grade)
  }
}

// A family reserves just when it doesn't fit, and has a reservation whose last day isn't over.
pub spec fn Turn.reserves_when_due(self, today: time.Date) -> Bool {
  is_running = @family.reserved_until is some(last_day) and not (last_day < today)
  @is_reserving == (is_running and not spec_may_be_offered(@family, @free))
}

// ## What a turn uses

// The children who were waiting, and now have an offer.
pub spec fn spec_offered_since(was: [Child], now: [Child]) -> [Child] {
  range_list(0, min(was.size, now.size))
    .filter(i => was[i].status is :waiting and now[i].status is :offered)
    .map(i => was[i])
}

// A waiting child has a place reserved if one is left once its earlier siblings have theirs.
pub spec fn Turn.spec_reserved(self) -> [Child] {
  range_list(0, @family.children.size)
    .filter(i => {
      child = @family.children[i]
      child.status is :waiting
        and places_needed(@family.children[..i], child.grade) < @spec_reserved_in(child.grade)
    })
    .map(i => @family.children[i])
}

pub spec fn Turn.spec_proposed_in(self, grade: Grade) -> Int {
  places_held(@children, grade) - places_held(@family.children, grade)
}

pub spec fn Turn.spec_reserved_in(self, grade: Grade) -> Int {
  if @is_reserving { min(places_needed(@family.children, grade), @free.of(grade)) } else { 0 }
}

// The places that the families behind can't have.
pub spec fn Turn.places_used(self, grade: Grade) -> Int {
  @spec_proposed_in(grade) + @spec_reserved_in(grade)
}

pub spec fn spec_used_ahead(turns: [Turn], number: Int, grade: Grade) -> Int {
  turns.sum(it => if it.family.number < number { it.places_used(grade) } else { 0 })
}

// ## A turn among the others

// A family is given its due, out of all that those ahead of it weren't given and didn't reserve.
spec fn Turn.is_fair(self, ahead: [Turn], at_start: Vacancies, today: time.Date) -> Bool {
  @gives_its_due() and @reserves_when_due(today) and every grade: Grade {
    @free.of(grade) == at_start.of(grade) - ahead.sum(it => it.places_used(grade))
      and @free.of(grade) <= at_start.of(grade)
  }
}

// This turn uses a place in a grade where the one ahead is left short, though it could have taken
// or reserved it.
pub spec fn Turn.overtakes(self, ahead: Turn) -> Bool {
  (spec_may_be_offered(ahead.family, ahead.free) or ahead.is_reserving) and any grade: Grade {
    @places_used(grade) > 0 and places_needed(ahead.children, grade) > ahead.spec_reserved_in(grade)
  }
}

// The same family is proposed the same places in both turns, and reserves the same.
pub spec fn Turn.fares_as(self, other: Turn) -> Bool {
  @family == other.family
    and @children == other.children
    and every grade: Grade { @spec_reserved_in(grade) == other.spec_reserved_in(grade) }
}

// ## The grades that block a family

pub spec fn Turn.is_short_in(self, grade: Grade) -> Bool {
  places_needed(@family.children, grade) > @free.of(grade)
}

// Each grade that's short is named once, with the right figures, and no other is.
pub spec fn Turn.is_blocked_by(self, shortages: [Shortage]) -> Bool {
  (every it in shortages {
    it.needed
        == @family.children.count(child => child.grade == it.grade and child.status is :waiting)
      and it.left == @free.of(it.grade)
  })
    and every grade: Grade {
      shortages.count(it => it.grade == grade) == if @is_short_in(grade) { 1 } else { 0 }
    }
}
