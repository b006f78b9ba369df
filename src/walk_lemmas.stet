// Lemmas about the walk.
part of walk

// What the walk proposes never splits a family.
pub proof fn stays_together(turn: Turn) {
  require turn.gives_its_due() and not turn.family.is_split()
  claim not Family { ..turn.family, children: turn.children }.is_split()
}

// Nothing about a family, such as its reservation, changes the turn of one that's ahead of it.
// No other proof uses this. It stays because README.md's promise about the families behind rests
// on it.
pub proof fn those_ahead_are_unchanged(
  families: [Family],
  changed: [Family],
  free: Vacancies,
  today: time.Date,
  ahead: Size,
) {
  require ahead <= families.size and ahead <= changed.size
  require every i in 0..ahead { families[i] == changed[i] }
  claim if walk(families, free, today) returns now and walk(changed, free, today) returns then {
    every i in 0..ahead { now[i] == then[i] }
  }

  if ahead > 0 {
    those_ahead_are_unchanged(families, changed, free, today, ahead - 1)
  }
}

// ## For moving a child

// A family doesn't miss the places that it wouldn't have used.
proof fn fares_the_same_in_fewer(more: Turn, fewer: Turn, today: time.Date) {
  require fewer.family == more.family
  require more.gives_its_due() and more.reserves_when_due(today)
  require fewer.gives_its_due() and fewer.reserves_when_due(today)
  require every grade: Grade {
    more.places_used(grade) <= fewer.free.of(grade) <= more.free.of(grade)
  }

  claim fewer.fares_as(more)
  claim every grade: Grade { fewer.places_used(grade) == more.places_used(grade) }

  prove spec_may_be_offered(fewer.family, fewer.free) == spec_may_be_offered(more.family, more.free)
  prove every i in 0..more.children.size { fewer.children[i] == more.children[i] }
}

// Nor do the first `count` families, if they're all ahead of the one with this number, and there
// are still enough places for those.
pub proof fn those_ahead_fare_the_same(
  more: [Turn],
  fewer: [Turn],
  more_free: Vacancies,
  fewer_free: Vacancies,
  today: time.Date,
  number: Int,
  count: Size,
) {
  require count <= more.size and count <= fewer.size
  require every i in 0..count {
    fewer[i].family == more[i].family and more[i].family.number < number
  }

  require every i, turn in more { turn.is_fair(more[..i], more_free, today) }
  require every i, turn in fewer { turn.is_fair(fewer[..i], fewer_free, today) }
  require every grade: Grade {
    spec_used_ahead(more, number, grade) <= fewer_free.of(grade) <= more_free.of(grade)
  }

  claim count == 0 or fewer[count - 1].fares_as(more[count - 1])
  claim every grade: Grade {
    fewer[..count].sum(it => it.places_used(grade))
      == more[..count].sum(it => it.places_used(grade))
  }

  if count > 0 {
    those_ahead_fare_the_same(more, fewer, more_free, fewer_free, today, number, count - 1)
    prove every grade: Grade {
      more[..count].sum(it => it.places_used(grade)) <= spec_used_ahead(more, number, grade)
    } by {
      first_are_used_ahead(more, number, grade, count)
    }

    fares_the_same_in_fewer(more[count - 1], fewer[count - 1], today)
  }
}

proof fn first_are_used_ahead(turns: [Turn], number: Int, grade: Grade, count: Size) {
  require count <= turns.size and every i in 0..count { turns[i].family.number < number }
  require every turn in turns { turn.gives_its_due() }
  claim turns[..count].sum(it => it.places_used(grade)) <= spec_used_ahead(turns, number, grade)

  if turns.size > 0 {
    first_are_used_ahead(turns[..turns.size - 1], number, grade, min(count, turns.size - 1))
  }
}

// The families ahead use no more than the whole list does.
pub proof fn used_ahead_is_a_part(turns: [Turn], number: Int, grade: Grade) {
  require every turn in turns { turn.gives_its_due() }
  claim 0
    <= spec_used_ahead(turns, number, grade)
    <= turns.sum(it => it.spec_proposed_in(grade)) + turns.sum(it => it.spec_reserved_in(grade))
  claim spec_used_ahead(turns, number, grade) <= turns.sum(it => it.places_used(grade))

  if turns.size > 0 { used_ahead_is_a_part(turns[..turns.size - 1], number, grade) }
}
