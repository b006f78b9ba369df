// The waiting list and the walk down it, as they follow from the saved rows.
part of state

// For claims: this is the waiting list. It has each saved family in which a child is waiting or has
// an open offer, and no other, in the order of their numbers.
pub spec fn State.has_list(self, listed: [Family]) -> Bool {
  (every family in listed {
    identical(@families.row(family.number), some(family))
      and any child in family.children { child.status is :waiting | :offered }
  })
    and (every number: Int {
      if @families.row(number) is some(family)
          and any child in family.children { child.status is :waiting | :offered } {
        any it in listed { it.number == number }
      }
    })
    and every j in 0..listed.size {
      every i in 0..j { listed[i].number < listed[j].number }
    }
}

// A change to one family leaves the list ahead of it as it was, here as far as `was[last]`.
pub proof fn list_ahead_is_unchanged(
  before: State,
  after: State,
  was: [Family],
  now: [Family],
  number: Int,
  last: Size,
) {
  require before.has_list(was) and after.has_list(now) and after.changes_only_family(before, number)
  require last < was.size and was[last].number < number
  claim last < now.size and every i in 0..=last { identical(now[i], was[i]) }

  if last > 0 {
    list_ahead_is_unchanged(before, after, was, now, number, last - 1)
  }
}

pub fn State.listed_families(self) -> List<Family> {
  claim @has_list(result)
  claim every family in result { not family.is_split() }

  rows = @families.all().to_list()
  var listed = List<Family>()
  for at, (number, family) in rows {
    invariant every it in listed {
      identical(@families.row(it.number), some(it)) and it.is_listed() and not it.is_split()
    }

    invariant every it in listed {
      every i in at..rows.size { it.number < rows[i].0 }
    }

    invariant every j in 0..listed.size {
      every i in 0..j { listed[i].number < listed[j].number }
    }

    invariant every i in 0..at {
      not rows[i].1.is_listed() or any it in listed { it.number == rows[i].0 }
    }

    check_sound(number, family)
    if family.is_listed() { listed.push(family) }
  }

  listed
}

pub fn State.vacancies(self) -> Vacancies {
  claim every grade: Grade { result.of(grade) == @room(grade) }

  var free = Vacancies {}
  for grade in Grade.all { free.set(grade, @free_in(grade)) }
  free
}

// The walk as it would be if a child gave up a place in this grade.
pub fn State.turns_with_one_more(self, grade: Grade, today: time.Date) -> List<Turn> {
  claim @has_list(result.map(turn => turn.family))
  claim every turn in result { turn.gives_its_due() and turn.reserves_when_due(today) }
  claim every it: Grade {
    result.sum(turn => turn.places_used(it)) <= @room(it) + if it == grade { 1 } else { 0 }
  }

  claim every i, turn in result {
    every it: Grade {
      extra = if it == grade { 1 } else { 0 }
      turn.free.of(it) == @room(it) + extra - result[..i].sum(ahead => ahead.places_used(it))
    }
  }

  walk(@listed_families(), @vacancies().with_one_more(grade), today)
}

// If one family has given up a place in the grade `left`, and taken only what those ahead can
// spare, they fare as if it had taken nothing.
pub proof fn those_ahead_lose_nothing(
  before: State,
  after: State,
  number: Int,
  left: Grade,
  today: time.Date,
) {
  require after.changes_only_family(before, number)
  require if before.turns_with_one_more(left, today) returns given_up {
    every grade: Grade {
      spec_used_ahead(given_up, number, grade)
        <= after.room(grade)
        <= before.room(grade) + if grade == left { 1 } else { 0 }
    }
  }

  claim if before.turns_with_one_more(left, today) returns given_up
      and after.turns(today) returns now {
    every i, turn in given_up {
      turn.family.number >= number or (i < now.size and now[i].fares_as(turn))
    }
  }

  if before.turns_with_one_more(left, today) returns given_up and after.turns(today) returns now {
    prove every i, turn in given_up {
      turn.family.number >= number or (i < now.size and now[i].fares_as(turn))
    } by {
      if turn.family.number < number {
        list_ahead_is_unchanged(
          before,
          after,
          before.listed_families(),
          after.listed_families(),
          number,
          i,
        )
        those_ahead_fare_the_same(
          given_up,
          now,
          before.vacancies().with_one_more(left),
          after.vacancies(),
          today,
          number,
          i + 1,
        )
      }
    }
  }
}

// The walk down the saved list.
pub fn State.turns(self, today: time.Date) -> List<Turn> {
  claim @has_list(result.map(turn => turn.family))
  claim every grade: Grade {
    reserved = result.sum(turn => turn.spec_reserved_in(grade))
    0 <= reserved <= @room(grade) - result.sum(turn => turn.spec_proposed_in(grade))
  }

  claim every turn in result { turn.gives_its_due() and turn.reserves_when_due(today) }
  claim every turn in result {
    not Family { ..turn.family, children: turn.children }.is_split()
  }

  claim every i, turn in result {
    every grade: Grade {
      turn.free.of(grade) == @room(grade) - result[..i].sum(it => it.places_used(grade))
    }
  }

  claim every j, turn in result {
    every i in 0..j { not turn.overtakes(result[i]) }
  }

  turns = walk(@listed_families(), @vacancies(), today)
  prove every turn in turns {
    not Family { ..turn.family, children: turn.children }.is_split()
  } by {
    stays_together(turn)
  }

  prove every grade: Grade {
    reserved = turns.sum(turn => turn.spec_reserved_in(grade))
    0 <= reserved <= @room(grade) - turns.sum(turn => turn.spec_proposed_in(grade))
  }

  turns
}
