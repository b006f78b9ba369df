// Where one extra place would admit several siblings. That's found by walking the list again with
// the place added, since a family that it lets in may use places that were going to others.
import time
import server/backend { Now, User }
import ../share/calendar { school_day }
import ../share/family { Child, Family }
import ../share/grades { Grade }
import ./access
import ./state { State }
import ./walk { Turn, Vacancies, spec_offered_since, offered_since, walk }

// Some of one family's children. `with_places` is how many of the family would then have a place.
pub data Siblings { key number: Int, name: Text, children: List<Child>, with_places: Int }

// Who would be proposed if a grade had one more place, and who no longer would be. `gain` is the
// difference, in children.
pub data Opening {
  key grade: Grade,
  admitted: List<Siblings>,
  displaced: List<Siblings>,
  gain: Int,
}

// For claims: the opening says just how the second walk differs from the first.
pub spec fn Opening.compares(self, now: [Turn], then: [Turn]) -> Bool {
  now.size == then.size
    and are_gainers(@admitted, now, then)
    and are_gainers(@displaced, then, now)
    and @gain == then.sum(with_places) - now.sum(with_places)
}

spec fn with_places(turn: Turn) -> Int {
  turn.children.count(child => child.status is :offered | :accepted)
}

// Each family in which a child has an offer in `to` and not in `from` is there, in order, with just
// those children.
spec fn are_gainers(found: [Siblings], from: [Turn], to: [Turn]) -> Bool {
  gaining = range_list(0, min(from.size, to.size))
    .filter(i => spec_offered_since(from[i].children, to[i].children).size > 0)
  found.size == gaining.size and every at, i in gaining {
    found[at].number == to[i].family.number
      and found[at].name == to[i].family.name
      and found[at].children == spec_offered_since(from[i].children, to[i].children)
      and found[at].with_places == with_places(to[i])
  }
}

pub fn Opening.new(families: [Family], free: Vacancies, today: time.Date, grade: Grade) -> Opening {
  claim result.grade == grade
  claim if walk(families, free, today) returns before
      and walk(families, free.with_one_more(grade), today) returns after {
    result.compares(before, after)
  }

  (now, then) = (walk(families, free, today), walk(families, free.with_one_more(grade), today))
  (admitted, displaced) = (only_proposed_in(then, now), only_proposed_in(now, then))
  gain = then.sum(placed_in) - now.sum(placed_in)
  Opening { grade, admitted, displaced, gain }
}

fn placed_in(turn: Turn) -> Int { turn.children.count(child => child.has_place()) }

// The children that one walk proposes, and another down the same list doesn't.
pub fn only_proposed_in(turns: [Turn], others: [Turn]) -> List<Siblings> {
  claim are_gainers(result, others, turns)

  var found = List<Siblings>()
  for i, turn in turns {
    children = offered_since(others[i].children, turn.children)
    if children.is_empty() { continue }
    found.push(Siblings {
      number: turn.family.number,
      name: turn.family.name,
      children,
      with_places: placed_in(turn),
    })
  }

  found
}

// Each opening is right, and leaves some family with two places or more. No other grade would.
spec fn are_openings(
  found: [Opening],
  families: [Family],
  free: Vacancies,
  today: time.Date,
) -> Bool {
  (every it in found {
    it == Opening(families, free, today, it.grade) and helps_siblings(it)
  })
    and (every grade: Grade {
      if Opening(families, free, today, grade) returns opening and helps_siblings(opening) {
        found.any(it => it.grade == grade)
      }
    })
    and every i in 1..found.size { found[i - 1].gain >= found[i].gain }
}

spec fn helps_siblings(opening: Opening) -> Bool {
  any it in opening.admitted { it.with_places >= 2 }
}

// The openings that bring siblings in together, or let a child join one, with the best first.
fn for_siblings(families: [Family], free: Vacancies, today: time.Date) -> List<Opening> {
  claim are_openings(result, families, free, today)

  all = Grade.all.map(grade => Opening(families, free, today, grade))
  prove every grade: Grade {
    all[Int(grade)].grade == grade
      and identical(all[Int(grade)], Opening(families, free, today, grade))
  }

  var found = all.filter(opening => opening.admitted.any(it => it.with_places > 1))
  prove every it in all {
    not helps_siblings(it) or found.any(other => other.grade == it.grade)
  }

  found.sort_by(opening => -opening.gain)
  prove every it in all {
    not helps_siblings(it) or found.any(other => other.grade == it.grade)
  }

  found
}

export query list(user: User, now: Now, db: State) -> List<Opening> {
  claim if db.listed_families() returns listed and db.vacancies() returns free {
    succeeds and are_openings(result, listed, free, school_day(now))
  }

  for_siblings(access.listed_families(db, user), db.vacancies(), school_day(now))
}
