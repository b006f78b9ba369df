// Where one extra place would admit several siblings. That's found by walking the list again with
// the place added, since a family that it lets in may use places that were going to others.
import server/backend { User }
import ../share/family { Child, Family }
import ../share/grades { Grade }
import ./state { State }
import ./waiting_list
import ./walk { Turn, Vacancies, walk }
import ./access

// Some of one family's children. `with_places` is how many of the family would then have a place.
pub data Siblings { key number: Int, name: Text, children: List<Child>, with_places: Int }

// Who would be proposed if a grade had one more place, and who no longer would be. `gain` is the
// difference, in children.
pub data Opening {
  key grade: Grade,
  admitted: List<Siblings>,
  displaced: List<Siblings>,
  gain: Int,
}

pub fn Opening.new(families: [Family], free: Vacancies, grade: Grade) -> Opening {
  var one_more = copy free
  one_more.set(grade, free.of(grade) + 1)
  (now, then) = (walk(families, free), walk(families, one_more))
  (admitted, displaced) = (only_proposed_in(then, now), only_proposed_in(now, then))
  gain = admitted.sum(it => it.children.size) - displaced.sum(it => it.children.size)
  Opening { grade, admitted, displaced, gain }
}

// The children that one walk proposes, and another down the same list doesn't.
fn only_proposed_in(turns: [Turn], others: [Turn]) -> List<Siblings> {
  var found = List<Siblings>()
  for i, turn in turns {
    children = turn.proposed().filter(child => not others[i].proposed().has(child))
    if children.is_empty() { continue }
    with_places = turn.children.count(child => child.has_place())
    found.push(Siblings {
      number: turn.family.number,
      name: turn.family.name,
      children,
      with_places,
    })
  }

  found
}

// The openings that bring siblings in together, or let a child join one, with the best first.
fn for_siblings(families: [Family], free: Vacancies) -> List<Opening> {
  Grade.all
    .map(grade => Opening(families, free, grade))
    .filter(opening => opening.admitted.any(it => it.with_places > 1))
    .sorted_by(opening => -opening.gain)
}

export query list(user: User, db: State) -> List<Opening> {
  for_siblings(access.listed_families(db, user), db.vacancies())
}
