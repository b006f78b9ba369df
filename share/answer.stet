// The ways in which an offer can end.
import time
import ./family { Child, Family, Status, places_held }
import ./grades { Grade }

// `status` is what the children in the offer become, and `wording` begins the history's line.
pub table Answer | status: Status | wording: Str {
  accepted       | :accepted      | "Recorded that the family accepted"
  declined       | :declined      | "Recorded that the family declined"
  waits_for_all  | :waiting       | "Recorded that the family will wait for every place, and declined"
  no_reply       | :declined      | "Recorded that the family never answered"
  taken_back     | :waiting       | "Took back"
}

// Returns why this answer can't be recorded, or none if it can. The page asks this too.
pub fn Answer.refusal(self, family: Family, today: time.Date) -> Text? {
  if not family.has(:offered) { return "This family has no open offer." }
  if self is :no_reply and not family.is_overdue(today) {
    return "This family still has time to answer."
  }

  is_undecided = family.children.all(child => child.status is :waiting | :offered)
  if self is :waits_for_all and not (family.has(:waiting) and is_undecided) {
    return "That's only for a partial offer, to a family whose other children are all waiting."
  }

  none
}

pub fn Answer.applied_to(self, family: Family) -> Family {
  // An offer that isn't accepted frees all of its places. Those accepted earlier stay.
  claim if self is not :accepted {
    every grade: Grade {
      places_held(result.children, grade)
        == family.children.count(child => child.grade == grade and child.status is :accepted)
    }
  }

  // Accepting takes just the places that were offered, and no answer leaves part of an offer open.
  claim if self is :accepted {
    every grade: Grade {
      places_held(result.children, grade) == places_held(family.children, grade)
    }
  }

  claim every grade: Grade {
    places_held(result.children, grade) <= places_held(family.children, grade)
  }

  claim every child in result.children { child.status is not :offered }

  children = family.children.map(child => if child.status is :offered {
    Child { ..child, status: @status }
  } else {
    child
  })

  Family {
    ..family,
    children,
    accepts_partial: family.accepts_partial and self is not :waits_for_all,
  }
}
