// A family's application, and where each of its children stands.
import json { Json }
import time
import ./grades { Grade }

pub type Name = Text
  where not it.is_blank() and it.char_count() <= 80, "Enter a name of up to 80 characters."

pub table Status | label: Str {
  waiting        | "Waiting"
  offered        | "Offered"
  accepted       | "Accepted"
  declined       | "Declined"
  withdrawn      | "Withdrawn"
}

// This only tells a child from its siblings. The form picks it.
pub type ChildId = u32

pub data Child { key id: ChildId, name: Name, grade: Grade, status: Status = :waiting }

// A place is taken from the moment that it's offered.
pub fn Child.has_place(self) -> Bool { @status is :offered | :accepted }
pub fn Child.has_left(self) -> Bool { @status is :declined | :withdrawn }

// Applications are numbered from 1 as they're entered, and that's the order of the list. `reply_by`
// is for the latest offer, and `reserved_until` is the last day of a reservation. `revision` goes
// up with every change, so that a decision from an outdated screen can be refused.
pub data Family {
  key number: Int,
  name: Name,
  accepts_partial: Bool,
  children: List<Child>,
  entered_at: Moment,
  reply_by: time.Date? = none,
  revision: Int = 0,
  reserved_until: time.Date? = none,
}

// The page is sent a family whole. No mutation takes one.
pub Family is Json

// Stands for a family as someone saw it when they made a decision.
pub data Version { key number: Int, revision: Int }

pub fn Family.version(self) -> Version { Version { number: @number, revision: @revision } }

pub fn Family.has(self, status: Status) -> Bool { @children.any(child => child.status == status) }

// A family with an open offer is still on the list, since the offer may be taken back.
pub fn Family.is_listed(self) -> Bool { @has(:waiting) or @has(:offered) }

// Whether a correction that keeps just these children would remove all who are waiting, and so take
// the family off the list. An id that the family doesn't have is a new child's.
pub fn Family.leaves_list_keeping(self, kept: [ChildId]) -> Bool {
  @has(:waiting)
    and kept.all(id => @children.any(it => it.id == id and it.status is not :waiting | :offered))
}

pub fn Family.children_who(self, status: Status) -> List<Child> {
  @children.filter(child => child.status == status)
}

pub fn Family.children_with_places(self) -> List<Child> {
  @children.filter(child => child.has_place())
}

// `reply_by` outlasts its offer, and this is none once that has ended.
pub fn Family.open_deadline(self) -> time.Date? {
  if @has(:offered) { @reply_by } else { none }
}

pub fn Family.is_overdue(self, today: time.Date) -> Bool {
  @has(:offered) and @reply_by is some(day) and day < today
}

// Only a family like this can have a reservation.
pub fn Family.may_reserve(self) -> Bool {
  not @accepts_partial and @children.size >= 2 and @children.all(child => child.status is :waiting)
}

// Nothing is saved when a reservation lapses, so `reserved_until` may be in the past.
pub fn Family.has_reservation(self, today: time.Date) -> Bool {
  @reserved_until is some(last_day) and today <= last_day
}

pub fn names_and_grades(children: [Child]) -> Text {
  children.map(child => "{child.name} ({child.grade.label})").join(", ")
}

// Which child has which place, and whether it's accepted. Correcting a name doesn't change this.
pub fn Family.places(self) -> List<(Int, Grade, Status)> {
  claim result == spec_places(@children)
  claim every grade: Grade {
    result.count(place => place.1 == grade) == places_held(@children, grade)
  }

  claim result.is_empty() == every child in @children { not child.has_place() }

  @children.filter(child => child.has_place()).map(child => (child.id, child.grade, child.status))
}

pub spec fn spec_places(children: [Child]) -> [(Int, Grade, Status)] {
  children
    .filter(child => child.has_place())
    .map(child => (Int(child.id), child.grade, child.status))
}

pub fn places_held(children: [Child], grade: Grade) -> Int {
  children.count(child => child.grade == grade and child.has_place())
}

// Whether the family wants to stay together, and yet its children don't all stand alike.
pub fn Family.is_split(self) -> Bool {
  not @accepts_partial and @children.any(child => child.status != @children[0].status)
}
