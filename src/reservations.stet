// Starting, moving and ending a reservation. Only its last day is saved, and the walk works out
// which places it keeps.
import calls { Seen }
import time
import server/backend { Now, Tx, User }
import ../share/calendar { school_day }
import ../share/family { Child, Family, Version }
import ./access
import ./dates { check_within_a_year, in_words }
import ./openings { Siblings, only_proposed_in }
import ./state { State }
import ./waiting_list { Line }
import ./walk { Turn, walk }

// The lines of the list that have a reservation, with the soonest to lapse first. The sort keeps
// ties in the list's order.
export query running(user: User, now: Now, db: State) -> List<Line> {
  waiting_list.lines(user, now, db)
    .filter(line => line.reservation is not none)
    .sorted_by(line => line.reservation?.last_day.day_number() else 0)
}

// Some of one family's children. This leaves out `Siblings.with_places`, which the dialog doesn't
// show. A start is refused if any part of its Effect has changed, and that count changes whenever
// another of the family's children is proposed a place.
pub data Affected { key number: Int, name: Text, children: List<Child> }

fn affected(siblings: Siblings) -> Affected {
  Affected { number: siblings.number, name: siblings.name, children: siblings.children }
}

// What starting a reservation would do now: who would have a place reserved, and who would lose or
// gain a proposal.
pub data Effect {
  family: Version,
  reserved: List<Child>,
  losing: List<Affected>,
  gaining: List<Affected>,
}

// Compares the walk without the family's reservation, and the one with it.
fn Effect.new(family: Version, now: [Turn], then: [Turn]) -> Effect {
  turn = then.first_where(it => it.family.number == family.number)
    else panic("a family that's waiting is on the list")
  Effect {
    family,
    reserved: turn.reserved(),
    losing: only_proposed_in(now, then).map(affected),
    gaining: only_proposed_in(then, now).map(affected),
  }
}

// Returns none if a reservation can't be started for this family.
export query effect(user: User, now: Now, db: State, number: Int) -> Effect? {
  (family, today) = (access.family(db, user, number), school_day(now))
  if not family.may_reserve() or family.has_reservation(today) { return none }

  listed = access.listed_families(db, user)
    .map(it => if it.number == number { Family { ..it, reserved_until: today } } else { it })
  Effect(family.version(), access.turns(db, user, today), walk(listed, db.vacancies(), today))
}

// The family was at the revision that the page sent, and only its reservation has changed.
spec fn has_last_day(db: State, before: State, seen: Version, last_day: time.Date?) -> Bool {
  before.families.row(seen.number) is some(was)
    and db.families.row(seen.number) is some(now)
    and was.revision == seen.revision
    and now == Family { ..was, reserved_until: last_day, revision: now.revision }
}

export mutation start(
  user: User,
  edit db: State,
  edit tx: Tx,
  seen: Seen<Effect>,
  last_day: time.Date,
) {
  spec today = school_day((old tx).now)
  claim db.changes_only_family(old db, seen.value.family.number)
  claim if succeeds { has_last_day(db, old db, seen.value.family, last_day) }

  // The list changes in just the way that the registrar was shown.
  claim if succeeds and (old db).turns(today) returns now and db.turns(today) returns then {
    seen.value == Effect(seen.value.family, now, then)
  }

  access.check_registrar(tx, :reserve_places)
  (family, day) = (access.family(db, user, seen.value.family.number), school_day(tx.now))
  if family.has_reservation(day) { fail calls.invalid("This family already has a reservation.") }
  if not family.may_reserve() {
    fail calls.invalid(
      "Places can only be reserved for an all-or-none family of two or more children, who are all waiting."
    )
  }

  check_within_a_year(last_day, tx.now, field: "last_day")

  // What was shown is compared with what really happens. A refusal undoes the save.
  before = access.turns(db, user, day)
  db.save_family(
    tx,
    Family { ..family, reserved_until: last_day },
    "Started a reservation, to run through {in_words(last_day)}.",
  )
  seen.check_unchanged(
    Effect(family.version(), before, access.turns(db, user, day)),
    "The family or the list has changed since you saw it, so nothing was reserved.",
  )
}

export mutation move_last_day(
  user: User,
  edit db: State,
  edit tx: Tx,
  seen: Seen<Version>,
  last_day: time.Date,
) {
  claim db.changes_only_family(old db, seen.value.number)
  claim if succeeds { has_last_day(db, old db, seen.value, last_day) }

  // A reservation that has ended or lapsed can't be revived in this way.
  claim if succeeds {
    (old db).families.row(seen.value.number)?.reserved_until is some(previous)
      and school_day(tx.now) <= previous
  }

  family = reserving_family(db, user, tx, seen)
  check_within_a_year(last_day, tx.now, field: "last_day")
  db.save_family(
    tx,
    Family { ..family, reserved_until: last_day },
    "Moved the reservation's last day to {in_words(last_day)}.",
  )
}

export mutation end(user: User, edit db: State, edit tx: Tx, seen: Seen<Version>) {
  claim db.changes_only_family(old db, seen.value.number)
  claim if succeeds { has_last_day(db, old db, seen.value, none) }

  family = reserving_family(db, user, tx, seen)
  db.save_family(tx, Family { ..family, reserved_until: none }, "Ended the reservation.")
}

// Refuses anyone but the registrar, and a family whose reservation isn't running.
fn reserving_family(db: State, user: User, tx: Tx, seen: Seen<Version>) -> Family {
  access.check_registrar(tx, :reserve_places)
  family = access.family_as_seen(db, user, seen)
  if not family.has_reservation(school_day(tx.now)) {
    fail calls.invalid("This family has no reservation running.")
  }

  family
}

// What to add to the history's line for another change that ends the family's reservation. There's
// nothing to add if it had none, or that had lapsed.
pub fn ending_note(was: Family, now: Moment) -> Text {
  if was.has_reservation(school_day(now)) { " That ended the reservation." } else { "" }
}
