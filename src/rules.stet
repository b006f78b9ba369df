// The rules that every change to the saved data has to follow.
part of state

pub State is saved_state.Stored {
  keeps_members = true
  keeps_jobs = true
  staff_role = Role.registrar.rank()  // The lowest rank for an export that takes `Staff`.

  // This runs after every change, whichever mutation or job made it. If a rule is broken, nothing
  // is saved. What each rule tests is a function below, under the same heading. The prover needs
  // each `proved require` to be here.
  fn rules(before: State, after: State, edit tx: saved_state.Tx) {
    // A new table won't compile until it's listed here, as a reminder to give it rules.
    State { names: _, inviters: _, places: _, families: _, contacts: _, history: _ } = after
    is_registrar = tx.role >= Role.registrar.rank()

    // ## Accounts
    tx.guard_rule(
      "an officer can't set someone else's name",
      is_registrar or sets_only_own_name(before, after, tx.user_id),
    )
    tx.guard_rule("nobody is given a name that someone else has", new_names_are_free(before, after))

    // ## The registrar's jobs
    var kept = tx.keeps_rule(
      "only the registrar sets the places",
      is_registrar or same_place_counts(before, after),
    )
    proved require kept

    kept = tx.keeps_rule(
      "only the registrar gives, confirms or frees a place",
      is_registrar or same_place_holders(before, after),
    )
    proved require kept

    kept = tx.keeps_rule(
      "only the registrar sets a deadline or records a decline",
      is_registrar or no_new_deadline_or_decline(before, after),
    )
    proved require kept

    kept = tx.keeps_rule(
      "only the registrar undoes a decline or a withdrawal",
      is_registrar or nobody_returns(before, after),
    )
    proved require kept

    kept = tx.keeps_rule(
      "an officer only adds or renames a child in the newest application",
      is_registrar or names_children_only_in_newest(before, after),
    )
    proved require kept

    kept = tx.keeps_rule(
      "an officer only ends a reservation by a correction or a withdrawal, and sets none",
      is_registrar or reservations_only_end_when_forced(before, after),
    )
    proved require kept

    // ## A family's turn
    kept = tx.keeps_rule(
      "a family keeps its number, and a new one gets the next",
      families_keep_numbers(before, after),
    )
    proved require kept

    kept = tx.keeps_rule(
      "a family that leaves the list keeps the children who were waiting",
      leaving_keeps_waiting_children(before, after),
    )
    proved require kept

    kept = tx.keeps_rule(
      "siblings keep their order, and a new one comes last",
      siblings_keep_order(before, after),
    )
    proved require kept

    // ## Giving a place
    kept = tx.keeps_rule(
      "a place is only given as the walk proposes, or by a move in turn",
      places_are_given_in_turn(before, after, school_day(tx.now)),
    )
    proved require kept

    kept = tx.keeps_rule(
      "an offer never brings an open offer's deadline forward",
      offers_keep_time_to_answer(before, after),
    )
    proved require kept

    // ## The record of changes
    kept = tx.keeps_rule("a change to a family raises its revision", revisions_rise(before, after))
    proved require kept

    kept = tx.keeps_rule(
      "each family that changes gets a line of history",
      changed_families_are_recorded(before, after),
    )
    proved require kept

    kept = tx.keeps_rule(
      "each grade that changes gets a line of history",
      changed_grades_are_recorded(before, after),
    )
    proved require kept

    // A proof can't tell that a signed-in user has an id, so this one is only checked.
    tx.guard_rule(
      "a visitor changes nothing",
      tx.user_id != "" or after.history.size() == before.history.size(),
    )

    kept = tx.keeps_rule(
      "the history is only added to, in one's own name",
      history_is_only_added_to(before, after, tx),
    )
    proved require kept
  }

  // These are about all the rows at once, so a start tests them too.
  fn invariants(before: State, after: State, edit checks: saved_state.Checks) {
    count = after.families.size()
    no_gaps = count >= before.families.size()
      and after.families.all_changes(before.families, (number, old_family, new_family) => {
        new_family?.number == number and (old_family is not none or 1 <= number <= count)
      })

    kept_numbers = checks.keeps_rule("the families are numbered from 1, with no gaps", no_gaps)
    proved require kept_numbers

    // `have_passed` should imply `no_gaps`, but the proof of a start doesn't see that.
    proved require if before.is_numbered() and no_gaps and checks.have_passed() {
      after.is_numbered()
    }

    together =
      after.families.all_changes(before.families, (_, _, family) => { family?.is_split() != true })
    kept_together = checks.keeps_rule("a family that stays together is never split", together)
    proved require kept_together

    // So an offer, a withdrawal or such a correction leaves no reservation for an undo to revive.
    all_may_reserve = after.families.all_changes(before.families, (_, old_family, new_family) => {
      not has_stray_reservation(new_family) or has_stray_reservation(old_family)
    })

    kept_reservers = checks.keeps_rule(
      "a reservation is only for siblings who stay together and are all waiting",
      all_may_reserve,
    )
    proved require kept_reservers

    // A start compares the rows with an empty school, so no grade can be overfilled to begin with.
    fits = Grade.all.all(grade => after.free_in(grade) >= 0 or before.free_in(grade) < 0)
    kept_fits = checks.keeps_rule("no grade is overfilled", fits)
    proved require kept_fits
  }
}

// Whether this holds of each family that was already there, and has changed.
fn all_edits(before: State, after: State, holds: fn(Family, Family) -> Bool) -> Bool {
  after.families.all_changes(before.families, (_, old_family, new_family) => {
    was = old_family else return true
    now = new_family else return true
    holds(was, now)
  })
}

// The same, but of each new family too, for which the first argument is none. Neither of these sees
// a family that's removed, which `families_keep_numbers` refuses.
fn all_saves(before: State, after: State, holds: fn(Family?, Family) -> Bool) -> Bool {
  after.families.all_changes(before.families, (_, was, new_family) => {
    now = new_family else return true
    holds(was, now)
  })
}

// ## Accounts

fn sets_only_own_name(before: State, after: State, user_id: Str) -> Bool {
  after.names.all_changes(before.names, (member_id, _, _) => member_id == user_id)
}

// The history shows just a name for each author.
fn new_names_are_free(before: State, after: State) -> Bool {
  after.names.all_changes(before.names, (member_id, _, new_name) => {
    name = new_name else return true
    not after.is_name_taken(name, member_id)
  })
}

// ## The registrar's jobs
// Each of these is true of any change that an officer may make.

fn same_place_counts(before: State, after: State) -> Bool {
  after.places.all_changes(before.places, (_, _, _) => false)
}

// This compares names too, since a place that's given another name may be another child's.
fn same_place_holders(before: State, after: State) -> Bool {
  after.families.all_changes(before.families, (_, was, now) => {
    (was?.children_with_places() else []) == (now?.children_with_places() else [])
  })
}

fn no_new_deadline_or_decline(before: State, after: State) -> Bool {
  all_saves(before, after, (old_family, now) => {
    was = old_family else return now.reply_by is none and not now.has(:declined)
    now.reply_by == was.reply_by
      and now.children.all(
        child => child.status is not :declined
          or was.children.any(it => it.id == child.id and it.status is :declined)
      )
  })
}

// Each child who had left is as it was, and no family is back on the list.
fn nobody_returns(before: State, after: State) -> Bool {
  all_edits(before, after, (was, now) => {
    was.children.all(child => not child.has_left() or now.children.has(child))
      and (was.is_listed() or not now.is_listed())
  })
}

// A new name may be another child's, who would go ahead of everyone who has applied since.
fn names_children_only_in_newest(before: State, after: State) -> Bool {
  all_edits(before, after, (was, now) => {
    now.number == after.families.size()
      or now.children.all(
        child => was.children.any(it => it.id == child.id and it.name == child.name)
      )
  })
}

// No reservation starts or gets a new last day, and one only ends if its family can't have one.
fn reservations_only_end_when_forced(before: State, after: State) -> Bool {
  all_saves(before, after, (was, now) => {
    now.reserved_until == was?.reserved_until
      or (now.reserved_until is none and not now.may_reserve())
  })
}

// ## A family's turn

fn families_keep_numbers(before: State, after: State) -> Bool {
  after.families.all_changes(before.families, (number, was, now) => {
    now is not none and (was is not none or number == before.families.size() + 1)
  })
}

// So that the registrar can put them back, in the family's original turn.
fn leaving_keeps_waiting_children(before: State, after: State) -> Bool {
  all_edits(before, after, (was, now) => {
    now.is_listed()
      or was.children.all(
        child => child.status is not :waiting or now.children.any(it => it.id == child.id)
      )
  })
}

// If there's one place for two siblings, it goes to the first.
fn siblings_keep_order(before: State, after: State) -> Bool {
  all_edits(before, after, (was, now) => keeps_order(was.children, now.children))
}

// Whether every child who was there before has only those ahead of it who already were.
pub fn keeps_order(was: [Child], now: [Child]) -> Bool {
  claim result == every j, child in now {
    every i in 0..j {
      not was.any(it => it.id == child.id) or any b, later in was {
        later.id == child.id and any a in 0..b { was[a].id == now[i].id }
      }
    }
  }

  for i, child in now {
    at = was.find_last_where(it => it.id == child.id) else continue
    if not now[..i].all(ahead => was[..at].any(it => it.id == ahead.id)) { return false }
  }

  true
}

// ## Giving a place

fn places_are_given_in_turn(before: State, after: State, today: time.Date) -> Bool {
  // Most changes give no place, and needn't walk the list.
  if all_saves(before, after, (was, now) => not gains_place(was, now)) { return true }

  turns = before.turns(today)
  all_saves(before, after, (old_family, now) => {
    not gains_place(old_family, now)
      or is_as_proposed(turns, now)
      or (old_family is some(was) and is_move_in_turn(before, after, turns, was, now, today))
  })
}

fn gains_place(was: Family?, now: Family) -> Bool {
  Grade.all.any(
    grade => places_held(now.children, grade)
      > if was is some(it) { places_held(it.children, grade) } else { 0 }
  )
}

fn is_as_proposed(turns: [Turn], now: Family) -> Bool {
  turns.any(turn => turn.family.number == now.number and turn.children == now.children)
}

// Whether one child has been moved, and its new grade still has the places that the families ahead
// are due, both in the walk as it was (`turns`) and once the child's old place is free.
fn is_move_in_turn(
  before: State,
  after: State,
  turns: [Turn],
  was: Family,
  now: Family,
  today: time.Date,
) -> Bool {
  (from, to) = one_move(was.children, now.children) else return false
  free = after.free_in(to)
  free >= used_ahead(turns, now.number, to)
    and free >= used_ahead(before.turns_with_one_more(from, today), now.number, to)
}

// The old grade and the new, if the only difference is the grade of one child who holds a place.
fn one_move(was: [Child], now: [Child]) -> (Grade, Grade)? {
  claim result is none or any at in 0..was.size { is_move_of(was, now, at) }
  claim every at in 0..was.size {
    if is_move_of(was, now, at) { result == some((was[at].grade, now[at].grade)) }
  }

  if now.size != was.size { return none }
  for at, child in was {
    grade = now[at].grade
    if grade == child.grade { continue }

    var moved: List<Child> = copy was
    moved[at].grade = grade
    return if child.has_place() and moved == now { (child.grade, grade) } else { none }
  }

  none
}

spec fn is_move_of(was: [Child], now: [Child], at: Int) -> Bool {
  now.size == was.size
    and was[at].has_place()
    and now[at].grade != was[at].grade
    and now[at] == Child { ..was[at], grade: now[at].grade }
    and every i, child in was { i == at or now[i] == child }
}

fn offers_keep_time_to_answer(before: State, after: State) -> Bool {
  all_edits(
    before,
    after,
    (was, now) => not gains_place(was, now) or keeps_time_to_answer(was, now),
  )
}

// If the family had an open offer, it has at least as long to answer as it had.
pub fn keeps_time_to_answer(was: Family, now: Family) -> Bool {
  promised = was.reply_by else return true
  not was.has(:offered) or (now.reply_by is some(day) and day >= promised)
}

// ## The record of changes

// Otherwise a decision from an outdated screen wouldn't be noticed.
fn revisions_rise(before: State, after: State) -> Bool {
  all_edits(before, after, (was, now) => now.revision > was.revision)
}

fn changed_families_are_recorded(before: State, after: State) -> Bool {
  after.families.all_changes(
    before.families,
    (number, _, _) => after.has_new_line_about(before, number),
  )
    and after.contacts.all_changes(
      before.contacts,
      (number, _, _) => after.has_new_line_about(before, number),
    )
}

fn State.has_new_line_about(self, before: State, number: Int) -> Bool {
  claim result == @is_recorded(before, number)

  @history.all_with_key(it => it.family, number).keys().any(line => not before.history.has(line))
}

fn changed_grades_are_recorded(before: State, after: State) -> Bool {
  same_place_counts(before, after)
    or after.history.total_change(before.history, about_places)
      >= max(1, after.grades_changed(before))
}

// This is 1 for a line about the places, so that a sum counts those.
pub fn about_places(entry: Entry) -> Int {
  if entry.family is none { 1 } else { 0 }
}

pub fn State.grades_changed(self, before: State) -> Int {
  Grade.all.count(grade => @places_in(grade) != before.places_in(grade))
}

fn history_is_only_added_to(before: State, after: State, tx: saved_state.Tx) -> Bool {
  after.history.all_changes(before.history, (_, old_entry, new_entry) => {
    old_entry is none
      and new_entry is some(entry)
      and entry.author_id == tx.user_id
      and entry.at == tx.now
  })
}

// ## For the invariants

// For claims. `invariants` proves that this is always true.
pub spec fn State.is_numbered(self) -> Bool {
  every number: Int {
    if @families.row(number) is some(family) {
      family.number == number and 1 <= number <= @families.count_in(:all)
    }
  }
}

pub proof fn new_state_is_numbered() { claim State {}.is_numbered() }

fn has_stray_reservation(family: Family?) -> Bool {
  family is some(it) and it.reserved_until is not none and not it.may_reserve()
}
