// The rules that every change to the saved data has to follow.
part of state

pub State is saved_state.Stored {
  keeps_members = true
  keeps_jobs = true
  staff_role = Role.registrar.rank()  // The lowest rank for an export that takes `Staff`.

  // This runs after every change, whichever mutation, job or sign-up made it. If a rule is broken,
  // nothing is saved.
  fn rules(before: State, after: State, edit tx: saved_state.Tx) {
    State { names, inviters: _, places, families, contacts, history } = after
    is_registrar = tx.role >= Role.registrar.rank()

    only_own_name = names.all_changes(before.names, (member_id, _, _) => member_id == tx.user_id)
    tx.guard_rule("an officer can't set someone else's name", only_own_name or is_registrar)

    // The history shows just a name for each author.
    names_differ = names.all_changes(before.names, (member_id, _, new_name) => {
      name = new_name else return true
      not after.is_name_taken(name, member_id)
    })

    tx.guard_rule("nobody is given a name that someone else has", names_differ)

    same_places = places.all_changes(before.places, (_, _, _) => false)
    kept_places = tx.keeps_rule("only the registrar sets the places", is_registrar or same_places)
    proved require kept_places

    // This compares names too, since a place that's given another name may be another child's.
    same_offers = families.all_changes(before.families, (_, old_family, new_family) => {
      (old_family?.children_with_places() else []) == (new_family?.children_with_places() else [])
    })

    kept_offers = tx.keeps_rule(
      "only the registrar gives, confirms or frees a place",
      is_registrar or same_offers,
    )
    proved require kept_offers

    same_answers = families.all_changes(before.families, (_, old_family, new_family) => {
      now = new_family else return true
      was = old_family else return now.reply_by is none and not now.has(:declined)
      now.reply_by == was.reply_by
        and now.children.all(
          child => child.status is not :declined
            or was.children.any(it => it.id == child.id and it.status is :declined)
        )
    })

    kept_answers = tx.keeps_rule(
      "only the registrar sets a deadline or records a decline",
      is_registrar or same_answers,
    )
    proved require kept_answers

    nobody_returns = families.all_changes(before.families, (_, old_family, new_family) => {
      was = old_family else return true
      now = new_family else return true
      was.children.all(child => not child.has_left() or now.children.has(child))
        and (was.is_listed() or not now.is_listed())
    })

    kept_leavers = tx.keeps_rule(
      "only the registrar undoes a decline or a withdrawal",
      is_registrar or nobody_returns,
    )
    proved require kept_leavers

    // So that the registrar can put them back, in the family's original turn.
    leavers_stay = families.all_changes(before.families, (_, old_family, new_family) => {
      was = old_family else return true
      now = new_family else return true
      now.is_listed()
        or was.children.all(
          child => child.status is not :waiting or now.children.any(it => it.id == child.id)
        )
    })

    kept_waiters = tx.keeps_rule(
      "a family that leaves the list keeps the children who were waiting",
      leavers_stay,
    )
    proved require kept_waiters

    // A new name may be another child's, who would go ahead of everyone who has applied since.
    no_newcomers = families.all_changes(before.families, (number, old_family, new_family) => {
      was = old_family else return true
      now = new_family else return true
      number == families.size()
        or now.children.all(
          child => was.children.any(it => it.id == child.id and it.name == child.name)
        )
    })

    kept_children = tx.keeps_rule(
      "an officer only adds or renames a child in the newest application",
      is_registrar or no_newcomers,
    )
    proved require kept_children

    // If there's one place for two siblings, it goes to the first.
    siblings_in_order = families.all_changes(before.families, (_, old_family, new_family) => {
      was = old_family else return true
      now = new_family else return true
      keeps_order(was.children, now.children)
    })

    kept_siblings =
      tx.keeps_rule("siblings keep their order, and a new one comes last", siblings_in_order)
    proved require kept_siblings

    same_reservations = families.all_changes(before.families, (_, old_family, new_family) => {
      now = new_family else return true
      now.reserved_until == old_family?.reserved_until
        or (now.reserved_until is none and not now.may_reserve())
    })

    kept_reservations = tx.keeps_rule(
      "an officer only ends a reservation by a correction or a withdrawal, and sets none",
      is_registrar or same_reservations,
    )
    proved require kept_reservations

    in_order = families.all_changes(before.families, (number, old_family, new_family) => {
      new_family is not none and (old_family is not none or number == before.families.size() + 1)
    })

    kept_order = tx.keeps_rule("a family keeps its number, and a new one gets the next", in_order)
    proved require kept_order

    // Most changes give no place, and needn't walk the list.
    in_turn = families.all_changes(
      before.families,
      (_, old_family, new_family) => not gains_place(old_family, new_family),
    ) or after.follows_walk(before, school_day(tx.now))
    kept_turns =
      tx.keeps_rule("a place is only given as the walk proposes, or by a move in turn", in_turn)
    proved require kept_turns

    deadlines_stand = families.all_changes(before.families, (_, old_family, new_family) => {
      was = old_family else return true
      now = new_family else return true
      not gains_place(was, now) or keeps_time_to_answer(was, now)
    })

    kept_deadlines =
      tx.keeps_rule("an offer never brings an open offer's deadline forward", deadlines_stand)
    proved require kept_deadlines

    // Otherwise a decision from an outdated screen wouldn't be noticed.
    is_revised = families.all_changes(before.families, (_, old_family, new_family) => {
      was = old_family else return true
      new_family is some(now) and now.revision > was.revision
    })

    kept_revision = tx.keeps_rule("a change to a family raises its revision", is_revised)
    proved require kept_revision

    families_recorded = families.all_changes(
      before.families,
      (number, _, _) => after.has_new_line_about(before, number),
    )
    contacts_recorded = contacts.all_changes(
      before.contacts,
      (number, _, _) => after.has_new_line_about(before, number),
    )
    kept_record = tx.keeps_rule(
      "each family that changes gets a line of history",
      families_recorded and contacts_recorded,
    )
    proved require kept_record

    places_recorded = same_places
      or history.total_change(before.history, about_places) >= max(1, after.grades_changed(before))
    kept_places_record =
      tx.keeps_rule("each grade that changes gets a line of history", places_recorded)
    proved require kept_places_record

    // A proof can't tell that a signed-in user has an id, so this one is only checked.
    tx.guard_rule(
      "a visitor changes nothing",
      tx.user_id != "" or history.size() == before.history.size(),
    )

    is_honest = history.all_changes(before.history, (_, old_entry, new_entry) => {
      old_entry is none
        and new_entry is some(entry)
        and entry.author_id == tx.user_id
        and entry.at == tx.now
    })

    kept_history = tx.keeps_rule("the history is only added to, in one's own name", is_honest)
    proved require kept_history
  }

  fn invariants(before: State, after: State, edit checks: saved_state.Checks) {
    count = after.families.size()
    no_gaps = count >= before.families.size()
      and after.families.all_changes(before.families, (number, old_family, new_family) => {
        new_family?.number == number and (old_family is not none or 1 <= number <= count)
      })

    kept_numbers = checks.keeps_rule("the families are numbered from 1, with no gaps", no_gaps)
    proved require kept_numbers

    // `have_passed` should imply `no_gaps`, but the proof of a start doesn't see that.
    proved require if before.is_numbered() and no_gaps and checks.have_passed() {
      after.is_numbered()
    }

    together =
      after.families.all_changes(before.families, (_, _, family) => { family?.is_split() != true })
    kept_together = checks.keeps_rule("a family that stays together is never split", together)
    proved require kept_together

    // So an offer, a withdrawal or such a correction leaves no reservation for an undo to revive.
    all_may_reserve = after.families.all_changes(before.families, (_, old_family, new_family) => {
      not has_stray_reservation(new_family) or has_stray_reservation(old_family)
    })

    kept_reservers = checks.keeps_rule(
      "a reservation is only for siblings who stay together and are all waiting",
      all_may_reserve,
    )
    proved require kept_reservers

    // A start compares the rows with an empty school, so no grade can be overfilled to begin with.
    fits = Grade.all.all(grade => after.free_in(grade) >= 0 or before.free_in(grade) < 0)
    kept_fits = checks.keeps_rule("no grade is overfilled", fits)
    proved require kept_fits
  }
}

// For claims. `invariants` proves that this is always true.
pub spec fn State.is_numbered(self) -> Bool {
  every number: Int {
    if @families.row(number) is some(family) {
      family.number == number and 1 <= number <= @families.count_in(:all)
    }
  }
}

pub proof fn new_state_is_numbered() { claim State {}.is_numbered() }

fn State.has_new_line_about(self, before: State, number: Int) -> Bool {
  claim result == @is_recorded(before, number)

  @history.all_with_key(it => it.family, number).keys().any(line => not before.history.has(line))
}

// Whether every child who was there before has only those ahead of it who already were.
pub fn keeps_order(was: [Child], now: [Child]) -> Bool {
  claim result == every j, child in now {
    every i in 0..j {
      not was.any(it => it.id == child.id) or any b, later in was {
        later.id == child.id and any a in 0..b { was[a].id == now[i].id }
      }
    }
  }

  for i, child in now {
    at = was.find_last_where(it => it.id == child.id) else continue
    if not now[..i].all(ahead => was[..at].any(it => it.id == ahead.id)) { return false }
  }

  true
}

fn has_stray_reservation(family: Family?) -> Bool {
  family is some(it) and it.reserved_until is not none and not it.may_reserve()
}

fn gains_place(was: Family?, now: Family?) -> Bool {
  children = now?.children else return false
  Grade.all.any(
    grade => places_held(children, grade)
      > if was is some(it) { places_held(it.children, grade) } else { 0 }
  )
}

// If the family had an open offer, it has at least as long to answer as it had.
pub fn keeps_time_to_answer(was: Family, now: Family) -> Bool {
  promised = was.reply_by else return true
  not was.has(:offered) or (now.reply_by is some(day) and day >= promised)
}

// Whether each family that has gained a place has just what the walk proposed for it, or has had
// one child moved to a place that no family ahead was due, either before or once the old one's
// free.
fn State.follows_walk(self, before: State, today: time.Date) -> Bool {
  turns = before.turns(today)
  @families.all_changes(before.families, (number, old_family, new_family) => {
    not gains_place(old_family, new_family)
      or turns.any(turn => turn.family.number == number and new_family?.children == turn.children)
      or (old_family is some(was)
        and new_family is some(now)
        and Grade.all.any(
          grade => is_one_move(was, now, grade)
            and @free_in(grade) >= used_ahead(turns, number, grade)
            and Grade.all.all(
              left => places_held(now.children, left) >= places_held(was.children, left)
                or @free_in(grade)
                  >= used_ahead(before.turns_with_one_more(left, today), number, grade)
            )
        ))
  })
}

// Whether one child who holds a place is now in this grade, and the children are otherwise the
// same.
fn is_one_move(was: Family, now: Family, grade: Grade) -> Bool {
  claim result
    == (now.children.size == was.children.size and any at, mover in was.children {
      mover.has_place()
        and now.children[at] == Child { ..mover, grade }
        and every i, child in was.children { i == at or now.children[i] == child }
    })

  for at, child in was.children {
    var moved = copy was.children
    moved[at].grade = grade
    if child.has_place() and moved == now.children { return true }
  }

  false
}

// This is 1 for a line about the places, so that a sum counts those.
pub fn about_places(entry: Entry) -> Int {
  if entry.family is none { 1 } else { 0 }
}

pub fn State.grades_changed(self, before: State) -> Int {
  Grade.all.count(grade => @places_in(grade) != before.places_in(grade))
}
