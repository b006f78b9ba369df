// Making the offers that the walk proposes.
import calls { Seen }
import time
import server/backend { Tx, User }
import ../share/calendar { school_day }
import ../share/family { ChildId, Family, Version, names_and_grades }
import ../share/grades { Grade }
import ./access
import ./dates { check_within_a_year, in_words }
import ./reservations { ending_note }
import ./state { State, keeps_time_to_answer }
import ./walk { Turn, spec_offered_since }

// What the registrar saw proposed for a family.
pub data Proposal { key number: Int, revision: Int, children: List<ChildId> }

fn Proposal.new(turn: Turn) -> Proposal {
  Proposal {
    number: turn.family.number,
    revision: turn.family.revision,
    children: turn.proposed().map(child => child.id),
  }
}

// Makes all of these offers, or none of them if any is no longer what the walk proposes.
export mutation make(
  user: User,
  edit db: State,
  edit tx: Tx,
  seen: Seen<List<Proposal>>,
  reply_by: time.Date,
) {
  // Each family is offered places for just the children that the registrar saw proposed.
  claim if succeeds {
    every proposal in seen.value {
      (old db).families.row(proposal.number) is some(was)
        and db.families.row(proposal.number) is some(now)
        and was.revision == proposal.revision
        and spec_offered_since(was.children, now.children).map(child => child.id)
          == proposal.children
    }
  }

  // That's its due in the walk, and nothing else about it changes but the deadline, and that any
  // reservation ends.
  claim if succeeds and (old db).turns(school_day(tx.now)) returns turns {
    every proposal in seen.value {
      any turn in turns {
        turn.family.number == proposal.number and has_offer(db, turn, reply_by)
      }
    }
  }

  // Every place that was reserved is still free.
  claim if succeeds and (old db).turns(school_day(tx.now)) returns turns {
    every grade: Grade {
      db.room(grade) >= turns.sum(it => it.spec_reserved_in(grade))
    }
  }

  // No family is left with less time to answer an offer that it already had.
  claim every number: Int {
    if (old db).families.row(number) is some(was) and db.families.row(number) is some(now) {
      keeps_time_to_answer(was, now)
    }
  }

  // Every other family is left as it was, and so are the places.
  claim identical(db.places, (old db).places)
  claim every number: Int {
    seen.value.any(it => it.number == number)
      or identical(db.families.row(number), (old db).families.row(number))
  }

  // These are for the proofs of the saved data's rules.
  claim identical(db.contacts, (old db).contacts)
    and db.families.count_in(:all) == (old db).families.count_in(:all)
  claim db.only_adds_lines(old db, tx)
  claim if succeeds {
    every grade: Grade { db.room(grade) >= 0 }
  }

  claim every number: Int {
    identical(db.families.row(number), (old db).families.row(number))
      or ((old db).families.row(number) is not none
        and db.families.row(number) is some(now)
        and now.number == number
        and not now.is_split()
        and now.reserved_until is none
        and db.is_recorded(old db, number))
  }

  claim every number: Int {
    if (old db).families.row(number) is some(was) and db.families.row(number) is some(now) {
      now.children.size == was.children.size
        and every i, child in was.children { now.children[i].id == child.id }
    }
  }

  claim if succeeds and (old db).turns(school_day(tx.now)) returns turns {
    every number: Int {
      identical(db.families.row(number), (old db).families.row(number))
        or ((old db).families.row(number) is some(was)
          and db.families.row(number) is some(now)
          and now.revision > was.revision
          and any turn in turns {
            turn.family.number == number and now.children == turn.children
          })
    }
  }

  access.check_registrar(tx, :make_offers)
  check_within_a_year(reply_by, tx.now, field: "reply_by")
  chosen = Set.of(seen.value.map(proposal => proposal.number))
  if chosen.is_empty() { fail calls.invalid("There's nobody to make an offer to.") }

  turns = access.turns(db, user, school_day(tx.now))
  current = turns
    .filter(turn => chosen.has(turn.family.number) and not turn.proposed().is_empty())
    .map(turn => Proposal(turn))
  seen.check_unchanged(current, "The list has changed since you saw it, so no offer was made.")

  // So each proposal that was seen is one of the walk's.
  prove every proposal in seen.value {
    any turn in turns {
      turn.family.number == proposal.number
        and turn.family.revision == proposal.revision
        and spec_offered_since(turn.family.children, turn.children).map(child => child.id)
          == proposal.children
    }
  }

  offer_to(edit db, tx, turns, chosen, reply_by)
}

// The family is saved with the children that its turn proposed. Its deadline is the one that was
// entered, unless it had an open offer with a later one.
spec fn has_offer(db: State, turn: Turn, entered: time.Date) -> Bool {
  keeps_its_own = turn.family.has(:offered) and turn.family.reply_by is some(day) and day > entered
  db.families.row(turn.family.number) is some(now)
    and now == Family {
      ..turn.family,
      children: turn.children,
      reply_by: if keeps_its_own { turn.family.reply_by } else { some(entered) },
      revision: now.revision,
      reserved_until: none,
    }
    and now.revision == turn.family.revision + 1
}

// The chosen families have their offers, each with a line of history, and nothing else has changed.
spec fn has_offers(
  db: State,
  before: State,
  turns: [Turn],
  chosen: Set<Int>,
  reply_by: time.Date,
) -> Bool {
  (every turn in turns {
    not chosen.has(turn.family.number) or has_offer(db, turn, reply_by)
  })
    and (every number: Int {
      identical(db.families.row(number), before.families.row(number))
        or (chosen.has(number)
          and db.is_recorded(before, number)
          and any turn in turns { turn.family.number == number })
    })
    and db.families.count_in(:all) == before.families.count_in(:all)
    and identical(db.contacts, before.contacts)
    and identical(db.places, before.places)
    and every grade: Grade {
      db.room(grade) >= before.room(grade) - turns.sum(it => it.spec_proposed_in(grade))
    }
}

// The places of the families that weren't chosen are left for them.
fn offer_to(edit db: State, tx: Tx, turns: [Turn], chosen: Set<Int>, reply_by: time.Date) {
  proved require db.has_list(turns.map(turn => turn.family))
  proved require every turn in turns { turn.gives_its_due() }
  claim has_offers(db, old db, turns, chosen, reply_by) and db.only_adds_lines(old db, tx)

  for at, turn in turns {
    invariant has_offers(db, old db, turns[..at], chosen, reply_by)
      and db.only_adds_lines(old db, tx)
    invariant every i in at..turns.size {
      identical(db.families.row(turns[i].family.number), some(turns[i].family))
    }

    if not chosen.has(turn.family.number) { continue }

    due = max(reply_by, turn.family.open_deadline() else reply_by)
    offered = Family { ..turn.family, children: turn.children, reply_by: due, reserved_until: none }
    who = names_and_grades(offered.children_who(:offered))
    line = "Made an offer for {who}, to be answered by {in_words(due)}."
    db.save_family(tx, offered, line + ending_note(turn.family, tx.now))
  }
}

export mutation move_deadline(
  user: User,
  edit db: State,
  edit tx: Tx,
  seen: Seen<Version>,
  reply_by: time.Date,
) {
  claim db.changes_only_family(old db, seen.value.number)
  claim if succeeds {
    (old db).families.row(seen.value.number) is some(was)
      and db.families.row(seen.value.number) is some(now)
      and now == Family { ..was, reply_by, revision: now.revision }
  }

  access.check_registrar(tx, :make_offers)
  family = access.family_as_seen(db, user, seen)
  if not family.has(:offered) { fail calls.invalid("This family has no open offer.") }
  check_within_a_year(reply_by, tx.now, field: "reply_by")
  db.save_family(tx, Family { ..family, reply_by }, "Moved the deadline to {in_words(reply_by)}.")
}
