// What the server saves, and the rules that it follows. Rows are held in memory, and each change is
// synced to a log on disk before the reply is sent.
import email { Email }
import server/members
import server/private_rows { Private }
import server/saved_state
import server/store
import ../share/family { Family, Name, places_held }
import ../share/grades { Grade, PlaceCount }
import ./roles { Role }
import ./walk { Turn, Vacancies, walk }

// A form shows the message that follows each `where`.
pub type UserName = Text
  where not it.is_blank() and it.char_count() <= 100, "Enter a name of up to 100 characters."

pub type Phone = Text where it.char_count() <= 40, "Keep the number to 40 characters."
pub type Notes = Text where it.char_count() <= 2_000, "Keep the notes to 2,000 characters."

pub data Contact { parent: Name, email: Email, phone: Phone, notes: Notes }

// One line of the history. `family` is none for a change to the places.
pub data Entry { at: Moment, author_id: Text, family: Int?, text: Text }

pub data EntryIndexes { family: store.Index<Int> }

pub EntryIndexes is store.Indexes<Int, Entry> {
  fn add_keys(edit self, _number: Int, entry: Entry) {
    if entry.family is some(number) { @family.add(number) }
  }
}

pub type State {
  // By user id. Show these to others, and not email addresses.
  pub names: store.Table<Text, UserName> = store.Table(),
  // Each grade's places for new pupils, taken or not, by its position in `Grade.all`.
  pub places: store.Table<Int, PlaceCount> = store.Table(),
  pub families: store.Table<Int, Family> = store.Table(),                              // by number
  pub contacts: store.Table<Int, Private<Contact>> = store.Table(),                    // by family
  pub history: store.Table<Int, Entry, store.InMemory, EntryIndexes> = store.Table(),  // from 1
}

pub State is store.Tables

pub fn State.places_in(self, grade: Grade) -> PlaceCount { @places.get(Int(grade)) else 0 }

// For claims: how many children hold a place in a grade, and how many more could.
pub spec fn State.holders(self, grade: Grade) -> Int {
  @families.entries().sum(((_, it)) => places_held(it.children, grade))
}

pub spec fn State.room(self, grade: Grade) -> Int {
  (@places.row(Int(grade)) else 0) - @holders(grade)
}

// For claims: the places and every other family are as they were.
pub spec fn State.changes_only_family(self, before: State, number: Int) -> Bool {
  identical(@places, before.places) and every other: Int {
    other == number or identical(@families.row(other), before.families.row(other))
  }
}

// This is counted from the children each time, so there's no total to fall out of step.
pub fn State.taken_in(self, grade: Grade) -> Int {
  claim result == @holders(grade)

  @families.all().to_list().sum(((_, it)) => places_held(it.children, grade))
}

pub fn State.free_in(self, grade: Grade) -> Int {
  claim result == @room(grade)

  @places_in(grade) - @taken_in(grade)
}

// For claims. `invariants` proves that this is always true.
pub spec fn State.is_numbered(self) -> Bool {
  every number: Int {
    if @families.row(number) is some(family) {
      family.number == number and 1 <= number <= @families.count_in(:all)
    }
  }
}

pub proof fn new_state_is_numbered() { claim State {}.is_numbered() }

// For claims: this is the waiting list. It has each saved family in which a child is waiting or has
// an open offer, and no other, in the order of their numbers.
pub spec fn State.has_list(self, listed: [Family]) -> Bool {
  (every family in listed {
    identical(@families.row(family.number), some(family))
      and any child in family.children { child.status is :waiting | :offered }
  })
    and (every number: Int {
      if @families.row(number) is some(family)
          and any child in family.children { child.status is :waiting | :offered } {
        any it in listed { it.number == number }
      }
    })
    and every j in 0..listed.size {
      every i in 0..j { listed[i].number < listed[j].number }
    }
}

pub fn State.listed_families(self) -> List<Family> {
  claim @has_list(result)
  claim every family in result { not family.is_split() }

  rows = @families.all().to_list()
  var listed = List<Family>()
  for at, (number, family) in rows {
    invariant every it in listed {
      identical(@families.row(it.number), some(it)) and it.is_listed() and not it.is_split()
    }

    invariant every it in listed {
      every i in at..rows.size { it.number < rows[i].0 }
    }

    invariant every j in 0..listed.size {
      every i in 0..j { listed[i].number < listed[j].number }
    }

    invariant every i in 0..at {
      not rows[i].1.is_listed() or any it in listed { it.number == rows[i].0 }
    }

    check_sound(number, family)
    if family.is_listed() { listed.push(family) }
  }

  listed
}

pub fn State.vacancies(self) -> Vacancies {
  claim every grade: Grade { result.of(grade) == @room(grade) }

  var free = Vacancies {}
  for grade in Grade.all { free.set(grade, @free_in(grade)) }
  free
}

// The walk down the saved list.
pub fn State.turns(self) -> List<Turn> {
  claim @has_list(result.map(turn => turn.family))
  claim every grade: Grade { result.sum(turn => turn.places_given(grade)) <= @room(grade) }
  claim every turn in result { turn.gives_its_due() }
  claim every turn in result {
    not Family { ..turn.family, children: turn.children }.is_split()
  }

  claim every i, turn in result {
    every grade: Grade {
      turn.free.of(grade) == @room(grade) - result[..i].sum(it => it.places_given(grade))
    }
  }

  walk(@listed_families(), @vacancies())
}

// The invariants keep this true, but a proof starts from any stored rows at all, so it relies on
// this check.
pub fn check_sound(number: Int, family: Family) {
  if family.number != number or family.is_split() { panic("a stored family is damaged") }
}

pub fn State.record(edit self, tx: saved_state.Tx, family: Int?, text: Str) {
  @history.insert(@history.size() + 1, Entry { at: tx.now, author_id: tx.user_id, family, text })
}

// Saves a family, along with a line of history that says what changed.
pub fn State.save_family(edit self, tx: saved_state.Tx, family: Family, what_changed: Str) {
  claim identical(@contacts, (old self).contacts)
    and @families.differs_only_at((old self).families, family.number)
  spec line = (old self).history.size() + 1
  claim (old self).history.row(line) is none and @history.differs_only_at((old self).history, line)
  claim @history.row(line) is some(entry)
    and entry.family == family.number
    and entry.author_id == tx.user_id
    and entry.at == tx.now
  claim @changes_only_family(old self, family.number)
  claim identical(
    @families.row(family.number),
    some(Family { ..family, revision: family.revision + 1 }),
  )
  spec previous = (old self).families.row(family.number)
  claim every grade: Grade {
    given_up = if previous is some(it) { places_held(it.children, grade) } else { 0 }
    @holders(grade) == (old self).holders(grade) - given_up + places_held(family.children, grade)
  }

  @families.put(family.number, Family { ..family, revision: family.revision + 1 })
  @record(tx, family.number, what_changed)
}

fn State.has_new_line_about(self, before: State, number: Int) -> Bool {
  claim result == @is_recorded(before, number)

  @history.all_with_key(it => it.family, number).keys().any(line => not before.history.has(line))
}

// For claims: the history has a line about this family that it didn't have before.
pub spec fn State.is_recorded(self, before: State, number: Int) -> Bool {
  any line: Int {
    before.history.row(line) is none
      and @history.row(line) is some(entry)
      and entry.family == number
  }
}

// For claims: the history is as it was, apart from lines that `tx` has added.
pub spec fn State.only_adds_lines(self, before: State, tx: saved_state.Tx) -> Bool {
  every line: Int {
    identical(@history.row(line), before.history.row(line))
      or (before.history.row(line) is none
        and @history.row(line) is some(entry)
        and entry.author_id == tx.user_id
        and entry.at == tx.now)
  }
}

fn gains_place(was: Family?, now: Family?) -> Bool {
  children = now?.children else return false
  Grade.all.any(
    grade => places_held(children, grade)
      > if was is some(it) { places_held(it.children, grade) } else { 0 }
  )
}

// Whether each family that has gained a place has just what the walk proposed for it.
fn State.follows_walk(self, before: State) -> Bool {
  turns = before.turns()
  @families.all_changes(before.families, (number, old_family, new_family) => {
    not gains_place(old_family, new_family)
      or turns.any(turn => turn.family.number == number and new_family?.children == turn.children)
  })
}

// This is 1 for a line about the places, so that a sum counts those.
pub fn about_places(entry: Entry) -> Int {
  if entry.family is none { 1 } else { 0 }
}

pub fn State.grades_changed(self, before: State) -> Int {
  Grade.all.count(grade => @places_in(grade) != before.places_in(grade))
}

// Every private row belongs to the admissions office as a whole.
pub const office = "admissions"

pub fn State.save_contact(edit self, number: Int, contact: Contact) {
  @contacts.put(number, Private(office, contact))
}

pub const database = saved_state.Database<State>.new()

// Users sign in with an email address that they've shown is theirs. Their session is in a cookie.
pub const store_options: saved_state.Options = saved_state.Options {
  members: members.Options {
    token_transport: :cookie,
    names: :confirmed_emails,
    // So that an admin who leaves can be removed by another. Any admin can then demote or disable
    // the rest, so say that in your README.
    top_role: Role.admin.rank(),
  },
}

pub State is saved_state.Stored {
  keeps_members = true
  keeps_jobs = true
  staff_role = Role.registrar.rank()  // The lowest rank for an export that takes `Staff`.

  // This runs after every change, whichever mutation, job or sign-up made it. If a rule is broken,
  // nothing is saved.
  fn rules(before: State, after: State, edit tx: saved_state.Tx) {
    State { names, places, families, contacts, history } = after
    is_registrar = tx.role >= Role.registrar.rank()

    only_own_name = names.all_changes(before.names, (member_id, _, _) => member_id == tx.user_id)
    tx.guard_rule("an officer can't set someone else's name", only_own_name or is_registrar)

    same_places = places.all_changes(before.places, (_, _, _) => false)
    kept_places = tx.keeps_rule("only the registrar sets the places", is_registrar or same_places)
    proved require kept_places

    same_offers = families.all_changes(before.families, (_, old_family, new_family) => {
      (old_family?.places() else []) == (new_family?.places() else [])
    })

    kept_offers = tx.keeps_rule(
      "only the registrar gives, confirms or frees a place",
      is_registrar or same_offers,
    )
    proved require kept_offers

    same_answers = families.all_changes(before.families, (_, old_family, new_family) => {
      now = new_family else return true
      was = old_family else return now.reply_by is none and not now.has(:declined)
      now.reply_by == was.reply_by
        and now.children.all(
          child => child.status is not :declined
            or was.children.any(it => it.id == child.id and it.status is :declined)
        )
    })

    kept_answers = tx.keeps_rule(
      "only the registrar sets a deadline or records a decline",
      is_registrar or same_answers,
    )
    proved require kept_answers

    nobody_returns = families.all_changes(before.families, (_, old_family, new_family) => {
      was = old_family else return true
      now = new_family else return true
      was.children.all(child => not child.has_left() or now.children.has(child))
        and (was.is_listed() or not now.is_listed())
    })

    kept_leavers = tx.keeps_rule(
      "only the registrar undoes a decline or a withdrawal",
      is_registrar or nobody_returns,
    )
    proved require kept_leavers

    in_order = families.all_changes(before.families, (number, old_family, new_family) => {
      new_family is not none and (old_family is not none or number == before.families.size() + 1)
    })

    kept_order = tx.keeps_rule("a family keeps its number, and a new one gets the next", in_order)
    proved require kept_order

    // Most changes give no place, and needn't walk the list.
    in_turn = families.all_changes(
      before.families,
      (_, old_family, new_family) => not gains_place(old_family, new_family),
    ) or after.follows_walk(before)
    kept_turns = tx.keeps_rule("a place is only given as the walk proposes", in_turn)
    proved require kept_turns

    // Otherwise a decision from an outdated screen wouldn't be noticed.
    is_revised = families.all_changes(before.families, (_, old_family, new_family) => {
      was = old_family else return true
      new_family is some(now) and now.revision > was.revision
    })

    kept_revision = tx.keeps_rule("a change to a family raises its revision", is_revised)
    proved require kept_revision

    families_recorded = families.all_changes(
      before.families,
      (number, _, _) => after.has_new_line_about(before, number),
    )
    contacts_recorded = contacts.all_changes(
      before.contacts,
      (number, _, _) => after.has_new_line_about(before, number),
    )
    kept_record = tx.keeps_rule(
      "each family that changes gets a line of history",
      families_recorded and contacts_recorded,
    )
    proved require kept_record

    places_recorded = same_places
      or history.total_change(before.history, about_places) >= max(1, after.grades_changed(before))
    kept_places_record =
      tx.keeps_rule("each grade that changes gets a line of history", places_recorded)
    proved require kept_places_record

    // A proof can't tell that a signed-in user has an id, so this one is only checked.
    tx.guard_rule(
      "a visitor changes nothing",
      tx.user_id != "" or history.size() == before.history.size(),
    )

    is_honest = history.all_changes(before.history, (_, old_entry, new_entry) => {
      old_entry is none
        and new_entry is some(entry)
        and entry.author_id == tx.user_id
        and entry.at == tx.now
    })

    kept_history = tx.keeps_rule("the history is only added to, in one's own name", is_honest)
    proved require kept_history
  }

  fn invariants(before: State, after: State, edit checks: saved_state.Checks) {
    count = after.families.size()
    no_gaps = count >= before.families.size()
      and after.families.all_changes(before.families, (number, old_family, new_family) => {
        new_family?.number == number and (old_family is not none or 1 <= number <= count)
      })

    kept_numbers = checks.keeps_rule("the families are numbered from 1, with no gaps", no_gaps)
    proved require kept_numbers
    proved require if before.is_numbered() and no_gaps and checks.have_passed() {
      after.is_numbered()
    }

    together =
      after.families.all_changes(before.families, (_, _, family) => { family?.is_split() != true })
    kept_together = checks.keeps_rule("a family that stays together is never split", together)
    proved require kept_together

    // A start compares the rows with an empty school, so no grade can be overfilled to begin with.
    fits = Grade.all.all(grade => after.free_in(grade) >= 0 or before.free_in(grade) < 0)
    kept_fits = checks.keeps_rule("no grade is overfilled", fits)
    proved require kept_fits
  }
}
