// What the server saves. Rows are held in memory, and each change is synced to a log on disk before
// the reply is sent.
part rules, saved_list

import email { Email }
import time
import server/members
import server/private_rows { Private }
import server/saved_state
import server/store
import ../share/calendar { school_day }
import ../share/family { Child, Family, Name, places_held }
import ../share/grades { Grade, PlaceCount }
import ./names { is_same_name }
import ./roles { Role }
import ./walk {
  Turn, Vacancies, spec_used_ahead, stays_together, those_ahead_fare_the_same, used_ahead, walk,
}

// A form shows the message that follows each `where`.
pub type UserName = Text
  where not it.is_blank() and it.char_count() <= 100, "Enter a name of up to 100 characters."

pub type Phone = Text where it.char_count() <= 40, "Keep the number to 40 characters."
pub type Notes = Text where it.char_count() <= 2_000, "Keep the notes to 2,000 characters."

pub data Contact { parent: Name, email: Email, phone: Phone, notes: Notes }

// One line of the history. `family` is none for a change to the places.
pub data Entry { at: Moment, author_id: Text, family: Int?, text: Text }

pub data EntryIndexes { family: store.Index<Int> }

pub EntryIndexes is store.Indexes<Int, Entry> {
  fn add_keys(edit self, _number: Int, entry: Entry) {
    if entry.family is some(number) { @family.add(number) }
  }
}

pub type State {
  // By user id. Show these to others, and not email addresses.
  pub names: store.Table<Text, UserName> = store.Table(),
  // By user id, the id of whoever last invited them. Older invitations have no row.
  pub inviters: store.Table<Text, Text> = store.Table(),
  // Each grade's places for new pupils, taken or not, by its position in `Grade.all`.
  pub places: store.Table<Int, PlaceCount> = store.Table(),
  pub families: store.Table<Int, Family> = store.Table(),                              // by number
  pub contacts: store.Table<Int, Private<Contact>> = store.Table(),                    // by family
  pub history: store.Table<Int, Entry, store.InMemory, EntryIndexes> = store.Table(),  // from 1
}

pub State is store.Tables

// Whether anyone but this member has the name.
pub fn State.is_name_taken(self, name: Str, member_id: Str) -> Bool {
  @names.all().to_list().any(((id, other)) => id != member_id and is_same_name(other, name))
}

pub fn State.places_in(self, grade: Grade) -> PlaceCount { @places.get(Int(grade)) else 0 }

// For claims: how many children hold a place in a grade, and how many more could.
pub spec fn State.holders(self, grade: Grade) -> Int {
  @families.entries().sum(((_, it)) => places_held(it.children, grade))
}

pub spec fn State.room(self, grade: Grade) -> Int {
  (@places.row(Int(grade)) else 0) - @holders(grade)
}

// For claims: the places, and every other family and its contact details, are as they were.
pub spec fn State.changes_only_family(self, before: State, number: Int) -> Bool {
  identical(@places, before.places) and every other: Int {
    other == number
      or (identical(@families.row(other), before.families.row(other))
        and identical(@contacts.row(other), before.contacts.row(other)))
  }
}

// This is counted from the children each time, so there's no total to fall out of step.
pub fn State.taken_in(self, grade: Grade) -> Int {
  claim result == @holders(grade)

  @families.all().to_list().sum(((_, it)) => places_held(it.children, grade))
}

pub fn State.free_in(self, grade: Grade) -> Int {
  claim result == @room(grade)

  @places_in(grade) - @taken_in(grade)
}

// The invariants keep this true, but a proof starts from any stored rows at all, so it relies on
// this check.
pub fn check_sound(number: Int, family: Family) {
  if family.number != number or family.is_split() { panic("a stored family is damaged") }
}

pub fn State.record(edit self, tx: saved_state.Tx, family: Int?, text: Str) {
  @history.insert(@history.size() + 1, Entry { at: tx.now, author_id: tx.user_id, family, text })
}

// Saves a family, along with a line of history that says what changed.
pub fn State.save_family(edit self, tx: saved_state.Tx, family: Family, what_changed: Str) {
  claim identical(
    @families.row(family.number),
    some(Family { ..family, revision: family.revision + 1 }),
  )
  claim @families.differs_only_at((old self).families, family.number)
  claim @changes_only_family(old self, family.number) and identical(@contacts, (old self).contacts)

  spec line = (old self).history.size() + 1
  claim (old self).history.row(line) is none and @history.differs_only_at((old self).history, line)
  claim @history.row(line) is some(entry)
    and entry.family == family.number
    and entry.author_id == tx.user_id
    and entry.at == tx.now

  spec previous = (old self).families.row(family.number)
  claim every grade: Grade {
    given_up = if previous is some(it) { places_held(it.children, grade) } else { 0 }
    @holders(grade) == (old self).holders(grade) - given_up + places_held(family.children, grade)
  }

  @families.put(family.number, Family { ..family, revision: family.revision + 1 })
  @record(tx, family.number, what_changed)
}

// For claims: the history has a line about this family that it didn't have before.
pub spec fn State.is_recorded(self, before: State, number: Int) -> Bool {
  any line: Int {
    before.history.row(line) is none
      and @history.row(line) is some(entry)
      and entry.family == number
  }
}

// For claims: the history is as it was, apart from lines that `tx` has added.
pub spec fn State.only_adds_lines(self, before: State, tx: saved_state.Tx) -> Bool {
  every line: Int {
    identical(@history.row(line), before.history.row(line))
      or (before.history.row(line) is none
        and @history.row(line) is some(entry)
        and entry.author_id == tx.user_id
        and entry.at == tx.now)
  }
}

// Every private row belongs to the admissions office as a whole.
pub const office = "admissions"

pub fn State.save_contact(edit self, number: Int, contact: Contact) {
  @contacts.put(number, Private(office, contact))
}

pub const database = saved_state.Database<State>.new()

// Users sign in with an email address that they've shown is theirs. Their session is in a cookie.
pub const store_options: saved_state.Options = saved_state.Options {
  members: members.Options {
    token_transport: :cookie,
    names: :confirmed_emails,
    // So that an admin who leaves can be removed by another. Any admin can then demote or disable
    // the rest.
    top_role: Role.admin.rank(),
  },
}
