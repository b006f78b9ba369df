// These tests break each rule on purpose. The mutations never do, so nothing else would notice if a
// rule were weakened or removed.
import time
import ../share/family { Child, Status, family_of }
import ./samples { details_of }

// Grade 1 has two places, and one is offered. The second family has twins in that grade. The third
// has declined for one child, and the other is due Grade 2's one place. The fourth is withdrawn.
fn school() -> State {
  var db = State {}
  db.places.put(Int(Grade.g1), 2)
  db.places.put(Int(Grade.g2), 1)
  db.families.put(1, family_of(1, [:g1], status: :offered))
  db.families.put(2, family_of(2, [:g1, :g1]))
  db.families.put(3, family_of(3, [:g1, :g2], accepts_partial: true))
  set_status(edit db, 3, 0, :declined)
  db.families.put(4, family_of(4, [:g1], accepts_partial: true, status: :withdrawn))
  db.history.put(1, entry_by("ann", family: 1))
  db
}

fn entry_by(author_id: Str, family: Int? = none) -> Entry {
  Entry { at: Moment.epoch(), author_id, family, text: "" }
}

fn change(edit db: State, number: Int, make_edit: fn(edit Family)) {
  _ = db.families.update(number, it => {
    make_edit(edit it)
    it.revision += 1
  })
}

fn set_status(edit db: State, number: Int, child: Int, status: Status) {
  change(edit db, number, it => { it.children[child].status = status })
}

// Returns the name of the rule that stops Ann from making this edit, if any does. Unless a test
// writes the history itself, each family and grade that has changed gets its line.
fn broken_rule(
  role: Role,
  user_id: Str = "ann",
  is_recorded: Bool = true,
  before: State = school(),
  make_edit: fn(edit State),
) -> Text? {
  var after = copy before, tx = saved_state.fake_tx(user_id, Moment.epoch(), role.rank())
  make_edit(edit after)
  if is_recorded {
    for number in 0..=6 {
      if after.families.get(number) != before.families.get(number) { after.record(tx, number, "") }
    }

    for _ in 0..after.grades_changed(before) { after.record(tx, none, "") }
  }

  saved_state.run_rules(before, after, edit tx)
  tx.broken_rule.map(rule => "{rule.text()}")
}

fn unless_registrar(role: Role, rule: Str) -> Text? {
  if role is :officer { rule } else { none }
}

test "an officer can't set someone else's name" {
  expect broken_rule(:officer, db => db.names.put("ann", "Ann")) is none
  expect broken_rule(:officer, db => db.names.put("bo", "Bo"))
    == "an officer can't set someone else's name"
  expect broken_rule(:registrar, db => db.names.put("bo", "Bo")) is none
}

fn name_two(edit db: State, first: UserName, second: UserName) {
  db.names.put("bo", first)
  db.names.put("cy", second)
}

test "nobody is given a name that someone else has" {
  expect broken_rule(:admin, db => name_two(edit db, "Sam", "Sam K.")) is none
  expect broken_rule(:admin, db => name_two(edit db, "Sam", each("Sam", "sam ")))
    == "nobody is given a name that someone else has"
}

test "only the registrar sets the places" {
  expect broken_rule(:officer, db => db.places.put(0, 5)) == "only the registrar sets the places"
  expect broken_rule(each(Role.registrar, Role.admin), db => db.places.put(0, 5)) is none
}

test "only the registrar gives, confirms or frees a place" {
  rule = "only the registrar gives, confirms or frees a place"
  status = each(Status.waiting, Status.accepted, Status.declined, Status.withdrawn)
  expect broken_rule(:officer, db => set_status(edit db, 1, 0, status)) == rule
  expect broken_rule(:registrar, db => set_status(edit db, 1, 0, status)) is none
  expect broken_rule(:officer, db => db.families.put(5, family_of(5, [:g1], status: :offered)))
    == rule

  role = each(Role.officer, Role.registrar)
  expect broken_rule(role, db => change(edit db, 1, it => { it.children[0].name = "Other" }))
    == unless_registrar(role, rule)
}

test "only the registrar sets a deadline or records a decline" {
  role = each(Role.officer, Role.registrar)
  rule = unless_registrar(role, "only the registrar sets a deadline or records a decline")
  day = time.date(Moment.epoch())
  expect broken_rule(role, db => change(edit db, 1, it => { it.reply_by = day })) == rule
  expect broken_rule(role, db => set_status(edit db, 3, 1, :declined)) == rule
  expect broken_rule(role, db => db.families.put(5, family_of(5, [:g1], status: :declined))) == rule
  expect broken_rule(role, db => set_status(edit db, 3, 1, :withdrawn)) is none
}

test "only the registrar undoes a decline or a withdrawal" {
  role = each(Role.officer, Role.registrar)
  rule = unless_registrar(role, "only the registrar undoes a decline or a withdrawal")
  again = Child { id: 9, name: "Again", grade: :g1 }
  expect broken_rule(role, db => set_status(edit db, each(3, 4), 0, :waiting)) == rule
  expect broken_rule(role, db => change(edit db, 3, it => {
    it.children = [it.children[1], again]
  })) == rule

  expect broken_rule(role, db => change(edit db, 3, it => { it.children[0].name = "Old" })) == rule
  expect broken_rule(role, db => change(edit db, 4, it => it.children.push(again))) == rule

  // A sibling may join a family that's still listed, which is the newest once the fourth is gone.
  var before = school()
  before.families.remove(4)
  expect broken_rule(role, before: before, db => change(edit db, 3, it => it.children.push(again)))
    is none
}

test "a family that leaves the list keeps the children who were waiting" {
  (role, rule) = (
    each(Role.officer, Role.admin),
    "a family that leaves the list keeps the children who were waiting",
  )
  expect broken_rule(role, db => change(edit db, 3, it => it.children.truncate(1))) == rule
  expect broken_rule(role, db => set_status(edit db, 3, 1, :withdrawn)) is none
  expect broken_rule(role, db => change(edit db, 2, it => it.children.truncate(1))) is none
  expect broken_rule(role, db => change(edit db, 2, it => {
    it.children = [Child { ..it.children[0], status: :withdrawn }]
  })) == rule
}

test "an officer only adds or renames a child in the newest application" {
  role = each(Role.officer, Role.registrar)
  rule = unless_registrar(role, "an officer only adds or renames a child in the newest application")
  var before = school()
  before.families.put(5, family_of(5, [:g1, :g1]))
  twins = family_of(2, [:g1, :g1]).children
  (first, second) = (twins[0], twins[1])
  changed: List<List<Child>> = [
    [first, second, Child { id: 9, name: "Tom", grade: :g1 }],
    [first, Child { ..second, name: "child 1" }],
    [first, Child { ..second, id: 9 }],
    [Child { ..first, name: second.name }, Child { ..second, name: first.name }],
  ]
  for children in changed {
    expect broken_rule(role, before: before, db => change(edit db, 2, it => {
      it.children = children
    })) == rule

    expect broken_rule(role, before: before, db => change(edit db, 5, it => {
      it.children = children
    })) is none
  }

  expect broken_rule(role, db => change(edit db, 2, it => {
    it.children = [Child { ..second, grade: :g2 }]
  })) is none
}

test "siblings keep their order, and a new one comes last" {
  var before = school()
  before.families.put(2, family_of(2, [:g1, :g1, :g1]))
  children = family_of(2, [:g1, :g1, :g1, :g1]).children  // The last is new.
  rows: List<(List<Int>, Bool)> = [
    ([0, 1, 2, 3], true),
    ([0, 2], true),
    ([1, 3], true),
    ([1, 0, 2], false),
    ([2, 0], false),
    ([0, 1, 3, 2], false),
    ([3, 1], false),
  ]
  for (order, is_kept) in rows {
    expected: Text? = if is_kept {
      none
    } else {
      "siblings keep their order, and a new one comes last"
    }

    expect expected == broken_rule(:admin, before: before, db => change(edit db, 2, it => {
      it.children = order.map(at => children[at])
    }))
  }
}

test "a family keeps its number, and a new one gets the next" {
  rule = "a family keeps its number, and a new one gets the next"
  expect broken_rule(:officer, db => db.families.put(5, family_of(5, [:g1]))) is none
  number = each(0, 6)
  expect broken_rule(:admin, db => db.families.put(number, family_of(number, [:g1]))) == rule
  expect broken_rule(:admin, db => db.families.remove(2)) == rule
}

test "a change to a family raises its revision" {
  expect broken_rule(:officer, db => change(edit db, 2, it => { it.name = "Other" })) is none
  expect broken_rule(:officer, db => db.families.put(2, family_of(2, [:g1])))
    == "a change to a family raises its revision"
}

// The rule that an edit breaks if its lines of history are about these families. None is the
// places.
fn broken_with_lines(lines: [Int?], make_edit: fn(edit State)) -> Text? {
  broken_rule(:admin, is_recorded: false, db => {
    make_edit(edit db)
    for i, family in lines { db.history.put(2 + i, entry_by("ann", family: family)) }
  })
}

fn rename_two(edit db: State) {
  for number in 1..=2 {
    change(edit db, number, it => { it.name = "Other" })
  }
}

test "each family that changes gets a line of history" {
  rule = "each family that changes gets a line of history"
  too_few: List<List<Int?>> = [[], [1], [2], [1, 1], [1, 3], [2, none]]
  for lines in too_few {
    expect broken_with_lines(lines, db => rename_two(edit db)) == rule
  }

  expect broken_with_lines([2, 1], db => rename_two(edit db)) is none

  contact = details_of("Other", [("Ali", :g1)]).contact()
  expect broken_with_lines([2], db => db.save_contact(1, contact)) == rule
  expect broken_with_lines([1], db => db.save_contact(1, contact)) is none
}

fn open_two_grades(edit db: State) {
  for grade in [Grade.g2, Grade.g3] { db.places.put(Int(grade), 5) }
}

test "each grade that changes gets a line of history" {
  rule = "each grade that changes gets a line of history"
  too_few: List<List<Int?>> = [[], [none], [none, 1]]
  for lines in too_few {
    expect broken_with_lines(lines, db => open_two_grades(edit db)) == rule
  }

  expect broken_with_lines([none, none], db => open_two_grades(edit db)) is none
}

test "a visitor changes nothing" {
  expect broken_rule(:officer, user_id: "", db => db.families.put(5, family_of(5, [:g1])))
    == "a visitor changes nothing"
}

test "the history is only added to, in one's own name" {
  rule = "the history is only added to, in one's own name"
  expect broken_rule(:admin, db => db.history.remove(1)) == rule
  expect broken_rule(:admin, db => db.history.put(1, Entry { ..entry_by("ann"), text: "x" }))
    == rule
  expect broken_rule(:admin, db => db.history.put(3, entry_by("bo"))) == rule
  backdated = Entry { ..entry_by("ann"), at: Moment.epoch() - 1s }
  expect broken_rule(:admin, db => db.history.put(3, backdated)) == rule
}

test "the families are numbered from 1, with no gaps" {
  rule = "the families are numbered from 1, with no gaps"
  expect broken_rule(:admin, db => change(edit db, 2, it => { it.number = 1 })) == rule
}

test "a place is only given as the walk proposes" {
  rule = "a place is only given as the walk proposes, or by a move in turn"
  expect broken_rule(:admin, db => set_status(edit db, 3, 1, :offered)) is none
  expect broken_rule(:admin, db => set_status(edit db, 3, 1, :accepted)) == rule

  // Each of these takes a place that's free, but isn't that child's due.
  status = each(Status.offered, Status.accepted)
  for (number, child) in [(2, 0), (2, 1), (3, 0), (4, 0)] {
    expect broken_rule(:admin, db => set_status(edit db, number, child, status)) == rule
  }

  expect broken_rule(:admin, db => db.families.put(5, family_of(5, [:g2], status: status))) == rule
  expect broken_rule(:admin, db => db.families.put(2, family_of(2, [:g1, :g1], status: status)))
    == rule
}

fn set_grade(edit db: State, number: Int, grade: Grade) {
  change(edit db, number, it => { it.children[0].grade = grade })
}

test "a move is of one child who keeps its status, to a place that no family ahead is due" {
  rule = "a place is only given as the walk proposes, or by a move in turn"

  // Grade 2's place is proposed to the third family, which is behind the first.
  expect broken_rule(:registrar, db => set_grade(edit db, 1, :g2)) is none
  expect broken_rule(:officer, db => set_grade(edit db, 1, :g2))
    == "only the registrar gives, confirms or frees a place"
  expect broken_rule(:admin, db => {
    set_grade(edit db, 1, :g2)
    set_status(edit db, 1, 0, :accepted)
  }) == rule

  // It's ahead of these two.
  var before = school()
  before.places.put(Int(Grade.g5), 4)
  status = each(Status.offered, Status.accepted)
  for number in 5..=6 {
    before.families.put(number, family_of(number, [:g5, :g5], status: status))
  }

  expect broken_rule(:admin, before: before, db => set_grade(edit db, 5, :g2)) == rule

  // A second place is enough for either of them, but not for both.
  before.places.put(Int(Grade.g2), 2)
  expect broken_rule(:admin, before: before, db => set_grade(edit db, each(5, 6), :g2)) is none
  expect broken_rule(:admin, before: before, db => {
    for number in 5..=6 { set_grade(edit db, number, :g2) }
  }) == rule

  before.places.put(Int(Grade.g2), 3)
  expect broken_rule(:admin, before: before, db => change(edit db, 5, it => {
    for edit child in it.children { child.grade = :g2 }
  })) == rule
}

test "a move can't be to a place that a family ahead is due once the old one is free" {
  // The second family is short of a place in Grade 5, which the fifth family holds.
  var before = school()
  before.places.put(Int(Grade.g5), 1)
  before.families.put(2, family_of(2, [:g5, :g6]))
  before.families.put(5, family_of(5, [:g5], status: each(Status.offered, Status.accepted)))
  before.places.put(Int(Grade.g6), 1)
  expect broken_rule(:admin, before: before, db => set_grade(edit db, 5, :g6))
    == "a place is only given as the walk proposes, or by a move in turn"
  before.places.put(Int(Grade.g6), 2)
  expect broken_rule(:admin, before: before, db => set_grade(edit db, 5, :g6)) is none
}

// The rule that's broken if Grade 2's place is offered to the third family, whose earlier offer was
// due on day 10 and now has the status `earlier`.
fn broken_by_deadline(earlier: Status, day: time.DayNumber?) -> Text? {
  var before = school()
  set_status(edit before, 3, 0, earlier)
  change(edit before, 3, it => { it.reply_by = time.Date.from_day_number(10) })
  broken_rule(:admin, before: before, db => change(edit db, 3, it => {
    it.children[1].status = :offered
    it.reply_by = day.map(number => time.Date.from_day_number(number))
  }))
}

test "an offer never brings an open offer's deadline forward" {
  rule = "an offer never brings an open offer's deadline forward"
  expect broken_by_deadline(:offered, 9) == rule and broken_by_deadline(:offered, none) == rule
  expect broken_by_deadline(:offered, 10) is none and broken_by_deadline(:offered, 11) is none
  expect broken_by_deadline(:accepted, 9) is none and broken_by_deadline(:declined, 9) is none
}

// The twins have a reservation, for which Grade 1's one free place is kept from a fifth family.
fn school_reserving(last_day: time.DayNumber = 0) -> State {
  var db = school()
  change(edit db, 2, it => { it.reserved_until = time.Date.from_day_number(last_day) })
  db.families.put(5, family_of(5, [:g1]))
  db
}

test "a reserved place isn't given to a family behind, until the reservation has lapsed" {
  expect broken_rule(:admin, before: school_reserving(), db => set_status(edit db, 5, 0, :offered))
    == "a place is only given as the walk proposes, or by a move in turn"
  expect broken_rule(
    :admin,
    before: school_reserving(last_day: -1),
    db => set_status(edit db, 5, 0, :offered),
  ) is none
}

test "a child from behind isn't moved into a reserved place, until the reservation has lapsed" {
  last_day = each(0, -1)
  var before = school_reserving(last_day: last_day)
  before.places.put(Int(Grade.g5), 1)
  before.families.put(5, family_of(5, [:g5], status: :accepted))
  rule = "a place is only given as the walk proposes, or by a move in turn"
  expected: Text? = if last_day == 0 { rule } else { none }
  expect broken_rule(:admin, before: before, db => set_grade(edit db, 5, :g1)) == expected
}

test "an officer only ends a reservation by a correction or a withdrawal, and sets none" {
  role = each(Role.officer, Role.registrar)
  rule = unless_registrar(
    role,
    "an officer only ends a reservation by a correction or a withdrawal, and sets none",
  )
  (before, later) = (school_reserving(), time.Date.from_day_number(9))
  expect broken_rule(role, db => change(edit db, 2, it => { it.reserved_until = later })) == rule
  expect broken_rule(role, db => db.families.put(5, Family {
    ..family_of(5, [:g1, :g1]),
    reserved_until: later,
  })) == rule

  for last_day in [some(later), none] {
    expect broken_rule(role, before: before, db => change(edit db, 2, it => {
      it.reserved_until = last_day
    })) == rule
  }

  expect broken_rule(role, before: before, db => change(edit db, 2, it => {
    it.accepts_partial = true
    it.reserved_until = none
  })) is none
}

test "a reservation is only for siblings who stay together and are all waiting" {
  rule = "a reservation is only for siblings who stay together and are all waiting"
  before = school_reserving()
  expect broken_rule(:admin, before: before, db => change(edit db, 2, it => {
    it.accepts_partial = true
  })) == rule

  expect broken_rule(
    :admin,
    before: before,
    db => change(edit db, 2, it => it.children.truncate(1)),
  ) == rule
  expect broken_rule(:admin, before: before, db => {
    for child in 0..2 { set_status(edit db, 2, child, :withdrawn) }
  }) == rule
}

test "a family that stays together is never split" {
  rule = "a family that stays together is never split"
  expect broken_rule(:admin, db => set_status(edit db, 2, each(0, 1), :withdrawn)) == rule
  sibling = Child { id: 9, name: "Sibling", grade: :g1 }
  expect broken_rule(:admin, db => change(edit db, 1, it => it.children.push(sibling))) == rule
  expect broken_rule(:admin, db => change(edit db, 3, it => { it.accepts_partial = false })) == rule
}

test "no grade is overfilled" {
  rule = "no grade is overfilled"
  status = each(Status.offered, Status.accepted)
  for places in 0..=1 {
    expected: Text? = if places == 0 { rule } else { none }
    expect expected == broken_rule(:admin, db => {
      set_status(edit db, 1, 0, status)
      db.places.put(Int(Grade.g1), places)
    })

    expect expected == broken_rule(:admin, db => {
      set_status(edit db, 3, 1, :offered)
      db.places.put(Int(Grade.g2), places)
    })
  }
}
