// A slow, plain admissions office, written from NOTES.md. It calls none of the code that it checks.
// Generated steps are taken in both, and then the families, the list and its figures are compared.
import calls { Edit, Seen }
import time
import server/backend { Now, Tx, fake_user }
import server/saved_state
import ../share/answer { Answer }
import ../share/family { Child, ChildId, Status, Version }
import ../share/grades { Grade }
import ./access
import ./answers
import ./corrections
import ./details { ChildDetails, Children }
import ./families { FamilyFile }
import ./history
import ./leaving
import ./moves
import ./offers { Proposal }
import ./openings { Siblings }
import ./places { GradePlaces }
import ./reservations { Affected }
import ./roles { Role }
import ./samples { Applicant, BusyGrade, details_of, families_of }
import ./state { State }
import ./waiting_list

const busy_grades = [Grade.pre_k, Grade.kg1, Grade.kg2]

// Which family, or which child. It's counted round those that there are.
type Pick = Int where 0 <= it < 12
type Few = Int where 0 <= it <= 4

// How long there is to answer, or a reservation has to run. Each step is taken a day after the one
// before.
type Days = Int where 0 <= it <= 12

type Correction =
  | change_mind
  | add_child(Pick, BusyGrade)  // listed in any position
  | swap_children(Pick, Pick)
  | remove_child(Pick)
  | move_child(Pick, BusyGrade)
  | rename_child(Pick)

type Step =
  | enter(Applicant)
  | set_places(BusyGrade, Few)
  | add_place(BusyGrade)
  | offer([Bool; 4], Days)  // to each proposed family whose flag is set
  | answer(Pick, Answer)
  | withdraw(Pick)
  | withdraw_child(Pick, Pick)
  | move_placed(Pick, Pick, BusyGrade)
  | put_back(Pick, Pick?)  // one child, or else all who have left
  | correct(Pick, Correction)
  | reserve(Pick, Days)
  | move_reservation(Pick, Days)
  | end_reservation(Pick)

// ## The model

data Pupil { id: ChildId, name: Text, grade: Grade, status: Status = :waiting }

// `due` is the day by which its latest offer has to be answered. `nights_left` is how many
// more its reservation will last through.
data Household {
  accepts_partial: Bool,
  pupils: List<Pupil>,
  due: Int? = none,
  nights_left: Int? = none,
  authors: List<Text> = [],
}

// There's a chair for each place, taken or not.
data Office { chairs: List<Grade> = [], households: List<Household> = [] }

// `short` is each grade that blocks the family, with how many it needs there and how many are left.
// `kept` are the children whose chairs are set aside.
data Row { number: Int, seated: List<ChildId>, kept: List<ChildId>, short: List<(Grade, Int, Int)> }

fn Pupil.is_seated(self) -> Bool { @status is :offered | :accepted }
fn Pupil.is_gone(self) -> Bool { @status is :declined | :withdrawn }
fn Household.is_listed(self) -> Bool { @pupils.any(it => it.status is :waiting | :offered) }

fn Household.move(edit self, from: [Status], to: Status) {
  for edit pupil in @pupils {
    if from.has(pupil.status) { pupil.status = to }
  }
}

fn Office.count(self, grade: Grade, status: Status) -> Int {
  @households.sum(it => it.pupils.count(pupil => pupil.grade == grade and pupil.status == status))
}

fn Office.empty_chairs(self) -> List<Grade> {
  var chairs = copy @chairs
  for pupil in @households.flat_map(it => it.pupils) {
    if pupil.is_seated() {
      _ = chairs.remove(chairs.find(pupil.grade) else panic("no chair"))
    }
  }

  chairs
}

fn Office.rows(self) -> List<Row> {
  var chairs = @empty_chairs(), rows = List<Row>()
  for i, household in @households {
    if not household.is_listed() { continue }
    waiting = household.pupils.filter(it => it.status is :waiting)
    short = busy_grades
      .map(
        grade => (grade, waiting.count(it => it.grade == grade), chairs.count(it => it == grade))
      )
      .filter(((_, needed, left)) => needed > left)

    var seated = List<ChildId>(), kept = List<ChildId>()
    may_sit = household.accepts_partial or short.is_empty()
    if may_sit or household.nights_left is not none {
      for pupil in waiting {
        _ = chairs.remove(chairs.find(pupil.grade) else continue)
        if may_sit { seated.push(pupil.id) } else { kept.push(pupil.id) }
      }
    }

    rows.push(Row { number: i + 1, seated, kept, short })
  }

  rows
}

// How many of the row's children with these ids are in the grade.
fn Office.count_among(self, row: Row, ids: [ChildId], grade: Grade) -> Int {
  @households[row.number - 1].pupils.count(it => ids.has(it.id) and it.grade == grade)
}

// Whether the grade has an empty chair that none of the first `ahead` households would miss.
fn Office.can_spare(self, grade: Grade, ahead: Int) -> Bool {
  if not @empty_chairs().has(grade) { return false }
  var fewer = copy self
  _ = fewer.chairs.remove(@chairs.find(grade) else panic("no chair"))
  then = fewer.rows()
  @rows().all(
    row => row.number > ahead
      or then.any(it => (it.number, it.seated, it.kept) == (row.number, row.seated, row.kept))
  )
}

fn Office.pass_night(edit self) {
  for edit household in @households {
    left = household.nights_left else continue
    household.nights_left = if left > 0 { left - 1 } else { none }
  }
}

fn Household.may_start(self) -> Bool {
  @nights_left is none
    and not @accepts_partial
    and @pupils.size > 1
    and not @pupils.any(it => it.status is not :waiting)
}

// Returns false if the step should be refused.
fn Office.take_step(edit self, role: Role, step: Step, today: Int, new_id: ChildId) -> Bool {
  is_registrar = role is not :officer
  match step {
    :enter(applicant) => {
      pupils = families_of([applicant])[0].children
        .map(it => Pupil { id: it.id, name: it.name, grade: it.grade })
      @households.push(Household { accepts_partial: applicant.accepts_partial, pupils })
      true
    }
    :set_places(grade, count) => {
      @chairs.retain(it => it != grade)
      @chairs.grow_by(count, grade)
      is_registrar and count >= @count(grade, :offered) + @count(grade, :accepted)
    }
    :add_place(grade) => {
      @chairs.push(grade)
      is_registrar
    }
    :offer(flags, days) => {
      chosen = @rows().filter(row => flags[row.number % 4] and not row.seated.is_empty())
      for row in chosen {
        edit household = @households[row.number - 1]
        household.nights_left = none
        is_open = household.pupils.any(it => it.status is :offered)
        if not (is_open and household.due is some(due) and due > today + days) {
          household.due = today + days
        }

        for edit pupil in household.pupils {
          if row.seated.has(pupil.id) { pupil.status = :offered }
        }
      }

      is_registrar and not chosen.is_empty()
    }
    :answer(pick, given) =>
      is_registrar and @households[pick % @households.size].answer(given, today)
    :withdraw(pick) => {
      edit household = @households[pick % @households.size]
      is_allowed = household.pupils.any(it => not it.is_gone())
        and (is_registrar or not household.pupils.any(it => it.is_seated()))
      household.move([:waiting, :offered, :accepted], :withdrawn)
      household.nights_left = none
      is_allowed
    }
    :withdraw_child(pick, child) =>
      is_registrar and @households[pick % @households.size].withdraw_child(child)
    :move_placed(pick, child, grade) => {
      index = pick % @households.size
      var given_up = copy self
      edit leavers = given_up.households[index].pupils
      leavers[child % leavers.size].status = :declined
      has_chair = @can_spare(grade, index) and given_up.can_spare(grade, index)
      edit household = @households[index]
      edit pupil = household.pupils[child % household.pupils.size]
      is_allowed = is_registrar and pupil.is_seated() and pupil.grade != grade and has_chair
      pupil.grade = grade
      is_allowed
    }
    :put_back(pick, only) => is_registrar and @households[pick % @households.size].put_back(only)
    :correct(pick, correction) => {
      is_newest = pick % @households.size == @households.size - 1
      if correction is :add_child(_, _) | :rename_child(_) and not is_registrar and not is_newest {
        return false
      }

      edit household = @households[pick % @households.size]
      household.correct(is_registrar, correction, new_id)
        and (household.accepts_partial
          or household.pupils.all(it => it.status == household.pupils[0].status))
    }
    :reserve(pick, days) => {
      edit household = @households[pick % @households.size]
      is_allowed = is_registrar and household.may_start()
      household.nights_left = days
      is_allowed
    }
    :move_reservation(pick, days) => {
      edit household = @households[pick % @households.size]
      is_allowed = is_registrar and household.nights_left is not none
      household.nights_left = days
      is_allowed
    }
    :end_reservation(pick) =>
      is_registrar and @households[pick % @households.size].nights_left.take() is not none
  }
}

fn Household.answer(edit self, given: Answer, today: Int) -> Bool {
  if not @pupils.any(it => it.status is :offered) { return false }
  if given is :no_reply and @due is some(due) and today <= due { return false }
  match given {
    :accepted => @move([:offered], :accepted)
    :declined | :no_reply => @move([:offered], :declined)
    :taken_back => @move([:offered], :waiting)
    :waits_for_all => {
      if not @pupils.any(it => it.status is :waiting) { return false }
      @move([:offered], :waiting)
      @accepts_partial = false
      return @pupils.all(it => it.status is :waiting)
    }
  }

  true
}

fn Household.withdraw_child(edit self, pick: Pick) -> Bool {
  may_part = @accepts_partial or @pupils.size == 1
  edit pupil = @pupils[pick % @pupils.size]
  is_allowed = may_part and pupil.status is :accepted
  pupil.status = :withdrawn
  is_allowed
}

fn Household.put_back(edit self, only: Pick?) -> Bool {
  if only is some(pick) {
    may_part = @accepts_partial or @pupils.size == 1
    edit pupil = @pupils[pick % @pupils.size]
    is_allowed = may_part and pupil.is_gone()
    pupil.status = :waiting
    return is_allowed
  }

  is_allowed = @pupils.any(it => it.is_gone())
  @move([:declined, :withdrawn], :waiting)
  is_allowed
}

fn Household.correct(
  edit self,
  is_registrar: Bool,
  correction: Correction,
  new_id: ChildId,
) -> Bool {
  match correction {
    :change_mind => @accepts_partial = not @accepts_partial
    :swap_children(_, _) => return true
    :add_child(_, grade) => {
      if not @is_listed() { return false }
      @pupils.push(Pupil { id: new_id, name: "Child {new_id}", grade })
    }
    :remove_child(pick) => {
      at = pick % @pupils.size
      pupil = @pupils.remove(at)
      if pupil.is_seated() or (pupil.is_gone() and not is_registrar) { return false }
      if pupil.status is :waiting and not @pupils.is_empty() and not @is_listed() {
        @pupils.insert(at, Pupil { ..pupil, status: :withdrawn })
      }
    }
    :move_child(pick, grade) => {
      edit pupil = @pupils[pick % @pupils.size]
      if pupil.grade == grade { return true }
      if pupil.is_seated() or (pupil.is_gone() and not is_registrar) { return false }
      pupil.grade = grade
    }
    :rename_child(pick) => {
      edit pupil = @pupils[pick % @pupils.size]
      if pupil.status is not :waiting and not is_registrar { return false }
      pupil.name = "Child {new_id}"
    }
  }

  if @accepts_partial or @pupils.size == 1 { @nights_left = none }
  1 <= @pupils.size <= 20
}

// ## The same steps, through the real exports

fn file_of(db: State, pick: Pick) -> FamilyFile {
  families.one(fake_user("anyone"), Moment.epoch(), db, pick % db.families.size() + 1)
}

fn version_of(db: State, pick: Pick) -> Seen<Version> {
  Seen.of(file_of(db, pick).family.version())
}

fn call(edit db: State, edit tx: Tx, step: Step, new_id: ChildId) {
  user = fake_user(tx.user_id)
  match step {
    :enter(applicant) => enter(edit db, edit tx, applicant)
    :set_places(grade, count) => {
      _ = places.set(edit db, edit tx, Edit.of(places.list(user, db), [
        GradePlaces { grade, places: count },
      ]))
    }
    :add_place(grade) => {
      opening =
        openings.Opening(access.listed_families(db, user), db.vacancies(), time.date(tx.now), grade)
      places.add_one(user, edit db, edit tx, Seen.of(opening))
    }
    :offer(flags, days) => {
      chosen = waiting_list.lines(user, tx.now, db)
        .filter(line => flags[line.family.number % 4] and not line.proposed.is_empty())
        .map(line => Proposal {
          number: line.family.number,
          revision: line.family.revision,
          children: line.proposed.map(it => it.id),
        })

      offers.make(user, edit db, edit tx, Seen.of(chosen), time.date(tx.now + 24h * days))
    }
    :answer(pick, given) => answers.record(user, edit db, edit tx, version_of(db, pick), given)
    :withdraw(pick) => leaving.withdraw(user, edit db, edit tx, version_of(db, pick))
    :withdraw_child(which, pick) => {
      children = file_of(db, which).family.children
      leaver = children[pick % children.size]
      leaving.withdraw_child(user, edit db, edit tx, version_of(db, which), leaver.id)
    }
    :move_placed(which, pick, grade) => {
      children = file_of(db, which).family.children
      mover = children[pick % children.size]
      moves.move_child(user, edit db, edit tx, version_of(db, which), mover.id, grade)
    }
    :put_back(which, only) => {
      children = file_of(db, which).family.children
      chosen: List<Child> = if only is some(pick) {
        [children[pick % children.size]]
      } else {
        children.filter(it => it.has_left())
      }

      leaving.put_back(user, edit db, edit tx, version_of(db, which), chosen.map(it => it.id))
    }
    :correct(which, correction) => {
      file = file_of(db, which)
      var typed = copy file.details, children: List<ChildDetails> = copy file.details.children
      match correction {
        :change_mind => typed.accepts_partial = not typed.accepts_partial
        :swap_children(first, second) =>
          children.swap(first % children.size, second % children.size)
        :add_child(at, grade) => {
          child = ChildDetails { id: new_id, name: "Child {new_id}", grade }
          children.insert(at % (children.size + 1), child)
        }
        :remove_child(pick) => _ = children.remove(pick % children.size)
        :move_child(pick, grade) => children[pick % children.size].grade = grade
        :rename_child(pick) => children[pick % children.size].name = "Child {new_id}"
      }

      // The server refuses this as it reads the request.
      typed.children =
        Children.of(children) else fail calls.invalid("Too few children, or too many.")
      _ = corrections.save(user, edit db, edit tx, file.family.number, Edit.of(file.details, typed))
    }
    :reserve(pick, days) => {
      family = file_of(db, pick).family
      seen = reservations.effect(user, tx.now, db, family.number)
        else reservations.Effect { family: family.version(), reserved: [], losing: [], gaining: [] }
      reservations.start(user, edit db, edit tx, Seen.of(seen), time.date(tx.now + 24h * days))
    }
    :move_reservation(pick, days) => {
      last_day = time.date(tx.now + 24h * days)
      reservations.move_last_day(user, edit db, edit tx, version_of(db, pick), last_day)
    }
    :end_reservation(pick) => reservations.end(user, edit db, edit tx, version_of(db, pick))
  }
}

fn enter(edit db: State, edit tx: Tx, applicant: Applicant) {
  children = families_of([applicant])[0].children
  details = details_of(
    "Family {db.families.size()}",
    children.map(it => (it.name[..], it.grade)),
    applicant.accepts_partial,
  )
  _ = families.add(fake_user(tx.user_id), edit db, edit tx, details)
}

// ## Comparing them

fn expect_same(db: State, office: Office, now: Now) {
  user = fake_user("anyone")
  lines = waiting_list.lines(user, now, db)
  saved = families.all(user, db).map(family => Household {
    accepts_partial: family.accepts_partial,
    pupils: family.children.map(it => Pupil {
      id: it.id,
      name: it.name,
      grade: it.grade,
      status: it.status,
    }),
    due: family.reply_by?.day_number(),
    nights_left: lines
      .first_where(it => it.family == family)?.reservation
      .map(it => it.last_day.day_number() - time.date(now).day_number()),
    authors: history.of_family(user, db, family.number).map(it => it.author).reversed(),
  })

  expect saved == office.households

  rows = office.rows()
  expect lines.map(it => it.position) == List.filled_by(rows.size, i => i + 1)
  expect rows == lines.map(line => Row {
    number: line.family.number,
    seated: line.proposed.map(it => it.id),
    kept: (line.reservation?.children else []).map(it => it.id),
    short: line.shortages.map(it => (it.grade, it.needed, it.left)),
  })

  for totals in waiting_list.by_grade(user, now, db) {
    grade = totals.grade
    expect totals.places == office.chairs.count(it => it == grade)
    expect totals.free == office.empty_chairs().count(it => it == grade)
    expect [totals.waiting, totals.offered, totals.accepted] == [
      office.count(grade, :waiting),
      office.count(grade, :offered),
      office.count(grade, :accepted),
    ]
    expect totals.blocked == rows.count(row => row.short.any(it => it.0 == grade))
    expect totals.proposed == rows.sum(row => office.count_among(row, row.seated, grade))
    expect totals.reserved == rows.sum(row => office.count_among(row, row.kept, grade))
    expect totals.reserved_for.map(it => it.number)
      == rows.filter(row => office.count_among(row, row.kept, grade) > 0).map(row => row.number)
  }

  for i in 0..office.households.size {
    effect = reservations.effect(user, now, db, i + 1)
      .map(it => (it.reserved.map(child => child.id), ids_in(it.losing), ids_in(it.gaining)))
    expect effect == office.effect_of_reserving(i)
  }

  found = openings.list(user, now, db)
    .map(it => (it.grade, ids_of(it.admitted), ids_of(it.displaced), it.gain))
  expect found == office.openings()
}

type IdsByFamily = List<(Int, List<ChildId>)>

fn ids_of(listed: [Siblings]) -> IdsByFamily {
  listed.map(it => (it.number, it.children.map(child => child.id)))
}

fn ids_in(listed: [Affected]) -> IdsByFamily {
  listed.map(it => (it.number, it.children.map(child => child.id)))
}

fn Office.effect_of_reserving(self, index: Int) -> (List<ChildId>, IdsByFamily, IdsByFamily)? {
  if not @households[index].may_start() { return none }
  var other = copy self
  other.households[index].nights_left = 0
  (now, then) = (@rows(), other.rows())
  kept = then.filter(row => row.number == index + 1).flat_map(row => row.kept)
  (kept, only_in(now, then), only_in(then, now))
}

fn only_in(rows: [Row], others: [Row]) -> IdsByFamily {
  List
    .filled_by(
      rows.size,
      i => (rows[i].number, rows[i].seated.filter(id => not others[i].seated.has(id))),
    )
    .filter(it => not it.1.is_empty())
}

fn Office.openings(self) -> List<(Grade, IdsByFamily, IdsByFamily, Int)> {
  var found = List<(Grade, IdsByFamily, IdsByFamily, Int)>()
  for grade in busy_grades {
    (now, then) = (@rows(), Office { ..self, chairs: @chairs + [grade] }.rows())
    admitted = only_in(then, now)
    joins_sibling = then.any(
      row => admitted.any(it => it.0 == row.number)
        and row.seated.size + @households[row.number - 1].pupils.count(it => it.is_seated()) > 1
    )
    gain = then.sum(it => it.seated.size) - now.sum(it => it.seated.size)
    if joins_sibling { found.push((grade, admitted, only_in(now, then), gain)) }
  }

  found.sorted_by(it => -it.3)
}

type Script = List<(Role, Step)>

fn opening_steps(first: [Applicant], counts: [Few; 3]) -> Script {
  var script = Script()
  for applicant in first { script.push((:officer, :enter(applicant))) }
  for i, grade in busy_grades { script.push((:registrar, :set_places(grade, counts[i]))) }
  script
}

fn take_in_both(script: Script) {
  var db = State {}, office = Office {}
  for role in Role.all { db.names.put(role.name, role.name) }
  for day, (role, step) in script {
    office.pass_night()
    var expected = copy office, after = copy db
    is_allowed = expected.take_step(role, step, day, u32(100 + day))
    var tx = saved_state.fake_tx(role.name, Moment.epoch() + 24h * day, role.rank())
    was_allowed = {
      call(edit after, edit tx, step, u32(100 + day))
      true
    } catch _ {
      false
    }

    expect was_allowed == is_allowed
    if not is_allowed {
      expect_same(db, office, tx.now)  // A reservation may have lapsed.
      continue
    }

    saved_state.run_rules(db, after, edit tx)
    expect tx.broken_rule is none

    // Each family that has changed gets one line of history, and no other does. So does one whose
    // reservation is moved to the day that it had.
    for i, edit household in expected.households {
      is_moved = step is :move_reservation(pick, _) and i == pick % office.households.size
      if is_moved or office.households.get(i) != household { household.authors.push(role.name) }
    }

    (db, office) = (after, expected)
    expect_same(db, office, tx.now)
  }
}

test "the app agrees with the plain model over any steps" (
  first: [Applicant; 3],
  counts: [Few; 3],
  steps: [(Role, Step); 30],
) {
  var script = opening_steps(first, counts)
  script.extend(steps)
  take_in_both(script)
}

// Steps that are drawn freely hardly ever get as far as this.
test "the app agrees with the model as siblings are offered places in turn, accept them and give them up" (
  first: [Applicant; 3],
  counts: [Few; 3],
  rounds: [(Days, [Bool; 3], BusyGrade); 3],
  leavers: [(Role, Pick, Pick); 6],
  steps: [(Role, Step); 6],
) {
  var script = opening_steps(first, counts)
  for (days, accepts, grade) in rounds {
    script.push((:registrar, :offer([true; 4], days)))
    for i in 0..3 {
      if accepts[i] { script.push((:registrar, :answer(i, :accepted))) }
    }

    script.push((:registrar, :add_place(grade)))
  }

  for (role, family, child) in leavers { script.push((role, :withdraw_child(family, child))) }
  script.extend(steps)
  take_in_both(script)
}

// Free steps seldom have several reservations running as places open.
test "the app agrees with the model as reservations gather places, end and lapse" (
  first: [Applicant; 3],
  later: [Applicant; 2],
  counts: [Few; 3],
  days: [Days; 4],
  rounds: [(Pick, Days, BusyGrade, Few, (Role, Step), (Role, Pick, Correction)); 5],
) {
  var script = opening_steps(first.map(it => Applicant { ..it, accepts_partial: false }), counts)
  for applicant in later { script.push((:officer, :enter(applicant))) }
  for i, length in days { script.push((:registrar, :reserve(3 - i, length))) }
  for (pick, length, grade, count, any_step, (role, family, correction)) in rounds {
    script.push((:registrar, :set_places(grade, count)))
    script.push((:registrar, :move_reservation(pick, length)))
    script.push(any_step)
    script.push((role, :correct(family, correction)))
    script.push((:registrar, :reserve(pick, length)))
  }

  take_in_both(script)
}

// Free steps seldom move a child whose family is behind others that are due places.
test "the app agrees with the model as placed children are moved among proposals and reservations" (
  ahead: [Applicant; 2],
  behind: [Applicant; 2],
  counts: [Few; 3],
  accepts: [Bool; 2],
  rounds: [(BusyGrade, Days, [(Pick, BusyGrade); 4], (Role, Step)); 4],
) {
  together = ahead.map(it => Applicant { ..it, accepts_partial: false })
  var script = opening_steps(together + behind[..], counts)
  script.push((:registrar, :offer([true, false, false, true], 5)))  // to the two behind
  for i in 0..2 {
    if accepts[i] { script.push((:registrar, :answer(2 + i, :accepted))) }
  }

  for (opened, length, tries, any_step) in rounds {
    script.push((:registrar, :add_place(opened)))
    for i in 0..2 { script.push((:registrar, :reserve(i, length))) }
    for i, (child, grade) in tries {
      script.push((:registrar, :move_placed(2 + i % 2, child, grade)))
    }

    script.push(any_step)
  }

  take_in_both(script)
}

// In free steps, the place that a child leaves is seldom the one that a family ahead is short of.
test "the app agrees with the model as a move frees a place for the families ahead" (
  ahead: [(BusyGrade, BusyGrade, Bool); 3],
  counts: [Few; 2],
) {
  families_ahead = ahead.map(((first, second, _)) => Applicant {
    first,
    siblings: [some(second), none, none],
    accepts_partial: false,
  })

  mover = Applicant { first: :pre_k, siblings: [none; 3], accepts_partial: false }
  var script = opening_steps(families_ahead + [mover], [1, 0, 0])
  script.push((:registrar, :offer([true; 4], 5)))
  for i, (_, _, reserves) in ahead {
    if reserves { script.push((:registrar, :reserve(i, 12))) }
  }

  for i, count in counts {
    script.push((:registrar, :set_places(busy_grades[i + 1], count)))
  }

  script.push((:registrar, :move_placed(3, 0, each(Grade.kg1, Grade.kg2))))
  take_in_both(script)
}

// Free steps seldom remove the last child who keeps a family on the list.
test "the app agrees with the model as a family's last waiting child is removed and put back" (
  first: [Applicant; 2],
  counts: [Few; 3],
  given: [Answer; 2],
  rounds: [(Role, Pick, Pick, Bool); 8],
) {
  var script = opening_steps(first.map(it => Applicant { ..it, accepts_partial: true }), counts)
  script.push((:registrar, :offer([true; 4], 0)))
  for i, answer in given { script.push((:registrar, :answer(i, answer))) }
  for (role, family, child, is_undone) in rounds {
    script.push((role, :correct(family, :remove_child(child))))
    if is_undone { script.push((:registrar, :put_back(family, child))) }
  }

  take_in_both(script)
}
