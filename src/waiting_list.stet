// The waiting list, with what the walk proposes for each family. Nothing here is saved, so it can't
// disagree with the families and the places. A query that takes `now` is run again every two
// seconds for an open screen, which is how that notices a reservation that has lapsed.
import time
import server/backend { Now, User }
import ../share/calendar { school_day }
import ../share/family { Child, Family, Status }
import ../share/grades { Grade }
import ./access
import ./history { FamilyLink }
import ./state { State }
import ./walk { Shortage, Turn, spec_offered_since }

// One that's running. `children` are those who have a place reserved now.
pub data Reservation { last_day: time.Date, children: List<Child> }

pub data Line {
  position: Int,
  family: Family,
  proposed: List<Child>,
  shortages: List<Shortage>,
  reservation: Reservation?,
}

export query lines(user: User, now: Now, db: State) -> List<Line> {
  claim succeeds and db.has_list(result.map(line => line.family))
  claim succeeds and every i, line in result { line.position == i + 1 }
  claim if db.turns(school_day(now)) returns turns {
    succeeds and result.size == turns.size and every i, turn in turns {
      result[i].family == turn.family
        and result[i].proposed == spec_offered_since(turn.family.children, turn.children)
        and turn.is_blocked_by(result[i].shortages)
        and shows_reservation(result[i], turn, school_day(now))
    }
  }

  walked = access.turns(db, user, school_day(now))
  List.filled_by(walked.size, i => {
    turn = walked[i]
    Line {
      position: i + 1,
      family: turn.family,
      proposed: turn.proposed(),
      shortages: turn.shortages(),
      reservation: reservation_in(turn, school_day(now)),
    }
  })
}

fn reservation_in(turn: Turn, today: time.Date) -> Reservation? {
  if not turn.family.has_reservation(today) { return none }
  Reservation { last_day: try turn.family.reserved_until, children: turn.reserved() }
}

spec fn shows_reservation(line: Line, turn: Turn, today: time.Date) -> Bool {
  if turn.family.reserved_until is some(last_day) and not (last_day < today) {
    line.reservation is some(shown)
      and shown.last_day == last_day
      and shown.children == turn.spec_reserved()
  } else {
    line.reservation is none
  }
}

// The places that are `proposed` or `reserved` are among the `free` ones. `blocked` counts the
// families that are short of a place in this grade.
pub data GradeTotals {
  key grade: Grade,
  places: Int,
  accepted: Int,
  offered: Int,
  free: Int,
  proposed: Int,
  reserved: Int,
  reserved_for: List<FamilyLink>,
  waiting: Int,
  blocked: Int,
}

export query by_grade(user: User, now: Now, db: State) -> List<GradeTotals> {
  claim succeeds and result.map(it => it.grade) == Grade.all
  claim succeeds and every it in result {
    it.places == (db.places.row(Int(it.grade)) else 0) and it.free == db.room(it.grade)
  }

  claim if db.turns(school_day(now)) returns walked {
    succeeds and every it in result {
      it.blocked == walked.count(turn => turn.is_short_in(it.grade))
        and it.proposed == walked.sum(turn => turn.spec_proposed_in(it.grade))
        and it.reserved == walked.sum(turn => turn.spec_reserved_in(it.grade))
    }
  }

  children = access.families(db, user).flat_map(family => family.children)
  turns = access.turns(db, user, school_day(now))
  Grade.all.map(grade => GradeTotals {
    grade,
    places: db.places_in(grade),
    accepted: count_in(children, grade, :accepted),
    offered: count_in(children, grade, :offered),
    free: db.free_in(grade),
    proposed: total_proposed(turns, grade),
    reserved: total_reserved(turns, grade),
    reserved_for: turns
      .filter(turn => turn.reserved_in(grade) > 0)
      .map(turn => FamilyLink { number: turn.family.number, name: turn.family.name }),
    waiting: count_in(children, grade, :waiting),
    blocked: total_blocked(turns, grade),
  })
}

fn total_proposed(turns: [Turn], grade: Grade) -> Int {
  claim result == turns.sum(turn => turn.spec_proposed_in(grade))

  turns.sum(turn => turn.proposed_in(grade))
}

fn total_reserved(turns: [Turn], grade: Grade) -> Int {
  claim result == turns.sum(turn => turn.spec_reserved_in(grade))

  turns.sum(turn => turn.reserved_in(grade))
}

fn total_blocked(turns: [Turn], grade: Grade) -> Int {
  claim result == turns.count(turn => turn.is_short_in(grade))

  turns.count(turn => turn.shortage_in(grade) is not none)
}

fn count_in(children: [Child], grade: Grade, status: Status) -> Int {
  children.count(child => child.grade == grade and child.status == status)
}
