// What the walk found for one family, in words and marks.
import locale
import ../../share/family { Child, names_and_grades }
import ../../src/waiting_list { GradeTotals, Line }
import ../../src/walk { Shortage }
import ./children { ChildChip, Mark, mark_for }

pub table Outcome | label: Str      | tone: Literal {
  fits            | "Everyone fits" | "success"
  partly_fits     | "Some fit"      | "primary"
  passed_over     | "Passed over"   | "danger"
  offered         | "Offer open"    | "warning"
}

pub fn outcome_of(line: Line) -> Outcome {
  if line.proposed.is_empty() {
    if line.family.has(:offered) { :offered } else { :passed_over }
  } else {
    if line.shortages.is_empty() { :fits } else { :partly_fits }
  }
}

fn mark_in(line: Line, child: Child) -> Mark {
  if child.status is not :waiting { return mark_for(child.status) }
  if line.proposed.has(child) { return :fits }
  if line.reservation is some(it) and it.children.has(child) { return :reserved }
  if line.shortages.any(it => it.grade == child.grade) { :blocked } else { :held_back }
}

fn reason(line: Line, shortage: Shortage, totals: [GradeTotals]) -> Text {
  Shortage { grade, needed, left } = shortage
  ahead = totals[Int(grade)].reserved_for.filter(it => it.number < line.family.number)
  names = ahead.map(it => it.name).join(", ")
  if left > 0 {
    too_few = "{grade.label} has only {left} of the {needed} places"
    return if ahead.is_empty() { too_few } else { "{too_few}, with more reserved for {names}" }
  }

  if not ahead.is_empty() { return "{grade.label} is reserved for {names}" }

  if totals.any(it => it.grade == grade and it.free > 0) {
    "{grade.label} goes to those ahead"
  } else {
    "{grade.label} is full"
  }
}

pub view MarkedChildren(line: Line) {
  <ul class="children">
    for child in line.family.children { <ChildChip child={child} mark={mark_in(line, child)}/> }
  </ul>
}

pub view OutcomeNote(line: Line, totals: [GradeTotals]) {
  live outcome = outcome_of(line)

  <div class="outcome">
    <span class="status {@outcome.tone}">{@outcome.label}</span>
    for shortage in line.shortages { <small>{reason(line, shortage, totals)}</small> }
    <ReservationNote line={line}/>
  </div>
}

pub view ReservationNote(line: Line) {
  reservation = line.reservation else return

  <div class="reservation">
    <b>"Reservation through {locale.date(reservation.last_day)}"</b>
    <span>
      if not reservation.children.is_empty() {
        "Reserved for {names_and_grades(reservation.children)}"
      } else if line.shortages.is_empty() {
        "Nothing reserved, since everyone fits"
      } else {
        "Nothing reserved yet"
      }
    </span>
  </div>
}
