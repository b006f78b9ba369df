// What the walk found for one family, in words and marks.
import ../../share/family { Child }
import ../../src/waiting_list { GradeTotals, Line }
import ../../src/walk { Shortage }
import ./children { ChildChip, Mark, mark_for }

pub table Outcome | label: Str      | tone: Literal {
  fits            | "Everyone fits" | "success"
  partly_fits     | "Some fit"      | "primary"
  passed_over     | "Passed over"   | "danger"
  offered         | "Offer open"    | "warning"
}

pub fn outcome_of(line: Line) -> Outcome {
  if line.proposed.is_empty() {
    if line.family.has(:offered) { :offered } else { :passed_over }
  } else {
    if line.shortages.is_empty() { :fits } else { :partly_fits }
  }
}

fn mark_in(line: Line, child: Child) -> Mark {
  if child.status is not :waiting { return mark_for(child.status) }
  if line.proposed.has(child) { return :fits }
  if line.shortages.any(it => it.grade == child.grade) { :blocked } else { :held_back }
}

fn reason(shortage: Shortage, totals: [GradeTotals]) -> Text {
  Shortage { grade, needed, left } = shortage
  if left > 0 {
    return "{grade.label} has only {left} of the {needed} places"
  }

  if totals.any(it => it.grade == grade and it.free > 0) {
    "{grade.label} goes to those ahead"
  } else {
    "{grade.label} is full"
  }
}

pub view MarkedChildren(line: Line) {
  <ul class="children">
    for child in line.family.children { <ChildChip child={child} mark={mark_in(line, child)}/> }
  </ul>
}

pub view OutcomeNote(line: Line, totals: [GradeTotals]) {
  live outcome = outcome_of(line)

  <div class="outcome">
    <span class="status {@outcome.tone}">{@outcome.label}</span>
    for shortage in line.shortages { <small>{reason(shortage, totals)}</small> }
  </div>
}
