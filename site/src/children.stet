// A child's name and grade, colored and marked by where the child stands.
import icons { Icon }
import ../../share/family { Child, Status }

// A waiting child has one of the first four wherever the walk's outcome is shown.
pub table Mark | meaning: Str {
  fits         | "Can be offered"
  reserved     | "Place reserved"
  blocked      | "No place left"
  held_back    | "Waits for a sibling"
  waiting      | "Waiting"
  offered      | "Offered"
  accepted     | "Accepted"
  declined     | "Declined"
  withdrawn    | "Withdrawn"
}

pub table mark_for(status: Status) -> Mark {
  :waiting   => :waiting
  :offered   => :offered
  :accepted  => :accepted
  :declined  => :declined
  :withdrawn => :withdrawn
}

pub view MarkIcon(mark: Mark) {
  match mark {
    :fits => <Icon name={icons.check}/>
    :reserved => <Icon name={icons.bookmark}/>
    :blocked => <Icon name={icons.ban}/>
    :held_back => <Icon name={icons.link}/>
    :waiting => <Icon name={icons.hourglass}/>
    :offered => <Icon name={icons.mail}/>
    :accepted => <Icon name={icons.graduation_cap}/>
    :declined | :withdrawn => <Icon name={icons.x}/>
  }
}

pub view ChildChip(child: Child, mark: Mark) {
  <li class="child mark-{mark.name}" data-tip={mark.meaning}>
    <span role="img" aria-label={mark.meaning}><MarkIcon mark={mark}/></span>
    "{child.name} " <b>{child.grade.short_label}</b>
  </li>
}

pub view ChildChips(shown: [Child]) {
  <ul class="children">
    for child in shown { <ChildChip child={child} mark={mark_for(child.status)}/> }
  </ul>
}

// A line of text, and under it some children who all have one mark.
pub view ChildGroup(shown: [Child], mark: Mark, children: view(), ...div) {
  <div ...>
    <p>children()</p>
    <ul class="children">
      for child in shown { <ChildChip child={child} mark={mark}/> }
    </ul>
  </div>
}

pub fn preference(accepts_partial: Bool) -> Text {
  if accepts_partial { "Accepts a partial offer" } else { "All or none" }
}
