// What a correction does to one child.
import ../share/family { Child, ChildId }

// A child who is kept may have a new name or grade, and one who is added is waiting.
pub type ChildChange = kept(was: Child, now: Child) | removed(Child) | added(Child)

// Whether the child is added or renamed. The app can't tell either from a newcomer.
pub fn ChildChange.is_new_name(self) -> Bool {
  match self {
    :kept(was, now) => now.name != was.name
    :removed(_) => false
    :added(_) => true
  }
}

// Whether a child who holds a place is removed, or given another grade.
pub fn ChildChange.gives_up_place(self) -> Bool {
  match self {
    :kept(was, now) => was.has_place() and now.grade != was.grade
    :removed(was) => was.has_place()
    :added(_) => false
  }
}

pub fn ChildChange.renames_holder(self) -> Bool {
  self is :kept(was, now) and was.has_place() and now.name != was.name
}

pub fn ChildChange.alters_leaver(self) -> Bool {
  match self {
    :kept(was, now) => was.has_left() and now != was
    :removed(was) => was.has_left()
    :added(_) => false
  }
}

pub fn ChildChange.child_id(self) -> ChildId {
  match self {
    :kept(child, _) | :removed(child) | :added(child) => child.id
  }
}
