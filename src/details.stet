// What an officer types about a family. It has no status and no number, so no form can set those.
import calls
import email { Email }
import unicode
import server/backend { User }
import ../share/family { Child, ChildId, Family, Name }
import ../share/grades { Grade }
import ./access
import ./names { as_read, is_same_name }
import ./state { Contact, Notes, Phone, State }

pub data ChildDetails { key id: ChildId, name: Name, grade: Grade }

pub type Children = List<ChildDetails> where 1 <= it.size <= 20, "Enter from 1 to 20 children."

pub data Details {
  name: Name,
  accepts_partial: Bool,
  children: Children,
  parent: Name,
  email: Email,
  phone: Phone,
  notes: Notes,
}

pub fn Details.new(family: Family, contact: Contact) -> Details {
  Contact { parent, email, phone, notes } = contact
  children = family.children.map(ChildDetails.new)
  Details {
    name: family.name,
    accepts_partial: family.accepts_partial,
    children,
    parent,
    email,
    phone,
    notes,
  }
}

pub fn Details.contact(self) -> Contact {
  Contact { parent: @parent, email: @email, phone: @phone, notes: @notes }
}

pub fn ChildDetails.new(child: Child) -> ChildDetails {
  ChildDetails { id: child.id, name: child.name, grade: child.grade }
}

pub fn ChildDetails.waiting(self) -> Child { Child { id: @id, name: @name, grade: @grade } }

pub fn Details.check_ids_differ(self) {
  for i, child in @children {
    if @children[..i].any(other => other.id == child.id) {
      fail calls.invalid("{child.name} is in this family twice.")
    }
  }
}

// A child who is entered twice could hold two places. An email address alone doesn't show that two
// applications are the same, since one relocation agent may write for several families.
//
// Saved data may have a pair of names that were once told apart. That only stops a change which
// enters one of them afresh, so `fresh` has the children who are being added, renamed or put back.
pub fn check_no_duplicate(
  db: State,
  user: User,
  family: Family,
  contact: Contact,
  fresh: [ChildId],
) {
  for i, child in family.children {
    if family.children[..i].any(
      other => (fresh.has(child.id) or fresh.has(other.id)) and is_same_name(other.name, child.name)
    ) {
      fail calls.invalid("{child.name} is in this family twice.")
    }
  }

  keeps_address = db.families.has(family.number)
    and is_same_address(access.contact(db, user, family.number).email, contact.email)
  arriving = family.children.filter(child => not keeps_address or fresh.has(child.id))
  for other in db.families.all().values() {
    if other.number == family.number { continue }
    if not is_same_address(access.contact(db, user, other.number).email, contact.email) { continue }

    if child_in_both(arriving, other) is some(name) {
      fail calls.invalid(
        "{name} is already in application {other.number}, with this email address."
      )
    }
  }
}

fn child_in_both(children: [Child], other: Family) -> Text? {
  taken = other.children.filter(it => not it.has_left()).map(it => as_read(it.name))
  for child in children {
    if not child.has_left() and taken.has(as_read(child.name)) { return child.name }
  }

  none
}

fn is_same_address(first: Email, second: Email) -> Bool {
  unicode.equals_no_case("{first}", "{second}")
}
