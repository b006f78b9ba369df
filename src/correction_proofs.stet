// What the proofs of `save`, and of the saved data's rules, need to know about a correction.
part of corrections

spec fn Correction.is_sound(self) -> Bool {
  (was, now) = (@saved, @family)
  (now.number, now.revision, now.reply_by) == (was.number, was.revision, was.reply_by)
    and now.reserved_until == (if now.may_reserve() { was.reserved_until } else { none })
    and keeps_order(was.children, now.children)
    // If the family leaves the list, those who were waiting are withdrawn.
    and (now.is_listed() or every child in was.children {
      child.status is not :waiting or now.children.has(Child { ..child, status: :withdrawn })
    })
    // Only a new child can bring it back.
    and (was.is_listed() or every child in now.children {
      child.status is not :waiting | :offered or not was.children.any(it => it.id == child.id)
    })
    and (was.is_listed() or not now.is_listed() or @changes.any(it => it is :added(_)))
    and (every child in now.children {
      child.status is not :declined
        or was.children.any(it => it.id == child.id and it.status is :declined)
    })
    // The changes leave out nothing that a check asks about.
    and (@changes.any(it => it.is_new_name()) or every child in now.children {
      was.children.any(it => it.id == child.id and it.name == child.name)
    })
    and (@changes.any(it => it.alters_leaver())
      or every child in was.children { not child.has_left() or now.children.has(child) })
    and (@changes.any(it => it.gives_up_place()) or now.places() == was.places())
    and (@changes.any(it => it.gives_up_place() or it.renames_holder())
      or now.children_with_places() == was.children_with_places())
}

// Each saved child has its change at its own position, and any after those are new children.
spec fn are_changes_to(changes: [ChildChange], saved: [Child]) -> Bool {
  every i, change in changes {
    match change {
      :kept(was, now) =>
        i < saved.size and was == saved[i] and now.id == was.id and now.status == was.status
      :removed(was) => i < saved.size and was == saved[i]
      :added(child) =>
        i >= saved.size and child.status is :waiting and not saved.any(it => it.id == child.id)
    }
  }
}

spec fn holders(children: [Child]) -> [Child] { children.filter(child => child.has_place()) }

// By induction, over the first few changes.
proof fn children_follow_changes(
  saved: [Child],
  changes: [ChildChange],
  leaves_list: Bool,
  children: [Child],
) {
  require are_changes_to(changes, saved)
  require children == changes.filter_map(change => child_after(change, leaves_list))

  spec done = saved[..min(changes.size, saved.size)]
  claim keeps_order(saved, children)
  claim changes.size > saved.size or every child in children { done.any(it => it.id == child.id) }
  claim changes.any(it => it.gives_up_place()) or spec_places(children) == spec_places(done)
  claim changes.any(it => it.gives_up_place() or it.renames_holder())
    or holders(children) == holders(done)
  claim every change in changes {
    if child_after(change, leaves_list) is some(child) { children.has(child) }
  }

  if changes.size > 0 {
    last = changes.size - 1
    count = if child_after(changes[last], leaves_list) is none {
      children.size
    } else {
      children.size - 1
    }

    children_follow_changes(saved, changes[..last], leaves_list, children[..count])
  }
}
