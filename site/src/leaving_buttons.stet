// The buttons that withdraw a family, and put one back on the list.
import calls
import widgets/dialog
import ../../share/family { Family }
import ../../src/leaving

pub view LeavingButtons(family: Family, may_withdraw: Bool, is_registrar: Bool) {
  live decision = calls.deciding_on(family.version())

  action withdraw() {
    skip if running

    held = family.places().size
    detail = if held == 0 {
      "They leave the waiting list."
    } else {
      "That frees the {held.with_noun("place", "places")} that they hold."
    }

    if await dialog.confirm(
      "Withdraw the {family.name} family?",
      detail,
      accept: "Withdraw them",
      is_destructive: true,
    ) {
      await Server.leaving.withdraw(@decision.seen)
    }
  }

  action put_back() {
    skip if running

    detail = "They go ahead of every family that was entered after them. If they should wait their turn afresh, add them as a new family instead."
    if await dialog.confirm("Put the {family.name} family back?", detail, accept: "Put them back") {
      leavers = family.children.filter(child => child.has_left())
      await Server.leaving.put_back(@decision.seen, leavers.map(child => child.id))
    }
  }

  if is_registrar and family.children.any(child => child.has_left()) {
    <button on.click={put_back()}>"Put back on the list"</button>
  }
  if may_withdraw {
    <button class="ghost" on.click={withdraw()}>"Withdraw"</button>
  }
}
