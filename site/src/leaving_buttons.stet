// The buttons that withdraw a family or one child, and put them back on the list.
import calls
import widgets/dialog
import ../../share/family { Child, Family }
import ../../src/leaving

pub view LeavingButtons(
  family: Family,
  has_reservation: Bool,
  may_withdraw: Bool,
  is_registrar: Bool,
) {
  live decision = calls.deciding_on(family.version())
  var is_putting_back = false

  action withdraw() {
    skip if running

    held = family.places().size
    detail = if has_reservation {
      "They leave the waiting list, and their reservation ends."
    } else if held == 0 {
      "They leave the waiting list."
    } else {
      "That frees the {held.with_noun("place", "places")} that they hold."
    }

    if await dialog.confirm(
      "Withdraw the {family.name} family?",
      detail,
      accept: "Withdraw them",
      is_destructive: true,
    ) {
      await Server.leaving.withdraw(@decision.seen)
    }
  }

  if is_registrar and family.children.any(child => child.has_left()) {
    <button on.click={@is_putting_back = true}>"Put back on the list"</button>
  }
  if may_withdraw {
    <button class="ghost" on.click={withdraw()}>"Withdraw"</button>
  }
  if @is_putting_back {
    <dialog.Dialog aria-label="Put back on the list" on.close={@is_putting_back = false}>
      <form
        on.submit={
          await Server.leaving.put_back(@decision.seen, form)
          @is_putting_back = false
        }
      >
        <h2>"Put the {family.name} family back?"</h2>
        <Leavers family={family}/>
        <p>
          "They go ahead of every family that was entered after them. If they should wait their turn afresh, add them as a new family instead."
        </p>
        <footer>
          <button class="primary">"Put them back"</button>
          <button type="button" on.click={@is_putting_back = false}>"Cancel"</button>
        </footer>
      </form>
    </dialog.Dialog>
  }
}

// A withdrawal usually comes after any decline, so it's the likelier one to be undone.
view Leavers(family: Family) {
  <fieldset name="chosen">
    <legend>"Who waits again"</legend>
    for child in family.children if child.has_left() {
      <label>
        <input
          type="checkbox"
          name="chosen"
          value="{child.id}"
          checked={child.status is :withdrawn or not family.has(:withdrawn)}
          disabled={not family.accepts_partial}
        />
        "{child.name} ({child.grade.label}), {child.status.name}"
      </label>
    }
  </fieldset>
}

pub view WithdrawChildButtons(family: Family) {
  live decision = calls.deciding_on(family.version())

  action withdraw(child: Child) {
    skip if running

    if await dialog.confirm(
      "Withdraw {child.name}?",
      "That frees a place in {child.grade.label}. The rest of the family stays as it is.",
      accept: "Withdraw this child",
      is_destructive: true,
    ) {
      await Server.leaving.withdraw_child(@decision.seen, child.id)
    }
  }

  <div class="row">
    for child in family.children_who(:accepted) {
      <button class="small" on.click={withdraw(child)}>"Withdraw {child.name}"</button>
    }
  </div>
}
