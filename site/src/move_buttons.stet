// The buttons with which the registrar moves a child who holds a place to another grade.
import calls
import widgets/dialog
import widgets/toasts
import ../../share/family { Child, Family }
import ../../share/grades { Grade }
import ../../src/moves

// A dialog that's already open stays if the child loses its place, so that a refusal can say so.
pub view MoveChildButtons(family: Family) {
  live decision = calls.deciding_on(family.version())
  var chosen: Child? = none

  <div class="row">
    for child in family.children_with_places() {
      <button class="small" on.click={@chosen = child}>"Move {child.name} to another grade"</button>
    }
  </div>
  if @chosen is some(chosen) {
    child = family.children.first_where(it => it.id == chosen.id) else chosen
    <dialog.Dialog aria-label="Move to another grade" on.close={@chosen = none}>
      <form
        class="effect"
        key={child.id}
        on.submit={
          await Server.moves.move_child(@decision.seen, child.id, form)
          toasts.show("{child.name} has been moved.", kind: :success)
          if @chosen?.id == child.id { @chosen = none }
        }
      >
        <h2>"Move {child.name} from {child.grade.label}"</h2>
        <div>
          <label>
            "New grade"
            <select name="grade" required>
              <option value="">"Grade…"</option>
              for grade in Grade.all if grade != child.grade {
                <option value={grade.name}>{grade.label}</option>
              }
            </select>
          </label>
        </div>
        <p>
          "The family doesn't have to answer again, and any deadline stays. The old place is free at once."
        </p>
        <small class="muted">
          "The new grade needs a free place that isn't proposed to, or reserved for, a family ahead, either now or once the old place is free. One further down the list may lose it."
        </small>
        <footer>
          <button class="primary">"Move this child"</button>
          <button type="button" on.click={@chosen = none}>"Cancel"</button>
        </footer>
      </form>
    </dialog.Dialog>
  }
}
