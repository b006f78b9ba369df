// The buttons with which the registrar starts, moves and ends a reservation.
import calls
import time
import widgets/dialog
import widgets/toasts
import ../../share/calendar { usual_last_day }
import ../../share/family { Family }
import ../../src/reservations { Effect }
import ../../src/waiting_list { Line }
import ./children { ChildGroup }
import ./date_dialog { NewDateDialog }
import ./layout { Field }

// A dialog that's already open stays if the family can no longer reserve, to say so.
pub view ReserveButton(line: Line) {
  var is_open = false

  if line.family.may_reserve() and line.reservation is none {
    <button on.click={@is_open = true}>"Reserve places"</button>
  }
  if @is_open {
    <ReserveDialog family={line.family} on.close={@is_open = false}/>
  }
}

view ReserveDialog(family: Family, on.close) {
  live answer = Server.reservations.effect(family.number)

  <dialog.Dialog aria-label="Reserve places" on.close={on.close()}>
    if @answer is some(some(effect)) {
      <ReserveForm name={family.name} effect={effect} on.close={on.close()}/>
    } else {
      if @answer is none {
        <p class="muted">"Working out what it would do…"</p>
      } else {
        <p class="alert warning">
          "The family has changed, and a reservation can't be started now."
        </p>
      }
      <footer><button on.click={on.close()}>"Cancel"</button></footer>
    }
  </dialog.Dialog>
}

view ReserveForm(name: Str, effect: Effect, on.close) {
  live decision = calls.deciding_on(effect)
  var usual = usual_last_day(Clock.now())

  <form
    class="effect"
    on.submit={
      await Server.reservations.start(@decision.seen, form)
      toasts.show("The reservation has started.", kind: :success)
      await on.close()
    }
  >
    <h2>"Reserve places for {name}"</h2>
    if effect.reserved.is_empty() {
      <div class="stack offered"><p>"It would reserve no place now."</p></div>
    } else {
      <ChildGroup class="stack offered" shown={effect.reserved} mark={:reserved}>
        "It would reserve a place now for:"
      </ChildGroup>
    }
    if effect.losing.is_empty() and effect.gaining.is_empty() {
      <p>"Nobody's proposal would change."</p>
    }
    for it in effect.losing {
      <ChildGroup class="stack offered" shown={it.children} mark={:waiting}>
        <b>{it.name}</b> " would lose a proposal for:"
      </ChildGroup>
    }
    for it in effect.gaining {
      <ChildGroup class="stack offered" shown={it.children} mark={:fits}>
        <b>{it.name}</b> " would gain a proposal for:"
      </ChildGroup>
    }
    <Field label="Last day" name="last_day" type="date" value="{@usual}" required/>
    <small class="muted">
      "It gathers places as they open, until that day ends in Dubai. A reserved place isn't promised: a family ahead that comes to fit takes it."
    </small>
    <footer>
      <button class="primary">"Start the reservation"</button>
      <button type="button" on.click={on.close()}>"Cancel"</button>
    </footer>
  </form>
}

pub view ReservationButtons(family: Family, last_day: time.Date) {
  live decision = calls.deciding_on(family.version())
  var is_choosing_date = false

  action end() {
    skip if running

    if await dialog.confirm(
      "End the reservation for {family.name}?",
      "Any places that it keeps go to the families behind. The family keeps its position.",
      accept: "End it",
      is_destructive: true,
    ) {
      await Server.reservations.end(@decision.seen)
    }
  }

  <div class="row">
    <button aria-label="Move the last day for {family.name}" on.click={@is_choosing_date = true}>
      "Move the last day"
    </button>
    <button class="ghost" aria-label="End the reservation for {family.name}" on.click={end()}>
      "End the reservation"
    </button>
  </div>
  if @is_choosing_date {
    <NewDateDialog
      class="effect"
      noun="last day"
      family_name={family.name}
      label="Last day"
      name="last_day"
      saved={last_day}
      on.submit={
        await Server.reservations.move_last_day(@decision.seen, form)
        @is_choosing_date = false
      }
      on.close={@is_choosing_date = false}
    />
  }
}
