// The button that makes offers, and the dialog in which the registrar confirms them.
import calls
import locale
import widgets/dialog
import widgets/toasts
import ../../share/calendar { usual_deadline }
import ../../src/offers { Proposal }
import ../../src/waiting_list { Line }
import ./layout { Field }
import ./outcome { MarkedChildren }

fn proposal_in(line: Line) -> Proposal {
  Proposal {
    number: line.family.number,
    revision: line.family.revision,
    children: line.proposed.map(child => child.id),
  }
}

// Offers what's proposed in `lines`. There's no button if that's nothing, but a dialog that's
// already open stays, to say so.
pub view OfferButton(lines: List<Line>, label: Str, ...button) {
  live fitting = lines.filter(line => not line.proposed.is_empty())
  var is_open = false

  if not @fitting.is_empty() { <button on.click={@is_open = true} ...>{label}</button> }
  if @is_open {
    <OfferDialog lines={@fitting} on.close={@is_open = false}/>
  }
}

// The dialog shows all that would be offered, so only a change after it has opened needs a warning.
view OfferDialog(lines: List<Line>, on.close) {
  live decision = calls.deciding_on(lines.map(proposal_in))
  live places = lines.sum(line => line.proposed.size).with_noun("place", "places")

  <dialog.Dialog aria-label="Make an offer" on.close={on.close()}>
    <form
      on.submit={
        done = "Offered {@places}."
        await Server.offers.make(@decision.seen, form)
        toasts.show(done, kind: :success)
        on.close()
      }
    >
      <h2>"Offer {@places}"</h2>
      <Offered lines={lines}/>
      <DeadlineField/>
      <footer>
        <button class="primary" disabled={lines.is_empty()}>"Confirm the offer"</button>
        <button type="button" on.click={on.close()}>"Cancel"</button>
      </footer>
    </form>
  </dialog.Dialog>
}

view Offered(lines: [Line]) {
  if lines.is_empty() {
    <p class="alert warning">"The list has changed, and there's nothing to offer here now."</p>
  }
  <ul class="list">
    for line in lines key line.family.number {
      <li>
        <div class="stack offered">
          <b>{line.family.name}</b>
          <MarkedChildren line={line}/>
          if line.reservation is not none {
            <small>"This ends their reservation, even if the offer is taken back."</small>
          }
          if line.family.open_deadline() is some(day) {
            <small>
              "Their open offer's deadline is {locale.date(day)}. The later of that and the date below will apply."
            </small>
          }
        </div>
      </li>
    }
  </ul>
}

view DeadlineField() {
  var usual = usual_deadline(Clock.now())

  <Field label="Answer by" name="reply_by" type="date" value="{@usual}" required/>
  <small class="muted">
    "The places are held until you record an answer. Nothing is sent, but each family's page can draft the email."
  </small>
}
