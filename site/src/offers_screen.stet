// The offers that are waiting for an answer, and the reservations that are running.
import ../../share/family { Family }
import ../../src/account
import ../../src/answers
import ../../src/reservations
import ../../src/waiting_list { Line }
import ./children { ChildChips }
import ./layout { Shell }
import ./open_offer { AnswerButtons, Deadline }
import ./outcome { MarkedChildren, ReservationNote }
import ./reservation_buttons { ReservationButtons }

view OffersScreen() at "/offers" in Shell {
  live me = await Server.account.me()
  live awaited = await Server.answers.awaited()
  live reserving = await Server.reservations.running()
  live held = @awaited.sum(family => family.children_who(:offered).size)

  <title>"Offers"</title>
  <hgroup>
    <h1>"Offers"</h1>
    <p>
      "{@awaited.size.with_noun("offer is", "offers are")} open, holding {@held.with_noun("place", "places")}."
    </p>
  </hgroup>
  if @awaited.is_empty() {
    <div class="empty">
      <p>"No family owes you an answer."</p><a href="/">"See who can be offered a place"</a>
    </div>
  }
  <div class="offers">
    for family in @awaited {
      <OfferCard family={family} may_answer={@me.is_registrar}/>
    }
  </div>
  <section class="stack reservations">
    <h2>"Reservations"</h2>
    if @reserving.is_empty() { <p class="muted">"No reservation is running."</p> }
    <div class="offers">
      for line in @reserving key line.family.number {
        <ReservationCard line={line} may_change={@me.is_registrar}/>
      }
    </div>
  </section>
}

view ReservationCard(line: Line, may_change: Bool) {
  <article class="card stack">
    <h3><a class="family-name" href="/families/{line.family.number}">{line.family.name}</a></h3>
    <ReservationNote line={line}/>
    <MarkedChildren line={line}/>
    if may_change and line.reservation is some(it) {
      <ReservationButtons family={line.family} last_day={it.last_day}/>
    }
  </article>
}

view OfferCard(family: Family, may_answer: Bool) {
  <article class="card stack">
    <div class="row">
      <h2><a class="family-name" href="/families/{family.number}">{family.name}</a></h2>
      <span class="end"><Deadline family={family}/></span>
    </div>
    <ChildChips shown={family.children}/>
    if may_answer { <AnswerButtons family={family}/> }
  </article>
}
