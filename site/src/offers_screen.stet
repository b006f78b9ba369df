// The offers that are waiting for an answer.
import ../../share/family { Family }
import ../../src/account
import ../../src/answers
import ./children { ChildChips }
import ./layout { Shell }
import ./open_offer { AnswerButtons, Deadline }

view OffersScreen() at "/offers" in Shell {
  live me = await Server.account.me()
  live awaited = await Server.answers.awaited()
  live held = @awaited.sum(family => family.children_who(:offered).size)

  <title>"Offers"</title>
  <hgroup>
    <h1>"Offers"</h1>
    <p>
      "{@awaited.size.with_noun("offer is", "offers are")} open, holding {@held.with_noun("place", "places")}."
    </p>
  </hgroup>
  if @awaited.is_empty() {
    <div class="empty">
      <p>"No family owes you an answer."</p><a href="/">"See who can be offered a place"</a>
    </div>
  }
  <div class="offers">
    for family in @awaited {
      <OfferCard family={family} may_answer={@me.is_registrar}/>
    }
  </div>
}

view OfferCard(family: Family, may_answer: Bool) {
  <article class="card stack">
    <div class="row">
      <h2><a class="family-name" href="/families/{family.number}">{family.name}</a></h2>
      <span class="end"><Deadline family={family}/></span>
    </div>
    <ChildChips shown={family.children}/>
    if may_answer { <AnswerButtons family={family}/> }
  </article>
}
