// Everything about one family.
import locale
import time
import ../../share/family { Family, names_and_grades }
import ../../src/account
import ../../src/details { Details }
import ../../src/families
import ../../src/history
import ../../src/waiting_list { GradeTotals, Line }
import ./children { ChildChips, preference }
import ./history_screen { Events }
import ./layout { Shell }
import ./leaving_buttons { LeavingButtons, WithdrawChildButtons }
import ./move_buttons { MoveChildButtons }
import ./offer_button { OfferButton }
import ./open_offer { AnswerButtons, Deadline }
import ./outcome { MarkedChildren, OutcomeNote }
import ./reservation_buttons { ReservationButtons, ReserveButton }

view FamilyScreen(number: Int) at "/families/{number}" in Shell {
  live me = await Server.account.me()
  live file = await Server.families.one(number)
  live lines = await Server.waiting_list.lines()
  live totals = await Server.waiting_list.by_grade()
  live events = await Server.history.of_family(number)
  live family = @file.family

  <title>"The {@family.name} family"</title>
  <header>
    <hgroup>
      <h1>"The {@family.name} family"</h1>
      <p>
        "Application {number} · Entered {locale.moment_date(@family.entered_at)} · {preference(@family.accepts_partial)}"
      </p>
    </hgroup>
    <div class="row">
      <a class="button" href="/families/{number}/edit">"Edit"</a>
      <LeavingButtons
        family={@family}
        has_reservation={@file.has_reservation}
        may_withdraw={@file.may_withdraw}
        is_registrar={@me.is_registrar}
      />
    </div>
  </header>
  <div class="with-aside">
    <div class="stack">
      <section class="card stack standing">
        if @lines.first_where(it => it.family.number == number) is some(line) {
          <h2>"Position {line.position} of {@lines.size}"</h2>
          <OnTheList line={line} totals={@totals} is_registrar={@me.is_registrar}/>
        } else {
          <OffTheList family={@family}/>
        }
        if @me.is_registrar {
          <MoveChildButtons family={@family}/>
          <WithdrawChildButtons family={@family}/>
        }
      </section>
      <section class="card stack">
        <h2>"History"</h2>
        <Events events={@events} names_family={false}/>
      </section>
    </div>
    <aside class="stack"><ContactCard family={@family} contact={@file.details}/></aside>
  </div>
}

view OnTheList(line: Line, totals: [GradeTotals], is_registrar: Bool) {
  <MarkedChildren line={line}/>
  <OutcomeNote line={line} totals={totals}/>
  <div class="row">
    if is_registrar {
      <OfferButton class="primary" lines={[line]} label="Make the offer"/>
      <ReserveButton line={line}/>
      if line.reservation is some(it) {
        <ReservationButtons family={line.family} last_day={it.last_day}/>
      }
    }
    if line.family.has(:offered) {
      if is_registrar { <AnswerButtons family={line.family}/> }
      <Deadline family={line.family}/>
    }
  </div>
}

view OffTheList(family: Family) {
  <h2>
    if family.has(:accepted) { "Admitted" } else { "No longer on the list" }
  </h2>
  <ChildChips shown={family.children}/>
}

view ContactCard(family: Family, contact: Details) {
  <section class="card stack contact">
    <h2>"Contact"</h2>
    <div>
      <p><b>{contact.parent}</b></p>
      <p><a href="mailto:{contact.email}">"{contact.email}"</a></p>
      if not contact.phone.is_blank() { <p>{contact.phone}</p> }
    </div>
    if not contact.notes.is_blank() { <p class="notes">{contact.notes}</p> }
    if family.has(:offered) and family.reply_by is some(day) {
      <a
        class="button"
        href="mailto:{contact.email}?subject={subject}&body={offer_letter(family, contact.parent, day)}"
      >
        "Draft the offer email"
      </a>
    }
  </section>
}

const subject = "Your offer from our school"

fn offer_letter(family: Family, parent: Str, reply_by: time.Date) -> Text {
  var parts: List<Text> = [
    "Dear {parent},",
    "We're delighted to offer admission to {names_and_grades(family.children_who(:offered))}.",
  ]
  if family.has(:waiting) {
    parts.push("We'll keep {names_and_grades(family.children_who(:waiting))} on the waiting list.")
  }

  parts.push("Please let us have your answer by {locale.date(reply_by)}.")
  parts.join("\r\n\r\n")
}
