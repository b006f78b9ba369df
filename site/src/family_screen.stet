// Everything about one family.
import locale
import ../../src/account
import ../../src/details { Details }
import ../../src/families
import ./children { ChildChips, preference }
import ./layout { Shell }
import ./leaving_buttons { LeavingButtons }

view FamilyScreen(number: Int) at "/families/{number}" in Shell {
  live me = await Server.account.me()
  live file = await Server.families.one(number)
  live family = @file.family

  <title>"The {@family.name} family"</title>
  <header>
    <hgroup>
      <h1>"The {@family.name} family"</h1>
      <p>
        "Application {number} · Entered {locale.moment_date(@family.entered_at)} · {preference(@family.accepts_partial)}"
      </p>
    </hgroup>
    <a class="button" href="/families/{number}/edit">"Edit"</a>
    <LeavingButtons
      family={@family}
      may_withdraw={@file.may_withdraw}
      is_registrar={@me.is_registrar}
    />
  </header>
  <div class="with-aside">
    <div class="stack">
      <section class="card stack">
        <h2>"Children"</h2><ChildChips shown={@family.children}/>
      </section>
    </div>
    <aside class="stack"><ContactCard contact={@file.details}/></aside>
  </div>
}

view ContactCard(contact: Details) {
  <section class="card stack contact">
    <h2>"Contact"</h2>
    <div>
      <p><b>{contact.parent}</b></p>
      <p><a href="mailto:{contact.email}">"{contact.email}"</a></p>
      if not contact.phone.is_blank() { <p>{contact.phone}</p> }
    </div>
    if not contact.notes.is_blank() { <p class="notes">{contact.notes}</p> }
  </section>
}
