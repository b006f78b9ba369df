import test_tabs { css }
import server/scenarios { TestClient, kill, start, wait }
import ../share/answer { Answer }
import ./leaving
import ./offers
import ./people
import ./samples { march }
import ./school { at_school }
import ./sessions { signed_in }
import ./steps { correct, offer, record_answer, set_places, version_of }

with scenarios, test_tabs

test "a family's page follows it from the list to a place, and says who did what" {
  at_school((rita, omar) => {
    tab = rita.open_tab("/families/2")
    expect tab.is_visible("Position 2 of 6") and tab.is_visible("Grade 3 goes to those ahead")
    correct(omar, 2, it => {
      it.children[0].grade = :g7
      it.accepts_partial = true
    })

    tab.reload()
    tab.click("Make the offer")
    tab.click("Confirm the offer")
    expect tab.is_visible("Due Mar 8, 2027")
    tab.click("Accepted by Haddad")
    tab.click("Record it")
    expect tab.is_visible("Admitted") and tab.count(css(".mark-accepted")) == 3

    who = "Lina (Grade 7), Sami (Grade 5), Noor (KG 2)"
    expect tab.texts(css(".events p")) == [
      "Recorded that the family accepted the offer for {who}.",
      "Made an offer for {who}, to be answered by Mar 8, 2027.",
      "Changed the children from Lina (Grade 3), Sami (Grade 5), Noor (KG 2) to {who}. Noted that the family would accept a partial offer.",
      "Added the family to the waiting list.",
    ]
    expect tab.texts(css(".events small")).map(it => Text(it.cut(' ').0))
      == ["rita", "rita", "omar", "omar"]
  })
}

test "the history's second page starts where the first one ends" {
  at_school((rita, omar) => {
    for count in 1..=45 { set_places(rita, [(:g12, count)]) }
    tab = omar.open_tab("/history")
    first = tab.texts(css(".events p"))
    expect first[0] == "Changed the places in Grade 12 from 44 to 45."
    expect first.last() == "Haddad: Added the family to the waiting list."
    tab.click("Older")
    expect tab.texts(css(".events p"))[0] == "Boateng: Added the family to the waiting list."
  })
}

fn latest(client: TestClient, count: Int) -> List<Text> {
  events = client.send(Server.history.recent(none)).events[..count].reversed()
  events.map(it => "{it.author}, {it.family?.name else "places"}: {it.text}")
}

test "an answer's line of history says what it was, for just the children in the offer" {
  at_school((rita, _) => {
    (answer, wording) = each(
      (Answer.accepted, "Recorded that the family accepted"),
      (Answer.declined, "Recorded that the family declined"),
      (Answer.waits_for_all, "Recorded that the family will wait for every place, and declined"),
      (Answer.no_reply, "Recorded that the family never answered"),
      (Answer.taken_back, "Took back"),
    )
    offer(rita, [3], march(1))
    wait(11h)
    record_answer(rita, 3, answer)
    expect latest(rita, 1) == ["rita, Costa: {wording} the offer for Ines (Grade 1)."]
  })
}

test "offers, corrections, withdrawals and changes to the places each get their line of history" {
  at_school((rita, omar) => {
    offer(rita, [1, 3])
    rita.send(Server.offers.move_deadline(version_of(rita, 3), march(12)))
    record_answer(rita, 3, :declined)
    rita.send(Server.leaving.put_back(version_of(rita, 3), [0]))
    omar.send(Server.leaving.withdraw(version_of(omar, 6)))
    correct(omar, 3, it => { it.phone = "050 123" })
    correct(omar, 3, it => {
      it.name = "Russo"
      it.accepts_partial = false
    })

    // Neither a correction nor a grade that changes nothing gets a line.
    correct(omar, 3, _ => {})
    set_places(rita, [(:kg1, 3), (:kg2, 1), (:g7, 0)])
    expect latest(omar, 10) == [
      "rita, Boateng: Made an offer for Ama (Grade 3), Kofi (KG 1), to be answered by Mar 8, 2027.",
      "rita, Russo: Made an offer for Ines (Grade 1), to be answered by Mar 8, 2027.",
      "rita, Russo: Moved the deadline to Mar 12, 2027.",
      "rita, Russo: Recorded that the family declined the offer for Ines (Grade 1).",
      "rita, Russo: Put Ines (Grade 1) back on the list.",
      "omar, Mehta: Withdrew the family's application.",
      "omar, Russo: Changed the contact details or notes.",
      "omar, Russo: Changed the name from Costa to Russo. Noted that the family wouldn't accept a partial offer.",
      "rita, places: Changed the places in KG 1 from 2 to 3.",
      "rita, places: Changed the places in Grade 7 from 2 to 0.",
    ]
  })
}

test "the history tells apart the admins that the settings have added" {
  at_school((rita, _) => {
    for i, name in ["admin", "second", "third"] {
      kill()
      start(["ADMIN_EMAIL={name}@example.com"])
      set_places(signed_in(name), [(:g12, i + 1)])
    }

    authors = rita.send(Server.history.recent(none)).events[..3].map(it => it.author)
    expect authors == ["Admin 3", "Admin 2", "Admin"]
  })
}

test "nobody can be invited under a name that the history shows for someone else" {
  at_school((rita, _) => {
    name = each("omar", "Omar\u{200e}", "Admin")
    expect rita.send(Server.people.invite(name, "other@example.com", :officer)) fails e
      and e.kind is :invalid
      and e.field == "name"

    // An invitation can still be sent again.
    for _ in 0..2 {
      rita.send(Server.people.invite("Omar K.", "other@example.com", :officer))
    }
  })
}
