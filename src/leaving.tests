import tasks
import test_tabs { css }
import server/scenarios { TestClient, becomes_true }
import ./families
import ./samples { march }
import ./school { at_empty_school, at_school, enter_families }
import ./sessions { signed_in }
import ./steps {
  correct, enter, free_in, listed, offer, record_answer, set_places, statuses, version_of,
}

with scenarios

test "an officer withdraws a waiting family, and only the registrar can put it back"
    with test_tabs {
  at_school((rita, omar) => {
    at_first = listed(omar)
    officers = omar.open_tab("/families/1")
    officers.click("Withdraw")
    officers.click("Withdraw them")
    expect listed(omar)[0] == "1 Haddad: Lina Sami Noor"
    expect not officers.is_visible("Put back on the list")
    expect omar.send(Server.leaving.put_back(version_of(omar, 1), [0, 1])) fails e
      and e.kind is :forbidden
    expect rita.send(Server.leaving.withdraw(version_of(rita, 1))) fails e
      and e.message == "This family has already left."

    registrars = rita.open_tab("/families/1")
    registrars.click("Put back on the list")
    registrars.click("Put them back")
    expect listed(omar) == at_first
    expect rita.send(Server.leaving.put_back(version_of(rita, 1), [0, 1])) fails e
      and e.kind is :invalid
  })
}

test "only the registrar withdraws a family that holds places, which frees them" with test_tabs {
  at_school((rita, omar) => {
    offer(rita, [1])
    if each(false, true) { record_answer(rita, 1, :accepted) }
    expect not omar.open_tab("/families/1").is_visible("Withdraw")
    expect omar.send(Server.leaving.withdraw(version_of(omar, 1))) fails e
      and e.message == "Only the registrar can withdraw a family that holds a place."

    tab = rita.open_tab("/families/1")
    tab.click("Withdraw")
    expect tab.has_text(css("dialog"), "That frees the 2 places that they hold.")
    tab.click("Withdraw them")
    expect free_in(rita, [:kg1, :g3]) == [2, 1]
  })
}

test "a family that has applied again joins the end, and can't be put back as well" {
  at_school((rita, omar) => {
    omar.send(Server.leaving.withdraw(version_of(omar, 5)))
    enter_families(omar, [:sato])
    expect listed(omar)[5] == "6 Sato: Hana"
    expect rita.send(Server.leaving.put_back(version_of(rita, 5), [0])) fails e
      and e.message.starts_with("Hana is already in application 7")
  })
}

test "undoing a withdrawal doesn't undo an earlier decline" with test_tabs {
  at_school((rita, omar) => {
    offer(rita, [3])
    record_answer(rita, 3, :declined)
    if each(false, true) { enter(omar, "Costa", [("Ines", :g2)]) }
    before_the_mistake = listed(rita)
    omar.send(Server.leaving.withdraw(version_of(omar, 3)))

    tab = rita.open_tab("/families/3")
    tab.click("Put back on the list")
    tab.click("Put them back")
    expect statuses(rita, 3) == [:declined, :waiting]
    expect listed(rita) == before_the_mistake
  })
}

test "of two declines, the registrar undoes the one that was a mistake" with test_tabs {
  at_school((rita, _) => {
    for places in 0..=1 {
      set_places(rita, [(:g9, places)])
      offer(rita, [3])
      record_answer(rita, 3, :declined)
    }

    tab = rita.open_tab("/families/3")
    tab.click("Put back on the list")
    tab.click("Ines (Grade 1), declined")
    tab.click("Luis (Grade 9), declined")
    tab.click("Put them back")
    expect tab.is_visible("Choose a child who has declined or been withdrawn.")
    tab.click("Luis (Grade 9), declined")
    tab.click("Put them back")
    expect statuses(rita, 3) == [:declined, :waiting]
    expect tab.texts(css(".events p"))[0] == "Put Luis (Grade 9) back on the list."
  })
}

test "a family that stays together can't be put back in part" with test_tabs {
  at_school((rita, _) => {
    rita.send(Server.leaving.withdraw(version_of(rita, 1)))
    expect rita.send(Server.leaving.put_back(version_of(rita, 1), [0])) fails e
      and e.message == "An all-or-none family is put back whole."

    tab = rita.open_tab("/families/1")
    tab.click("Put back on the list")
    expect tab.is_checked("Ama (Grade 3), withdrawn")
      and tab.is_disabled("Ama (Grade 3), withdrawn")
  })
}

// ## One child

test "a child gives up an accepted place, and its sister keeps hers" with test_tabs {
  at_empty_school((rita, omar) => {
    enter_families(omar, [:okafor, :costa])
    enter(omar, "Patel", [("Nila", :g9)])
    set_places(rita, [(:g1, 1), (:g9, 1)])
    offer(rita, [2])
    record_answer(rita, 2, :accepted)
    set_places(rita, [(:g3, 1)])

    tab = rita.open_tab("/families/2")
    tab.click("Withdraw Luis")
    expect tab.has_text(css("dialog"), "That frees a place in Grade 9.")
    expect statuses(rita, 2) == [:accepted, :accepted]
    tab.click("Withdraw this child")
    expect statuses(rita, 2) == [:accepted, :withdrawn]
    expect tab.texts(css(".events p"))[0] == "Withdrew Luis (Grade 9), who had accepted a place."
    expect listed(rita) == ["1 Okafor:", "2 Patel: Nila"]
    expect omar.open_tab("/families/1").texts(css(".outcome small")) == ["Grade 1 is full"]

    tab.click("Put back on the list")
    tab.click("Put them back")
    expect statuses(rita, 2) == [:accepted, :waiting]
    expect listed(rita) == ["1 Okafor:", "2 Costa: Luis", "3 Patel:"]
  })
}

fn withdraw_one(client: TestClient, number: Int, child_id: ChildId) {
  client.send(Server.leaving.withdraw_child(version_of(client, number), child_id))
}

test "only the registrar withdraws one child, who has to have accepted, and an open offer stands"
    with test_tabs {
  at_empty_school((rita, omar) => {
    enter_families(omar, [:costa])
    set_places(rita, [(:g1, 1)])
    offer(rita, [1])
    record_answer(rita, 1, :accepted)
    set_places(rita, [(:g9, 1)])
    offer(rita, [1], march(20))
    for child_id in [1, 7] {
      expect withdraw_one(rita, 1, u32(child_id)) fails e
        and e.message == "Only a child who has accepted a place can be withdrawn alone."
    }

    expect withdraw_one(omar, 1, 0) fails e
      and e.message == "Only the registrar can withdraw a child who has accepted."
    expect not omar.open_tab("/families/1").is_visible("Withdraw Ines")

    tab = rita.open_tab("/families/1")
    expect not tab.is_visible("Withdraw Luis")
    tab.click("Withdraw Ines")
    tab.click("Withdraw this child")
    expect statuses(rita, 1) == [:withdrawn, :offered] and free_in(rita, [:g1, :g9]) == [1, 0]
    expect tab.is_visible("Due Mar 20, 2027") and tab.is_visible("Position 1 of 1")
  })
}

test "an all-or-none family has to accept a partial offer before one of two children leaves"
    with test_tabs {
  at_empty_school((rita, omar) => {
    enter(omar, "Berg", [("Elin", :g2), ("Olle", :g2)])
    set_places(rita, [(:g2, 2)])
    offer(rita, [1])
    record_answer(rita, 1, :accepted)
    at_first = rita.send(Server.families.one(1))
    tab = rita.open_tab("/families/1")
    tab.click("Withdraw Olle")
    tab.click("Withdraw this child")
    expect tab.has_text(css("body"), "note that the family would accept a partial offer.")
    expect rita.send(Server.families.one(1)) == at_first

    correct(omar, 1, it => { it.accepts_partial = true })
    withdraw_one(rita, 1, 1)
    expect statuses(rita, 1) == [:accepted, :withdrawn] and free_in(rita, [:g2]) == [1]
  })
}

test "an only child can be withdrawn from an all-or-none family" {
  at_school((rita, _) => {
    offer(rita, [5])
    record_answer(rita, 5, :accepted)
    withdraw_one(rita, 5, 0)
    expect statuses(rita, 5) == [:withdrawn] and free_in(rita, [:g5]) == [1]
  })
}

fn admit_the_costas(registrar: TestClient) {
  set_places(registrar, [(:g9, 1)])
  offer(registrar, [3])
  record_answer(registrar, 3, :accepted)
}

test "a child isn't withdrawn if the family changes while the registrar is confirming"
    with test_tabs {
  at_school((rita, _) => {
    admit_the_costas(rita)
    tab = rita.open_tab("/families/3")
    tab.click("Withdraw Luis")
    withdraw_one(signed_in("admin"), 3, 0)
    expect becomes_true(15s, () => tab.count(css(".mark-withdrawn")) == 1)
    tab.click("Withdraw this child")
    expect tab.has_text(css("body"), "has changed since")
    expect statuses(rita, 3) == [:withdrawn, :accepted]
  })
}

test "of two children who are withdrawn at once, from one view of the family, only one is" {
  at_school((rita, _) => {
    admit_the_costas(rita)
    (seen, registrars) = (version_of(rita, 3), [copy rita, signed_in("admin")])
    simulate(only: [], () => {
      won = tasks
        .map_index(2, i => registrars[i].post_call(Server.leaving.withdraw_child(seen, u32(i))))
        .map(reply => reply.status() == 200)

      expect won.count(it => it) == 1
      expect statuses(rita, 3) == won.map(it => if it { Status.withdrawn } else { Status.accepted })
    })
  })
}

test "the button to withdraw a child with the longest name fits on a phone" with test_tabs {
  at_empty_school((rita, omar) => {
    enter(omar, "Long", [("W".repeat(80), :g1)])
    set_places(rita, [(:g1, 1)])
    offer(rita, [1])
    record_answer(rita, 1, :accepted)
    tab = rita.open_tab("/families/1")
    tab.resize(390, 800)
    expect not tab.overflows_horizontally(css(".standing"))
    expect not tab.overflows_horizontally(css(".standing button"))
  })
}
