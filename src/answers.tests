import tasks
import test_tabs { css }
import server/scenarios { kill, start, wait }
import ./offers
import ./samples { march }
import ./school { at_school }
import ./sessions { signed_in }
import ./steps { free_in, listed, offer, record_answer, set_places, statuses, version_of }

with scenarios

test "a declined offer frees all of its places, for the family that was passed over" {
  at_school((rita, _) => {
    offer(rita, [1])
    expect free_in(rita, [:kg1, :g3]) == [1, 0]
    record_answer(rita, 1, :declined)
    expect free_in(rita, [:kg1, :g3]) == [2, 1]
    expect listed(rita)[0] == "1 Haddad: Lina Sami Noor"
  })
}

test "accepted places stay taken after a restart, and can't be cut" {
  at_school((rita, _) => {
    offer(rita, [1])
    record_answer(rita, 1, :accepted)
    kill()
    start([])
    expect free_in(rita, [:kg1, :g3]) == [1, 0] and listed(rita)[0] == "1 Haddad:"
    expect set_places(rita, [(:kg1, 1), (:g3, 0)]) fails e
      and e.message == "Grade 3 has 1 place offered or accepted, so it can't go down to 0."
    expect free_in(rita, [:kg1]) == [1]
  })
}

test "after a partial offer, a sibling waits at the same position, and may decline alone" {
  at_school((rita, _) => {
    offer(rita, [3])
    record_answer(rita, 3, :accepted)
    set_places(rita, [(:g9, 1)])
    expect listed(rita)[2] == "3 Costa: Luis"
    offer(rita, [3])
    expect record_answer(rita, 3, :waits_for_all) fails e and e.kind is :invalid
    record_answer(rita, 3, :declined)
    expect statuses(rita, 3) == [:accepted, :declined] and free_in(rita, [:g1, :g9]) == [1, 1]
  })
}

test "a family can turn down a partial offer, and wait for every place" {
  at_school((rita, _) => {
    offer(rita, [1, 3])
    expect record_answer(rita, 1, :waits_for_all) fails e and e.kind is :invalid
    record_answer(rita, 3, :waits_for_all)
    expect listed(rita)[2..4] == ["3 Costa:", "4 Lindqvist: Elsa Nils"]
  })
}

test "an answer to an offer that was taken back doesn't count for the next one" {
  at_school((rita, _) => {
    offer(rita, [1])
    late = Server.answers.record(version_of(rita, 1), :declined)
    record_answer(rita, 1, :taken_back)
    expect listed(rita)[0] == "1 Boateng: Ama Kofi"
    expect record_answer(rita, 1, :accepted) fails e
      and e.message == "This family has no open offer."
    offer(rita, [1])
    expect rita.send(late) fails e and e.code == "changed_elsewhere"
  })
}

test "of two answers that are recorded at once, only one counts" {
  at_school((rita, _) => {
    offer(rita, [1])
    (seen, registrars) = (version_of(rita, 1), [copy rita, signed_in("admin")])
    given = [Answer.accepted, Answer.declined]
    simulate(only: [], () => {
      replies =
        tasks.map_index(2, i => registrars[i].post_call(Server.answers.record(seen, given[i])))
      expect replies.count(reply => reply.status() == 200) == 1
      winner = if replies[0].status() == 200 { given[0] } else { given[1] }
      expect statuses(rita, 1) == [winner.status, winner.status]
    })
  })
}

test "an overdue offer holds its places until the registrar ends it" {
  at_school((rita, _) => {
    offer(rita, [1, 5], march(1))
    expect record_answer(rita, 1, :no_reply) fails e
      and e.message == "This family still has time to answer."
    wait(11h)
    expect free_in(rita, [:g3, :g5]) == [0, 0]
    record_answer(rita, 1, :no_reply)
    record_answer(rita, 5, :accepted)
    expect free_in(rita, [:g3, :g5]) == [1, 0]
  })
}

test "only the registrar records an answer, or moves an open offer's deadline" {
  at_school((rita, omar) => {
    offer(rita, [1])
    expect record_answer(omar, 1, :accepted) fails e
      and e.message == "Only the registrar can record an answer."
    expect omar.send(Server.offers.move_deadline(version_of(omar, 1), march(9))) fails e
      and e.kind is :forbidden
    expect rita.send(Server.offers.move_deadline(version_of(rita, 2), march(9))) fails e
      and e.kind is :invalid
  })
}

// ## Through the page

test "offers are listed by deadline, and the registrar records their answers" with test_tabs {
  at_school((rita, omar) => {
    offer(rita, [1], march(9))
    offer(rita, [3], march(4))
    tab = rita.open_tab("/offers")
    expect tab.is_visible("2 offers are open, holding 3 places.")
    expect tab.texts(css(".family-name")) == ["Costa", "Boateng"]
    expect tab.texts(css(".deadline")) == ["Due Mar 4, 2027", "Due Mar 9, 2027"]
    expect not omar.open_tab("/offers").is_visible("Accepted by Costa")

    tab.click("Accepted by Costa")
    tab.click("Record it")
    tab.click("Declined by Boateng")
    expect tab.has_text(css("dialog"), "The offer is for Ama (Grade 3), Kofi (KG 1).")
    tab.click("Record it")
    expect tab.is_visible("No family owes you an answer.")
    expect statuses(rita, 1) == [:declined, :declined]
      and statuses(rita, 3) == [:accepted, :waiting]
  })
}

test "an open screen notices a deadline pass, and the registrar moves it" with test_tabs {
  at_school((rita, _) => {
    offer(rita, [1], march(1))
    wait(10h + 55m)
    tab = rita.open_tab("/offers")
    expect tab.is_visible("Due today")
    wait(7m)
    expect tab.is_visible("Was due Mar 1, 2027")
    tab.click("More for Boateng")
    expect tab.texts(css("[role=menuitem]"))
      == ["Move the deadline", "No reply", "Take the offer back"]
    tab.click("Move the deadline")
    tab.click("Save")
    expect tab.is_visible("That date has already passed.")
    tab.type("Answer by", "2027-03-05")
    tab.click("Save")
    expect tab.is_visible("Due Mar 5, 2027")
  })
}
