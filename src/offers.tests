import calls { Edit }
import tasks
import test_tabs { css }
import server/scenarios { anonymous, becomes_true, wait }
import ../share/answer { Answer }
import ../share/family { Status }
import ./corrections
import ./families
import ./leaving
import ./samples { march }
import ./school { at_empty_school, at_school, enter_families }
import ./sessions { invited, signed_in }
import ./steps {
  enter, free_in, listed, offer, offering, record_answer, set_places, statuses, version_of,
}

with scenarios

test "an offer further down the list leaves the places of those ahead" {
  at_school((rita, omar) => {
    enter(omar, "Duarte", [("Ana", :g3), ("Rui", :g7)], accepts_partial: true)
    offer(rita, [7])
    expect statuses(rita, 7) == [:waiting, :offered]
    expect listed(rita)[0] == "1 Boateng: Ama Kofi"
  })
}

test "nobody can offer part of a family that stays together, or jump the list" {
  at_school((rita, _) => {
    forgeries: List<(Int, List<ChildId>)> = [
      (1, [0]),
      (2, [0, 1, 2]),
      (2, [1, 2]),
      (2, []),
      (3, [0, 1]),
      (9, [0]),
    ]
    for (number, children) in forgeries {
      forged = Server.offers.make(Seen.of([Proposal { number, revision: 1, children }]), march(8))
      expect rita.send(forged) fails e and e.code == "changed_elsewhere"
    }
  })
}

test "only the registrar can make an offer" {
  at_school((_, omar) => {
    expect offer(omar, [1]) fails e
      and e.message == "Only the registrar can make or change an offer."
    expect anonymous().send(offering(omar, [1])) fails e and e.kind is :signed_out
  })
}

test "of several offers that race for the last place, one is made" {
  at_school((rita, _) => {
    // Each of these was proposed when it was seen, and each needs the one place in Grade 5.
    to_sato = offering(rita, [5])
    set_places(rita, [(:g3, 2)])
    racing = [to_sato, offering(rita, [2]), offering(rita, [1, 2])]
    registrars = [copy rita, signed_in("admin"), invited("ravi", :registrar)]
    simulate(only: [], () => {
      replies = tasks.map_index(3, i => registrars[i].post_call(racing[i]))
      expect replies.count(reply => reply.status() == 200) == 1
      expect statuses(rita, 2) == [:offered, :offered, :offered] and statuses(rita, 5) == [:waiting]
      expect free_in(rita, [:g5]) == [0]
    })
  })
}

test "an offer that races with a withdrawal and a correction is made whole, or not at all" {
  at_school((rita, omar) => {
    (call, version) = (offering(rita, [1]), version_of(omar, 1))
    seen = omar.send(Server.families.one(1)).details
    var typed = copy seen
    typed.children[0].grade = :g9
    simulate(only: [], () => {
      won = tasks
        .map_index(3, i => match i {
          0 => rita.post_call(call)
          1 => omar.post_call(Server.leaving.withdraw(version))
          else => omar.post_call(Server.corrections.save(1, Edit.of(seen, typed)))
        })
        .map(reply => reply.status() == 200)

      expect won.count(it => it) == 1
      status: Status = if won[0] { :offered } else if won[1] { :withdrawn } else { :waiting }
      expect statuses(rita, 1) == [status, status]
      expect omar.send(Server.families.one(1)).details == if won[2] { typed } else { seen }
    })
  })
}

test "offers are saved whole and once, even if the server crashes or its disk fails" {
  at_school((rita, _) => {
    (same_call, call) = (rita.with_header("idempotency-key", "k1"), offering(rita, [1, 3]))
    _ = simulate(() => same_call.post_call(call))
    same_call.send(call)
    expect free_in(rita, [:kg1, :g1, :g3]) == [1, 1, 0]
  })
}

test "a deadline has to be from today in Dubai to a year on" {
  at_school((rita, _) => {
    offer(rita, [1], march(1))
    wait(11h)  // It's now past midnight in Dubai, though not in UTC.
    expect offer(rita, [3], march(1)) fails e and e.message == "That date has already passed."
    expect offer(rita, [3], time.Date { ..march(8), year: 2072 }) fails e
      and e.message == "Choose a date within a year."

    // That's 365 days, and 2028 is a leap year.
    expect offer(rita, [3], time.Date { ..march(2), year: 2028 }) fails e
      and e.message == "Choose a date within a year."
    offer(rita, [3], time.Date { ..march(1), year: 2028 })
  })
}

// ## Through the page

test "the registrar offers to one family and then to the rest, as an officer watches"
    with test_tabs {
  at_school((rita, omar) => {
    (tab, watching) = (rita.open_tab("/"), omar.open_tab("/"))
    expect not watching.is_visible("Offer to Boateng")
      and not watching.is_visible("Offer to all who fit")
    tab.click("Offer to Boateng")
    expect tab.is_visible("Offer 2 places") and tab.value("Answer by") == "2027-03-08"
    tab.click("Confirm the offer")
    expect tab.texts(css("td .mark-offered")) == ["Ama G3", "Kofi KG1"]
    expect tab.is_visible("Grade 3 is full")

    tab.click("Offer to all who fit")
    expect tab.texts(css("dialog .mark-fits")) == ["Ines G1", "Hana G5"]
    tab.click("Confirm the offer")
    expect becomes_true(
      15s,
      () => watching.is_visible("6 families on the list. None can be offered a place now."),
    )
  })
}

test "an offer that has grown while its dialog was open has to be confirmed again" with test_tabs {
  at_school((rita, _) => {
    tab = rita.open_tab("/")
    tab.click("Offer to Costa")
    set_places(signed_in("admin"), [(:g9, 1)])
    expect becomes_true(15s, () => tab.is_visible("Offer 2 places"))
    tab.click("Confirm the offer")
    expect tab.has_text(css("body"), "has changed since")
      and statuses(rita, 3) == [:waiting, :waiting]
    tab.click("Confirm the offer")
    expect statuses(rita, 3) == [:offered, :offered]
  })
}

test "the drafted email says who has an offer, who still waits, and the deadline" with test_tabs {
  at_school((rita, omar) => {
    offer(rita, [3])
    expect not omar.open_tab("/families/1").is_visible("Draft the offer email")
    var link = omar.open_tab("/families/3").attribute("Draft the offer email", "href") else ""
    for (code, plain) in [("%20", " "), ("%28", "("), ("%29", ")"), ("%2C", ","), ("%40", "@")] {
      link = link.replace(code, plain)
    }

    expect link.starts_with("mailto:costa@example.org?")
    expect link.contains("admission to Ines (Grade 1).") and link.contains("keep Luis (Grade 9) on")
    expect link.ends_with("by Mar 8, 2027.")
  })
}

test "a sibling who joins an open offer gets the later of the two deadlines" with test_tabs {
  at_empty_school((rita, omar) => {
    (typed, costas, satos) =
      each(("2027-03-08", "Mar 31", "Mar 8"), ("2027-04-10", "Apr 10", "Apr 10"))
    enter_families(omar, [:costa, :sato])
    set_places(rita, [(:g1, 1)])
    offer(rita, [1], march(31))
    set_places(rita, [(:g5, 1), (:g9, 1)])

    tab = rita.open_tab("/")
    tab.click("Offer to all who fit")
    shown = tab.texts(css("dialog li small"))
    tab.type("Answer by", typed)
    tab.click("Confirm the offer")
    tab.visit("/families/2")
    expect tab.is_visible("Due {satos}, 2027")
    tab.visit("/families/1")
    expect tab.is_visible("Due {costas}, 2027")
    expect tab.texts(css(".events p"))[0]
      == "Made an offer for Ines (Grade 1), Luis (Grade 9), to be answered by {costas}, 2027."
    letter = tab.attribute("Draft the offer email", "href") else ""
    expect letter.replace("%20", " ").replace("%2C", ",").ends_with("by {costas}, 2027.")
    expect shown == [
      "Their open offer's deadline is Mar 31, 2027. The later of that and the date below will apply.",
    ]

    rita.send(Server.offers.move_deadline(version_of(rita, 1), march(4)))
    tab.reload()
    expect tab.is_visible("Due Mar 4, 2027")
  })
}

test "the deadline of an offer that has ended isn't shown, and doesn't apply to the next"
    with test_tabs {
  at_school((rita, _) => {
    offer(rita, [3], march(31))
    record_answer(rita, 3, each(Answer.accepted, Answer.declined, Answer.taken_back))
    set_places(rita, [(:g9, 1)])
    tab = rita.open_tab("/families/3")
    tab.click("Make the offer")
    expect tab.count(css("dialog .offered")) == 1 and tab.count(css("dialog li small")) == 0
    tab.click("Confirm the offer")
    expect tab.is_visible("Due Mar 8, 2027")
  })
}

test "on a phone, none of the note about an open offer's deadline is cut off" with test_tabs {
  at_school((rita, _) => {
    offer(rita, [3])
    set_places(rita, [(:g9, 1)])
    tab = rita.open_tab("/")
    tab.resize(390, 800)
    tab.click(each("Offer to Costa", "Offer to all who fit"))
    expect not tab.overflows_horizontally(css("dialog li small"))
  })
}
