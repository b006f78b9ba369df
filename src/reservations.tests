import tasks
import test_tabs { css }
import server/scenarios { TestClient, anonymous, becomes_true, kill, move_clock }
import ../share/grades { Grade }
import ./families
import ./history
import ./leaving
import ./offers
import ./openings
import ./places
import ./samples { march }
import ./school { with_families, with_gia }
import ./sessions { signed_in }
import ./steps {
  correct, effect_of, names_of, offer, offering, proposed, record_answer, recorded, reserve,
  reserved, set_places, statuses, version_of,
}
import ./waiting_list

with scenarios

fn move_last_day_to(client: TestClient, number: Int, last_day: time.Date) {
  client.send(Server.reservations.move_last_day(version_of(client, number), last_day))
}

test "a reservation keeps a place from those behind until the family fits, and its offer ends it" {
  with_families([:okafor, :kim], [:g1], (rita, _) => {
    expect proposed(rita) == "Jin"
    outdated = offering(rita, [2])
    reserve(rita, 1)
    expect reserved(rita) == ["Okafor: Ada"] and proposed(rita) == ""
    expect rita.send(outdated) fails e and e.code == "changed_elsewhere"

    found = rita.send(Server.openings.list())
    expect found.map(it => (it.grade, it.gain)) == [(Grade.g3, 2)] and found[0].displaced.is_empty()
    expect names_of(found[0].admitted.flat_map(it => it.children)) == "Ada Chidi"
    rita.send(Server.places.add_one(Seen.of(found[0])))
    expect reserved(rita) == ["Okafor: "] and proposed(rita) == "Ada Chidi"

    offer(rita, [1])
    expect reserved(rita).is_empty()
    expect recorded(rita, 1)[1]
      == "rita: Made an offer for Ada (Grade 1), Chidi (Grade 3), to be answered by Mar 8, 2027. That ended the reservation."
    record_answer(rita, 1, :taken_back)
    set_places(rita, [(:g3, 0)])
    expect reserved(rita).is_empty() and proposed(rita) == "Jin"
  })
}

test "a family ahead that comes to fit takes a reserved place, and a decline brings it back" {
  with_families([:nasser, :okafor, :kim], [:g1], (rita, _) => {
    reserve(rita, 2)
    expect reserved(rita) == ["Okafor: Ada"] and proposed(rita) == ""
    set_places(rita, [(:g5, 1)])
    expect reserved(rita) == ["Okafor: "] and proposed(rita) == "Dana Zaid"
    offer(rita, [1])
    record_answer(rita, 1, :declined)
    expect reserved(rita) == ["Okafor: Ada"] and proposed(rita) == ""
  })
}

test "reservations are served in the list's order, and their places can be cut" {
  with_families([:lindqvist, :okafor, :costa], [:g1, :g9], (rita, _) => {
    reserve(rita, 2)
    reserve(rita, 1)
    expect reserved(rita) == ["Lindqvist: Elsa", "Okafor: "] and proposed(rita) == "Luis"
    set_places(rita, [(:g1, 2)])
    expect reserved(rita) == ["Lindqvist: ", "Okafor: "] and proposed(rita) == "Elsa Nils Luis"
    set_places(rita, [(:g1, 3)])
    expect reserved(rita) == ["Lindqvist: ", "Okafor: Ada"] and proposed(rita) == "Elsa Nils Luis"
    set_places(rita, [(:g1, 4)])
    expect reserved(rita) == ["Lindqvist: ", "Okafor: Ada"]
    expect proposed(rita) == "Elsa Nils Ines Luis"
    set_places(rita, [(:g1, 0)])
    expect reserved(rita) == ["Lindqvist: ", "Okafor: "] and proposed(rita) == "Luis"
  })
}

fn summary(effect: Effect) -> List<Text> {
  [
    names_of(effect.reserved),
    names_of(effect.losing.flat_map(it => it.children)),
    names_of(effect.gaining.flat_map(it => it.children)),
  ]
}

test "a reservation is refused if its effect has changed since it was seen" {
  with_families([:okafor, :nasser, :sato], [:g1, :g5], (rita, _) => {
    seen = effect_of(rita, 1)
    expect summary(seen) == ["Ada", "Dana Zaid", "Hana"]
    set_places(signed_in("admin"), [(:g1, 2)])
    expect rita.send(Server.reservations.start(Seen.of(seen), march(31))) fails e
      and e.code == "changed_elsewhere"
    expect reserved(rita).is_empty() and recorded(rita, 1).is_empty()

    expect summary(effect_of(rita, 1)) == ["Ada", "", ""]
    reserve(rita, 1)
    expect reserved(rita) == ["Okafor: Ada"] and proposed(rita) == "Dana Zaid"
  })
}

test "a reservation is refused if its family has changed, but not for a change that leaves its effect alone" {
  with_families([:okafor, :costa], [:g1], (rita, omar) => {
    outdated = Server.reservations.start(Seen.of(effect_of(rita, 1)), march(31))
    correct(omar, 1, it => { it.children[1].grade = :g4 })
    expect rita.send(outdated) fails e and e.code == "changed_elsewhere"

    starting = Server.reservations.start(Seen.of(effect_of(rita, 1)), march(31))
    set_places(rita, [(:g9, 1)])
    rita.send(starting)
    expect reserved(rita) == ["Okafor: Ada"] and proposed(rita) == "Luis"
  })
}

// A scene starts just after 13:00 on March 1 in Dubai.
const until_last_minute = 24h * 9 + 10h + 59m

test "a reservation lapses as its last day ends in Dubai, even if the server is off" {
  with_families([:okafor, :kim], [:g1], (rita, _) => {
    reserve(rita, 1, march(10))
    move_clock(until_last_minute)
    expect reserved(rita) == ["Okafor: Ada"] and proposed(rita) == ""
    is_off = each(false, true)
    if is_off { kill() }
    scenarios.wait(1m)
    if is_off { scenarios.start([]) }

    expect reserved(rita).is_empty() and proposed(rita) == "Jin"
    expect rita.send(Server.reservations.running()).is_empty()
    expect move_last_day_to(rita, 1, march(20)) fails e
      and e.message == "This family has no reservation running."
    expect rita.send(Server.reservations.end(version_of(rita, 1))) fails e and e.kind is :invalid
    expect recorded(rita, 1) == ["rita: Started a reservation, to run through Mar 10, 2027."]
    if each(false, true) {
      offer(rita, [2], march(20))
    } else {
      reserve(rita, 1)
      expect reserved(rita) == ["Okafor: Ada"]
    }
  })
}

test "a reservation that's moved in time runs on, until the registrar ends it" {
  with_families([:okafor, :kim], [:g1], (rita, _) => {
    reserve(rita, 1, march(10))
    outdated = Server.reservations.end(version_of(rita, 1))
    move_clock(until_last_minute)
    move_last_day_to(signed_in("admin"), 1, march(20))
    scenarios.wait(1m)
    expect rita.send(outdated) fails e and e.code == "changed_elsewhere"
    expect reserved(rita) == ["Okafor: Ada"] and proposed(rita) == ""

    rita.send(Server.reservations.end(version_of(rita, 1)))
    expect reserved(rita).is_empty() and proposed(rita) == "Jin"
    expect recorded(rita, 1)[1..] == [
      "Admin: Moved the reservation's last day to Mar 20, 2027.",
      "rita: Ended the reservation.",
    ]
  })
}

test "a reservation follows a corrected grade, and ends for good if a partial offer would do" {
  with_families([:okafor, :kim], [:g1], (rita, omar) => {
    reserve(rita, 1)
    correct(omar, 1, it => { it.children[0].grade = :g2 })
    expect reserved(rita) == ["Okafor: "] and proposed(rita) == "Jin"
    correct(omar, 1, it => { it.children[0].grade = :g1 })
    expect reserved(rita) == ["Okafor: Ada"] and proposed(rita) == ""
    correct(omar, 1, it => { it.accepts_partial = true })
    expect reserved(rita).is_empty() and proposed(rita) == "Ada"
    correct(omar, 1, it => { it.accepts_partial = false })
    expect reserved(rita).is_empty() and proposed(rita) == "Jin"
    expect recorded(rita, 1).filter(line => line.contains("ended"))
      == ["omar: Noted that the family would accept a partial offer. That ended the reservation."]
  })
}

test "a withdrawal ends a reservation, and putting the family back doesn't revive it" {
  with_families([:okafor, :kim], [:g1], (rita, omar) => {
    reserve(rita, 1)
    omar.send(Server.leaving.withdraw(version_of(omar, 1)))
    rita.send(Server.leaving.put_back(version_of(rita, 1), [0, 1]))
    expect reserved(rita).is_empty() and proposed(rita) == "Jin"
    expect recorded(rita, 1)[1]
      == "omar: Withdrew the family's application. That ended the reservation."
  })
}

test "being left with one child ends a reservation, which the history notes unless it had lapsed" {
  with_families([:okafor, :kim], [:g1], (rita, omar) => {
    reserve(rita, 1, march(1))
    (time_passed, note) = each((1h, " That ended the reservation."), (12h, ""))
    move_clock(time_passed)
    correct(omar, 1, it => { it.children = [it.children[0]] })
    expect reserved(rita).is_empty() and proposed(rita) == "Ada"
    expect recorded(rita, 1)[1]
      == "omar: Changed the children from Ada (Grade 1), Chidi (Grade 3) to Ada (Grade 1).{note}"
  })
}

test "only the registrar reserves, for siblings who stay together, and for up to 365 days" {
  with_families([:okafor, :kim, :costa, :nasser], [], (rita, omar) => {
    // 2028 is a leap year.
    (yesterday, too_late) =
      (march(1).plus_days(-1) else march(1), time.Date { ..march(1), year: 2028 })
    latest = time.Date.of(2028, 2, 29) else march(1)
    only_registrar = "Only the registrar can start, move or end a reservation."
    history = rita.send(Server.history.recent(none))
    for number in [2, 3] {
      expect reserve(rita, number) fails e and e.message.starts_with("Places can only be reserved")
    }

    expect reserve(rita, 1, yesterday) fails e and e.message == "That date has already passed."
    expect reserve(rita, 1, too_late) fails e and e.message == "Choose a date within a year."
    expect reserve(omar, 1) fails e and e.message == only_registrar
    expect anonymous().send(Server.reservations.effect(1)) fails e and e.kind is :signed_out
    expect rita.send(Server.history.recent(none)) == history and reserved(rita).is_empty()

    reserve(rita, 1, latest)
    reserve(rita, 4, march(1))
    lines = rita.send(Server.waiting_list.lines())
    expect reserve(rita, 1) fails e and e.message == "This family already has a reservation."
    expect move_last_day_to(rita, 1, yesterday) fails e
      and e.message == "That date has already passed."
    expect move_last_day_to(rita, 1, too_late) fails e
      and e.message == "Choose a date within a year."
    expect move_last_day_to(omar, 1, march(20)) fails e and e.message == only_registrar
    expect omar.send(Server.reservations.end(version_of(omar, 1))) fails e
      and e.message == only_registrar
    expect rita.send(Server.waiting_list.lines()) == lines
    expect reserved(rita) == ["Okafor: ", "Nasser: "]
  })
}

test "a family that can't have a deadline or a last day is refused for that, before its date is" {
  with_gia(:offered, (rita, _) => {
    yesterday = march(1).plus_days(-1) else panic("that's a date")
    expect reserve(rita, 1, yesterday) fails e
      and e.message
        == "Places can only be reserved for an all-or-none family of two or more children, who are all waiting."
    expect move_last_day_to(rita, 1, yesterday) fails e
      and e.message == "This family has no reservation running."
    expect rita.send(Server.offers.move_deadline(version_of(rita, 2), yesterday)) fails e
      and e.message == "This family has no open offer."
    expect rita.send(Server.offers.move_deadline(version_of(rita, 1), yesterday)) fails e
      and e.message == "That date has already passed."
  })
}

test "of a reservation and an offer that race for one place, just one is saved" {
  with_families([:okafor, :kim], [:g1], (rita, _) => {
    starting = Server.reservations.start(Seen.of(effect_of(rita, 1)), march(31))
    (offering, admin) = (offering(rita, [2]), signed_in("admin"))
    simulate(only: [], () => {
      won = tasks
        .map_index(2, i => if i == 0 {
          rita.post_call(starting)
        } else {
          admin.post_call(offering)
        })
        .map(reply => reply.status() == 200)
      expect won[0] != won[1]
      expect reserved(rita) == if won[0] { ["Okafor: Ada"] } else { [] }
      expect statuses(rita, 2) == if won[0] { [:waiting] } else { [:offered] }
    })
  })
}

// ## Through the page

test "the registrar sees what a reservation would do, and has to look again if that changes"
    with test_tabs {
  with_families([:okafor, :nasser, :sato], [:g1, :g5], (rita, _) => {
    tab = rita.open_tab("/families/1")
    tab.click("Reserve places")
    expect tab.texts(css("dialog p, dialog .child")) == [
      "It would reserve a place now for:",
      "Ada G1",
      "Nasser would lose a proposal for:",
      "Dana G1",
      "Zaid G5",
      "Sato would gain a proposal for:",
      "Hana G5",
    ]
    expect tab.has_text(css("dialog"), "isn't promised: a family ahead that comes to fit takes it")
    expect tab.value("Last day") == "2027-03-31"
    tab.type("Last day", "2027-03-12")

    set_places(signed_in("admin"), [(:g1, 2)])
    expect becomes_true(15s, () => tab.is_visible("Nobody's proposal would change."))
    tab.click("Start the reservation")
    expect tab.has_text(css("body"), "has changed since") and reserved(rita).is_empty()
    tab.click("Start the reservation")
    expect tab.is_visible("Reservation through Mar 12, 2027") and tab.count(css("dialog")) == 0
    expect reserved(rita) == ["Okafor: Ada"] and not tab.is_visible("Reserve places")
  })
}

test "the registrar starts, moves and ends a reservation, and an officer only sees it"
    with test_tabs {
  with_families([:okafor, :kim, :costa], [], (rita, omar) => {
    (tab, watching) = (rita.open_tab("/families/1"), omar.open_tab("/families/1"))
    expect not watching.is_visible("Reserve places")
    tab.click("Reserve places")
    expect tab.is_visible("It would reserve no place now.")
    tab.type("Last day", "2027-02-28")
    tab.click("Start the reservation")
    expect tab.is_visible("That date has already passed.")
    tab.type("Last day", "2027-03-10")
    tab.click("Start the reservation")

    tab.click("Move the last day for Okafor")
    expect tab.value("Last day") == "2027-03-10"
    tab.type("Last day", "2027-03-20")
    tab.click("Save")
    expect becomes_true(15s, () => watching.is_visible("Reservation through Mar 20, 2027"))
    expect watching.count(css(".standing button")) == 0

    tab.click("End the reservation for Okafor")
    tab.click("End it")
    expect reserved(rita).is_empty() and tab.is_visible("Reserve places")
    for number in [2, 3] {
      tab.visit("/families/{number}")
      expect not tab.is_visible("Reserve places")
    }
  })
}

test "the dialogs for a deadline and a last day open with the saved date, even after Cancel"
    with test_tabs {
  with_families([:okafor, :tanaka], [:g2], (rita, _) => {
    reserve(rita, 1, march(20))
    offer(rita, [2], march(12))
    (tab, saved) = (rita.open_tab("/offers"), rita.send(Server.families.all()))
    for _ in 0..2 {
      tab.click("More for Tanaka")
      tab.click("Move the deadline")
      expect tab.texts(css("dialog h2")) == ["A new deadline for Tanaka"]
      expect tab.value("Answer by") == "2027-03-12"
      tab.type("Answer by", "2027-03-25")
      tab.click("Cancel")

      tab.click("Move the last day for Okafor")
      expect tab.texts(css("dialog h2")) == ["A new last day for Okafor"]
      expect tab.value("Last day") == "2027-03-20"
      tab.type("Last day", "2027-03-26")
      tab.click("Cancel")
    }

    expect tab.count(css("dialog")) == 0 and rita.send(Server.families.all()) == saved
  })
}

test "the dialog to reserve places says so if the family can no longer have a reservation"
    with test_tabs {
  with_families([:okafor], [], (rita, omar) => {
    tab = rita.open_tab("/families/1")
    tab.click("Reserve places")
    correct(omar, 1, it => { it.accepts_partial = true })
    expect becomes_true(15s, () => tab.has_text(css("dialog"), "can't be started now"))
    expect not tab.is_visible("Start the reservation")
  })
}

test "the Offers screen lists reservations by last day and then by position, until they lapse"
    with test_tabs {
  with_families([:okafor, :kim, :costa, :nasser, :lindqvist], [], (rita, omar) => {
    (tab, watching) = (rita.open_tab("/offers"), omar.open_tab("/offers"))
    expect tab.is_visible("No reservation is running.")
    latest = time.Date.of(2028, 2, 29) else march(1)
    for (number, last_day) in [(5, latest), (1, latest), (4, march(1))] {
      reserve(rita, number, last_day)
    }

    shown = css(".reservations h3")
    expect becomes_true(15s, () => watching.texts(shown) == ["Nasser", "Okafor", "Lindqvist"])
    expect watching.texts(css(".reservation b")).map(it => it.replace("Reservation through ", ""))
      == ["Mar 1, 2027", "Feb 29, 2028", "Feb 29, 2028"]
    expect watching.texts(css(".reservation span")) == List.filled(3, "Nothing reserved yet")
    expect watching.count(css(".reservations button")) == 0

    set_places(rita, [(:g1, 1), (:g3, 1)])
    tab.reload()
    expect tab.texts(css(".reservation span"))[1] == "Nothing reserved, since everyone fits"
    tab.click("End the reservation for Okafor")
    tab.click("End it")
    move_clock(11h)
    expect becomes_true(15s, () => watching.texts(shown) == ["Lindqvist"])
  })
}

test "the form warns of a correction that would end a running reservation, and of no other"
    with test_tabs {
  with_families([:okafor, :kim], [:g1], (rita, omar) => {
    (partial, warning) =
      ("The family would accept a partial offer", "ends the family's reservation")
    ending = each(partial, "Remove child 2")
    reserve(rita, 1, march(1))
    tab = omar.open_tab("/families/1/edit")
    tab.type("Grade of child 1", "Grade 2")
    expect not tab.has_text(css("form"), warning)
    tab.click(ending)
    expect tab.has_text(css("form"), warning)

    if each(false, true) {
      move_clock(11h)
      expect becomes_true(15s, () => not tab.has_text(css("form"), warning))
    } else {
      tab.click("Save")
      expect tab.texts(css(".events p"))[0].ends_with("That ended the reservation.")
    }
  })
}

test "an offer and a withdrawal say that they'd end the reservation" with test_tabs {
  with_families([:okafor], [:g1, :g3], (rita, _) => {
    reserve(rita, 1)
    tab = rita.open_tab("/families/1")
    (button, warning) = each(
      ("Make the offer", "This ends their reservation"),
      ("Withdraw", "their reservation ends"),
    )
    tab.click(button)
    expect tab.has_text(css("dialog"), warning)
  })
}

test "on a phone, nothing about a reservation is cut off, even with the longest names"
    with test_tabs {
  set_time_limit(120s)
  with_families([:okafor, :kim], [:g1], (rita, _) => {
    correct(rita, 1, it => {
      it.name = "W".repeat(80)
      it.children[0].name = "M".repeat(80)
    })

    set_places(rita, [(:g12, 999)])
    tab = rita.open_tab("/families/1")
    tab.resize(320, 800)
    tab.click("Reserve places")
    expect not tab.overflows_horizontally(css("dialog"))
    tab.click("Start the reservation")
    for address in ["/offers", "/families/2", "/"] {
      tab.visit(address)
      boxes = tab.bounding_boxes(css(".reservation > *, .outcome small"))
      expect boxes.size > 0 and boxes.all(box => 0.0 <= box.x and box.x + box.width <= 320.0)
    }

    for tile in [".grade:nth-child(4)", ".grade:last-child"] {
      expect not tab.overflows_horizontally(css(tile))
    }
  })
}
