import tasks
import test_tabs { BrowserTab, css }
import server/scenarios { TestClient, becomes_true, wait }
import ../share/family { Status }
import ./answers
import ./families
import ./history
import ./leaving
import ./offers
import ./samples { march }
import ./school { at_empty_school, with_families }
import ./sessions { invited, signed_in }
import ./steps {
  enter, free_in, listed, offer, offering, proposed, record_answer, recorded, reserve, reserved,
  set_places, version_of,
}
import ./waiting_list

with scenarios

// Okafor (Ada in Grade 1, Chidi in Grade 3) has an offer that's due on March 8, and Kim (Jin in
// Grade 1) is waiting. Grades 1, 2 and 3 have one place each.
fn with_okafor_offered(scene: fn(TestClient, TestClient)) {
  with_families([:okafor, :kim], [:g1, :g2, :g3], (rita, omar) => {
    offer(rita, [1])
    scene(rita, omar)
  })
}

// Moves the family's first child.
fn move_child_to(client: TestClient, number: Int, grade: Grade) {
  client.send(Server.moves.move_child(version_of(client, number), 0, grade))
}

fn standing(client: TestClient, number: Int) -> List<(Grade, Status)> {
  client.send(Server.families.one(number)).family.children.map(it => (it.grade, it.status))
}

// Moving the first child of the family as it was `seen` fails for this reason, and saves nothing.
fn expect_refusal(client: TestClient, seen: Seen<Version>, grade: Grade, reason: Str) {
  saved = (client.send(Server.families.all()), client.send(Server.history.recent(none)))
  expect client.send(Server.moves.move_child(seen, 0, grade)) fails e and e.message == reason
  expect (client.send(Server.families.all()), client.send(Server.history.recent(none))) == saved
}

test "a child who has accepted is moved, and its old place is proposed to the next family" {
  with_okafor_offered((rita, _) => {
    record_answer(rita, 1, :accepted)
    earlier = recorded(rita, 1)
    move_child_to(rita, 1, :g2)
    expect standing(rita, 1) == [(:g2, :accepted), (:g3, :accepted)]
    totals = rita.send(Server.waiting_list.by_grade())
    expect [Grade.g1, Grade.g2]
        .map(grade => totals[Int(grade)])
        .map(it => (it.accepted, it.free, it.proposed))
      == [(0, 1, 1), (1, 0, 0)]
    expect listed(rita) == ["1 Kim: Jin"]
    expect recorded(rita, 1) == earlier + ["rita: Moved Ada from Grade 1 to Grade 2."]
  })
}

test "after a move, a decline, taking back or withdrawal frees the place in the new grade" {
  with_okafor_offered((rita, _) => {
    move_child_to(rita, 1, :g2)
    expect free_in(rita, [:g1, :g2, :g3]) == [1, 0, 0]
    status = each(Status.declined, Status.waiting, Status.withdrawn)
    match status {
      :declined => record_answer(rita, 1, :declined)
      :waiting => record_answer(rita, 1, :taken_back)
      else => rita.send(Server.leaving.withdraw(version_of(rita, 1)))
    }

    expect free_in(rita, [:g1, :g2, :g3]) == [1, 1, 1]
    expect standing(rita, 1) == [(:g2, status), (:g3, status)]
    expect proposed(rita) == if status is :waiting { "Ada Chidi Jin" } else { "Jin" }
  })
}

test "an overdue offer is still overdue after a move" {
  with_okafor_offered((rita, _) => {
    wait(24h * 8)
    move_child_to(rita, 1, :g2)
    expect rita.send(Server.answers.awaited()).map(it => it.reply_by) == [some(march(8))]
    record_answer(rita, 1, :no_reply)
    expect standing(rita, 1) == [(:g2, :declined), (:g3, :declined)]
  })
}

test "an admin moves a twin, and the other is proposed the place that she leaves" {
  at_empty_school((rita, omar) => {
    enter(omar, "Novak", [("Mila", :g1), ("Jan", :g1)], accepts_partial: true)
    set_places(rita, [(:kg2, 1), (:g1, 1)])
    offer(rita, [1])
    record_answer(rita, 1, :accepted)
    move_child_to(signed_in("admin"), 1, :kg2)
    expect standing(rita, 1) == [(:kg2, :accepted), (:g1, :waiting)]
    expect listed(rita) == ["1 Novak: Jan"]
  })
}

test "moving a child there and back leaves every figure as it was, and two lines of history" {
  with_families([:okafor], [:g1, :g2, :g3], (rita, _) => {
    offer(rita, [1])
    record_answer(rita, 1, :accepted)
    (totals, earlier) = (rita.send(Server.waiting_list.by_grade()), recorded(rita, 1))
    move_child_to(rita, 1, :g2)
    move_child_to(rita, 1, :g1)
    expect rita.send(Server.waiting_list.by_grade()) == totals
    expect recorded(rita, 1)
      == earlier
        + ["rita: Moved Ada from Grade 1 to Grade 2.", "rita: Moved Ada from Grade 2 to Grade 1."]
  })
}

test "only the registrar moves a child, who has to hold a place in another grade" {
  with_okafor_offered((rita, omar) => {
    (okafor, not_placed) =
      (version_of(rita, 1), "Only a child who has an offer or has accepted can be moved.")
    expect_refusal(omar, okafor, :g2, "Only the registrar can move a child to another grade.")
    expect_refusal(rita, okafor, :g1, "Ada is already in Grade 1.")
    expect_refusal(rita, version_of(rita, 2), :g2, not_placed)
    expect rita.send(Server.moves.move_child(okafor, 7, :g2)) fails e and e.message == not_placed

    if each(false, true) {
      record_answer(rita, 1, :declined)
    } else {
      rita.send(Server.leaving.withdraw(okafor))
    }

    expect_refusal(rita, version_of(rita, 1), :g2, not_placed)
  })
}

test "an application that doesn't exist is only mentioned to someone who could have changed it" {
  at_empty_school((rita, omar) => {
    (missing, not_found) =
      (Seen.of(Version { number: 99, revision: 1 }), "There's no application 99.")
    expect_refusal(rita, missing, :g2, not_found)
    expect omar.send(Server.leaving.withdraw(missing)) fails e and e.message == not_found
    expect_refusal(omar, missing, :g2, "Only the registrar can move a child to another grade.")
  })
}

// ## Whose place it is

test "a child isn't moved to a grade that has no free place" {
  with_okafor_offered((rita, _) => {
    if each(false, true) { record_answer(rita, 1, :accepted) }
    expect_refusal(rita, version_of(rita, 1), :g3, "Grade 3 has no free place.")
    expect_refusal(rita, version_of(rita, 1), :g4, "Grade 4 has no free place.")
  })
}

test "a move leaves the families ahead the places that they're proposed" {
  with_families([:okafor, :kim, :sato], [:g3, :g5], (rita, _) => {
    set_places(rita, [(:g1, 2)])
    offer(rita, [3])
    if each(false, true) { record_answer(rita, 3, :accepted) }
    expect_refusal(
      rita,
      version_of(rita, 3),
      :g1,
      "The last free place in Grade 1 is proposed to the Kim family, which is ahead of this one.",
    )

    set_places(rita, [(:g1, 3)])
    move_child_to(rita, 3, :g1)
    expect proposed(rita) == "Ada Chidi Jin"
  })
}

test "a place that a family ahead can't use is only kept from a move while it's reserved" {
  with_families([:okafor, :sato], [:g1, :g5], (rita, _) => {
    offer(rita, [2])
    if each(false, true) { record_answer(rita, 2, :accepted) }
    reserve(rita, 1, march(1))
    expect_refusal(
      rita,
      version_of(rita, 2),
      :g1,
      "The last free place in Grade 1 is reserved for the Okafor family, which is ahead of this one.",
    )

    wait(11h)  // It's now past midnight in Dubai, though not in UTC.
    move_child_to(rita, 2, :g1)
    expect free_in(rita, [:g1, :g5]) == [0, 1]
  })
}

test "a family ahead that would need both the old place and the new stops a move" {
  with_families([:nasser, :sato], [:g5], (rita, _) => {
    offer(rita, [2])
    set_places(rita, [(:g1, 1)])
    expect_refusal(
      rita,
      version_of(rita, 2),
      :g1,
      "With Hana's place in Grade 5 free, the last free place in Grade 1 would be proposed to the Nasser family, which is ahead of this one.",
    )
  })
}

test "a move can't take a place that a family ahead would reserve once the old one had gone to another" {
  at_empty_school((rita, omar) => {
    enter(omar, "Adams", [("Amy", :g1), ("Ben", :g2)])
    enter(omar, "Baker", [("Bo", :g2), ("Bea", :g9)])
    enter(omar, "Chen", [("Cai", :g1)])
    set_places(rita, [(:g1, 1)])
    offer(rita, [3])
    set_places(rita, [(:g2, 2)])
    reserve(rita, 2)
    expect_refusal(
      rita,
      version_of(rita, 3),
      :g2,
      "With Cai's place in Grade 1 free, the last free place in Grade 2 would be reserved for the Baker family, which is ahead of this one.",
    )
  })
}

// Adams (Amy in Grade 1 and Ben, all or none), Baker (Bo) and Chen (Cai) are entered in that order.
// Ben and Bo are in the same grade, and Cai has been offered the one place in Grade 1.
fn with_cai_offered(ben_and_bo: Grade, scene: fn(TestClient)) {
  at_empty_school((rita, omar) => {
    enter(omar, "Adams", [("Amy", :g1), ("Ben", ben_and_bo)])
    enter(omar, "Baker", [("Bo", ben_and_bo)])
    enter(omar, "Chen", [("Cai", :g1)])
    set_places(rita, [(:g1, 1)])
    offer(rita, [3])
    scene(rita)
  })
}

test "a move can't take a place that a family ahead would be due once the old one is free" {
  with_cai_offered(:g2, rita => {
    set_places(rita, [(:g2, 2)])
    if each(false, true) { record_answer(rita, 3, :accepted) }
    expect proposed(rita) == "Bo"
    expect_refusal(
      rita,
      version_of(rita, 3),
      :g2,
      "With Cai's place in Grade 1 free, the last free place in Grade 2 would be proposed to the Baker family, which is ahead of this one.",
    )

    set_places(rita, [(:g2, 3)])
    move_child_to(rita, 3, :g2)
    expect proposed(rita) == "Amy Ben Bo"
  })
}

test "a moved child's old place goes to the walk, just as if the child had declined" {
  with_cai_offered(:g3, rita => {
    set_places(rita, [(:g2, 1), (:g3, 1)])
    expect proposed(rita) == "Bo"
    if each(false, true) { move_child_to(rita, 3, :g2) } else { record_answer(rita, 3, :declined) }
    expect proposed(rita) == "Amy Ben"
  })
}

test "a move can take a place that's proposed to a family behind, or reserved for one" {
  with_families([:sato, :okafor, :kim], [:g1, :g5], (rita, _) => {
    offer(rita, [1])
    record_answer(rita, 1, :accepted)
    is_reserved = each(false, true)
    if is_reserved { reserve(rita, 2) }
    expect proposed(rita) == if is_reserved { "" } else { "Jin" }
    move_child_to(rita, 1, :g1)
    expect listed(rita) == ["1 Okafor:", "2 Kim:"]
    expect reserved(rita) == if is_reserved { ["Okafor: "] } else { [] }
  })
}

test "a move can take the place that's proposed to a sibling, who goes on waiting" {
  with_families([:costa], [:g1], (rita, _) => {
    offer(rita, [1])
    set_places(rita, [(:g9, 1)])
    move_child_to(rita, 1, :g9)
    expect standing(rita, 1) == [(:g9, :offered), (:g9, :waiting)] and listed(rita) == ["1 Costa:"]
  })
}

test "of two moves and an offer that race for the last place, one is saved" {
  with_families([:okafor, :sato], [:g1, :g2, :g3, :g5], (rita, omar) => {
    offer(rita, [1, 2])
    enter(omar, "Duarte", [("Ana", :g2)])
    moving = [1, 2].map(number => Server.moves.move_child(version_of(rita, number), 0, :g2))
    racing = moving + [offering(rita, [3])]
    registrars = [copy rita, signed_in("admin"), invited("ravi", :registrar)]
    simulate(only: [], () => {
      won = tasks
        .map_index(3, i => registrars[i].post_call(racing[i]))
        .map(reply => reply.status() == 200)

      expect won.count(it => it) == 1
      expect [1, 2, 3].map(number => standing(rita, number)[0] == (:g2, :offered)) == won
      expect free_in(rita, [:g1, :g5, :g2]) == [Int(won[0]), Int(won[1]), 0]
    })
  })
}

// ## Through the page

fn confirm_move(tab: BrowserTab, grade: Grade) {
  tab.type("New grade", grade.label)
  tab.click("Move this child")
}

test "an open offer follows a moved child, on the Offers screen and in the drafted email"
    with test_tabs {
  with_okafor_offered((rita, _) => {
    tab = rita.open_tab("/families/1")
    tab.click("Move Ada to another grade")
    expect tab.texts(css("dialog h2")) == ["Move Ada from Grade 1"]
    expect tab.texts(css("dialog option"))[1..]
      == Grade.all.filter(it => it is not :g1).map(it => "{it.label}")
    confirm_move(tab, :g2)
    expect tab.count(css("dialog")) == 0
    expect tab.texts(css(".mark-offered")) == ["Ada G2", "Chidi G3"]
    expect tab.is_visible("Due Mar 8, 2027") and tab.is_visible("Position 1 of 2")
    expect tab.texts(css(".events p"))[0] == "Moved Ada from Grade 1 to Grade 2."
    letter = tab.attribute("Draft the offer email", "href") else ""
    expect letter.contains("Ada%20%28Grade%202%29") and not letter.contains("Grade%201")
    expect listed(rita) == ["1 Okafor:", "2 Kim: Jin"]

    tab.visit("/offers")
    expect tab.texts(css(".mark-offered")) == ["Ada G2", "Chidi G3"]
    tab.click("Accepted by Okafor")
    tab.click("Record it")
    expect standing(rita, 1) == [(:g2, :accepted), (:g3, :accepted)]
  })
}

test "the registrar has a button to move each placed child, even off the list, and is told of a refusal"
    with test_tabs {
  with_okafor_offered((rita, omar) => {
    record_answer(rita, 1, :accepted)
    expect not omar.open_tab("/families/1").is_visible("Move Ada to another grade")
    expect not rita.open_tab("/families/2").is_visible("Move Jin to another grade")

    tab = rita.open_tab("/families/1")
    tab.click("Move Ada to another grade")
    tab.type("New grade", "Grade 2")
    tab.click("Cancel")
    tab.click("Move Chidi to another grade")
    expect tab.value("New grade") == ""
    tab.click("Move this child")
    confirm_move(tab, :g1)
    expect tab.has_text(css("dialog"), "Grade 1 has no free place.")
    expect standing(rita, 1) == [(:g1, :accepted), (:g3, :accepted)]

    confirm_move(tab, :g2)
    expect tab.texts(css(".mark-accepted")) == ["Ada G1", "Chidi G2"] and tab.is_visible("Admitted")
  })
}

test "a move that was opened before the deadline was moved is refused" with test_tabs {
  with_okafor_offered((rita, _) => {
    (tab, seen) = (rita.open_tab("/families/1"), version_of(rita, 1))
    tab.click("Move Ada to another grade")
    signed_in("admin").send(Server.offers.move_deadline(seen, march(20)))
    earlier = recorded(rita, 1)
    if each(false, true) {
      expect becomes_true(15s, () => tab.is_visible("Due Mar 20, 2027"))
    }

    confirm_move(tab, :g2)
    expect tab.has_text(css("dialog"), "has changed since")
    expect rita.send(Server.moves.move_child(seen, 0, :g2)) fails e
      and e.code == "changed_elsewhere"
    expect standing(rita, 1) == [(:g1, :offered), (:g3, :offered)] and recorded(rita, 1) == earlier
  })
}

test "a dialog that's open when the family declines says why the move is refused" with test_tabs {
  with_okafor_offered((rita, _) => {
    tab = rita.open_tab("/families/1")
    tab.click("Move Ada to another grade")
    record_answer(signed_in("admin"), 1, :declined)
    expect becomes_true(15s, () => tab.count(css(".mark-declined")) == 2)
    confirm_move(tab, :g2)
    expect tab.has_text(css("dialog"), "has changed since")
    tab.click("Move this child")
    expect tab.has_text(
      css("dialog"),
      "Only a child who has an offer or has accepted can be moved.",
    )
    expect standing(rita, 1) == [(:g1, :declined), (:g3, :declined)]
  })
}

test "a correction can't change a placed child's grade, and its refusal points to the move"
    with test_tabs {
  with_okafor_offered((rita, _) => {
    tab = rita.open_tab("/families/1/edit")
    tab.type("Grade of child 1", "Grade 2")
    tab.click("Save")
    expect tab.has_text(
      css("form"),
      "The registrar can move the child to another grade from the family's page.",
    )
    expect standing(rita, 1) == [(:g1, :offered), (:g3, :offered)]
  })
}

test "the button and the dialog for a move fit on a phone, with the longest names" with test_tabs {
  at_empty_school((rita, omar) => {
    long = "W".repeat(80)
    enter(omar, long[..60], [("Ada", :g2)])
    enter(omar, "Long", [(long, :g1)])
    set_places(rita, [(:g1, 1), (:g2, 1)])
    offer(rita, [2])
    tab = rita.open_tab("/families/2")
    tab.resize(320, 700)
    expect not tab.overflows_horizontally(css(".standing"))
    tab.click("Move {long} to another grade")
    confirm_move(tab, :g2)
    expect tab.has_text(css("dialog"), "is proposed to")
    expect not tab.overflows_horizontally(css("dialog"))
  })
}
