import tasks
import server/scenarios { TestClient, wait }
import ../share/answer { Answer }
import ../share/family { Status }
import ./account { signed_in }
import ./answers { record_answer }
import ./families { enter }
import ./history
import ./leaving
import ./offers { march, offer, offering }
import ./reservations { proposed, recorded, reserve, reserved, with_families }
import ./school { at_empty_school, free_in, listed, set_places, version_of }
import ./waiting_list
import ./people

with scenarios

// Okafor (Ada in Grade 1, Chidi in Grade 3) has an offer that's due on March 8, and Tanaka (Yuki in
// Grade 1) is waiting. Grades 1, 2 and 3 have one place each.
fn with_okafor_offered(scene: fn(TestClient, TestClient)) {
  with_families([:okafor, :tanaka], [:g1, :g2, :g3], (rita, omar) => {
    offer(rita, [1])
    scene(rita, omar)
  })
}

// Moves the family's first child.
fn move_to(client: TestClient, number: Int, grade: Grade) {
  client.send(Server.moves.move_child(version_of(client, number), 0, grade))
}

fn standing(client: TestClient, number: Int) -> List<(Grade, Status)> {
  client.send(Server.families.one(number)).family.children.map(it => (it.grade, it.status))
}

// Moving the first child of the family as it was `seen` fails for this reason, and saves nothing.
fn expect_refusal(client: TestClient, seen: Seen<Version>, grade: Grade, reason: Str) {
  saved = (client.send(Server.families.all()), client.send(Server.history.recent(none)))
  expect client.send(Server.moves.move_child(seen, 0, grade)) fails e and e.message == reason
  expect (client.send(Server.families.all()), client.send(Server.history.recent(none))) == saved
}

test "a child who has accepted is moved, and its old place is proposed to the next family" {
  with_okafor_offered((rita, _) => {
    record_answer(rita, 1, :accepted)
    earlier = recorded(rita, 1)
    move_to(rita, 1, :g2)
    expect standing(rita, 1) == [(:g2, :accepted), (:g3, :accepted)]
    totals = rita.send(Server.waiting_list.by_grade())
    expect [Grade.g1, Grade.g2]
        .map(grade => totals[Int(grade)])
        .map(it => (it.accepted, it.free, it.proposed))
      == [(0, 1, 1), (1, 0, 0)]
    expect listed(rita) == ["1 Tanaka: Yuki"]
    expect recorded(rita, 1) == earlier + ["rita: Moved Ada from Grade 1 to Grade 2."]
  })
}

test "a later decline, taking back or withdrawal frees the place in the new grade" {
  with_okafor_offered((rita, _) => {
    move_to(rita, 1, :g2)
    expect free_in(rita, [:g1, :g2, :g3]) == [1, 0, 0]
    status = each(Status.declined, Status.waiting, Status.withdrawn)
    match status {
      :declined => record_answer(rita, 1, :declined)
      :waiting => record_answer(rita, 1, :taken_back)
      else => rita.send(Server.leaving.withdraw(version_of(rita, 1)))
    }

    expect free_in(rita, [:g1, :g2, :g3]) == [1, 1, 1]
    expect standing(rita, 1) == [(:g2, status), (:g3, status)]
    expect proposed(rita) == if status is :waiting { "Ada Chidi Yuki" } else { "Yuki" }
  })
}

test "an overdue offer is still overdue after a move" {
  with_okafor_offered((rita, _) => {
    wait(24h * 8)
    move_to(rita, 1, :g2)
    expect rita.send(Server.answers.awaited()).map(it => it.reply_by) == [some(march(8))]
    record_answer(rita, 1, :no_reply)
    expect standing(rita, 1) == [(:g2, :declined), (:g3, :declined)]
  })
}

test "an admin moves a twin, and the other is proposed the place that she leaves" {
  at_empty_school((rita, omar) => {
    enter(omar, "Rossi", [("Gia", :g1), ("Marco", :g1)], accepts_partial: true)
    set_places(rita, [(:kg2, 1), (:g1, 1)])
    offer(rita, [1])
    record_answer(rita, 1, :accepted)
    move_to(signed_in("admin"), 1, :kg2)
    expect standing(rita, 1) == [(:kg2, :accepted), (:g1, :waiting)]
    expect listed(rita) == ["1 Rossi: Marco"]
  })
}

test "moving a child there and back leaves every figure as it was, and two lines of history" {
  with_families([:okafor], [:g1, :g2, :g3], (rita, _) => {
    offer(rita, [1])
    record_answer(rita, 1, :accepted)
    (totals, earlier) = (rita.send(Server.waiting_list.by_grade()), recorded(rita, 1))
    move_to(rita, 1, :g2)
    move_to(rita, 1, :g1)
    expect rita.send(Server.waiting_list.by_grade()) == totals
    expect recorded(rita, 1)
      == earlier
        + ["rita: Moved Ada from Grade 1 to Grade 2.", "rita: Moved Ada from Grade 2 to Grade 1."]
  })
}

test "only the registrar moves a child, who has to hold a place in another grade" {
  with_okafor_offered((rita, omar) => {
    (okafor, not_placed) =
      (version_of(rita, 1), "Only a child who has an offer or has accepted can be moved.")
    expect_refusal(omar, okafor, :g2, "Only the registrar can move a child to another grade.")
    expect_refusal(rita, okafor, :g1, "Ada is already in Grade 1.")
    expect_refusal(rita, version_of(rita, 2), :g2, not_placed)
    expect rita.send(Server.moves.move_child(okafor, 7, :g2)) fails e and e.message == not_placed

    if each(false, true) {
      record_answer(rita, 1, :declined)
    } else {
      rita.send(Server.leaving.withdraw(okafor))
    }

    expect_refusal(rita, version_of(rita, 1), :g2, not_placed)
  })
}

// ## Whose place it is

test "a child isn't moved to a grade that has no free place" {
  with_okafor_offered((rita, _) => {
    if each(false, true) { record_answer(rita, 1, :accepted) }
    expect_refusal(rita, version_of(rita, 1), :g3, "Grade 3 has no free place.")
    expect_refusal(rita, version_of(rita, 1), :g4, "Grade 4 has no free place.")
  })
}

test "a move leaves the families ahead the places that they're proposed" {
  with_families([:okafor, :tanaka, :mehta], [:g3, :g5], (rita, _) => {
    set_places(rita, [(:g1, 2)])
    offer(rita, [3])
    if each(false, true) { record_answer(rita, 3, :accepted) }
    expect_refusal(
      rita,
      version_of(rita, 3),
      :g1,
      "The last free place in Grade 1 is proposed to the Tanaka family, which is ahead of this one.",
    )

    set_places(rita, [(:g1, 3)])
    move_to(rita, 3, :g1)
    expect proposed(rita) == "Ada Chidi Yuki"
  })
}

test "a place that a family ahead can't use is only kept from a move while it's reserved" {
  with_families([:okafor, :mehta], [:g1, :g5], (rita, _) => {
    offer(rita, [2])
    if each(false, true) { record_answer(rita, 2, :accepted) }
    reserve(rita, 1, march(1))
    expect_refusal(
      rita,
      version_of(rita, 2),
      :g1,
      "The last free place in Grade 1 is reserved for the Okafor family, which is ahead of this one.",
    )

    wait(11h)  // It's now past midnight in Dubai, though not in UTC.
    move_to(rita, 2, :g1)
    expect free_in(rita, [:g1, :g5]) == [0, 1]
  })
}

test "a family ahead that would need both the old place and the new doesn't stop a move" {
  with_families([:haddad, :mehta], [:g5], (rita, _) => {
    offer(rita, [2])
    set_places(rita, [(:g1, 1)])
    move_to(rita, 2, :g1)
    expect listed(rita) == ["1 Haddad:", "2 Mehta:"] and free_in(rita, [:g1, :g5]) == [0, 1]
  })
}

test "a move can take a place that's proposed to a family behind, or reserved for one" {
  with_families([:mehta, :okafor, :tanaka], [:g1, :g5], (rita, _) => {
    offer(rita, [1])
    record_answer(rita, 1, :accepted)
    is_reserved = each(false, true)
    if is_reserved { reserve(rita, 2) }
    expect proposed(rita) == if is_reserved { "" } else { "Yuki" }
    move_to(rita, 1, :g1)
    expect listed(rita) == ["1 Okafor:", "2 Tanaka:"]
    expect reserved(rita) == if is_reserved { ["Okafor: "] } else { [] }
  })
}

test "a move can take the place that's proposed to a sibling, who goes on waiting" {
  with_families([:rossi], [:g1], (rita, _) => {
    offer(rita, [1])
    set_places(rita, [(:g9, 1)])
    move_to(rita, 1, :g9)
    expect standing(rita, 1) == [(:g9, :offered), (:g9, :waiting)] and listed(rita) == ["1 Rossi:"]
  })
}

test "of two moves and an offer that race for the last place, one is saved" {
  with_families([:okafor, :mehta], [:g1, :g2, :g3, :g5], (rita, omar) => {
    offer(rita, [1, 2])
    enter(omar, "Silva", [("Ana", :g2)])
    moving = [1, 2].map(number => Server.moves.move_child(version_of(rita, number), 0, :g2))
    racing = moving + [offering(rita, [3])]
    registrars = [copy rita, signed_in("admin"), people.invited("ravi", :registrar).0]
    simulate(only: [], () => {
      won = tasks
        .map_index(3, i => registrars[i].post_call(racing[i]))
        .map(reply => reply.status() == 200)

      expect won.count(it => it) == 1
      expect [1, 2, 3].map(number => standing(rita, number)[0] == (:g2, :offered)) == won
      expect free_in(rita, [:g1, :g5, :g2]) == [Int(won[0]), Int(won[1]), 0]
    })
  })
}
