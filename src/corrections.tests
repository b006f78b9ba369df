import tasks
import test_tabs { css }
import server/scenarios { TestClient, becomes_true }
import ../share/answer { Answer }
import ../share/family { Status }
import ../share/grades { Grade }
import ./details { ChildDetails }
import ./families
import ./history
import ./leaving
import ./samples { details_of }
import ./school { at_empty_school, at_school, enter_families, with_families, with_gia }
import ./sessions { signed_in }
import ./steps {
  correct, enter, listed, offer, offering, record_answer, recorded, set_places, statuses,
  version_of,
}

with scenarios

const baby = ChildDetails { id: 9, name: "Baby", grade: :pre_k }

test "a family that changes its mind keeps its position" {
  at_school((_, omar) => {
    correct(omar, 2, it => { it.accepts_partial = true })
    expect listed(omar)[1] == "2 Haddad: Sami Noor"
  })
}

test "a correction saves everything that was typed, for that family alone" {
  at_school((rita, omar) => {
    (author, number) = if each(false, true) { (rita, 2) } else { (omar, 6) }
    other = omar.send(Server.families.one(1)).details
    var typed = details_of("Haddadi", [("Leena", :g4), ("Sami", :g6)], accepts_partial: true)
    typed.phone = "050 123"
    typed.notes = "Moving in June"
    correct(author, number, it => { it = copy typed })
    expect omar.send(Server.families.one(number)).details == typed
    expect omar.send(Server.families.one(1)).details == other
  })
}

test "a correction can't put a child in two applications" {
  at_school((_, omar) => {
    email = omar.send(Server.families.one(5)).details.email
    correct(omar, 6, it => { it.email = email })
    expect correct(omar, 6, it => { it.children[0].name = "Hana" }) fails e
      and e.message == "Hana is already in application 5, with this email address."
  })
}

test "the registrar can rename a child with a place, but no correction moves or removes one" {
  at_school((rita, omar) => {
    offer(rita, [1])
    correct(rita, 1, it => { it.children[0].name = "Amara" })
    expect statuses(omar, 1) == [:offered, :offered]
    expect correct(omar, 1, it => { it.children[0].grade = :g4 }) fails e
      and e.message.starts_with("A child who holds a place")
    expect correct(rita, 1, it => { _ = it.children.pop() }) fails e
      and e.message.starts_with("A child who holds a place")
  })
}

test "an officer can't pass a place to another child by typing over a name" {
  at_school((rita, omar) => {
    enter(omar, "Duarte", [("Ana", :g7), ("Rui", :g7), ("Leo", :g7)], accepts_partial: true)
    offer(rita, [1, 7])
    record_answer(rita, 1, :accepted)
    refusal = "Only the registrar can rename a child who holds a place."

    // A family that never applied would get the places that the Boatengs accepted.
    stranger = details_of("Friend", [("Zed", :g3), ("Zoe", :kg1)])
    expect correct(omar, 1, it => { it = copy stranger }) fails e and e.message == refusal

    // Leo, who's waiting, would get Ana's offer.
    expect correct(omar, 7, it => {
      it.children[0].name = "Leo"
      it.children[2].name = "Ana"
    }) fails e and e.message == refusal

    // The rest of the family is still theirs to correct.
    correct(omar, 7, it => {
      it.name = "da Duarte"
      it.children[2].name = "Leon"
    })

    expect statuses(omar, 7) == [:offered, :offered, :waiting]
  })
}

test "no correction splits a family that stays together" {
  at_school((rita, omar) => {
    offer(rita, [1, 3])
    expect correct(omar, 1, it => it.children.push(baby)) fails e
      and e.message.starts_with("That would split")
    expect correct(omar, 3, it => { it.accepts_partial = false }) fails e
      and e.message.starts_with("That would split")
  })
}

test "a new child can't take the position of a family that has left the list" {
  at_school((rita, omar) => {
    offer(rita, [1])
    record_answer(rita, 1, :declined)
    expect correct(omar, 1, it => { it.children = [baby] }) fails e
      and e.message.contains("needs a new application")
  })
}

test "an officer can't undo a decline by entering the child again, even in the newest application" {
  at_empty_school((rita, omar) => {
    enter_families(omar, [:costa])
    set_places(rita, [(:g1, 2), (:g7, 2)])
    offer(rita, [1])
    record_answer(rita, 1, :declined)
    again = ChildDetails { id: 9, name: "Ines", grade: :g1 }
    refusal = "Only the registrar can change or remove a child who has declined or been withdrawn."
    expect correct(omar, 1, it => { it.children[0] = again }) fails e and e.message == refusal

    // Nor can they make way for it, so as to add it in a second correction.
    expect correct(omar, 1, it => { _ = it.children.remove(0) }) fails e and e.message == refusal
    expect correct(omar, 1, it => { it.children[0].name = "Old" }) fails e and e.message == refusal
    expect correct(omar, 1, it => it.children.push(again)) fails e
      and e.message == "Ines is in this family twice."
    expect correct(omar, 1, it => { it.children[1].name = "Ines" }) fails e
      and e.message == "Ines is in this family twice."
    expect correct(omar, 1, it => it.children.push(ChildDetails {
      ..again,
      name: "Ines\u{200e}",
    })) fails e and e.message.ends_with("is in this family twice.")

    expect statuses(omar, 1) == [:declined, :waiting]

    // The rest of the family is still theirs to correct, and the registrar can correct anyone.
    correct(omar, 1, it => { it.children[1].grade = :g7 })
    correct(rita, 1, it => { it.children[0].name = "Inez" })
    expect listed(omar) == ["1 Costa: Luis"] and statuses(omar, 1) == [:declined, :waiting]
  })
}

test "a family can't be left with no children, or with two that have the same id" {
  at_school((_, omar) => {
    expect correct(omar, 6, it => { it.children[1].id = 0 }) fails e and e.kind is :invalid
    body = `{"entered":{"name":"X","accepts_partial":false,"children":[],"parent":"X","email":"x@example.org","phone":"","notes":""}}`
    expect omar.post("/_calls/families/add", body).contains("Enter from 1 to 20 children.")
  })
}

test "one person's correction doesn't overwrite another's unseen" with test_tabs {
  at_empty_school((rita, omar) => {
    enter_families(omar, [:sato])
    set_places(rita, [(:g7, 2)])
    (first, second) = (omar.open_tab("/families/1/edit"), rita.open_tab("/families/1/edit"))
    first.type("Name of child 1", "Hanna")
    first.type("Grade of child 1", "Grade 7")
    second.type("Name of child 1", "Hanako")
    first.click("Save")
    expect first.texts(css(".child")) == ["Hanna G7"]
    second.click("Save")
    expect second.has_text(css("body"), "This changed to “Hanna” while you were editing")
    expect listed(omar) == ["1 Sato: Hanna"]
  })
}

// ## A family's turn

const only_in_the_newest = "Only the registrar can add a child or change a child's name once a later application has been entered."

type Newcomer = typed_over | added | in_place_of_ada

fn bring_in_tom(edit typed: Details, how: Newcomer) {
  tom = ChildDetails { id: 9, name: "Tom", grade: :g1 }
  match how {
    :typed_over => {
      typed.children[0].name = "Tom"
      typed.phone = "050 123"
    }
    :added => typed.children.push(tom)
    :in_place_of_ada => typed.children = [typed.children[1], tom]
  }
}

test "an officer can't give a family's turn to a newcomer" {
  with_families([:okafor, :costa], [], (rita, omar) => {
    if each(false, true) { omar.send(Server.leaving.withdraw(version_of(omar, 2))) }
    how = each(Newcomer.typed_over, Newcomer.added, Newcomer.in_place_of_ada)
    at_first = omar.send(Server.families.one(1))
    expect correct(omar, 1, it => bring_in_tom(edit it, how)) fails e
      and e.message == only_in_the_newest
    expect omar.send(Server.families.one(1)) == at_first
    expect omar.send(Server.history.of_family(1)).size == 1

    correct(rita, 1, it => bring_in_tom(edit it, how))
    expect omar.send(Server.families.one(1)).family.children.any(it => it.name == "Tom")
  })
}

test "an officer can't add a child who declined again, under another spelling" {
  at_empty_school((rita, omar) => {
    enter(omar, "Khan", [("Ali", :g1), ("Sara", :g2)], accepts_partial: true)
    enter_families(omar, [:costa])
    set_places(rita, [(:g1, 1)])
    offer(rita, [1])
    record_answer(rita, 1, :declined)
    again = ChildDetails { id: 9, name: "Aly", grade: :g1 }
    expect correct(omar, 1, it => it.children.push(again)) fails e
      and e.message == only_in_the_newest
    expect listed(omar) == ["1 Khan:", "2 Costa: Ines"]
  })
}

test "an officer can't make the smallest change to an earlier name, but can correct the rest" {
  with_families([:okafor, :costa], [], (_, omar) => {
    for name in ["ada", "Ada ", "Ada\u{200e}"] {
      expect correct(omar, 1, it => { it.children[0].name = name }) fails e
        and e.message == only_in_the_newest
    }

    // Nor can they add a child under a name and an id that are already there.
    second_ada = ChildDetails { id: 0, name: "Ada", grade: :g5 }
    expect correct(omar, 1, it => it.children.push(second_ada)) fails e
      and e.message == "Ada is in this family twice."

    correct(omar, 1, it => { it.children[0].grade = :g2 })
    correct(omar, 1, it => { it.phone = "050 123" })
    correct(omar, 1, it => { _ = it.children.pop() })
    saved = omar.send(Server.families.one(1)).details
    expect saved.children == [ChildDetails { id: 0, name: "Ada", grade: :g2 }]
    expect saved.phone == "050 123"
  })
}

test "a correction that lists twins in the other order leaves the place with the first" {
  at_empty_school((rita, omar) => {
    set_places(rita, [(:g7, 1)])
    enter_families(omar, [:silva, :costa])
    correct(omar, 1, it => {
      it.children.swap(0, 1)
      it.phone = "050 123"
    })

    saved = omar.send(Server.families.one(1)).details
    expect saved.children.map(it => it.name) == ["Tia", "Tom"] and saved.phone == "050 123"
    expect listed(omar)[0] == "1 Silva: Tia"
    expect recorded(omar, 1) == ["omar: Changed the contact details or notes."]

    correct(rita, 1, it => it.children.insert(0, ChildDetails { id: 9, name: "Tess", grade: :g7 }))
    expect omar.send(Server.families.one(1)).details.children.map(it => it.name)
      == ["Tia", "Tom", "Tess"]
    expect listed(omar)[0] == "1 Silva: Tia"
  })
}

test "a correction that only reorders the children saves nothing, and spoils no offer" {
  at_empty_school((rita, omar) => {
    set_places(rita, [(:g7, 1)])
    enter_families(omar, [:silva])
    seen_before = offering(rita, [1])
    correct(omar, 1, it => it.children.swap(0, 1))
    expect recorded(omar, 1).is_empty()
    rita.send(seen_before)
    expect statuses(rita, 1) == [:offered, :waiting]
  })
}

test "an officer mends the newest application, until another is entered" with test_tabs {
  with_families([:okafor, :costa], [], (rita, omar) => {
    tab = omar.open_tab("/families/2/edit")
    tab.type("Name of child 2", "Luiz")
    tab.click("Add a child")
    tab.type("Name of child 3", "Leo")
    tab.type("Grade of child 3", "KG 1")
    tab.click("Save")
    expect tab.texts(css(".child")) == ["Ines G1", "Luiz G9", "Leo KG1"]

    tab.click("Edit")
    tab.type("Name of child 3", "Leon")
    enter(rita, "Patel", [("Nila", :g9)])
    if each(false, true) {
      expect becomes_true(15s, () => tab.has_text(css(".names-limit"), "has been entered"))
    }

    tab.click("Save")
    expect tab.is_visible(only_in_the_newest)
    expect omar.send(Server.families.one(2)).family.children[2].name == "Leo"
  })
}

test "the form tells an officer of the limit on names before they type" with test_tabs {
  at_school((rita, omar) => {
    for_now = "Check the children's names. Once a later application is entered, only the registrar can add a child or change a child's name."
    already = "A later application has been entered, so only the registrar can add a child here or change a child's name."
    for (page, notice) in [("new", for_now), ("6/edit", for_now), ("5/edit", already)] {
      expect omar.open_tab("/families/{page}").texts(css(".names-limit")) == [notice]
      expect rita.open_tab("/families/{page}").count(css(".names-limit")) == 0
    }
  })
}

test "a new name that races with a later application is only saved if it comes first" {
  at_school((rita, omar) => {
    seen = omar.send(Server.families.one(6)).details
    var typed = copy seen
    typed.children[0].name = "Tom"
    simulate(only: [], () => {
      won = tasks
        .map_index(2, i => match i {
          0 => omar.post_call(Server.corrections.save(6, Edit.of(seen, typed)))
          else => rita.post_call(Server.families.add(details_of("Khan", [("Ali", :g1)])))
        })
        .map(reply => reply.status() == 200)

      expect won[1]
        and omar.send(Server.families.one(6)).details == if won[0] { typed } else { seen }
      expect omar.send(Server.history.recent(none)).events[0].family?.name == "Khan"
    })
  })
}

// ## A correction that takes a family off the list

const leaving_warning = "Saving this takes the family off the waiting list. Marco (Grade 2) will stay in the application as withdrawn, and only the registrar can undo that."

test "removing the last waiting child is warned of, and can be undone" with test_tabs {
  with_gia(:accepted, (rita, omar) => {
    tab = omar.open_tab("/families/1/edit")
    tab.click("Remove child 2")
    warnings = tab.texts(css("form [role=alert]"))
    tab.click("Save")
    expect statuses(omar, 1) == [:accepted, :withdrawn] and listed(omar) == ["1 Tanaka:"]
    expect warnings == [leaving_warning]
    expect recorded(omar, 1).last()
      == "omar: Withdrew Marco (Grade 2), which took the family off the list."

    desk = rita.open_tab("/families/1")
    desk.click("Put back on the list")
    desk.click("Put them back")
    set_places(rita, [(:g2, 1)])
    expect listed(rita) == ["1 Rossi: Marco", "2 Tanaka:"]
  })
}

test "a correction simply removes a waiting child while its family stays on the list"
    with test_tabs {
  status = each(Status.waiting, Status.offered)
  with_gia(status, (_, omar) => {
    tab = omar.open_tab("/families/1/edit")
    tab.click("Remove child 2")
    expect tab.count(css("form [role=alert]")) == 0
    tab.click("Save")
    expect statuses(omar, 1) == [status] and listed(omar)[0].starts_with("1 Rossi:")
  })
}

test "a correction can't both take a family off the list and make it all or none" {
  status = each(Status.accepted, Status.declined, Status.withdrawn)
  with_gia(status, (_, omar) => {
    expect correct(omar, 1, it => {
      _ = it.children.pop()
      it.accepts_partial = false
    }) fails e and e.message.starts_with("That would split")

    expect statuses(omar, 1) == [status, :waiting]
  })
}

test "only the registrar removes for good a child whom a correction withdrew" with test_tabs {
  status = each(Status.accepted, Status.declined)
  with_gia(status, (rita, omar) => {
    tab = rita.open_tab("/families/1/edit")
    tab.click("Remove child 2")
    tab.click("Save")
    expect correct(omar, 1, it => { _ = it.children.pop() }) fails e and e.kind is :forbidden

    // The form starts from what was saved, so an unrelated correction leaves him there.
    tab.click("Edit")
    tab.type("Phone", "050 123")
    tab.click("Save")
    expect statuses(rita, 1) == [status, :withdrawn]

    tab.click("Edit")
    tab.click("Remove child 2")
    expect tab.count(css("form [role=alert]")) == 0
    tab.click("Save")
    expect statuses(rita, 1) == [status]
  })
}

test "the registrar's save removes a child for good, even one withdrawn since she removed the row"
    with test_tabs {
  with_gia(:accepted, (rita, omar) => {
    tab = rita.open_tab("/families/1/edit")
    tab.click("Remove child 2")
    correct(omar, 1, it => { _ = it.children.pop() })
    expect becomes_true(15s, () => not tab.is_visible(leaving_warning))
    tab.click("Save")
    expect statuses(rita, 1) == [:accepted]
  })
}

test "the warning that a family will leave the list follows the form and the saved family"
    with test_tabs {
  with_gia(:offered, (rita, _) => {
    tab = rita.open_tab("/families/1/edit")
    tab.click("Remove child 2")
    record_answer(signed_in("admin"), 1, :accepted)
    expect becomes_true(15s, () => tab.is_visible(leaving_warning))

    // A new child keeps the family on the list.
    tab.click("Add a child")
    expect not tab.is_visible(leaving_warning)
    tab.type("Name of child 2", "Leo")
    tab.type("Grade of child 2", "KG 1")
    tab.click("Save")
    expect tab.texts(css(".child")) == ["Gia G1", "Leo KG1"]
  })
}

test "a correction that takes a family off the list withdraws each waiting child, and saves the rest" {
  at_empty_school((rita, omar) => {
    children: List<(Str, Grade)> = [("Ana", :g2), ("Rui", :g1), ("Leo", :g3), ("Eva", :g4)]
    enter(omar, "Duarte", children, accepts_partial: true)
    for (grade, answer) in [(Grade.g1, Answer.accepted), (Grade.g4, Answer.declined)] {
      set_places(rita, [(grade, 1)])
      offer(rita, [1])
      record_answer(rita, 1, answer)
    }

    seen = rita.send(Server.families.one(1)).details
    typed = Details { ..seen, children: [seen.children[1]], phone: "050 123" }
    saved = rita.send(Server.corrections.save(1, Edit.of(seen, typed)))
    expect saved == Details { ..typed, children: seen.children[..3] }
    expect rita.send(Server.families.one(1)).details == saved
    expect statuses(rita, 1) == [:withdrawn, :accepted, :withdrawn]
    expect recorded(rita, 1).last()
      == "rita: Changed the children from Ana (Grade 2), Rui (Grade 1), Leo (Grade 3), Eva (Grade 4) to Ana (Grade 2), Rui (Grade 1), Leo (Grade 3). Withdrew Ana (Grade 2), Leo (Grade 3), which took the family off the list. Changed the contact details or notes."
  })
}

// ## The order of the refusals

// The correction to the first family is refused with a message that starts so, and saves nothing.
fn expect_refused(client: TestClient, reason: Str, change: fn(edit Details)) {
  saved = (client.send(Server.families.one(1)), recorded(client, 1))
  expect correct(client, 1, change) fails e and e.message.starts_with(reason)
  expect (client.send(Server.families.one(1)), recorded(client, 1)) == saved
}

test "a correction with two things wrong gets just the first refusal, and saves nothing" {
  with_gia(:offered, (rita, omar) => {
    expect_refused(omar, "A child who holds a place can't be removed or change grade here.", it => {
      it.children[0].grade = :g3
      it.accepts_partial = false
    })

    expect_refused(omar, "That would split an all-or-none family", it => {
      it.children[0].name = "Giada"
      it.accepts_partial = false
    })

    expect_refused(omar, "Only the registrar can rename a child who holds a place.", it => {
      it.children[0].name = "Giada"
      it.children.push(ChildDetails { id: 9, name: "Leo", grade: :g1 })
    })

    again = ChildDetails { id: 9, name: "MARCO", grade: :g2 }
    expect_refused(omar, only_in_the_newest, it => it.children.push(again))
    expect_refused(rita, "MARCO is in this family twice.", it => it.children.push(again))
  })
}

test "an officer who renames a child who has left is refused for that, and not for the later application" {
  with_gia(:declined, (_, omar) => {
    expect_refused(omar, "Only the registrar can change or remove a child who has declined", it => {
      it.children[0].name = "Giada"
    })
  })
}

test "adding a child to an all-or-none family that's off the list is refused for that, and not as a split" {
  with_gia(:waiting, (rita, _) => {
    rita.send(Server.leaving.withdraw(version_of(rita, 1)))
    expect_refused(rita, "This family is no longer on the list", it => {
      it.children.push(baby)
      it.accepts_partial = false
    })
  })
}
