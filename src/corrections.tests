import test_tabs { css }
import server/scenarios { TestClient }
import ./answers { record_answer }
import ./details { ChildDetails }
import ./families
import ./offers { offer }
import ./school { at_school, listed, statuses }

with scenarios

pub fn correct(officer: TestClient, number: Int, change: fn(edit Details)) {
  seen = officer.send(Server.families.one(number)).details
  var typed = copy seen
  change(edit typed)
  _ = officer.send(Server.corrections.save(number, Edit.of(seen, typed)))
}

const baby = ChildDetails { id: 9, name: "Baby", grade: :pre_k }

test "a family that changes its mind keeps its position" {
  at_school((_, omar) => {
    correct(omar, 2, it => { it.accepts_partial = true })
    expect listed(omar)[1] == "2 Haddad: Sami Noor"
  })
}

test "a child with a place can be renamed, but not moved or removed" {
  at_school((rita, omar) => {
    offer(rita, [1])
    correct(omar, 1, it => { it.children[0].name = "Adaeze" })
    expect statuses(omar, 1) == [:offered, :offered]
    expect correct(omar, 1, it => { it.children[0].grade = :g4 }) fails e
      and e.message.starts_with("A child who holds a place")
    expect correct(rita, 1, it => { _ = it.children.pop() }) fails e
      and e.message.starts_with("A child who holds a place")
  })
}

test "no correction splits a family that stays together" {
  at_school((rita, omar) => {
    offer(rita, [1, 3])
    expect correct(omar, 1, it => it.children.push(baby)) fails e
      and e.message.starts_with("That would split")
    expect correct(omar, 3, it => { it.accepts_partial = false }) fails e
      and e.message.starts_with("That would split")
  })
}

test "a new child can't take the position of a family that has left the list" {
  at_school((rita, omar) => {
    offer(rita, [1])
    record_answer(rita, 1, :declined)
    expect correct(omar, 1, it => { it.children = [baby] }) fails e
      and e.message.contains("needs a new application")
  })
}

test "a family can't be left with no children, or with two that have the same id" {
  at_school((_, omar) => {
    expect correct(omar, 1, it => { it.children[1].id = 0 }) fails e and e.kind is :invalid
    body = `{"entered":{"name":"X","accepts_partial":false,"children":[],"parent":"X","email":"x@example.org","phone":"","notes":""}}`
    expect omar.post("/_calls/families/add", body).contains("Enter from 1 to 20 children.")
  })
}

test "one person's correction doesn't overwrite another's unseen" with test_tabs {
  at_school((rita, omar) => {
    (first, second) = (omar.open_tab("/families/5/edit"), rita.open_tab("/families/5/edit"))
    first.type("Name of child 1", "Yuuki")
    first.type("Grade of child 1", "Grade 7")
    second.type("Name of child 1", "Yukiko")
    first.click("Save")
    expect first.texts(css(".child")) == ["Yuuki G7"]
    second.click("Save")
    expect second.has_text(css("body"), "This changed to “Yuuki” while you were editing")
    expect listed(omar)[4] == "5 Tanaka: Yuuki"
  })
}
