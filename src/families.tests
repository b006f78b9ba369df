import email { Email }
import tasks
import server/scenarios { TestClient, anonymous, kill, start }
import ../share/grades { Grade }
import ./account { joined }
import ./details { ChildDetails }
import ./main { play }

with scenarios

pub fn details_of(name: Str, children: [(Str, Grade)], accepts_partial: Bool = false) -> Details {
  address =
    Email.read("{name.lower_ascii().replace(" ", "")}@example.org") else panic("that's an address")
  Details {
    name,
    accepts_partial,
    children: List.filled_by(children.size, id => ChildDetails {
      id: u32(id),
      name: children[id].0,
      grade: children[id].1,
    }),
    parent: "Sam {name}",
    email: address,
    phone: "",
    notes: "",
  }
}

pub fn enter(
  officer: TestClient,
  name: Str,
  children: [(Str, Grade)],
  accepts_partial: Bool = false,
) {
  _ = officer.send(Server.families.add(details_of(name, children, accepts_partial)))
}

test "families that are entered at the same moment each get a number of their own" {
  play(() => {
    officers = [joined("omar"), joined("olga"), joined("otto")]
    simulate(only: [], () => {
      numbers = tasks.map_index(
        3,
        i => officers[i].send(Server.families.add(details_of("Family {i}", [("Ali", :g1)]))),
      )
      expect numbers.sorted() == [1, 2, 3]
      expect officers[0].send(Server.families.all()).size == 3
    })
  })
}

test "a child can't be entered twice, but families may share an agent's address" {
  play(() => {
    omar = joined("omar")
    enter(omar, "Haddad", [("Lina", :g1)])
    expect enter(omar, "HADDAD", [("Sami", :g2), (" lina", :g3)]) fails e
      and e.message == " lina is already in application 1, with this email address."
    expect enter(omar, "Rossi", [("Gia", :g2), ("GIA", :g3)]) fails e
      and e.message == "GIA is in this family twice."
    enter(omar, "Haddad", [("Sami", :g2)])
    enter(omar, "Rossi", [("Lina", :g1)])
  })
}

test "a family is added once, even if it's sent again after a restart" {
  play(() => {
    omar = joined("omar")
    same_call = omar.with_header("idempotency-key", "k1")
    enter(same_call, "Haddad", [("Lina", :g1)])
    kill()
    start([])
    enter(same_call, "Haddad", [("Lina", :g1)])
    expect omar.send(Server.families.all()).map(it => it.name) == ["Haddad"]
    expect omar.send(Server.families.one(1)).details.parent == "Sam Haddad"
  })
}

test "a visitor can't read or enter a family" {
  play(() => {
    enter(joined("omar"), "Haddad", [("Lina", :g1)])
    expect anonymous().send(Server.families.all()) fails e and e.kind is :signed_out
    expect anonymous().send(Server.families.one(1)) fails e and e.kind is :signed_out
    expect enter(anonymous(), "Rossi", [("Gia", :g1)]) fails e and e.kind is :signed_out
  })
}
