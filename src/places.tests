import test_tabs
import server/scenarios { anonymous }
import ./account { joined, signed_in }
import ./main { play }

with scenarios

test "the registrar sets a grade's places, but not to less than none" with test_tabs {
  play(() => {
    registrar = signed_in("admin")
    tab = registrar.open_tab("/places")
    tab.type("Places in KG 1", "-1")
    tab.click("Save places")
    expect tab.is_visible("Enter a number from 0 to 999.")
    tab.type("Places in KG 1", "4")
    tab.click("Save places")
    expect registrar.send(Server.places.list()).filter(it => it.places > 0)
      == [GradePlaces { grade: :kg1, places: 4 }]
  })
}

test "an officer can read the places but not set them, and a visitor can do neither" {
  play(() => {
    officer = joined("omar")
    seen = officer.send(Server.places.list())
    setting = Server.places.set(Edit.of(seen, [GradePlaces { grade: :g1, places: 9 }]))
    expect officer.send(setting) fails e and e.message == "Only the registrar can set the places."
    expect anonymous().send(setting) fails e and e.kind is :signed_out
    expect anonymous().send(Server.places.list()) fails e and e.kind is :signed_out
  })
}
