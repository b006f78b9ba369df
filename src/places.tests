import test_tabs { css }
import server/scenarios { anonymous }
import ./main { play }
import ./school { at_school, with_families }
import ./sessions { invited, signed_in }
import ./steps { offer, record_answer, reserve, set_places }

with scenarios

test "the registrar sets a grade's places, but not to less than none" with test_tabs {
  play(() => {
    registrar = signed_in("admin")
    tab = registrar.open_tab("/places")
    tab.type("Places in KG 1", "-1")
    tab.click("Save places")
    expect tab.is_visible("Enter a number from 0 to 999.")
    tab.type("Places in KG 1", "4")
    tab.click("Save places")
    expect registrar.send(Server.places.list()).filter(it => it.places > 0)
      == [GradePlaces { grade: :kg1, places: 4 }]
  })
}

test "a grade can have 999 places, and no more" {
  at_school((rita, _) => {
    set_places(rita, [(:g12, 999)])
    expect rita.send(Server.places.list())[Int(Grade.g12)].places == 999
    opening = Opening { grade: :g12, admitted: [], displaced: [], gain: 0 }
    expect rita.send(Server.places.add_one(Seen.of(opening))) fails e
      and e.message == "Grade 12 can't have any more places."
  })
}

test "an officer can read the places but not set them, and a visitor can do neither" {
  play(() => {
    officer = invited("omar")
    seen = officer.send(Server.places.list())
    setting = Server.places.set(Edit.of(seen, [GradePlaces { grade: :g1, places: 9 }]))
    expect officer.send(setting) fails e and e.message == "Only the registrar can set the places."
    expect anonymous().send(setting) fails e and e.kind is :signed_out
    expect anonymous().send(Server.places.list()) fails e and e.kind is :signed_out
  })
}

test "the Places screen adds up how each grade's places are used" with test_tabs {
  at_school((rita, omar) => {
    set_places(rita, [(:g1, 7)])
    offer(rita, [1, 3, 4])
    record_answer(rita, 3, :accepted)
    tab = omar.open_tab("/places")
    expect tab.texts(css(".stats dd")) == ["14", "1", "4", "9", "7"]
    rows = tab.texts(css("td")).chunks(10).map(cells => cells.join("|"))
    expect rows[3] == "Grade 1|7|4|0|0|1|2||0|0"
    expect rows[5] == "Grade 3|1|0|0|0|0|1||1|1"
    expect rows[7] == "Grade 5|1|1|1|0|0|0||2|0"
    for (part, size) in [("accepted", 1), ("on-offer", 2), ("free", 4)] {
      style = tab.attribute(css("tbody tr:nth-child(4) .{part}"), "style") else ""
      expect style.contains("flex-grow: {size}")
    }

    expect not tab.is_visible("Save places")
  })
}

test "places that were typed before an offer went out can't overfill the grade" with test_tabs {
  at_school((rita, _) => {
    tab = rita.open_tab("/places")
    tab.type("Places in Grade 3", "0")
    offer(signed_in("admin"), [1])
    tab.click("Save places")
    expect tab.is_visible("Grade 3 has 1 place offered or accepted, so it can't go down to 0.")
  })
}

test "a phone shows each grade's free, proposed and reserved places without scrolling sideways"
    with test_tabs {
  set_time_limit(120s)
  at_school((rita, omar) => {
    offer(rita, [3])
    set_places(rita, [(:g12, 999)])
    reserve(rita, 4)
    tab = (if each(false, true) { rita } else { omar }).open_tab("/places")
    width = each(390, 320)
    tab.resize(width, 800)
    for (heading, in_g1, in_g12) in [
      ("Free", "1", "999"), ("Proposed", "0", "0"), ("Reserved", "1", "0"),
    ] {
      column = tab.texts(css("thead th")).find(heading) else panic("there's such a column")
      figures = tab.texts(css("tbody td:nth-child({column + 1})"))
      expect figures[Int(Grade.g1)] == in_g1 and figures[Int(Grade.g12)] == in_g12
      boxes = tab.bounding_boxes(css("tr > :nth-child({column + 1})"))
      expect boxes.size == 1 + Grade.all.size
      expect boxes.all(box => 0.0 <= box.x and box.x + box.width <= F64(width))
    }
  })
}

test "a tile and the table say how many of the free places are proposed and reserved"
    with test_tabs {
  with_families([:lindqvist, :okafor, :costa], [:g9], (rita, omar) => {
    reserve(rita, 2)
    reserve(rita, 1)
    set_places(rita, [(:g1, 4)])
    tab = omar.open_tab("/")
    expect tab.is_visible("G1 4 free 3 proposed 1 reserved 4 waiting")
    tab.visit("/places")
    expect tab.texts(css("tbody tr:nth-child(4) td")).join("|") == "Grade 1|4|4|3|1|0|0||4|0"
  })
}
