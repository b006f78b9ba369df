import test_tabs { css }
import server/scenarios
import ./leaving
import ./main { play }
import ./samples { march }
import ./school { at_school, with_families }
import ./sessions { invited }
import ./steps { listed, reserve, set_places, version_of }

with scenarios

test "the list shows who fits, and which grade blocks the rest" with test_tabs {
  at_school((_, omar) => {
    tab = omar.open_tab("/")
    expect tab.is_visible("6 families on the list. 3 can be offered places now, for 4 children.")
    expect tab.texts(css(".position")) == ["1", "2", "3", "4", "5", "6"]
    expect tab.texts(css("td .family-name"))
      == ["Boateng", "Haddad", "Costa", "Lindqvist", "Sato", "Mehta"]
    expect tab.texts(css(".outcome .status"))
      == ["Everyone fits", "Passed over", "Some fit", "Passed over", "Everyone fits", "Passed over"]
    expect tab.texts(css(".outcome small")) == [
      "Grade 3 goes to those ahead",
      "Grade 9 is full",
      "Grade 1 has only 1 of the 2 places",
      "Grade 9 is full",
    ]
    expect tab.texts(css("td .mark-fits")) == ["Ama G3", "Kofi KG1", "Ines G1", "Hana G5"]
    expect tab.texts(css("td .mark-blocked"))
      == ["Lina G3", "Luis G9", "Elsa G1", "Nils G1", "Arjun G9"]
    expect tab.texts(css("td .mark-held_back")) == ["Sami G5", "Noor KG2", "Diya G7"]
  })
}

test "each grade shows its free places, and narrows the list when it's chosen" with test_tabs {
  at_school((_, omar) => {
    tab = omar.open_tab("/")
    expect tab.texts(css(".grade.blocks")) == [
      "G1 2 free 1 proposed 0 reserved blocks 1",
      "G3 1 free 1 proposed 0 reserved blocks 1",
      "G9 0 free 0 proposed 0 reserved blocks 2",
    ]
    tab.click("G5 1 free 1 proposed 0 reserved 2 waiting")
    expect tab.texts(css(".position")) == ["2", "5"]
    tab.click("Waiting for Grade 5")
    expect tab.count(css(".position")) == 6
  })
}

test "a new school's list says how to begin" with test_tabs {
  play(() => {
    tab = invited("omar").open_tab("/")
    expect tab.is_visible("No family is waiting.") and tab.is_visible("set the places")
  })
}

test "a family that was passed over comes first once it fits" {
  at_school((rita, _) => {
    set_places(rita, [(:g3, 2)])
    expect listed(rita) == [
      "1 Boateng: Ama Kofi",
      "2 Haddad: Lina Sami Noor",
      "3 Costa: Ines",
      "4 Lindqvist:",
      "5 Sato:",
      "6 Mehta:",
    ]
  })
}

test "a search keeps each family's true position, and its own offer" with test_tabs {
  at_school((rita, _) => {
    rita.send(Server.leaving.withdraw(version_of(rita, 4)))
    tab = rita.open_tab("/")
    tab.type("Search", "hana")
    scenarios.wait(1s)
    expect tab.texts(css(".position")) == ["4"]
    tab.click("Offer to Sato")
    tab.click("Confirm the offer")
    expect tab.texts(css("td .mark-offered")) == ["Hana G5"]
    expect tab.texts(css(".outcome .status")) == ["Offer open"]

    tab.visit("/families/5")
    expect tab.is_visible("Position 4 of 5")
    tab.visit("/?grade=g5")
    expect tab.texts(css("td .family-name")) == ["Haddad"]
  })
}

test "the list and the family's page show what's reserved, and whom that blocks" with test_tabs {
  with_families([:okafor, :kim], [:g1], (rita, omar) => {
    reserve(rita, 1)
    tab = omar.open_tab("/")
    expect tab.texts(css(".outcome .status")) == ["Passed over", "Passed over"]
    expect tab.texts(css(".outcome small")) == ["Grade 3 is full", "Grade 1 is reserved for Okafor"]
    expect tab.texts(css("td .mark-reserved")) == ["Ada G1"]
    expect tab.texts(css("td .mark-blocked")) == ["Chidi G3", "Jin G1"]
    expect tab.is_visible("G1 1 free 0 proposed 1 reserved blocks 1")
    note: List<Text> = ["Reservation through Mar 31, 2027", "Reserved for Ada (Grade 1)"]
    expect tab.texts(css(".reservation > *")) == note

    tab.visit("/families/1")
    expect tab.texts(css(".reservation > *")) == note and tab.is_visible("Grade 3 is full")
    tab.visit("/families/2")
    expect tab.is_visible("Grade 1 is reserved for Okafor") and tab.count(css(".reservation")) == 0
  })
}

test "a reason names each family ahead that has a place reserved in that grade, and no other"
    with test_tabs {
  with_families([:okafor, :nasser, :lindqvist, :kim], [], (rita, omar) => {
    for number in 1..=3 { reserve(rita, number) }
    (places, lindqvists, kims, nothing_yet) = each(
      (1, "Grade 1 is reserved for Okafor", "Grade 1 is reserved for Okafor", 2),
      (
        3,
        "Grade 1 has only 1 of the 2 places, with more reserved for Okafor, Nasser",
        "Grade 1 is reserved for Okafor, Nasser, Lindqvist",
        0,
      ),
    )
    set_places(rita, [(:g1, places)])
    tab = omar.open_tab("/")
    expect tab.texts(css(".outcome small")).last() == kims
    expect tab.texts(css("tbody tr:nth-child(3) .outcome small")) == [lindqvists]
    expect tab.count(css(".reservation span", text: "Nothing reserved yet")) == nothing_yet
  })
}

test "an open screen catches up when a reservation lapses" with test_tabs {
  with_families([:okafor, :kim], [:g1], (rita, _) => {
    reserve(rita, 1, march(1))
    scenarios.move_clock(10h + 59m)
    tab = rita.open_tab("/")
    expect tab.texts(css("td .mark-reserved")) == ["Ada G1"] and not tab.is_visible("Offer to Kim")
    scenarios.wait(1m + 5s)
    expect tab.count(css(".reservation")) == 0 and tab.texts(css("td .mark-fits")) == ["Jin G1"]
    tab.click("Offer to Kim")
    tab.click("Confirm the offer")
    expect tab.texts(css("td .mark-offered")) == ["Jin G1"]
  })
}
