import calls { Seen }
import test_tabs { css }
import server/scenarios
import ../share/family { family_of }
import ./places
import ./samples { today, vacancies }
import ./school { at_empty_school, at_school }
import ./steps { enter, free_in, set_places }

test "a place that admits an only child, or that isn't enough, is no opening" {
  families = [family_of(1, [:g1]), family_of(2, [:g2, :g3]), family_of(3, [:g4, :g4])]
  expect for_siblings(families, vacancies([]), today).is_empty()
}

test "a place that would go to someone further ahead doesn't count for the siblings behind" {
  expect for_siblings([family_of(1, [:g1]), family_of(2, [:g1, :g2])], vacancies([:g2]), today)
    .is_empty()
}

test "an opening can admit fewer children than it displaces" {
  families = [family_of(1, [:g1, :g2]), family_of(2, [:g2, :g3, :g4])]
  found = for_siblings(families, vacancies([:g2, :g3, :g4]), today)
  expect found.map(it => (it.grade, it.gain)) == [(Grade.g1, -1)]
}

test "the opening that admits the most comes first" {
  families = [family_of(1, [:g1, :g2]), family_of(2, [:g3, :g4, :g5])]
  found = for_siblings(families, vacancies([:g2, :g4, :g5]), today)
  expect found.map(it => (it.grade, it.gain)) == [(Grade.g3, 3), (Grade.g1, 2)]
}

test "a place that would only be reserved admits nobody" {
  var families = [family_of(1, [:g1, :g2, :g3]), family_of(2, [:g1, :g4])]
  expect for_siblings(families, vacancies([:g4]), today).map(it => it.grade) == [Grade.g1]
  families[0].reserved_until = today
  expect for_siblings(families, vacancies([:g4]), today).is_empty()
}

test "only the registrar adds an opening's place, and two presses add just one" with scenarios {
  at_school((rita, omar) => {
    adding = Server.places.add_one(Seen.of(omar.send(Server.openings.list())[0]))
    expect omar.send(adding) fails e and e.kind is :forbidden
    rita.send(adding)
    expect rita.send(adding) fails e and e.code == "changed_elsewhere"
    expect free_in(rita, [:g1]) == [3]
  })
}

test "the list shows what one more place would do, and adding it does that"
    with scenarios, test_tabs {
  at_school((rita, omar) => {
    tab = rita.open_tab("/")
    expect tab.texts(css(".opening h3")) == ["+1 in Grade 1", "+1 in Grade 3", "+1 in Grade 9"]
    expect tab.texts(css(".opening .badge"))
      == ["2 more children", "2 more children", "1 more child"]
    expect tab.texts(css(".opening p"))
      == ["Admits Lindqvist", "Admits Haddad", "Passes over Sato", "Admits Costa"]
    expect tab.texts(css(".opening .mark-fits"))
      == ["Elsa G1", "Nils G1", "Lina G3", "Sami G5", "Noor KG2", "Luis G9"]
    expect not omar.open_tab("/").is_visible("Add the place to Grade 3")

    tab.click("Add the place to Grade 3")
    tab.click("Add it")
    expect tab.texts(css("td .mark-fits"))
      == ["Ama G3", "Kofi KG1", "Lina G3", "Sami G5", "Noor KG2", "Ines G1"]
  })
}

test "openings with the same gain are listed by grade, three at first" with scenarios, test_tabs {
  at_empty_school((rita, omar) => {
    set_places(rita, [(:g1, 1)])
    for (name, grade) in [
      ("Adams", Grade.g9),
      ("Baker", Grade.g7),
      ("Chen", Grade.g5),
      ("Diaz", Grade.g3),
    ] {
      enter(omar, name, [("Younger", :g1), ("Elder", grade)])
    }

    (tab, headings) = (rita.open_tab("/"), [3, 5, 7, 9].map(grade => "+1 in Grade {grade}"))
    expect tab.texts(css(".opening h3")) == headings[..3]
    expect tab.texts(css(".opening .badge")) == List.filled(3, "2 more children")
    tab.click("Show all 4")
    expect tab.texts(css(".opening h3")) == headings

    enter(omar, "Evans", [("Younger", :g1), ("Elder", :g2)])
    set_places(rita, [(:g2, 1)])
    tab.reload()
    tab.click("Show all 4")
    expect tab.texts(css(".opening h3")) == headings
    expect tab.texts(css(".opening .badge")) == List.filled(4, "no more children")
    expect tab.texts(css(".opening p"))
      == ["Diaz", "Chen", "Baker", "Adams"].flat_map(name => ["Admits {name}", "Passes over Evans"])
  })
}
