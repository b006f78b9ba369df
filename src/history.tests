import test_tabs { css }
import server/scenarios
import ./corrections { correct }
import ./school { at_school, set_places }

with scenarios, test_tabs

test "a family's page follows it from the list to a place, and says who did what" {
  at_school((rita, omar) => {
    tab = rita.open_tab("/families/2")
    expect tab.is_visible("Position 2 of 6") and tab.is_visible("Grade 3 goes to those ahead")
    correct(omar, 2, it => {
      it.children[0].grade = :g7
      it.accepts_partial = true
    })

    tab.reload()
    tab.click("Make the offer")
    tab.click("Confirm the offer")
    expect tab.is_visible("Due Mar 8, 2027")
    tab.click("Accepted by Haddad")
    tab.click("Record it")
    expect tab.is_visible("Admitted") and tab.count(css(".mark-accepted")) == 3

    who = "Lina (Grade 7), Sami (Grade 5), Noor (KG 2)"
    expect tab.texts(css(".events p")) == [
      "Recorded that the family accepted the offer for {who}.",
      "Made an offer for {who}, to be answered by Mar 8, 2027.",
      "Changed the children from Lina (Grade 3), Sami (Grade 5), Noor (KG 2) to {who}. Noted that the family would accept a partial offer.",
      "Added the family to the waiting list.",
    ]
    expect tab.texts(css(".events small")).map(it => Text(it.cut(' ').0))
      == ["rita", "rita", "omar", "omar"]
  })
}

test "the history's second page starts where the first one ends" {
  at_school((rita, omar) => {
    for count in 1..=45 { set_places(rita, [(:g12, count)]) }
    tab = omar.open_tab("/history")
    first = tab.texts(css(".events p"))
    expect first[0] == "Changed the places in Grade 12 from 44 to 45."
    expect first.last() == "Haddad: Added the family to the waiting list."
    tab.click("Older")
    expect tab.texts(css(".events p"))[0] == "Okafor: Added the family to the waiting list."
  })
}
