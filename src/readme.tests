// The example in README.md, step by step.
import test_tabs { BrowserTab, css, open_tab }
import server/scenarios
import ./main { play }
import ./sessions { sign_in_by_form }

fn add_family(tab: BrowserTab, name: Str, parent: Str, children: [(Str, Str)]) {
  tab.click("List")
  tab.click("Add a family")
  tab.type("Family name", name)
  tab.type("Parent or guardian", parent)
  tab.type("Email", "{name.lower_ascii()}@example.org")
  for i, (child, grade) in children {
    if i > 0 { tab.click("Add a child") }
    tab.type("Name of child {i + 1}", child)
    tab.type("Grade of child {i + 1}", grade)
  }

  tab.click("Add to the list")
}

test "in README.md's example, one family is passed over and the next is admitted"
    with scenarios, test_tabs {
  play(() => {
    tab = open_tab("/")
    sign_in_by_form(tab, "admin", "a-password")
    tab.click("Places")
    tab.type("Places in Grade 1", "1")
    tab.click("Save places")
    add_family(tab, "Okafor", "Ngozi Okafor", [("Ada", "Grade 1"), ("Chidi", "Grade 3")])
    add_family(tab, "Kim", "Sora Kim", [("Jin", "Grade 1")])

    tab.click("List")
    expect tab.texts(css(".outcome .status")) == ["Passed over", "Everyone fits"]
    expect tab.texts(css(".outcome small")) == ["Grade 3 is full"]
    expect tab.texts(css(".opening h3")) == ["+1 in Grade 3"]
    expect tab.texts(css(".opening p")) == ["Admits Okafor", "Passes over Kim"]
    tab.click("Offer to Kim")
    tab.click("Confirm the offer")

    tab.click("Offers")
    tab.click("Accepted by Kim")
    tab.click("Record it")
    tab.visit("/families/2")
    expect tab.is_visible("Admitted")
    tab.click("List")
    expect tab.texts(css(".position, td .family-name")) == ["1", "Okafor"]
  })
}
