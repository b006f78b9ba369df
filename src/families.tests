import tasks
import test_tabs { BrowserTab, css }
import server/scenarios { anonymous, kill, start }
import ./main { play }
import ./samples { details_of }
import ./school { at_empty_school, at_school, enter_families }
import ./sessions { invited, sign_in_by_form }
import ./steps { enter, listed, offer, set_places }

with scenarios

test "families that are entered at the same moment each get a number of their own" {
  play(() => {
    officers = [invited("omar"), invited("olga"), invited("otto")]
    simulate(only: [], () => {
      numbers = tasks.map_index(
        3,
        i => officers[i].send(Server.families.add(details_of("Family {i}", [("Ali", :g1)]))),
      )
      expect numbers.sorted() == [1, 2, 3]
      expect officers[0].send(Server.families.all()).size == 3
    })
  })
}

test "a child can't be entered twice, but families may share an agent's address" {
  play(() => {
    omar = invited("omar")
    enter(omar, "Farouk", [("Rima", :g1)])
    expect enter(omar, "FAROUK", [("Tariq", :g2), (" rima", :g3)]) fails e
      and e.message == " rima is already in application 1, with this email address."
    expect enter(omar, "Weber", [("Lotte", :g2), ("LOTTE", :g3)]) fails e
      and e.message == "LOTTE is in this family twice."
    var one_id = details_of("Weber", [("Lotte", :g2), ("Max", :g3)])
    one_id.children[1].id = 0
    expect omar.send(Server.families.add(one_id)) fails e and e.kind is :invalid
    enter(omar, "Farouk", [("Tariq", :g2)])
    enter(omar, "Weber", [("Rima", :g1)])
  })
}

test "a pasted name is the same child as a typed one that looks the same" {
  play(() => {
    omar = invited("omar")
    enter(omar, "Farouk", [("Abdul Rahman", :g1)])
    pasted = each("Abdul  Rahman", "Abdul\u{a0}Rahman", "\u{202a}Abdul Rahman\u{202c}")
    expect enter(omar, "Farouk", [(pasted, :g1)]) fails e
      and e.message.ends_with("is already in application 1, with this email address.")
  })
}

test "a child who is entered again without a space doesn't take the next family's place" {
  at_empty_school((rita, omar) => {
    set_places(rita, [(:g1, 2)])
    enter(omar, "Farouk", [("Abdul Rahman", :g1)])
    expect enter(omar, "Farouk", [("Abdulrahman", :g1)]) fails e
      and e.message == "Abdulrahman is already in application 1, with this email address."
    enter_families(omar, [:kim])
    expect listed(omar) == ["1 Farouk: Abdul Rahman", "2 Kim: Jin"]
  })
}

test "a family is added once, even if it's sent again after a restart" {
  play(() => {
    omar = invited("omar")
    same_call = omar.with_header("idempotency-key", "k1")
    enter(same_call, "Farouk", [("Rima", :g1)])
    kill()
    start([])
    enter(same_call, "Farouk", [("Rima", :g1)])
    expect omar.send(Server.families.all()).map(it => it.name) == ["Farouk"]
    expect omar.send(Server.families.one(1)).details.parent == "Sam Farouk"
  })
}

test "a visitor can't read or enter a family" {
  play(() => {
    enter(invited("omar"), "Farouk", [("Rima", :g1)])
    expect anonymous().send(Server.families.all()) fails e and e.kind is :signed_out
    expect anonymous().send(Server.families.one(1)) fails e and e.kind is :signed_out
    expect enter(anonymous(), "Weber", [("Lotte", :g1)]) fails e and e.kind is :signed_out
  })
}

// ## Through the page

test "an officer enters a family once, even if the reply is lost" with test_tabs {
  play(() => {
    omar = invited("omar")
    tab = omar.open_tab("/families")
    expect tab.is_visible("No family has been entered yet.")
    tab.click("Add a family")
    tab.type("Family name", "Farouk")
    tab.type("Parent or guardian", "Rana Farouk")
    tab.type("Email", "rana@example.org")
    for i, (name, grade) in [(" ", "Grade 3"), ("Oops", "KG 1"), ("Tariq", "KG 2")] {
      if i > 0 { tab.click("Add a child") }
      tab.type("Name of child {i + 1}", name)
      tab.type("Grade of child {i + 1}", grade)
    }

    tab.click("Remove child 2")
    tab.click("The family would accept a partial offer")
    tab.click("Add to the list")
    expect tab.is_visible("Enter a name of up to 80 characters.")
    tab.type("Name of child 1", "Rima")
    tab.set_network(:lost_reply(1))
    tab.click("Add to the list")
    scenarios.wait(45s)
    expect tab.address() == "/families/1"
    expect tab.texts(css(".child")) == ["Rima G3", "Tariq KG2"]
    expect tab.texts(css(".contact p")) == ["Rana Farouk", "rana@example.org"]
    expect tab.is_visible("Application 1 · Entered Mar 1, 2027 · Accepts a partial offer")
    expect omar.send(Server.families.all()).size == 1
  })
}

fn type_the_khans(tab: BrowserTab) {
  tab.type("Family name", "Khan")
  tab.type("Parent or guardian", "Sam Khan")
  tab.type("Email", "khan@example.org")
  for i, (name, grade) in [("Ali", "Grade 1"), ("Sara", "KG 2")] {
    if i > 0 { tab.click("Add a child") }
    tab.type("Name of child {i + 1}", name)
    tab.type("Grade of child {i + 1}", grade)
  }
}

test "a half-entered family is still there after a reload, or a look at another screen"
    with test_tabs {
  play(() => {
    omar = invited("omar")
    is_correction = each(false, true)
    if is_correction { enter(omar, "Kahn", [("Ali", :g1)]) }
    tab = omar.open_tab(if is_correction { "/families/1/edit" } else { "/families/new" })
    type_the_khans(tab)
    if each(false, true) {
      tab.reload()
    } else {
      tab.click("Places")
      tab.back()
    }

    expect tab.count(css(".child-fields")) == 2
    tab.click(if is_correction { "Save" } else { "Add to the list" })
    expect tab.texts(css(".child")) == ["Ali G1", "Sara KG2"]
    expect tab.texts(css(".contact p")) == ["Sam Khan", "khan@example.org"]
  })
}

test "the form for a new family starts empty after a save, Cancel or signing out" with test_tabs {
  play(() => {
    tab = invited("omar").open_tab("/families/new")
    type_the_khans(tab)
    ending = each("Add to the list", "Cancel", "Sign out")
    tab.click(ending)
    if ending == "Sign out" { sign_in_by_form(tab, "omar", "a-password") }
    tab.visit("/families/new")
    expect tab.count(css(".child-fields")) == 1 and not tab.screen().contains("Khan")
  })
}

test "a family can be found by a child's name" with test_tabs {
  play(() => {
    omar = invited("omar")
    enter(omar, "Weber", [("Lotte", :g1)])
    enter(omar, "Farouk", [("Rima", :g1)])
    tab = omar.open_tab("/families")
    expect tab.texts(css(".family-name")) == ["Farouk", "Weber"]
    tab.type(css("input[type=search]"), "lotte")
    scenarios.wait(1s)
    expect tab.texts(css(".family-name")) == ["Weber"]
    tab.visit("/families/3")
    expect tab.is_visible("There's no application 3.")
  })
}

test "a family whose children stand differently is found under each status" with test_tabs {
  at_school((rita, omar) => {
    offer(rita, [1, 3])
    tab = omar.open_tab("/families")
    expect tab.is_visible("Waiting, Offered")
    tab.click("Filter by Status")
    tab.click(css("input[aria-label=Offered]"))
    expect tab.texts(css(".family-name")) == ["Boateng", "Costa"]
  })
}
