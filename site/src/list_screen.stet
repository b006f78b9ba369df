// The first screen: the free places, and the waiting list with what each family can be offered.
import icons { Icon }
import ../../share/grades { Grade }
import ../../src/account
import ../../src/openings
import ../../src/waiting_list { GradeTotals, Line }
import ./layout { Shell }
import ./list_table { ListTable }
import ./offer_button { OfferButton }
import ./openings_panel { OpeningsPanel }

// `grade` narrows the list to the families that are waiting for a place in it.
view ListScreen(edit grade: Grade? = none) at "/" in Shell {
  live me = await Server.account.me()
  live lines = await Server.waiting_list.lines()
  live totals = await Server.waiting_list.by_grade()
  live found = await Server.openings.list()
  live shown = @lines.filter(
    line => @grade is none
      or line.family.children.any(it => it.grade == @grade and it.status is :waiting)
  )

  <title>"Waiting list"</title>
  <header>
    <hgroup>
      <h1>"Waiting list"</h1>
      <p>{summary(@lines)}</p>
    </hgroup>
    <a class="button" href="/families/new"><Icon name={icons.plus}/>"Add a family"</a>
    if @me.is_registrar {
      <OfferButton class="primary" lines={@lines} label="Offer to all who fit"/>
    }
  </header>
  if @totals.all(it => it.places == 0) {
    <p class="alert">
      <span>
        "Nobody can be proposed until the registrar has " <a href="/places">"set the places"</a> "."
      </span>
    </p>
  }
  <div
    class="grades"
    role="group"
    aria-label="Free places. Choose a grade to see who waits for it."
  >
    for it in @totals {
      <GradeTile
        totals={it}
        aria-pressed={@grade == it.grade}
        on.click={@grade = if @grade == it.grade { none } else { it.grade }}
      />
    }
  </div>
  <div class="with-aside">
    <ListTable lines={@shown} totals={@totals} grade={edit @grade} may_offer={@me.is_registrar}/>
    <OpeningsPanel found={@found} may_add={@me.is_registrar}/>
  </div>
}

fn summary(lines: [Line]) -> Text {
  if lines.is_empty() {
    return "Families are listed here in the order that they're entered."
  }

  listed = lines.size.with_noun("family", "families")
  fitting = lines.count(line => not line.proposed.is_empty())
  if fitting == 0 {
    return "{listed} on the list. None can be offered a place now."
  }

  children = lines.sum(line => line.proposed.size).with_noun("child", "children")
  "{listed} on the list. {fitting} can be offered places now, for {children}."
}

view GradeTile(totals: GradeTotals, ...button) {
  <button
    class="plain grade"
    class.has-room={totals.free > 0}
    class.blocks={totals.blocked > 0}
    ...
  >
    <span>"{totals.grade.short_label} "</span>
    <span><b>"{totals.free}"</b> " free "</span>
    <span class="share" class.proposed={totals.proposed > 0}>"{totals.proposed} proposed "</span>
    <span class="share" class.reserved={totals.reserved > 0}>"{totals.reserved} reserved "</span>
    <small>
      if totals.blocked > 0 { "blocks {totals.blocked}" } else { "{totals.waiting} waiting" }
    </small>
  </button>
}
