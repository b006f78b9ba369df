// The grades in which one more place would admit several siblings.
import calls
import icons { Icon }
import widgets/dialog
import widgets/toasts
import ../../src/openings { Opening, Siblings }
import ../../src/places
import ./children { ChildGroup }

const shown_at_first = 3

pub view OpeningsPanel(found: List<Opening>, may_add: Bool) {
  var shows_all = false

  <aside class="stack">
    <h2 class="row"><Icon name={icons.door_open}/>"One more place"</h2>
    if found.is_empty() {
      <p class="muted">"There's no grade where one more place would bring siblings in together."</p>
    }
    for i, opening in found if @shows_all or i < shown_at_first {
      <OpeningCard opening={opening} may_add={may_add}/>
    }
    if not @shows_all and found.size > shown_at_first {
      <button class="ghost" on.click={@shows_all = true}>"Show all {found.size}"</button>
    }
  </aside>
}

view OpeningCard(opening: Opening, may_add: Bool) {
  live decision = calls.deciding_on(opening)
  live grade = opening.grade

  action add_place() {
    skip if running

    detail = "That proposes {overall(opening.gain)} overall. No offer is made yet."
    if not await dialog.confirm("Add a place to {@grade.label}?", detail, accept: "Add it") {
      return
    }

    done = "{@grade.label} has one more place."
    await Server.places.add_one(@decision.seen)
    toasts.show(done, kind: :success)
  }

  <article class="card stack opening">
    <div class="row">
      <h3>"+1 in {@grade.label}"</h3>
      <span class="badge end" class.success={opening.gain > 0}>{overall(opening.gain)}</span>
    </div>
    for it in opening.admitted {
      <ChildGroup shown={it.children} mark={:fits}>
        "Admits " <FamilyLink siblings={it}/>
      </ChildGroup>
    }
    for it in opening.displaced {
      <ChildGroup shown={it.children} mark={:waiting}>
        "Passes over " <FamilyLink siblings={it}/>
      </ChildGroup>
    }
    if may_add {
      <button class="small" aria-label="Add the place to {@grade.label}" on.click={add_place()}>
        "Add the place"
      </button>
    }
  </article>
}

view FamilyLink(siblings: Siblings) {
  <a class="family-name" href="/families/{siblings.number}">{siblings.name}</a>
}

fn overall(gain: Int) -> Text {
  if gain == 0 { return "no more children" }
  if gain > 0 {
    gain.with_noun("more child", "more children")
  } else {
    (-gain).with_noun("child fewer", "children fewer")
  }
}

expect [2, 0, -1].map(overall) == ["2 more children", "no more children", "1 child fewer"]
