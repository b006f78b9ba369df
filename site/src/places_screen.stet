// How each grade's places are used. The registrar can change how many there are.
import editing { Draft }
import fields
import extra/data_table { column }
import widgets/toasts
import ../../share/grades { Grade }
import ../../src/account
import ../../src/places { GradePlaces }
import ../../src/waiting_list { GradeTotals }
import ./layout { Shell }

data Row {
  grade: Grade,
  places: Int,
  accepted: Int,
  offered: Int,
  free: Int,
  proposed: Int,
  reserved: Int,
  waiting: Int,
  blocked: Int,
}

Row is fields.Fields

fn Row.new(totals: GradeTotals) -> Row {
  GradeTotals { grade, accepted, offered, free, proposed, reserved, waiting, blocked, .. } = totals
  Row {
    grade,
    places: totals.places,
    accepted,
    offered,
    free,
    proposed,
    reserved,
    waiting,
    blocked,
  }
}

view PlacesScreen() at "/places" in Shell {
  live me = await Server.account.me()
  live saved = await Server.places.list()
  live totals = await Server.waiting_list.by_grade()
  var draft = Draft.of(@saved)

  <title>"Places"</title>
  <hgroup>
    <h1>"Places"</h1>
    <p>
      "How many new pupils each grade can take, including those offered or accepted here. Proposed and reserved places still count as free."
    </p>
  </hgroup>
  <dl class="stats">
    <div><dt>"Places"</dt><dd>"{@totals.sum(it => it.places)}"</dd></div>
    <div>
      <dt><i class="key accepted"></i>"Accepted"</dt><dd>"{@totals.sum(it => it.accepted)}"</dd>
    </div>
    <div>
      <dt><i class="key on-offer"></i>"Offered"</dt><dd>"{@totals.sum(it => it.offered)}"</dd>
    </div>
    <div><dt><i class="key free"></i>"Free"</dt><dd>"{@totals.sum(it => it.free)}"</dd></div>
    <div><dt>"Children waiting"</dt><dd>"{@totals.sum(it => it.waiting)}"</dd></div>
  </dl>
  <form
    class="places"
    edits={edit @draft}
    key={1}
    on.submit={
      await Server.places.set(form)
      toasts.show("The places are saved.", kind: :success)
    }
  >
    <PlacesTable rows={@totals.map(it => Row(it))} draft={edit @draft} may_edit={@me.is_registrar}/>
    if @me.is_registrar {
      <footer><button class="primary">"Save places"</button></footer>
    }
  </form>
}

view PlacesTable(rows: List<Row>, edit draft: Draft<List<GradePlaces>>, may_edit: Bool) {
  live columns = [
    column("grade", "Grade"),
    column("places", "Places"),
    column("free", "Free"),
    column("proposed", "Proposed"),
    column("reserved", "Reserved"),  // A phone only has room for these first few.
    column("accepted", "Accepted"),
    column("offered", "Offered"),
    column("use", "In use", has_data: false),
    column("waiting", "Children waiting"),
    column("blocked", "Families blocked"),
  ]
  live table = data_table.table(rows, row => Text(row.grade.name), @columns)

  <data_table.Table table={@table} label="Places by grade" cards={false} class="pin-first">
    view cell(row, field) {
      match field {
        "grade" => <b>{row.grade.label}</b>
        "places" if may_edit => <input
          type="number"
          aria-label="Places in {row.grade.label}"
          value={edit @draft[Int(row.grade)].places}
        />
        "use" => <UseBar row={row}/>
        "blocked" if row.blocked > 0 => <b class="danger">"{row.blocked}"</b>
        else => "{@table.cell_text(row, field)}"
      }
    }
  </data_table.Table>
}

// The same numbers are in the cells beside it, so a screen reader skips this.
view UseBar(row: Row) {
  <div class="use" aria-hidden="true">
    <i class="accepted" style.flex-grow="{row.accepted}"></i>
    <i class="on-offer" style.flex-grow="{row.offered}"></i>
    <i class="free" style.flex-grow="{row.free}"></i>
  </div>
}
