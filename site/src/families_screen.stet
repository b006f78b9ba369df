// Every family that has applied, including those that have a place or have left the list.
import fields
import icons { Icon }
import locale
import extra/data_table { DataTable, column }
import ../../share/family { Child, Family, Status }
import ../../src/families
import ./children { ChildChips }
import ./layout { Shell }

data Row { number: Int, name: Text, children: List<Child>, status: List<Text>, entered_at: Moment }

Row is fields.Fields

fn Row.new(family: Family) -> Row {
  status = Status.all.filter(it => family.has(it)).map(it => Text(it.label))
  Row {
    number: family.number,
    name: family.name,
    children: family.children,
    status,
    entered_at: family.entered_at,
  }
}

view FamiliesScreen() at "/families" in Shell {
  live everyone = await Server.families.all()
  live rows = @everyone.map(it => Row(it))
  live columns = [
    column("name", "Family", cell_class: "wrap"),
    column("children", "Children", sortable: false, cell_class: "wrap"),
    column("status", "Status", filter: true),
    column("entered_at", "Entered"),
    column("number", "Application"),
  ]
  live table = data_table.table(@rows, row => "{row.number}", @columns, default_sort: "name")

  <title>"Families"</title>
  <header>
    <hgroup>
      <h1>"Families"</h1>
      <p>"Everyone who has applied, whether or not they're still waiting."</p>
    </hgroup>
    <a class="button primary" href="/families/new"><Icon name={icons.plus}/>"Add a family"</a>
  </header>
  <DataTable table={@table} label="Families" empty="No family has been entered yet.">
    view cell(row, field) {
      match field {
        "name" => <a class="row-link family-name" href="/families/{row.number}">{row.name}</a>
        "children" => <ChildChips shown={row.children}/>
        "status" => "{row.status.join(", ")}"
        "entered_at" => "{locale.moment_date(row.entered_at)}"
        else => "{@table.cell_text(row, field)}"
      }
    }
  </DataTable>
}
