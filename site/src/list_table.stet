// The waiting list as a table. It can be searched and filtered, but not sorted, since its order is
// what decides who is offered a place.
import fields
import icons { Icon }
import extra/data_table { FilterOption, column }
import ../../share/grades { Grade }
import ../../src/waiting_list { GradeTotals, Line }
import ./children { Mark, MarkIcon, preference }
import ./offer_button { OfferButton }
import ./outcome { MarkedChildren, Outcome, OutcomeNote, outcome_of }

// What the table searches and filters by. `index` finds the Line to draw.
data Row { index: Int, name: Text, children: List<Text>, outcome: Outcome }

Row is fields.Fields

fn Row.new(index: Int, line: Line) -> Row {
  children = line.family.children.map(child => Text(child.name))
  Row { index, name: line.family.name, children, outcome: outcome_of(line) }
}

pub view ListTable(
  lines: List<Line>,
  totals: List<GradeTotals>,
  edit grade: Grade?,
  may_offer: Bool,
) {
  live rows = List.filled_by(lines.size, i => Row(i, lines[i]))
  live columns = [
    column("name", "Family", sortable: false, cell_class: "wrap"),
    column("children", "Children", sortable: false, cell_class: "wrap"),
    column("outcome", "Outcome", sortable: false, options: Outcome.all.map(it => FilterOption {
      value: it.name,
      label: it.label,
    })),
    data_table.actions_column("Offer", width: 88),
  ]
  live table = data_table.table(@rows, row => "{lines[row.index].family.number}", @columns)

  <div class="stack">
    <div class="row">
      <data_table.Search table={@table}/>
      <data_table.Filter table={@table} field="outcome"/>
      if @grade is some(chosen) {
        <button on.click={@grade = none}>
          "Waiting for {chosen.label}" <Icon name={icons.x}/>
        </button>
      }
    </div>
    <data_table.Table table={@table} label="Waiting list" empty="No family is waiting.">
      view cell(row, field) {
        line = lines.get(row.index) else return
        match field {
          "name" => <FamilyName line={line}/>
          "children" => <MarkedChildren line={line}/>
          "outcome" => <OutcomeNote line={line} totals={totals}/>
          else => if may_offer {
            <OfferButton
              class="small"
              lines={[line]}
              label="Offer"
              aria-label="Offer to {line.family.name}"
            />
          }
        }
      }
    </data_table.Table>
    <data_table.Footer table={@table}/>
    <Legend/>
  </div>
}

view FamilyName(line: Line) {
  <div class="titled">
    <span class="position">"{line.position}"</span>
    <a class="family-name" href="/families/{line.family.number}">{line.family.name}</a>
    <small>{preference(line.family.accepts_partial)}</small>
  </div>
}

view Legend() {
  <ul class="children" aria-label="What the marks mean">
    for mark in [
      Mark.fits,
      Mark.reserved,
      Mark.blocked,
      Mark.held_back,
      Mark.offered,
      Mark.accepted,
    ] {
      <li class="child mark-{mark.name}"><MarkIcon mark={mark}/>{mark.meaning}</li>
    }
  </ul>
}
