// A day's reports, with their distances now and after a shift.
import fields
import extra/data_table { Query, column }
import ../../share/measures { Distance, Meters, in_meters }
import ../../share/shifting { Amount }
import ../../src/surveys { ListedReport }

data Row { id: Text, foot: Text, now: Meters, afterward: Text, note: Text }

Row is fields.Fields

fn Row.new(report: ListedReport, amount: Amount?) -> Row {
  sighting = report.sighting
  Row {
    id: report.id,
    foot: sighting.foot.label(),
    now: sighting.distance,
    afterward: match report.standing {
      :unnamed => if amount is some(added) { afterward(sighting.distance, added) } else { "" }
      :part_of(_) => "Named"
      :set_aside(_) => "Set aside"
    },
    note: sighting.note,
  }
}

fn afterward(distance: Distance, amount: Amount) -> Text {
  if shifting.moved(distance, amount) is some(moved) {
    in_meters(moved.units)
  } else {
    "Off the line"
  }
}

// A usual day fits on one page.
const page_size = 100

pub view ShiftPreview(reports: List<ListedReport>, amount: Amount?) {
  var query = Query { page_size }
  live rows = reports.map(report => Row(report, amount))
  live columns = [
    column("foot", "Print", sortable: false, cell_class: "wrap"),
    column("now", "Now"),
    column("afterward", "Afterward", sortable: false, numeric: true),
  ]
  live table = data_table.table(
    @rows,
    row => row.id,
    @columns,
    @query,
    default_sort: "now",
    on.query: @query = value,
  )

  <data_table.Table
    table={@table}
    label="Reports to shift"
    empty="You have no reports left for that day."
    cards={false}
  >
    view cell(row, field) {
      match field {
        "foot" => {
          {row.foot}
          if not row.note.is_blank() { <q class="muted">{row.note}</q> }
        }
        "now" => "{in_meters(row.now.units)}"
        else => "{row.afterward}"
      }
    }
  </data_table.Table>
  if reports.size > min(@query.page_size, page_size) { <data_table.Footer table={@table}/> }
}
