// A trackway's prints, in their order along the line.
import fields
import locale
import time
import extra/data_table { DataTable, column }
import ../../share/measures { Meters, in_meters }
import ../../src/surveys { Survey }

data Row {
  id: Text,
  name: Text?,
  distance: Meters,
  foot: Text,
  reports: Int,
  last_seen: time.Date?,
}

Row is fields.Fields

fn rows_of(survey: Survey) -> List<Row> {
  days = Map.of(survey.reports, report => (report.id, report.sighting.seen_on))
  survey.trail.prints.map(print => Row {
    id: print.id,
    name: print.name,
    distance: Meters.units(print.place.at),
    foot: print.place.foot.label(),
    reports: print.report_ids.size,
    last_seen: print.report_ids.filter_map(id => days.get(id)).max(),
  })
}

pub view PrintsTable(survey: Survey, on.open: Text) {
  live rows = rows_of(survey)
  live columns = [
    column("name", "Print"),
    column("distance", "Distance"),
    column("foot", "Foot", filter: true),
    column("reports", "Reports"),
    column("last_seen", "Last seen"),
  ]
  live table = data_table.table(@rows, row => row.id, @columns, default_sort: "distance")

  <DataTable table={@table} label="Prints" empty="Nobody has reported a print yet.">
    view cell(row, field) {
      match field {
        "name" => <button class="link row-link" on.click={on.open(row.id)}>
          {row.name else "Not named yet"}
        </button>
        "distance" => "{in_meters(row.distance.units)}"
        "last_seen" => if row.last_seen is some(day) { "{locale.date(day)}" }
        else => "{@table.cell_text(row, field)}"
      }
    }
  </DataTable>
}
