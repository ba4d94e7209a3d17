// Every report of a trackway.
import fields
import locale
import time
import extra/data_table { DataTable, column }
import ../../share/measures { Meters, in_meters }
import ../../share/seasons
import ../../src/surveys { ListedReport }

data Row {
  id: Text,
  distance: Meters,
  foot: Text,
  seen_on: time.Date,
  season: Text,
  ranger: Text,
  note: Text,
}

Row is fields.Fields

fn Row.new(report: ListedReport) -> Row {
  sighting = report.sighting
  Row {
    id: report.id,
    distance: sighting.distance,
    foot: sighting.foot.label(),
    seen_on: sighting.seen_on,
    season: seasons.of(sighting.seen_on).label(),
    ranger: report.ranger,
    note: sighting.note,
  }
}

pub view ReportsTable(reports: List<ListedReport>, on.open: Text) {
  live rows = reports.map(report => Row(report))
  live columns = [
    column("distance", "Distance"),
    column("foot", "Foot"),
    column("seen_on", "Seen"),
    column("season", "Season", sortable: false, filter: true),
    column("ranger", "Ranger", filter: true),
    column("note", "Note", cell_class: "wrap"),
  ]
  live table = data_table.table(@rows, row => row.id, @columns, default_sort: "-seen_on,distance")

  <DataTable table={@table} label="Reports" empty="Nobody has reported a print yet.">
    view cell(row, field) {
      match field {
        "distance" => <button class="link row-link" on.click={on.open(row.id)}>
          {in_meters(row.distance.units)}
        </button>
        "seen_on" => "{locale.date(row.seen_on)}"
        else => "{@table.cell_text(row, field)}"
      }
    }
  </DataTable>
}
