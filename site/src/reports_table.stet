// Every report of a trackway.
import browser
import fields
import icons { Icon }
import locale
import time
import extra/data_table { DataTable, column }
import ../../share/measures { Meters, in_meters }
import ../../share/seasons
import ../../src/surveys { ListedReport, Survey }
import ./spreadsheet

data Row {
  id: Text,
  distance: Meters,
  foot: Text,
  seen_on: time.Date,
  season: Text,
  ranger: Text,
  print: Text,
  note: Text,
}

Row is fields.Fields

fn rows_of(survey: Survey) -> List<Row> {
  names = spreadsheet.print_names(survey)
  survey.reports.map(report => Row(report, names.get(report.id) else "Not named yet"))
    + survey.set_aside.map(report => Row(report, "Set aside"))
}

fn Row.new(report: ListedReport, print: Text) -> Row {
  sighting = report.sighting
  Row {
    id: report.id,
    distance: sighting.distance,
    foot: sighting.foot.label(),
    seen_on: sighting.seen_on,
    season: seasons.of(sighting.seen_on).label(),
    ranger: report.ranger,
    print,
    note: sighting.note,
  }
}

pub view ReportsTable(survey: Survey, on.open: Text) {
  live rows = rows_of(survey)
  live columns = [
    column("distance", "Distance"),
    column("foot", "Foot"),
    column("seen_on", "Seen"),
    column("season", "Season", sortable: false, filter: true),
    column("ranger", "Ranger", filter: true),
    column("print", "Print"),
    column("note", "Note", cell_class: "wrap"),
  ]
  live table = data_table.table(@rows, row => row.id, @columns, default_sort: "-seen_on,distance")

  <DataTable table={@table} label="Reports" empty="Nobody has reported a print yet.">
    view buttons() {
      <button on.click={Files.download(File([spreadsheet.of(survey)], "{survey.name}.csv"))}>
        <Icon name={icons.download}/>"Download"
      </button>
    }
    view cell(row, field) {
      match field {
        "distance" => <button class="link row-link" on.click={on.open(row.id)}>
          {in_meters(row.distance.units)}
        </button>
        "seen_on" => "{locale.date(row.seen_on)}"
        else => "{@table.cell_text(row, field)}"
      }
    }
  </DataTable>
}
