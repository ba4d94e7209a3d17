// A sheet to print and take out to a trackway, where there may be no signal.
import fields
import icons { Icon }
import extra/data_table { column }
import ../../share/measures { in_meters }
import ../../share/predictions { Spot }
import ../../src/surveys { Survey }
import ../../src/trackways
import ./layout { Shell }

data Row { id: Text, at: Int, foot: Text, expected: Text }

Row is fields.Fields

view FieldSheet(id: Text) at "/trackways/{id}/sheet" in Shell {
  live details = await Server.trackways.details_of(id)
  live survey = await Server.surveys.of(id)
  live rows = rows_of(@survey)
  live columns = [
    column("at", "Distance", sortable: false, width: 104),
    column("foot", "Foot", sortable: false, width: 96),
    column("expected", "What to expect", sortable: false, cell_class: "wrap"),
    column("measured", "Measured today", width: 170, cell_class: "blank", has_data: false),
  ]
  live table = data_table.table(@rows, row => row.id, @columns, is_paged: false)

  <title>"Field sheet for {@details.name}"</title>
  <header>
    <hgroup>
      <h1>"Field sheet for {@details.name}"</h1>
      <p>
        "Measure each print that you can see, even one that's listed, and report it when you're back."
      </p>
    </hgroup>
    <a class="button ghost screen-only" href="/trackways/{id}">"Back to the trackway"</a>
    <button class="primary screen-only" on.click={Window.print()}>
      <Icon name={icons.printer}/>"Print"
    </button>
  </header>
  if not @details.directions.is_blank() {
    <p class="directions"><Icon name={icons.map_pin}/>{@details.directions}</p>
  }
  <data_table.Table
    table={@table}
    label="Field sheet"
    empty="Nobody has reported a print yet."
    cards={false}
  >
    view cell(row, field) {
      match field {
        "at" => "{in_meters(row.at)}"
        "measured" => {}
        else => "{@table.cell_text(row, field)}"
      }
    }
  </data_table.Table>
}

// The reported prints and the predicted ones, in their order along the line.
fn rows_of(survey: Survey) -> List<Row> {
  claim result.size == survey.trail.prints.size + survey.spots.size
  claim every i in 1..result.size { result[i - 1].at <= result[i].at }
  claim every print in survey.trail.prints {
    result.any(
      row => row.id == print.id
        and row.at == print.place.at
        and row.foot == print.place.foot.label()
    )
  }

  // A prediction never passes for a print that someone has seen.
  claim every spot in survey.spots {
    result.any(
      row => row.at == spot.at
        and row.foot == spot.foot.label()
        and row.expected.starts_with("Predicted.")
    )
  }

  reported = survey.trail.prints.map(print => Row {
    id: print.id,
    at: print.place.at,
    foot: print.place.foot.label(),
    expected: print.name else "Not named yet",
  })

  predicted = survey.spots.map(spot => Row {
    id: "{spot.at}",
    at: spot.at,
    foot: spot.foot.label(),
    expected: advice_for(spot),
  })

  (reported + predicted).sorted_by(row => row.at)
}

fn advice_for(spot: Spot) -> Text {
  check = spot.checked else return "Predicted."
  verdict = if check.verdict is :look_here { "Look here." } else { "The scientist found nothing." }
  "Predicted. {verdict} {check.note}".trim()
}
