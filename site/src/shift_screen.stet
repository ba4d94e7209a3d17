// Where a ranger puts right a day that they measured from the wrong zero.
import calls
import fields
import locale
import page
import router
import extra/data_table { Query, column }
import widgets/toasts
import ../../share/measures { Distance, Meters, in_meters }
import ../../share/shifting { Amount }
import ../../src/records { Day, Sighting }
import ../../src/shifts
import ../../src/surveys { ListedReport }
import ./layout { Field, Shell }
import ./own_reports

// By id, what was measured on a day.
fn sightings_on(day: Day?, reports: [ListedReport]) -> Map<Text, Sighting> {
  Map.of(reports.filter(it => it.sighting.seen_on == day), it => (it.id, it.sighting))
}

view ShiftScreen(id: Text) at "/trackways/{id}/shift" in Shell {
  live survey = await Server.surveys.of(id)
  live own = own_reports.of(@survey)
  var picked: Day? = @own.map(it => it.sighting.seen_on).max()
  var amount: Amount? = none

  // The reports as they were when the amount was typed.
  var typed_for = @own
  task note_typing {
    restart on @amount

    @typed_for = @own
  }

  // A day's form only warns of the changes that come while it's shown.
  fn drop_outdated_amount() {
    if sightings_on(@picked, @typed_for) != sightings_on(@picked, @own) { @amount = none }
  }

  <title>"Shift a day at {@survey.name}"</title>
  <header><hgroup><h1>"Shift a day"</h1><p>{@survey.name}</p></hgroup></header>
  if @picked is some(day) {
    // The picked day stays even if its reports go, so that no other is shifted in its place.
    days = Set.of(@own.map(it => it.sighting.seen_on) + [day])
    <div class="shift stack">
      <label>
        "Day seen"
        <select value={edit @picked} on.change={drop_outdated_amount()}>
          for offered in days.keys().sorted().reversed() key offered {
            <option value="{offered}">{locale.date(offered)}</option>
          }
        </select>
      </label>
      <ShiftForm
        key={day}
        trackway_id={id}
        day={day}
        amount={edit @amount}
        reports={own_reports.on_day(@survey, day)}
      />
    </div>
  } else {
    <p class="empty">"You have no reports on this trackway."</p>
  }
}

// This starts over for each day, so that picking another isn't taken for a change to its reports.
view ShiftForm(trackway_id: Text, day: Day, reports: List<ListedReport>, edit amount: Amount?) {
  live decision = calls.deciding_on(sightings_on(day, reports))
  live held = reports.count(it => not it.may_change)

  // The page puts typing back into a form that has the same key, as after Back. The day may have
  // changed meanwhile, so no two openings share one.
  var opening = page.uuid()

  fn save(amount: Amount) {
    count = await Server.shifts.save(trackway_id, day, @decision.seen, amount)
    toasts.show("Moved {count.with_noun("report", "reports")}.", kind: :success)
    router.push("/trackways/{trackway_id}")
  }

  // allow(unchecked-edit): The amount starts blank, and what it changes is sent as it was seen.
  <form key={@opening} data-never-store="" on.submit={await save(form)}>
    // This has no inputmode, since a phone's number pad may have no minus sign.
    <Field
      label="Amount to add (m)"
      hint="To the centimeter, such as 0.30 or -0.30."
      name="amount"
      value={edit @amount}
      autocomplete="off"
      required
    />
    if @held > 0 {
      <p class="alert warning">
        "This day can't be shifted while the scientist has named or set aside {@held} of its reports. Ask them to release those, or put them back."
      </p>
    }
    <Preview reports={reports} amount={@amount}/>
    <footer>
      <button type="button" on.click={router.push("/trackways/{trackway_id}")}>"Cancel"</button>
      <button class="primary">"Save shift"</button>
    </footer>
  </form>
}

data Row { id: Text, foot: Text, now: Meters, afterward: Text, note: Text }

Row is fields.Fields

fn Row.new(report: ListedReport, amount: Amount?) -> Row {
  sighting = report.sighting
  Row {
    id: report.id,
    foot: sighting.foot.label(),
    now: sighting.distance,
    afterward: match report.standing {
      :unnamed => if amount is some(added) { afterward(sighting.distance, added) } else { "" }
      :part_of(_) => "Named"
      :set_aside(_) => "Set aside"
    },
    note: sighting.note,
  }
}

fn afterward(distance: Distance, amount: Amount) -> Text {
  if shifting.moved(distance, amount) is some(moved) {
    in_meters(moved.units)
  } else {
    "Off the line"
  }
}

// A usual day fits on one page.
const page_size = 100

view Preview(reports: List<ListedReport>, amount: Amount?) {
  var query = Query { page_size }
  live rows = reports.map(report => Row(report, amount))
  live columns = [
    column("foot", "Print", sortable: false, cell_class: "wrap"),
    column("now", "Now"),
    column("afterward", "Afterward", sortable: false, numeric: true),
  ]
  live table = data_table.table(
    @rows,
    row => row.id,
    @columns,
    @query,
    default_sort: "now",
    on.query: @query = value,
  )

  <data_table.Table
    table={@table}
    label="Reports to shift"
    empty="You have no reports left for that day."
    cards={false}
  >
    view cell(row, field) {
      match field {
        "foot" => {
          {row.foot}
          if not row.note.is_blank() { <q class="muted">{row.note}</q> }
        }
        "now" => "{in_meters(row.now.units)}"
        else => "{row.afterward}"
      }
    }
  </data_table.Table>
  if reports.size > min(@query.page_size, page_size) { <data_table.Footer table={@table}/> }
}
