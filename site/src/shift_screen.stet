// Where a ranger puts right a day that they measured from the wrong zero.
//
// An amount that was typed before a day changed must never shift it without a warning, or a day
// could be shifted twice. What stops it depends on where the person was when the day changed:
// 1. Looking at that day. `decision` stops their next press, and says why.
// 2. Looking at another day. `drop_outdated_amount` empties the field when they pick this one.
// 3. Away from this screen. `form_key` keeps the page from putting the amount back.
// And if the page hasn't heard of the change at all, the server refuses what `decision` has seen.
import calls
import locale
import page
import router
import widgets/toasts
import ../../share/shifting { Amount }
import ../../src/records { Day, Sighting }
import ../../src/shifts
import ../../src/surveys { ListedReport }
import ./layout { Field, Shell }
import ./own_reports
import ./shift_preview { ShiftPreview }

// By id, what was measured on a day.
fn sightings_on(day: Day?, reports: [ListedReport]) -> Map<Text, Sighting> {
  Map.of(reports.filter(it => it.sighting.seen_on == day), it => (it.id, it.sighting))
}

view ShiftScreen(id: Text) at "/trackways/{id}/shift" in Shell {
  live survey = await Server.surveys.of(id)
  live own = own_reports.of(@survey)
  var picked: Day? = @own.map(it => it.sighting.seen_on).max()
  var amount: Amount? = none

  // For case 2.
  var own_when_typed = @own
  task note_typing {
    restart on @amount

    @own_when_typed = @own
  }

  fn drop_outdated_amount() {
    if sightings_on(@picked, @own_when_typed) != sightings_on(@picked, @own) { @amount = none }
  }

  <title>"Shift a day at {@survey.name}"</title>
  <header><hgroup><h1>"Shift a day"</h1><p>{@survey.name}</p></hgroup></header>
  if @picked is some(day) {
    // The picked day stays even if its reports go, so that no other is shifted in its place.
    days = Set.of(@own.map(it => it.sighting.seen_on) + [day])
    <div class="shift stack">
      <label>
        "Day seen"
        <select value={edit @picked} on.change={drop_outdated_amount()}>
          for offered in days.keys().sorted().reversed() key offered {
            <option value="{offered}">{locale.date(offered)}</option>
          }
        </select>
      </label>
      <ShiftForm
        key={day}
        trackway_id={id}
        day={day}
        amount={edit @amount}
        reports={own_reports.on_day(@survey, day)}
      />
    </div>
  } else {
    <p class="empty">"You have no reports on this trackway."</p>
  }
}

// This starts over for each day, so that picking another isn't taken for a change to its reports.
view ShiftForm(trackway_id: Text, day: Day, reports: List<ListedReport>, edit amount: Amount?) {
  live held = reports.count(it => not it.may_change)

  // For case 1.
  live decision = calls.deciding_on(sightings_on(day, reports))

  // For case 3. After Back or a link, the page puts typing back into a form that has the same key,
  // so no two share one. data-never-store keeps the amount off the device, for a reload.
  var form_key = page.uuid()

  fn save(amount: Amount) {
    count = await Server.shifts.save(trackway_id, day, @decision.seen, amount)
    toasts.show("Moved {count.with_noun("report", "reports")}.", kind: :success)
    router.push("/trackways/{trackway_id}")
  }

  // allow(unchecked-edit): The amount starts blank, and what it changes is sent as it was seen.
  <form key={@form_key} data-never-store="" on.submit={await save(form)}>
    // This has no inputmode, since a phone's number pad may have no minus sign.
    <Field
      label="Amount to add (m)"
      hint="To the centimeter, such as 0.30 or -0.30."
      name="amount"
      value={edit @amount}
      autocomplete="off"
      required
    />
    if @held > 0 {
      <p class="alert warning">
        "This day can't be shifted while the scientist has named or set aside {@held} of its reports. Ask them to release those, or put them back."
      </p>
    }
    <ShiftPreview reports={reports} amount={@amount}/>
    <footer>
      <button type="button" on.click={router.push("/trackways/{trackway_id}")}>"Cancel"</button>
      <button class="primary">"Save shift"</button>
    </footer>
  </form>
}
