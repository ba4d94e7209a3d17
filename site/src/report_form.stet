// The forms in which a ranger reports what they've measured, or corrects it.
import editing { Draft }
import locale
import widgets/dialog { Dialog }
import ../../share/measures { Foot }
import ../../src/records { Sighting }
import ../../src/reports
import ../../src/surveys { ListedReport }
import ./footprint { Footprint }
import ./layout { Field }
import ./wording

// This stays open, and keeps the date, since a day's prints are entered one after another.
pub view NewReportDialog(trackway_id: Text, on.close) {
  var day = locale.local_date(Clock.now())
  var last_saved: Sighting? = none
  var draft = Draft<Sighting>.blank().preset((edit new) => {
    if @day is some(seen_on) { new.seen_on.set(seen_on) }
  })

  fn save(sighting: Sighting) {
    @last_saved = none
    await Server.reports.add(trackway_id, sighting)
    (@day, @last_saved) = (sighting.seen_on, sighting)
  }

  <Dialog aria-label="Report a print" on.close={on.close()}>
    <form
      edits={edit @draft}
      key={trackway_id}
      on.submit={
        await save(form)
        form.reset()
        Window.focus("distance")
      }
    >
      <h2>"Report a print"</h2>
      <SightingFields draft={edit @draft}/>
      <p role="status" class="success">
        if @last_saved is some(saved) {
          "Saved a {wording.foot_at(saved.foot, saved.distance.units)}."
        }
      </p>
      <footer>
        <button type="button" on.click={on.close()}>"Done"</button>
        <button class="primary">"Save report"</button>
      </footer>
    </form>
  </Dialog>
}

pub view CorrectionDialog(trackway_id: Text, report: ListedReport, on.close) {
  var draft = Draft.of(report.sighting)

  <Dialog aria-label="Correct your report" on.close={on.close()}>
    <form
      edits={edit @draft}
      key={report.id}
      on.submit={
        await Server.reports.correct(trackway_id, report.id, form)
        on.close()
      }
    >
      <h2>"Correct your report"</h2>
      <SightingFields draft={edit @draft}/>
      <footer>
        <button type="button" on.click={on.close()}>"Cancel"</button>
        <button class="primary">"Save correction"</button>
      </footer>
    </form>
  </Dialog>
}

view SightingFields(edit draft: Draft<Sighting>) {
  <Field
    label="Distance along the line (m)"
    id="distance"
    value={edit @draft.distance}
    inputmode="decimal"
    autocomplete="off"
    required
    autofocus
  />
  <fieldset class="choices">
    <legend>"Foot"</legend>
    for foot in Foot.all {
      <label>
        <input type="radio" name="foot" value={foot} checked={edit @draft.foot} required/>
        {foot.label()}
        <Footprint foot={foot} look={:named}/>
      </label>
    }
  </fieldset>
  <Field label="Day seen" type="date" value={edit @draft.seen_on} required/>
  <Field label="Note" value={edit @draft.note} placeholder="Optional" autocomplete="off"/>
}
