// The dialog in which a ranger reports what they've measured.
import locale
import widgets/dialog { Dialog }
import ../../share/measures { Distance, Foot, in_meters }
import ../../src/records { Note, Sighting }
import ../../src/reports
import ./layout { Field }

// This stays open, and keeps the date, since a day's prints are entered one after another.
pub view NewReportDialog(trackway_id: Text, on.close) {
  var day = locale.local_date(Clock.now())
  var last_saved: Sighting? = none

  fn save(sighting: Sighting) {
    @last_saved = none
    await Server.reports.add(trackway_id, sighting)
    (@day, @last_saved) = (sighting.seen_on, sighting)
  }

  <Dialog aria-label="Report a print" on.close={on.close()}>
    // allow(unchecked-edit): This only adds, and the date that it starts with is a suggestion.
    <form
      on.submit={
        await save(form)
        form.reset()
        Window.focus("distance")
      }
    >
      <h2>"Report a print"</h2>
      <Field
        label="Distance along the line (m)"
        id="distance"
        name="distance"
        inputmode="decimal"
        autocomplete="off"
        required
        autofocus
      />
      <fieldset name="foot" class="feet">
        <legend>"Foot"</legend>
        for foot in Foot.all {
          <label><input type="radio" name="foot" value={foot.name} required/> {foot.label()}</label>
        }
      </fieldset>
      <Field label="Day seen" name="seen_on" type="date" value={@day} required/>
      <Field label="Note" name="note" placeholder="Optional" autocomplete="off"/>
      <p role="status" class="success">
        if @last_saved is some(saved) {
          "Saved a {saved.foot.name} print at {in_meters(saved.distance.units)}."
        }
      </p>
      <footer>
        <button type="button" on.click={on.close()}>"Done"</button>
        <button class="primary">"Save report"</button>
      </footer>
    </form>
  </Dialog>
}
