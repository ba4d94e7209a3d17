// What the scientist can do with one report: set it aside, or take back a decision about it.
import calls { Seen }
import widgets/dialog { Dialog }
import ../../src/prints
import ../../src/surveys { ListedReport }
import ./layout { Field }

pub view ReportDecisions(trackway_id: Text, report: ListedReport) {
  live on_standing = calls.deciding_on(report.standing)
  live on_sighting = calls.deciding_on(report.sighting)
  var is_asking = false

  fn release() {
    await Server.prints.release(trackway_id, report.id, @on_standing.seen)
  }

  match report.standing {
    :unnamed => <button class="small ghost" on.click={@is_asking = true}>"Set aside"</button>
    :part_of(_) => <button
      class="small ghost"
      title="Take this report out of the print, so that it stands alone with no name"
      on.click={await release()}
    >
      "Release"
    </button>
    :set_aside(_) => <button class="small" on.click={await release()}>"Put back"</button>
  }
  if @is_asking {
    <Dialog aria-label="Set this report aside" on.close={@is_asking = false}>
      <form
        on.submit={
          await Server.prints.set_aside(trackway_id, report.id, @on_sighting.seen, form)
          @is_asking = false
        }
      >
        <h2>"Set this report aside"</h2>
        <p>"It stays in the list, and counts for nothing until you put it back."</p>
        <Field label="Reason" name="reason" autocomplete="off" required autofocus/>
        <footer>
          <button type="button" on.click={@is_asking = false}>"Cancel"</button>
          <button class="primary">"Set it aside"</button>
        </footer>
      </form>
    </Dialog>
  }
}
