// One report of a print, with what this person may do to it.
import calls
import widgets/dialog
import ../../share/measures { in_meters }
import ../../src/reports
import ../../src/surveys { ListedReport }
import ./report_decisions { ReportDecisions }
import ./report_form { CorrectionDialog }
import ./wording

pub view ReportRow(trackway_id: Text, report: ListedReport, may_decide: Bool) {
  live sighting = report.sighting
  live decision = calls.deciding_on(@sighting)
  var is_correcting = false

  fn withdraw() {
    if await dialog.confirm("Withdraw your report?", accept: "Withdraw it", is_destructive: true) {
      await Server.reports.withdraw(trackway_id, report.id, @decision.seen)
    }
  }

  <li class="report">
    <div>
      <b>{in_meters(@sighting.distance.units)}</b>
      <small>{wording.byline(report.ranger, @sighting.seen_on)}</small>
      if not @sighting.note.is_blank() { <q>{@sighting.note}</q> }
    </div>
    if report.may_change {
      <button class="small" on.click={@is_correcting = true}>"Correct"</button>
      <button class="small ghost" on.click={await withdraw()}>"Withdraw"</button>
    }
    if may_decide {
      <ReportDecisions trackway_id={trackway_id} report={report}/>
    }
    if @is_correcting {
      <CorrectionDialog
        trackway_id={trackway_id}
        report={report}
        on.close={@is_correcting = false}
      />
    }
  </li>
}
