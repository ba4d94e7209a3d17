// One print, with its reports.
import widgets/dialog { Dialog }
import ../../src/surveys { ListedReport, Survey }
import ../../src/trail { Print }
import ./footprint { Footprint, look_of }
import ./joining { JoinChoices }
import ./layout { DialogHeader }
import ./naming { NameForm }
import ./report_row { ReportRow }
import ./wording

// This shows the print that a report is of, and follows the report through the scientist's
// decisions. It has nothing to show once that's withdrawn.
pub view PrintDialog(survey: Survey, report_id: Text, on.close) {
  live print = survey.trail.prints.first_where(it => it.report_ids.has(report_id))
  live set_aside = survey.set_aside.first_where(it => it.id == report_id)

  if @print is not none or @set_aside is not none {
    <Dialog aria-label="Print" class="stack print-dialog" tabindex="-1" on.close={on.close()}>
      if @print is some(shown) {
        <PrintDetails survey={survey} print={shown} on.close={on.close()}/>
      }
      if @set_aside is some(report) {
        <SetAside survey={survey} report={report} on.close={on.close()}/>
      }
    </Dialog>
  }
}

view PrintDetails(survey: Survey, print: Print, on.close) {
  <DialogHeader
    title={print.name else "Not named yet"}
    subtitle={wording.title_for(print.place.foot, print.place.at)}
    on.close={on.close()}
  >
    <Footprint foot={print.place.foot} look={look_of(print)}/>
  </DialogHeader>
  if survey.may_decide { <NameForm survey={survey} print={print}/> }
  <ul class="list" tabindex="-1">
    for report in survey.reports if print.report_ids.has(report.id) {
      <ReportRow trackway_id={survey.trackway_id} report={report} may_decide={survey.may_decide}/>
    }
  </ul>
  if survey.may_decide { <JoinChoices survey={survey} print={print}/> }
}

view SetAside(survey: Survey, report: ListedReport, on.close) {
  :set_aside(reason) = report.standing else return

  <DialogHeader title="Set aside" subtitle={reason} on.close={on.close()}>
    <Footprint foot={report.sighting.foot} look={:unnamed}/>
  </DialogHeader>
  <ul class="list">
    <ReportRow trackway_id={survey.trackway_id} report={report} may_decide={survey.may_decide}/>
  </ul>
}
