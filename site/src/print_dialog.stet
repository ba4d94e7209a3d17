// One print, with its reports.
import icons { Icon }
import widgets/dialog { Dialog }
import ../../share/measures { in_meters }
import ../../src/surveys { Survey }
import ./footprint { Footprint, look_of }
import ./joining { JoinChoices }
import ./naming { NameForm }
import ./report_row { ReportRow }

// This shows the print that a report is of. It has nothing to show once that's withdrawn.
pub view PrintDialog(survey: Survey, report_id: Text, on.close) {
  print = survey.trail.prints.first_where(it => it.report_ids.has(report_id)) else return

  <Dialog aria-label="Print" class="stack print-dialog" on.close={on.close()}>
    <header class="row">
      <Footprint foot={print.place.foot} look={look_of(print)}/>
      <hgroup>
        <h2>{print.name else "Not named yet"}</h2>
        <p>"{print.place.foot.label()} print at {in_meters(print.place.at)}"</p>
      </hgroup>
      <button class="icon ghost end" aria-label="Close" on.click={on.close()}>
        <Icon name={icons.x}/>
      </button>
    </header>
    if survey.may_decide { <NameForm survey={survey} print={print}/> }
    <ul class="list" tabindex="-1">
      for report in survey.reports if print.report_ids.has(report.id) {
        <ReportRow trackway_id={survey.trackway_id} report={report} may_decide={survey.may_decide}/>
      }
    </ul>
    if survey.may_decide { <JoinChoices survey={survey} print={print}/> }
  </Dialog>
}
