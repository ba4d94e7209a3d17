// One trackway.
import icons { Icon }
import widgets/tabs
import ../../src/surveys
import ../../src/trackways
import ./drawing { Drawing }
import ./figures { Figures }
import ./gaps_panel { GapsPanel }
import ./layout { Shell }
import ./print_dialog { PrintDialog }
import ./prints_table { PrintsTable }
import ./report_form { NewReportDialog }
import ./reports_table { ReportsTable }
import ./trackway_form { EditTrackwayDialog }

table Tab | label: Str {
  gaps    | "Gaps"
  prints  | "Prints"
  reports | "Reports"
}

view TrackwayScreen(id: Text, edit tab: Tab = :gaps) at "/trackways/{id}" in Shell {
  live details = await Server.trackways.details_of(id)
  live survey = await Server.surveys.of(id)
  var is_editing = false
  var is_reporting = false
  var open_report: Text? = none

  <title>{@details.name}</title>
  <header>
    <hgroup><h1>{@details.name}</h1><p>{@details.animal}</p></hgroup>
    if @survey.may_decide {
      <button class="ghost" on.click={@is_editing = true}><Icon name={icons.pencil}/>"Edit"</button>
    }
    <button class="primary" on.click={@is_reporting = true}>
      <Icon name={icons.plus}/>"Report a print"
    </button>
  </header>
  if not @details.directions.is_blank() {
    <p class="directions"><Icon name={icons.map_pin}/>{@details.directions}</p>
  }
  <Figures survey={@survey}/>
  <Drawing survey={@survey} on.open={@open_report = value}/>
  <tabs.Tabs id="lists" aria-label="Lists" items={Tab.all} selected={@tab} on.select={@tab = value}>
    view label(item) { {item.label} }
  </tabs.Tabs>
  <tabs.Panel id="lists">
    match @tab {
      :gaps => <GapsPanel trail={@survey.trail}/>
      :prints => <PrintsTable survey={@survey} on.open={@open_report = value}/>
      :reports => <ReportsTable reports={@survey.reports} on.open={@open_report = value}/>
    }
  </tabs.Panel>
  if @open_report is some(report_id) {
    <PrintDialog
      survey={@survey}
      report_id={report_id}
      key={report_id}
      on.close={@open_report = none}
    />
  }
  if @is_reporting {
    <NewReportDialog trackway_id={id} on.close={@is_reporting = false}/>
  }
  if @is_editing {
    <EditTrackwayDialog id={id} details={@details} on.close={@is_editing = false}/>
  }
}
