// One trackway: its figures, its drawing, and the lists behind them.
import icons { Icon }
import widgets/tabs
import ../../share/predictions { Spot }
import ../../src/surveys { Survey }
import ../../src/trackways
import ./drawing { Drawing }
import ./figures { Figures }
import ./gaps_panel { GapsPanel }
import ./layout { Shell }
import ./own_reports
import ./print_dialog { PrintDialog }
import ./prints_table { PrintsTable }
import ./report_form { NewReportDialog }
import ./reports_table { ReportsTable }
import ./review_panel { ReviewPanel }
import ./spot_dialog { SpotDialog }
import ./trackway_form { EditTrackwayDialog }

table Tab | label: Str {
  gaps    | "Gaps"
  review  | "To review"
  prints  | "Prints"
  reports | "Reports"
}

type Popup = editor | new_report | print(report_id: Text) | spot(opened: Spot)

view TrackwayScreen(id: Text, edit tab: Tab = :gaps) at "/trackways/{id}" in Shell {
  live details = await Server.trackways.details_of(id)
  live survey = await Server.surveys.of(id)
  var popup: Popup? = none

  <title>{@details.name}</title>
  <header>
    <hgroup><h1>{@details.name}</h1><p>{@details.animal}</p></hgroup>
    if @survey.may_decide {
      <button class="ghost" on.click={@popup = :editor}><Icon name={icons.pencil}/>"Edit"</button>
    }
    <a class="button ghost" href="/trackways/{id}/sheet">
      <Icon name={icons.printer}/>"Field sheet"
    </a>
    if not own_reports.of(@survey).is_empty() {
      <a class="button ghost" href="/trackways/{id}/shift">
        <Icon name={icons.move_horizontal}/>"Shift a day"
      </a>
    }
    <a class="button" href="/trackways/{id}/day">
      <Icon name={icons.notebook_pen}/>"Report a day"
    </a>
    <button class="primary" on.click={@popup = :new_report}>
      <Icon name={icons.plus}/>"Report a print"
    </button>
  </header>
  if not @details.directions.is_blank() {
    <p class="directions"><Icon name={icons.map_pin}/>{@details.directions}</p>
  }
  <Figures survey={@survey}/>
  <Drawing survey={@survey} on.print={@popup = :print(value)} on.spot={@popup = :spot(value)}/>
  <Lists survey={@survey} tab={edit @tab} on.open={@popup = value}/>

  match @popup {
    none => {}
    some(:editor) => <EditTrackwayDialog id={id} details={@details} on.close={@popup = none}/>
    some(:new_report) => <NewReportDialog trackway_id={id} on.close={@popup = none}/>
    some(:print(report_id)) => {
      <PrintDialog survey={@survey} report_id={report_id} key={report_id} on.close={@popup = none}/>
    }
    some(:spot(opened)) => {
      <SpotDialog
        survey={@survey}
        opened={opened}
        on.found={@popup = :new_report}
        on.close={@popup = none}
      />
    }
  }
}

view Lists(survey: Survey, edit tab: Tab, on.open: Popup) {
  live offered = Tab.all.filter(it => it != :review or survey.may_decide)
  live shown = if @offered.has(@tab) { @tab } else { Tab.gaps }
  live unnamed = survey.trail.prints.count(print => print.name is none)

  <tabs.Tabs
    id="lists"
    aria-label="Lists"
    items={@offered}
    selected={@shown}
    on.select={@tab = value}
  >
    view label(item) {
      {item.label}
      if item is :review and @unnamed > 0 { <span class="badge primary">"{@unnamed}"</span> }
    }
  </tabs.Tabs>
  <tabs.Panel id="lists">
    match @shown {
      :gaps => <GapsPanel survey={survey} on.open={on.open(:spot(value))}/>
      :review => <ReviewPanel survey={survey} on.open={on.open(:print(value))}/>
      :prints => <PrintsTable survey={survey} on.open={on.open(:print(value))}/>
      :reports => <ReportsTable survey={survey} on.open={on.open(:print(value))}/>
    }
  </tabs.Panel>
}
