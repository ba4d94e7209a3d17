// The prints that the scientist hasn't named yet.
import extra/data_table/pagination { Pagination }
import ../../src/surveys { Survey }
import ../../src/trail { Print }
import ./footprint { Footprint }
import ./joining { JoinButton, candidates, distance_between, overlap }
import ./naming { NameForm }
import ./wording

const page_size = 25

pub view ReviewPanel(survey: Survey, on.open: Text) {
  var wanted_page = 1
  live unnamed = survey.trail.prints.filter(print => print.name is none)
  live page_count = max(@unnamed.size.ceil_div(page_size), 1)

  // The last page goes once its prints have been named.
  live page = min(@wanted_page, @page_count)

  if @unnamed.is_empty() { <p class="empty">"There's no print waiting for a name."</p> }
  <ul class="list review" tabindex="-1">
    for i, print in @unnamed if i / page_size + 1 == @page {
      <ReviewRow survey={survey} print={print} on.open={on.open(print.id)}/>
    }
  </ul>
  if @page_count > 1 {
    <Pagination page={@page} page_count={@page_count} on.change={@wanted_page = value}/>
  }
}

view ReviewRow(survey: Survey, print: Print, on.open) {
  live twin = candidates(survey, print).first_where(other => overlap(survey, print, other))

  <li>
    <Footprint foot={print.place.foot} look={:unnamed}/>
    <div>
      <button class="link" on.click={on.open()}>
        {wording.title_for(print.place.foot, print.place.at)}
      </button>
      if survey.reports.first_where(it => it.id == print.id) is some(report) {
        <small>{wording.byline(report)}</small>
        if not report.sighting.note.is_blank() { <q>{report.sighting.note}</q> }
      }
    </div>
    if @twin is some(other) {
      <span class="badge warning">
        "{distance_between(print, other)} cm from {other.name else "another"}"
      </span>
      // A decision on another row may name `other`, which makes this a new question, and not one
      // that has changed behind the scientist's back.
      <JoinButton
        survey={survey}
        print={print}
        other={other}
        key={(other.id, other.name, other.report_ids.size)}
      />
    } else {
      <NameForm survey={survey} print={print}/>
    }
  </li>
}
