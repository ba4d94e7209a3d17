// The prints that the scientist hasn't named yet.
import ../../src/surveys { Survey }
import ../../src/trail { Print }
import ./footprint { Footprint }
import ./joining { JoinButton, candidates, distance_between, overlap }
import ./naming { NameForm }
import ./wording

pub view ReviewPanel(survey: Survey, on.open: Text) {
  live unnamed = survey.trail.prints.filter(print => print.name is none)

  if @unnamed.is_empty() { <p class="empty">"Every reported print has a name."</p> }
  <ul class="list review" tabindex="-1">
    for print in @unnamed {
      <ReviewRow survey={survey} print={print} on.open={on.open(print.id)}/>
    }
  </ul>
}

view ReviewRow(survey: Survey, print: Print, on.open) {
  live twin = candidates(survey, print).first_where(other => overlap(survey, print, other))

  <li>
    <Footprint foot={print.place.foot} look={:unnamed}/>
    <div>
      <button class="link" on.click={on.open()}>
        {wording.title_for(print.place.foot, print.place.at)}
      </button>
      if survey.reports.first_where(it => it.id == print.id) is some(report) {
        <small>{wording.byline(report)}</small>
        if not report.sighting.note.is_blank() { <q>{report.sighting.note}</q> }
      }
    </div>
    if @twin is some(other) {
      <span class="badge warning">
        "{distance_between(print, other)} cm from {other.name else "another"}"
      </span>
      // A decision on another row may name `other`, which makes this a new question, and not one
      // that has changed behind the scientist's back.
      <JoinButton
        survey={survey}
        print={print}
        other={other}
        key={(other.id, other.name, other.report_ids.size)}
      />
    } else {
      <NameForm survey={survey} print={print}/>
    }
  </li>
}
