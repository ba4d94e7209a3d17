// The gaps where prints may lie hidden, and those that don't fit the animal's rhythm.
import icons { Icon }
import ../../share/measures { in_meters }
import ../../share/predictions { Spot }
import ../../src/spots { PastCheck }
import ../../src/surveys { Survey }
import ../../src/trail { Gap }
import ./footprint { Footprint }
import ./spot_dialog { CheckNote, ClearButton, VerdictBadge }
import ./step_card { StepCard }
import ./wording

// `on.open` gets the prediction that's pressed.
pub view GapsPanel(survey: Survey, on.open: Spot) {
  live fitting = survey.trail.gaps.filter(gap => gap.reading is :hidden(_))
  live puzzling = survey.trail.gaps.filter(gap => gap.reading is not :hidden(_))

  <div class="columns gaps">
    <div class="wide stack">
      <h2>"Where prints may be hidden"</h2>
      if survey.trail.rhythm is none {
        <p class="empty">
          "Predictions begin once a left print and a right one have been reported a step apart."
        </p>
      } else if @fitting.is_empty() {
        <p class="empty">"No gap has room for missing prints that would fit."</p>
      }
      for gap in @fitting key gap.from.id {
        <FittingGap survey={survey} gap={gap} on.open={on.open(value)}/>
      }
      if not survey.past_checks.is_empty() {
        <h2>"Earlier predictions"</h2>
        <ul class="list past">
          for past in survey.past_checks key past.checked.id {
            <PastRow survey={survey} past={past}/>
          }
        </ul>
      }
    </div>
    <div class="stack">
      if survey.trail.rhythm is some(rhythm) { <StepCard rhythm={rhythm}/> }
      if not @puzzling.is_empty() { <Puzzles gaps={@puzzling}/> }
    </div>
  </div>
}

view FittingGap(survey: Survey, gap: Gap, on.open: Spot) {
  <article class="card gap">
    <header>
      <h3>{wording.span_of(gap)}</h3>
      <p class="muted">{wording.reason_for(gap)}</p>
    </header>
    <ul class="list">
      for spot in survey.spots if gap.from.place.at < spot.at < gap.to.place.at {
        <SpotRow spot={spot} may_decide={survey.may_decide} on.open={on.open(spot)}/>
      }
    </ul>
  </article>
}

view SpotRow(spot: Spot, may_decide: Bool, on.open) {
  live verb = if may_decide { "Check" } else { "Open" }

  <li>
    <Footprint foot={spot.foot} look={:predicted}/>
    <div>
      <b>{wording.title_for(spot.foot, spot.at)}</b>
      if spot.checked is some(check) { <CheckNote check={check}/> }
    </div>
    <VerdictBadge check={spot.checked}/>
    <button
      class="small"
      aria-label="{@verb} the {wording.foot_at(spot.foot, spot.at)}"
      on.click={on.open()}
    >
      {@verb}
    </button>
  </li>
}

view PastRow(survey: Survey, past: PastCheck) {
  live check = past.checked

  <li>
    <Footprint foot={@check.foot} look={if past.found is none { :predicted } else { :named }}/>
    <div><b>{wording.title_for(@check.foot, @check.at)}</b><CheckNote check={@check}/></div>
    if past.found is some(print) {
      <span class="badge success">"Found at {in_meters(print.place.at)}"</span>
    } else {
      <span class="badge">"No longer predicted"</span>
    }
    if survey.may_decide {
      <ClearButton trackway_id={survey.trackway_id} check={@check}/>
    }
  </li>
}

view Puzzles(gaps: List<Gap>) {
  <h2>"Worth a second look"</h2>
  <ul class="list puzzles">
    for gap in gaps key gap.from.id {
      <li>
        <Icon name={icons.triangle_alert} class="warning"/>
        <div><b>{wording.span_of(gap)}</b><small>{wording.reason_for(gap)}</small></div>
      </li>
    }
  </ul>
}
