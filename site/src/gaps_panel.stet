// The gaps where prints may lie hidden, and those that don't fit the animal's rhythm.
import icons { Icon }
import ../../src/gaps { Prediction }
import ../../src/trail { Gap, Trail }
import ./wording

pub view GapsPanel(trail: Trail) {
  live fitting = trail.gaps.filter(gap => gap.reading is :hidden(_))
  live puzzling = trail.gaps.filter(gap => gap.reading is not :hidden(_))

  <div class="stack">
    <h2>"Where prints may be hidden"</h2>
    if trail.rhythm is none {
      <p class="empty">
        "Predictions begin once a left print and a right one are reported side by side."
      </p>
    } else if @fitting.is_empty() {
      <p class="empty">"No gap has room for missing prints that would fit."</p>
    }
    for gap in @fitting key gap.from.id { <FittingGap gap={gap}/> }

    if not @puzzling.is_empty() {
      <h2>"Worth a second look"</h2>
      <ul class="list puzzles">
        for gap in @puzzling key gap.from.id {
          <li>
            <Icon name={icons.triangle_alert} class="warning"/>
            <div><b>{wording.span_of(gap)}</b><small>{wording.reason_for(gap)}</small></div>
          </li>
        }
      </ul>
    }
  </div>
}

view FittingGap(gap: Gap) {
  :hidden(missing) = gap.reading else return

  <article class="card gap">
    <header><h3>{wording.span_of(gap)}</h3><p class="muted">{wording.reason_for(gap)}</p></header>
    <ul class="list">
      for prediction in missing key prediction.at { <PredictionRow prediction={prediction}/> }
    </ul>
  </article>
}

view PredictionRow(prediction: Prediction) {
  <li><div><b>{wording.title_for(prediction.foot, prediction.at)}</b></div></li>
}
