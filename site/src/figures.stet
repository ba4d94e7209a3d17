// A trackway's main figures.
import ../../share/measures { in_meters }
import ../../share/seasons
import ../../src/surveys { Survey }

// With fewer steps than this, one wrong report could decide the median.
const enough_steps = 3

pub view Figures(survey: Survey) {
  live trail = survey.trail
  live gap_count = @trail.gaps.count(gap => gap.reading is :hidden(_))
  live season_count = Set.of(survey.reports.map(it => seasons.of(it.sighting.seen_on))).size

  <dl class="stats">
    <div>
      <dt>"Usual step"</dt>
      if @trail.rhythm is some(rhythm) {
        steps = rhythm.steps.size.with_noun("step", "steps")
        <dd>{in_meters(rhythm.usual_step)}</dd>
        if rhythm.steps.size < enough_steps {
          <dd class="warning">"from only {steps}"</dd>
        } else {
          <dd>"from {steps}"</dd>
        }
      } else {
        <dd>"Unknown"</dd>
        <dd>"no step measured yet"</dd>
      }
    </div>
    <div>
      <dt>"Prints"</dt>
      <dd>"{@trail.prints.size}"</dd>
      <dd>"from {survey.reports.size.with_noun("report", "reports")}"</dd>
    </div>
    <div>
      <dt>"Predicted"</dt>
      <dd>"{survey.spots.size}"</dd>
      <dd>"in {@gap_count.with_noun("gap", "gaps")}"</dd>
    </div>
    <div><dt>"Seasons"</dt><dd>"{@season_count}"</dd></div>
    <div><dt>"Longest step allowed"</dt><dd>{in_meters(survey.longest_step)}</dd></div>
  </dl>
  if @trail.is_too_sparse {
    <p class="alert warning" role="status">
      "The prints are too far apart to give a step, so nothing is predicted. If the animal could take steps of over {in_meters(survey.longest_step)}, the scientist can raise the longest step."
    </p>
  }
}
