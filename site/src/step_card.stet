// Shows the steps that the usual one is the median of.
import ../../share/fitting { tolerance_percent }
import ../../share/measures { in_meters }
import ../../src/rhythm { Rhythm }
import ./axis { Axis }

pub view StepCard(rhythm: Rhythm) {
  live counts = count_by_length(rhythm)
  live shortest = rhythm.steps.min() else rhythm.usual_step
  live longest = rhythm.steps.max() else rhythm.usual_step
  live axis = Axis(@shortest, @longest, 2)
  live tallest = @counts.values().max() else 1

  <h2>"The animal's rhythm"</h2>
  <figure class="card">
    <div class="bars" role="img" aria-label="How many steps there are of each length">
      for length, count in @counts {
        <span
          class="bar"
          style.left="{@axis.percent(length)}%"
          style.height="{100 * count / @tallest}%"
          title="{count.with_noun("step", "steps")} of {in_meters(length)}"
        ></span>
      }
      <span class="median" style.left="{@axis.percent(rhythm.usual_step)}%">
        <b>{in_meters(rhythm.usual_step)}</b>
      </span>
    </div>
    <figcaption>
      <p class="range">
        if @shortest == @longest {
          "Every step so far is {in_meters(@shortest)}."
        } else {
          "Steps run from {in_meters(@shortest)} to {in_meters(@longest)}."
        }
      </p>
      "The usual step is their median, and only reported prints count. A gap only gets predictions if steps within {tolerance_percent}% of it would fill the gap with left and right alternating."
    </figcaption>
  </figure>
}

fn count_by_length(rhythm: Rhythm) -> Map<Int, Int> {
  var counts = Map<Int, Int>()
  for step in rhythm.steps { counts.get_or_insert(step, 0) += 1 }
  counts
}
