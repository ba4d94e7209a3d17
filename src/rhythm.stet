// Works out an animal's usual step. All lengths are in centimeters. Nothing here knows of
// predictions, so none can feed into the step.
import ../share/measures { Foot }

pub type Length = Int where 0 <= it <= 200_000
pub type StepLength = Length where it >= 1

// Where a reported print lies.
pub data Place { at: Length, foot: Foot }

// `steps` has the distances that `usual_step` is the median of, in their order along the line.
pub data Rhythm { usual_step: StepLength, steps: List<StepLength> }

// `prints` are in their order along the line. There's no rhythm until two neighbors are of opposite
// feet, and don't overlap.
pub fn of(prints: [Place], print_length: StepLength) -> Rhythm? {
  claim (result is none)
    == not (any i in 1..prints.size { is_pace(prints[i - 1], prints[i], print_length) })

  // Each step was measured between two reported prints.
  claim if result is some(found) {
    every step in found.steps {
      any i in 1..prints.size {
        is_pace(prints[i - 1], prints[i], print_length) and step == prints[i].at - prints[i - 1].at
      }
    }
  }

  claim if result is some(found) {
    found.steps.size > 0
      and found.steps == single_steps(paces(prints, print_length))
      and found.usual_step == median(found.steps)
  }

  // The animal never treads on its last print.
  claim if result is some(found) { found.usual_step >= print_length }

  distances = paces(prints, print_length)
  if distances.is_empty() { return none }
  steps = single_steps(distances)
  Rhythm { usual_step: median(steps), steps }
}

spec fn is_pace(from: Place, to: Place, print_length: Int) -> Bool {
  from.foot != to.foot and to.at - from.at >= print_length
}

// The distances between neighbors of opposite feet, leaving out those that overlap.
fn paces(prints: [Place], print_length: StepLength) -> List<StepLength> {
  claim result
    == range_list(1, prints.size)
      .filter(i => is_pace(prints[i - 1], prints[i], print_length))
      .map(i => prints[i].at - prints[i - 1].at)

  var distances = List<StepLength>()
  for i in 1..prints.size {
    distance = Int(prints[i].at) - prints[i - 1].at
    if prints[i].foot != prints[i - 1].foot and distance >= print_length {
      distances.push(distance)
    }
  }

  distances
}

// Opposite feet may be three or five steps apart, with sand between. A first median tells those
// from single steps. It's one of the distances, so at least that one is kept.
fn single_steps(distances: [StepLength]) -> List<StepLength> {
  require distances.size > 0
  claim result == distances.filter(it => rounds_to(it, 1, lower_median(distances)))

  // If most of the distances are alike, then stray ones can't move the step away from them.
  claim every shortest: Length, longest: Length {
    if 2 * longest < 3 * shortest and are_mostly(distances, shortest, longest) {
      shortest <= median(result) <= longest
    }
  } by {
    middle_is_among_most(distances, lower_median(distances), shortest, longest)
    prove result.count(it => shortest <= it <= longest)
      == distances.count(it => shortest <= it <= longest)
    middle_is_among_most(result, median(result), shortest, longest)
  }

  rough_step = lower_median(distances)
  distances.filter(distance => steps_in(distance, rough_step) == 1)
}

fn lower_median(values: [StepLength]) -> StepLength {
  require values.size > 0
  claim values.has(result)
  claim 2 * values.count(value => value <= result) >= values.size
  claim 2 * values.count(value => value >= result) > values.size

  values.sorted()[(values.size - 1) / 2]
}

spec fn are_mostly(values: [Length], least: Int, most: Int) -> Bool {
  2 * values.count(it => least <= it <= most) > values.size
}

proof fn middle_is_among_most(values: [Length], middle: Int, least: Int, most: Int) {
  require are_mostly(values, least, most)
  require 2 * values.count(it => it <= middle) >= values.size
  require 2 * values.count(it => it >= middle) >= values.size
  claim least <= middle <= most
}

// The whole number of steps that's nearest to a distance.
pub fn steps_in(distance: Length, step: StepLength) -> Int {
  claim 2 * (result * step - distance).abs() <= step
  claim rounds_to(distance, result, step)

  (2 * Int(distance) + step) / (2 * Int(step))
}

// Whether `steps` is that number. Half a step is rounded up.
pub spec fn rounds_to(distance: Int, steps: Int, step: Int) -> Bool {
  (2 * steps - 1) * step <= 2 * distance < (2 * steps + 1) * step
}

// The middle value, or else halfway between the middle two, rounded up.
pub fn median(values: [Length]) -> Length {
  require values.size > 0
  claim 2 * values.count(value => value <= result) >= values.size
  claim 2 * values.count(value => value >= result) >= values.size

  in_order = values.sorted()
  (Int(in_order[(values.size - 1) / 2]) + in_order[values.size / 2] + 1) / 2
}
