// Works out an animal's usual step. All lengths are in centimeters. Nothing here knows of
// predictions, so none can feed into the step.
import ../share/measures { Foot }

pub type Length = Int where 0 <= it <= 200_000
pub type StepLength = Length where it >= 1

// Where a reported print lies.
pub data Place { at: Length, foot: Foot }

// `steps` has the distances that `usual_step` is the median of, in their order along the line.
pub data Rhythm { usual_step: StepLength, steps: List<StepLength> }

// `prints` are in their order along the line. There's no rhythm until two neighboring runs are of
// opposite feet, don't overlap, and are no further apart than the longest step.
pub fn of(prints: [Place], print_length: StepLength, longest_step: StepLength) -> Rhythm? {
  claim (result is none) == every i in 1..prints.size {
    if is_pace(prints[i - 1], prints[i], print_length) {
      pace_to(prints, i, print_length) > longest_step
    }
  }

  // Each step was measured between two neighboring runs of reported prints.
  claim if result is some(found) {
    every step in found.steps {
      any i in 1..prints.size {
        is_pace(prints[i - 1], prints[i], print_length) and step == pace_to(prints, i, print_length)
      }
    }
  }

  claim if result is some(found) {
    found.steps.size > 0
      and found.steps == single_steps(paces(prints, print_length).filter(it => it <= longest_step))
      and found.usual_step == median(found.steps)
  }

  // The animal never treads on its last print, and never takes a longer step than it could.
  claim if result is some(found) { print_length <= found.usual_step <= longest_step }

  measured = paces(prints, print_length)
  distances = measured.filter(distance => distance <= longest_step)
  if distances.is_empty() { return none }
  steps = single_steps(distances)
  prove every step in steps { measured.has(step) and print_length <= step <= longest_step }
  Rhythm { usual_step: median(steps), steps }
}

// Whether there would be a rhythm if the longest step were longer.
pub fn are_too_far_apart(
  prints: [Place],
  print_length: StepLength,
  longest_step: StepLength,
) -> Bool {
  claim result
    == (of(prints, print_length, longest_step) is none
      and any i in 1..prints.size { is_pace(prints[i - 1], prints[i], print_length) })

  paces(prints, print_length).min() is some(shortest) and shortest > longest_step
}

spec fn is_pace(from: Place, to: Place, print_length: Int) -> Bool {
  from.foot != to.foot and to.at - from.at >= print_length
}

// From the middle of the run that's before a print to the middle of its own.
spec fn pace_to(prints: [Place], position: Int, print_length: StepLength) -> Int {
  middle_of_run(prints, position, print_length) - middle_of_run(prints, position - 1, print_length)
}

// The distances between neighboring runs of opposite feet, leaving out those that overlap.
fn paces(prints: [Place], print_length: StepLength) -> List<StepLength> {
  claim result
    == range_list(1, prints.size)
      .filter(i => is_pace(prints[i - 1], prints[i], print_length))
      .map(i => pace_to(prints, i, print_length))
  claim every distance in result { distance >= print_length }
  claim every i in 1..prints.size {
    if is_pace(prints[i - 1], prints[i], print_length) {
      result.any(distance => distance == pace_to(prints, i, print_length))
    }
  }

  claim result.is_empty()
    == not (any i in 1..prints.size { is_pace(prints[i - 1], prints[i], print_length) })

  var distances = List<StepLength>()
  for i in 1..prints.size {
    invariant distances
      == range_list(1, i)
        .filter(j => is_pace(prints[j - 1], prints[j], print_length))
        .map(j => pace_to(prints, j, print_length))

    (last, next) = (prints[i - 1], prints[i])
    if next.foot != last.foot and Int(next.at) - last.at >= print_length {
      from = middle_of_run(prints, i - 1, print_length)
      distances.push(middle_of_run(prints, i, print_length) - from)
    }
  }

  distances
}

// A run is neighboring prints of one foot that each overlap the next. They may be reports of one
// print, which only the scientist can say, so they're measured together and stay separate.
spec fn is_run(prints: [Place], start: Int, end: Int, print_length: Int) -> Bool {
  0 <= start < end <= prints.size
    and (every i in start + 1..end { continues_run(prints, i, print_length) })
    and not continues_run(prints, start, print_length)
    and not continues_run(prints, end, print_length)
}

spec fn continues_run(prints: [Place], position: Int, print_length: Int) -> Bool {
  0 < position < prints.size
    and prints[position].foot == prints[position - 1].foot
    and 0 <= prints[position].at - prints[position - 1].at < print_length
}

// Where the run that has the print at this position starts and ends.
fn run_around(prints: [Place], position: Int, print_length: StepLength) -> (Int, Int) {
  require 0 <= position < prints.size
  claim is_run(prints, result.0, result.1, print_length) and result.0 <= position < result.1
  claim every i in result.0..result.1 {
    prints[result.0].at <= prints[i].at <= prints[result.1 - 1].at
  }

  var start = position, end = position + 1
  while start > 0 and may_repeat(prints[start - 1], prints[start], print_length) { start -= 1 }
  while end < prints.size and may_repeat(prints[end - 1], prints[end], print_length) { end += 1 }
  (start, end)
}

fn may_repeat(last: Place, next: Place, print_length: Int) -> Bool {
  next.foot == last.foot and last.at <= next.at < last.at + print_length
}

fn middle_of_run(prints: [Place], position: Int, print_length: StepLength) -> Length {
  require 0 <= position < prints.size
  spec run = run_around(prints, position, print_length)
  claim 2 * prints[run.0..run.1].count(print => print.at <= result) >= run.1 - run.0
  claim 2 * prints[run.0..run.1].count(print => print.at >= result) >= run.1 - run.0

  // It's no earlier than the run's first print, and no later than its last.
  claim continues_run(prints, position, print_length) or prints[position].at <= result
  claim continues_run(prints, position + 1, print_length) or result <= prints[position].at

  (start, end) = run_around(prints, position, print_length)
  median(prints[start..end].map(print => print.at))
}

// Opposite feet may be three or five steps apart, with sand between. A first median tells those
// from single steps. It's one of the distances, so at least that one is kept.
fn single_steps(distances: [StepLength]) -> List<StepLength> {
  require distances.size > 0
  claim result == distances.filter(it => rounds_to(it, 1, lower_median(distances)))

  // If most of the distances are alike, then stray ones can't move the step away from them.
  claim every shortest: Length, longest: Length {
    if 2 * longest < 3 * shortest and are_mostly(distances, shortest, longest) {
      shortest <= median(result) <= longest
    }
  } by {
    middle_is_among_most(distances, lower_median(distances), shortest, longest)

    // All of those are kept, so they're most of the result too.
    prove result.count(it => shortest <= it <= longest)
      == distances.count(it => shortest <= it <= longest)
    middle_is_among_most(result, median(result), shortest, longest)
  }

  rough_step = lower_median(distances)
  distances.filter(distance => steps_in(distance, rough_step) == 1)
}

fn lower_median(values: [StepLength]) -> StepLength {
  require values.size > 0
  claim values.has(result)
  claim 2 * values.count(value => value <= result) >= values.size
  claim 2 * values.count(value => value >= result) > values.size

  values.sorted()[(values.size - 1) / 2]
}

spec fn are_mostly(values: [Length], least: Int, most: Int) -> Bool {
  2 * values.count(it => least <= it <= most) > values.size
}

proof fn middle_is_among_most(values: [Length], middle: Int, least: Int, most: Int) {
  require are_mostly(values, least, most)
  require 2 * values.count(it => it <= middle) >= values.size
  require 2 * values.count(it => it >= middle) >= values.size
  claim least <= middle <= most
}

// The whole number of steps that's nearest to a distance.
pub fn steps_in(distance: Length, step: StepLength) -> Int {
  claim 2 * (result * step - distance).abs() <= step
  claim rounds_to(distance, result, step)

  (2 * Int(distance) + step) / (2 * Int(step))
}

// Whether `steps` is that number. Half a step is rounded up.
pub spec fn rounds_to(distance: Int, steps: Int, step: Int) -> Bool {
  (2 * steps - 1) * step <= 2 * distance < (2 * steps + 1) * step
}

// The middle value, or else halfway between the middle two, rounded up.
pub fn median(values: [Length]) -> Length {
  require values.size > 0
  claim 2 * values.count(value => value <= result) >= values.size
  claim 2 * values.count(value => value >= result) >= values.size

  in_order = values.sorted()
  (Int(in_order[(values.size - 1) / 2]) + in_order[values.size / 2] + 1) / 2
}
