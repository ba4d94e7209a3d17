// Reads the space between two neighboring prints, and predicts the prints that are missing there.
// All lengths are in centimeters.
import ../share/fitting { max_missing, tolerance_percent }
import ../share/measures { Foot }
import ./rhythm { Length, Place, StepLength, rounds_to, steps_in }

// Where a print may lie hidden. This isn't a Place, so it can't be passed to `rhythm.of`.
pub data Prediction { at: Length, foot: Foot }

pub type Reading =
  | overlap                   // The two prints are closer than the length of one.
  | one_step                  // Nothing is missing.
  | hidden(List<Prediction>)  // These prints would fit.
  | wrong_feet(missing: Int)  // That many would fit, but left and right wouldn't alternate.
  | crowded(missing: Int)     // That many would alternate, but they'd overlap.
  | uneven                    // No whole number of steps fits.
  | too_long                  // Small errors add up, so the steps can't be counted.

pub fn read(from: Place, to: Place, usual_step: StepLength, print_length: StepLength) -> Reading {
  require from.at <= to.at

  // Left and right alternate all the way from one reported print to the other, and no two prints
  // lie at one spot.
  claim if result is :hidden(missing) {
    missing.size > 0
      and follows(from.foot, from.at, missing[0].foot, missing[0].at)
      and (every i in 1..missing.size {
        follows(missing[i - 1].foot, missing[i - 1].at, missing[i].foot, missing[i].at)
      })
      and follows(missing[missing.size - 1].foot, missing[missing.size - 1].at, to.foot, to.at)
  }

  // Nobody is sent to dig where there's a print already, or twice in one place.
  claim if result is :hidden(missing) {
    (every print in missing { from.at + print_length <= print.at <= to.at - print_length })
      and (every i in 1..missing.size { missing[i - 1].at + print_length <= missing[i].at })
  }

  // The animal isn't made to leap or shuffle, and a slip of the pen can't bring a flood of prints.
  claim if result is :hidden(missing) {
    missing.size <= 8
      and 85 * (missing.size + 1) * usual_step
        <= 100 * (to.at - from.at)
        <= 115 * (missing.size + 1) * usual_step
  }

  // A gap that fits exactly always gets its prints.
  claim every count in 1..=8 {
    if to.at - from.at == (count + 1) * usual_step
        and usual_step >= print_length
        and (from.foot == to.foot) == (count % 2 == 1) {
      result is :hidden(missing) and missing.size == count
    }
  }

  // So does one that fits roughly, and no other.
  claim every count in 1..=8 {
    (result is :hidden(missing) and missing.size == count)
      == (to.at - from.at >= (count + 1) * print_length
        and rounds_to(to.at - from.at, count + 1, usual_step)
        and is_within_15_percent(to.at - from.at, (count + 1) * usual_step)
        and alternates(from.foot, count, to.foot))
  }

  // The predictions share their gap evenly, each to the nearest centimeter.
  claim if result is :hidden(missing) {
    every i, print in missing {
      2 * ((missing.size + 1) * (print.at - from.at) - (i + 1) * (to.at - from.at)).abs()
        <= missing.size + 1
    }
  }

  // The reason that the scientist is given for having no predictions is true.
  spec span = to.at - from.at
  claim (result is :overlap) == (span < print_length)
  claim match result {
    :overlap | :hidden(_) => true
    :one_step => rounds_to(span, 1, usual_step) and from.foot != to.foot
    :wrong_feet(count) =>
      rounds_to(span, count + 1, usual_step) and not alternates(from.foot, count, to.foot)
    :crowded(count) => rounds_to(span, count + 1, usual_step) and span < (count + 1) * print_length
    :uneven => every steps in 1..=9 {
      not (rounds_to(span, steps, usual_step) and is_within_15_percent(span, steps * usual_step))
    }
    :too_long => 2 * span >= 19 * usual_step
  }

  length: Length = to.at - from.at
  if length < print_length { return :overlap }

  steps = steps_in(length, usual_step)
  if steps == 0 { return :uneven }
  if steps - 1 > max_missing { return :too_long }
  if steps > 1 and not is_close(length, steps * usual_step) { return :uneven }
  if foot_after(from.foot, steps) != to.foot { return :wrong_feet(steps - 1) }
  if length < steps * print_length { return :crowded(steps - 1) }
  if steps == 1 { :one_step } else { :hidden(spread(from, length, steps)) }
}

spec fn follows(foot: Foot, at: Int, next_foot: Foot, next_at: Int) -> Bool {
  next_foot != foot and next_at > at
}

// Whether left and right alternate with this many prints between two others.
spec fn alternates(first: Foot, between: Int, last: Foot) -> Bool {
  (first == last) == (between % 2 == 1)
}

spec fn is_within_15_percent(length: Int, expected: Int) -> Bool {
  85 * expected <= 100 * length <= 115 * expected
}

fn is_close(length: Length, expected: Int) -> Bool {
  100 * (length - expected).abs() <= tolerance_percent * expected
}

fn foot_after(foot: Foot, steps: Int) -> Foot {
  if steps % 2 == 0 { foot } else { foot.other() }
}

// The prints between steps of equal length, each to the nearest centimeter.
fn spread(from: Place, length: Length, steps: Int) -> List<Prediction> {
  List.filled_by(steps - 1, i => Prediction {
    at: from.at + (2 * (i + 1) * length + steps) / (2 * steps),
    foot: foot_after(from.foot, i + 1),
  })
}

pub fn Reading.predictions(self) -> List<Prediction> {
  if self is :hidden(missing) { missing } else { [] }
}
