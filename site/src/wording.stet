// How the screens speak of prints and gaps.
import locale
import time
import ../../share/fitting { max_missing, tolerance_percent }
import ../../share/measures { Foot, in_meters }
import ../../src/trail { Gap, Print }

// As in "left print at 4.20 m".
pub fn foot_at(foot: Foot, at: Int) -> Text { "{foot.name} print at {in_meters(at)}" }

// The same for a heading, as in "Left print at 4.20 m".
pub fn title_for(foot: Foot, at: Int) -> Text { "{foot.label()} print at {in_meters(at)}" }

// As in "P4, left print at 4.20 m".
pub fn describe(print: Print) -> Text {
  place = foot_at(print.place.foot, print.place.at)
  if print.name is some(name) { "{name}, {place}" } else { place }
}

pub fn byline(ranger: Str, seen_on: time.Date) -> Text { "{ranger}, {locale.date(seen_on)}" }

pub fn span_of(gap: Gap) -> Text {
  "{in_meters(gap.from.place.at)} to {in_meters(gap.to.place.at)}"
}

// Says why a gap has its predictions, or why it has none.
pub fn reason_for(gap: Gap) -> Text {
  (from, to) = (gap.from.place, gap.to.place)
  length = Int(to.at) - from.at
  match gap.reading {
    :one_step => "These are one step apart."
    :hidden(missing) => {
      steps = missing.size + 1
      "{in_meters(length)} makes {steps} steps of {in_meters((length + steps / 2) / steps)}."
    }
    :overlap if from.foot == to.foot =>
      "Two {from.foot.name} prints overlap, and may be the same one."
    :overlap => "A left and a right print overlap. One may have been given the wrong foot."
    :wrong_feet(0) => "Two {from.foot.name} prints are only one step apart."
    :wrong_feet(missing) => "There's room for {missing.with_noun("print", "prints")}, but left and right wouldn't alternate."
    :crowded(missing) =>
      "With {missing.with_noun("print", "prints")} here, the steps would be shorter than a print."
    :uneven => "{in_meters(length)} isn't within {tolerance_percent}% of the nearest whole number of usual steps."
    :too_long => "More than {max_missing} prints would be missing, which is too many to count."
  }
}
