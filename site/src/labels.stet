// What a day's line looks like beside the trackway as it stands. The server never hears of a label.
import ../../share/measures { Foot }
import ../../share/places
import ../../share/predictions { spot_at }
import ../../src/surveys { Survey }

pub table Label  | words: Str       | tone: Literal {
  check_the_foot | "Check the foot" | "warning"
  seen_before    | "Seen before"    | ""
  as_predicted   | "As predicted"   | "success"
  new            | "New"            | "primary"
}

pub fn of(survey: Survey, foot: Foot, at: Int) -> Label {
  spec is_on_other_foot = has_print_near(survey, if foot is :left { :right } else { :left }, at)
  spec is_on_own_foot = has_print_near(survey, foot, at)
  spec is_predicted = any spot in survey.spots {
    spot.foot == foot and at - survey.print_length < spot.at < at + survey.print_length
  }

  claim (result is :check_the_foot) == is_on_other_foot
  claim (result is :seen_before) == (is_on_own_foot and not is_on_other_foot)
  claim (result is :as_predicted) == (is_predicted and not is_on_own_foot and not is_on_other_foot)

  overlapped =
    survey.trail.prints.filter(it => places.overlap(it.place.at, at, survey.print_length))
  if overlapped.any(print => print.place.foot != foot) { return :check_the_foot }
  if not overlapped.is_empty() { return :seen_before }
  if spot_at(survey.spots, foot, at, survey.print_length) is not none { return :as_predicted }
  :new
}

spec fn has_print_near(survey: Survey, foot: Foot, at: Int) -> Bool {
  any print in survey.trail.prints {
    print.place.foot == foot
      and at - survey.print_length < print.place.at < at + survey.print_length
  }
}
