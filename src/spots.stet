// Matches the scientist's checks with a trackway as it is now. A check is of a place, and not of a
// prediction, since each new report can move a prediction a little, or end it.
import ../share/measures { Foot }
import ../share/places
import ../share/predictions { ListedCheck, Spot }
import ./records { Check }
import ./trail { Print, Trail, predictions_in }

pub fn listed(id: Str, saved: Check) -> ListedCheck {
  Check { at, foot, verdict, note, made_at } = saved
  ListedCheck { id, at, foot, verdict, note, made_at }
}

// A check of a place where nothing is predicted now. `found` is the print that has turned up there.
pub data PastCheck { checked: ListedCheck, found: Print? }

pub fn of(trail: Trail, checks: [ListedCheck], print_length: Int) -> List<Spot> {
  // Whatever has been checked, the spots are the gaps' predictions, with none added, moved or lost.
  claim are_predicted_by(trail, result)

  claim every spot in result { has_its_checks(spot, checks, print_length) }

  predictions = trail.gaps.flat_map(gap => gap.reading.predictions())
  predictions.map(prediction => with_checks(prediction.at, prediction.foot, checks, print_length))
}

fn with_checks(at: Int, foot: Foot, checks: [ListedCheck], print_length: Int) -> Spot {
  claim result.at == at and result.foot == foot and has_its_checks(result, checks, print_length)

  near = checks.filter(check => lies_at(check, foot, at, print_length))
  checked = copy near.max_by(check => check.made_at)
  Spot { at, foot, checked, earlier: near.filter(check => check != checked) }
}

// A spot has just the checks of its foot that overlap it. It goes by the latest, so rangers are
// never given a verdict that the scientist has since gone back on.
spec fn has_its_checks(spot: Spot, checks: [ListedCheck], print_length: Int) -> Bool {
  (every check: ListedCheck {
    (spot.checked == check or spot.earlier.has(check))
      == (checks.has(check) and overlaps(check, spot.foot, spot.at, print_length))
  })
    and every check in spot.earlier {
      spot.checked is some(latest) and check.made_at <= latest.made_at
    }
}

pub spec fn are_predicted_by(trail: Trail, spots: [Spot]) -> Bool {
  predictions = predictions_in(trail.gaps)
  spots.size == predictions.size and every i, spot in spots {
    spot.at == predictions[i].at and spot.foot == predictions[i].foot
  }
}

pub fn past_checks(
  trail: Trail,
  spots: [Spot],
  checks: [ListedCheck],
  print_length: Int,
) -> List<PastCheck> {
  // No check drops out of sight, since a spot has all those that overlap it.
  claim every check in checks {
    spots.any(spot => overlaps(check, spot.foot, spot.at, print_length))
      or result.any(past => past.checked == check)
  }

  // A check isn't said to be past while a print is still predicted there.
  claim every past in result {
    not spots.any(spot => overlaps(past.checked, spot.foot, spot.at, print_length))
  }

  // A check is said to be found just if a reported print of its foot overlaps it.
  claim every past in result {
    match past.found {
      some(print) => trail.prints.has(print)
        and overlaps(past.checked, print.place.foot, print.place.at, print_length)
      none =>
        not trail.prints.any(it => overlaps(past.checked, it.place.foot, it.place.at, print_length))
    }
  }

  lapsed = checks.filter(it => not spots.any(spot => lies_at(it, spot.foot, spot.at, print_length)))
  lapsed.map(checked => {
    near = trail.prints.filter(it => lies_at(checked, it.place.foot, it.place.at, print_length))
    PastCheck { checked, found: near.min_by(print => (print.place.at - checked.at).abs()) }
  })
}

fn lies_at(check: ListedCheck, foot: Foot, at: Int, print_length: Int) -> Bool {
  check.foot == foot and places.overlap(check.at, at, print_length)
}

spec fn overlaps(check: ListedCheck, foot: Foot, at: Int, print_length: Int) -> Bool {
  check.foot == foot and at - print_length < check.at < at + print_length
}
