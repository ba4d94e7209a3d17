// Matches the scientist's checks with a trackway as it is now. A check is of a place, and not of a
// prediction, since each new report can move a prediction a little, or end it.
import ../share/measures { Foot }
import ./records { Check, Verdict }
import ./trail { Print, Trail, predictions_in }

pub data ListedCheck {
  key id: Text,
  at: Int,
  foot: Foot,
  verdict: Verdict,
  note: Text,
  made_at: Moment,
}

pub fn ListedCheck.new(id: Str, saved: Check) -> ListedCheck {
  Check { at, foot, verdict, note, made_at } = saved
  ListedCheck { id, at, foot, verdict, note, made_at }
}

// A predicted print, with the scientist's check of it if there has been one.
pub data Spot { key at: Int, foot: Foot, checked: ListedCheck? }

// A check of a place where nothing is predicted now. `found` is the print that has turned up there.
pub data PastCheck { checked: ListedCheck, found: Print? }

pub fn of(trail: Trail, checks: [ListedCheck], print_length: Int) -> List<Spot> {
  // Whatever has been checked, the spots are the gaps' predictions, with none added, moved or lost.
  claim are_predicted_by(trail, result)

  // A spot has a check just if one of its foot overlaps it.
  claim every spot in result {
    match spot.checked {
      some(check) => checks.has(check) and overlaps(check, spot.foot, spot.at, print_length)
      none => not checks.any(check => overlaps(check, spot.foot, spot.at, print_length))
    }
  }

  // Rangers are never given a verdict that the scientist has since gone back on.
  claim every spot in result {
    every check in checks {
      if overlaps(check, spot.foot, spot.at, print_length) {
        spot.checked is some(latest) and check.made_at <= latest.made_at
      }
    }
  }

  trail.gaps.flat_map(gap => gap.reading.predictions()).map(prediction => {
    (at, foot) = (prediction.at, prediction.foot)
    checked = checks.last_where(check => is_of(check, foot, at, print_length))
    Spot { at, foot, checked }
  })
}

pub spec fn are_predicted_by(trail: Trail, spots: [Spot]) -> Bool {
  predictions = predictions_in(trail.gaps)
  spots.size == predictions.size and every i, spot in spots {
    spot.at == predictions[i].at and spot.foot == predictions[i].foot
  }
}

pub fn past_checks(
  trail: Trail,
  spots: [Spot],
  checks: [ListedCheck],
  print_length: Int,
) -> List<PastCheck> {
  // No check drops out of sight.
  claim every check in checks {
    spots.any(spot => spot.checked?.id == check.id) or result.any(past => past.checked == check)
  }

  // A check isn't said to be past while a print is still predicted there.
  claim every past in result {
    not spots.any(spot => overlaps(past.checked, spot.foot, spot.at, print_length))
  }

  // A check is said to be found just if a reported print of its foot overlaps it.
  claim every past in result {
    match past.found {
      some(print) => trail.prints.has(print)
        and overlaps(past.checked, print.place.foot, print.place.at, print_length)
      none =>
        not trail.prints.any(it => overlaps(past.checked, it.place.foot, it.place.at, print_length))
    }
  }

  checks.filter(saved => not spots.any(spot => spot.checked?.id == saved.id)).map(checked => {
    near = trail.prints.filter(it => is_of(checked, it.place.foot, it.place.at, print_length))
    PastCheck { checked, found: near.min_by(print => (print.place.at - checked.at).abs()) }
  })
}

fn is_of(check: ListedCheck, foot: Foot, at: Int, print_length: Int) -> Bool {
  check.foot == foot and (check.at - at).abs() < print_length
}

spec fn overlaps(check: ListedCheck, foot: Foot, at: Int, print_length: Int) -> Bool {
  check.foot == foot and at - print_length < check.at < at + print_length
}
