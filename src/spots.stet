// Matches the scientist's checks with a trackway as it is now. A check is of a place, and not of a
// prediction, since each new report can move a prediction a little, or end it.
import ../share/measures { Foot }
import ./records { Check, Verdict }
import ./trail { Print, Trail }

pub data ListedCheck {
  key id: Text,
  at: Int,
  foot: Foot,
  verdict: Verdict,
  note: Text,
  made_at: Moment,
}

pub fn ListedCheck.new(id: Str, saved: Check) -> ListedCheck {
  Check { at, foot, verdict, note, made_at } = saved
  ListedCheck { id, at, foot, verdict, note, made_at }
}

// A predicted print, with the scientist's check of it if there has been one.
pub data Spot { key at: Int, foot: Foot, checked: ListedCheck? }

// A check of a place where nothing is predicted now. `found` is the print that has turned up there.
pub data PastCheck { checked: ListedCheck, found: Print? }

pub fn of(trail: Trail, checks: [ListedCheck], print_length: Int) -> List<Spot> {
  trail.gaps.flat_map(gap => gap.reading.predictions()).map(prediction => {
    (at, foot) = (prediction.at, prediction.foot)
    checked = checks.last_where(check => is_of(check, foot, at, print_length))
    Spot { at, foot, checked }
  })
}

pub fn past_checks(
  trail: Trail,
  spots: [Spot],
  checks: [ListedCheck],
  print_length: Int,
) -> List<PastCheck> {
  checks.filter(saved => not spots.any(spot => spot.checked?.id == saved.id)).map(checked => {
    near = trail.prints.filter(it => is_of(checked, it.place.foot, it.place.at, print_length))
    PastCheck { checked, found: near.min_by(print => (print.place.at - checked.at).abs()) }
  })
}

fn is_of(check: ListedCheck, foot: Foot, at: Int, print_length: Int) -> Bool {
  check.foot == foot and (check.at - at).abs() < print_length
}
