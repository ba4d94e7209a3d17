// All that's known about one trackway, as its screen shows it.
import server/backend { User }
import ../share/predictions { Spot }
import ./access
import ./account
import ./records { Check, Key, LongestStep, PrintLength, Report, Sighting, Standing }
import ./spots { PastCheck }
import ./state { State }
import ./trail { Trail }

pub data ListedReport {
  key id: Text,
  sighting: Sighting,
  standing: Standing,
  ranger: Text,
  is_own: Bool,
  may_change: Bool,
}

pub data Survey {
  trackway_id: Text,
  name: Text,
  print_length: PrintLength,
  longest_step: LongestStep,    // the one that's in force
  reports: List<ListedReport>,  // those that count
  set_aside: List<ListedReport>,
  trail: Trail,
  spots: List<Spot>,
  past_checks: List<PastCheck>,
  may_decide: Bool,
}

export query of(user: User, db: State, trackway_id: Text) -> Survey {
  claim succeeds == db.trackways.has(trackway_id)
  claim if succeeds {
    db.trackways.row(trackway_id) is some(saved)
      and result.print_length == saved.print_length
      and result.longest_step == (saved.longest_step else (8 * saved.print_length))
  }

  // The prints, the usual step and the gaps come from this trackway's saved reports, as the
  // scientist has grouped them, and from nothing else.
  claim if succeeds {
    saved = trail.prints_of(
      access.reports(db, user, trackway_id),
      access.named_prints(db, user, trackway_id),
    )
    result.trail == trail.of(saved, result.print_length, result.longest_step)
  }

  // The animal neither treads on its last print nor takes a longer step than it could.
  claim if succeeds and result.trail.rhythm is some(found) {
    result.print_length <= found.usual_step <= result.longest_step
  }

  claim if succeeds { spots.are_predicted_by(result.trail, result.spots) }

  // Nobody is sent to dig where there's a print already, or twice in one place.
  claim if succeeds {
    every spot in result.spots { result.trail.has_room_at(spot.at, result.print_length) }
  }

  claim if succeeds {
    every i in 1..result.spots.size {
      result.spots[i - 1].at + result.print_length <= result.spots[i].at
    }
  }

  trackway = access.trackway(db, user, trackway_id)
  (print_length, longest_step) = (trackway.print_length, trackway.longest_step_in_force())
  reports = access.reports(db, user, trackway_id).map((id, it) => listed(db, user, id, it))
  laid_out = trail.of(access.prints(db, user, trackway_id), print_length, longest_step)
  checks = access.checks(db, user, trackway_id)
  predicted = spots.of(laid_out, checks, print_length)
  Survey {
    trackway_id,
    name: trackway.name,
    print_length,
    longest_step,
    reports: reports.filter(report => report.standing is not :set_aside(_)),
    set_aside: reports.filter(report => report.standing is :set_aside(_)),
    trail: laid_out,
    spots: predicted,
    past_checks: spots.past_checks(laid_out, predicted, checks, print_length),
    may_decide: access.is_scientist(user),
  }
}

fn listed(db: State, user: User, id: Text, report: Report) -> ListedReport {
  ListedReport {
    id,
    sighting: report.sighting,
    standing: report.standing,
    ranger: account.name_of(db, report.ranger_id),
    is_own: access.is_own(user, report),
    may_change: access.change_refusal(user.id, report) is none,
  }
}

// Checks are the only trace of predictions that's saved. Whatever is saved there, the prints, the
// usual step and the gaps stay the same. Nothing calls this, since it's only here to be proved.
pub fn checks_never_move_the_step(
  user: User,
  edit db: State,
  id: Text,
  key: Key,
  check: Check,
) -> Bool fails nothing {
  claim result

  before = of(user, db, id).trail catch _ { return true }
  db.checks.put(key, check)
  after = of(user, db, id).trail catch _ { return false }
  before == after
}
