// All that's known about one trackway, as its screen shows it.
import server/backend { User }
import ./access
import ./account
import ./records { Check, Key, Report, Sighting, Standing, Trackway }
import ./spots { PastCheck, Spot }
import ./state { State }
import ./trail { Trail }

pub data ListedReport {
  key id: Text,
  sighting: Sighting,
  standing: Standing,
  ranger: Text,
  may_change: Bool,
}

pub data Survey {
  trackway_id: Text,
  name: Text,
  print_length: Int,
  reports: List<ListedReport>,  // those that count
  set_aside: List<ListedReport>,
  trail: Trail,
  spots: List<Spot>,
  past_checks: List<PastCheck>,
  may_decide: Bool,
}

export query of(user: User, db: State, trackway_id: Text) -> Survey {
  Trackway { name, print_length, .. } = access.trackway(db, user, trackway_id)
  reports = access.reports(db, user, trackway_id).map((id, it) => listed(db, user, id, it))
  laid_out = trail.of(access.prints(db, user, trackway_id), print_length)
  checks = access.checks(db, user, trackway_id)
  predicted = spots.of(laid_out, checks, print_length)
  Survey {
    trackway_id,
    name,
    print_length,
    reports: reports.filter(report => report.standing is not :set_aside(_)),
    set_aside: reports.filter(report => report.standing is :set_aside(_)),
    trail: laid_out,
    spots: predicted,
    past_checks: spots.past_checks(laid_out, predicted, checks, print_length),
    may_decide: access.is_scientist(user),
  }
}

fn listed(db: State, user: User, id: Text, report: Report) -> ListedReport {
  ListedReport {
    id,
    sighting: report.sighting,
    standing: report.standing,
    ranger: account.name_of(db, report.ranger_id),
    may_change: access.change_refusal(user.id, report) is none,
  }
}

// Checks are the only trace of predictions that's saved. Whatever is saved there, the prints, the
// usual step and the gaps stay the same. Nothing calls this, since it's only here to be proved.
pub fn checks_never_move_the_step(
  user: User,
  edit db: State,
  id: Text,
  key: Key,
  check: Check,
) -> Bool fails nothing {
  claim result

  before = of(user, db, id).trail catch _ { return true }
  db.checks.put(key, check)
  after = of(user, db, id).trail catch _ { return false }
  before == after
}
