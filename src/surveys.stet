// All that's known about one trackway, as its screen shows it.
import server/backend { User }
import ./access
import ./account
import ./records { Report, Sighting, Standing }
import ./state { State }
import ./trail { Trail }

pub data ListedReport {
  key id: Text,
  sighting: Sighting,
  standing: Standing,
  ranger: Text,
  may_change: Bool,
}

pub data Survey {
  trackway_id: Text,
  print_length: Int,
  reports: List<ListedReport>,  // those that count
  set_aside: List<ListedReport>,
  trail: Trail,
  may_decide: Bool,
}

export query of(user: User, db: State, trackway_id: Text) -> Survey {
  trackway = access.trackway(db, user, trackway_id)
  reports = access.reports(db, user, trackway_id).map((id, it) => listed(db, user, id, it))
  Survey {
    trackway_id,
    print_length: trackway.print_length,
    reports: reports.filter(report => report.standing is not :set_aside(_)),
    set_aside: reports.filter(report => report.standing is :set_aside(_)),
    trail: trail.of(access.prints(db, user, trackway_id), trackway.print_length),
    may_decide: access.is_scientist(user),
  }
}

fn listed(db: State, user: User, id: Text, report: Report) -> ListedReport {
  ListedReport {
    id,
    sighting: report.sighting,
    standing: report.standing,
    ranger: account.name_of(db, report.ranger_id),
    may_change: access.change_refusal(user.id, report) is none,
  }
}
