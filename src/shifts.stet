// Puts right a day that was measured from the wrong zero.
import calls { Seen }
import server/backend { Tx, User }
import ../share/measures { in_meters }
import ../share/shifting { Amount }
import ./access
import ./records { Day, Report, Sighting }
import ./state { State }

// One of the day's reports, as its ranger was shown it.
pub data Shown { id: Text, sighting: Sighting }

// Adds `amount` to the distance of each of the caller's reports for a day, or else of none. `seen`
// has them all, in the order of their ids. Returns how many.
export mutation save(
  user: User,
  edit db: State,
  edit tx: Tx,
  trackway_id: Text,
  seen_on: Day,
  seen: Seen<List<Shown>>,
  amount: Amount,
) -> Int {
  _ = access.trackway(db, user, trackway_id)
  day = access.day_to_change(db, user, tx, trackway_id, seen_on)
  seen.check_unchanged(
    day.map((id, report) => Shown { id, sighting: report.sighting }),
    message: "Nothing was shifted. That day's reports have changed since they were shown.",
  )

  if day.is_empty() {
    fail calls.not_found("You have no reports here for that day.")
  }

  shifted = day.map((id, report) => (id, moved(report, amount)))
  for (id, report) in shifted { db.reports.put((trackway_id, id), report) }
  shifted.size
}

fn moved(report: Report, amount: Amount) -> Report {
  Sighting { distance: from, foot, .. } = report.sighting
  distance = shifting.moved(from, amount) else {
    print = "The {foot.name} print at {in_meters(from.units)}"
    fail calls.invalid("{print} would end up outside 0 to 2,000 meters.", field: "amount")
  }

  Report { ..report, sighting: Sighting { ..report.sighting, distance } }
}
