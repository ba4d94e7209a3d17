// What rangers have measured.
import calls
import server/backend { Tx, User }
import ./access
import ./records { Report, Sighting }
import ./state { State }

export mutation add(
  user: User,
  edit db: State,
  edit tx: Tx,
  trackway_id: Text,
  sighting: Sighting,
) {
  _ = access.trackway(db, user, trackway_id)
  check_date(tx, sighting)
  check_is_news(access.reports(db, user, trackway_id), tx.user_id, sighting)
  db.reports.insert((trackway_id, tx.new_id()), Report { ranger_id: tx.user_id, sighting })
}

fn check_date(tx: Tx, sighting: Sighting) {
  if not records.has_begun(sighting.seen_on, tx.now) {
    fail calls.invalid("That day hasn't come yet.", field: "seen_on")
  }
}

// Someone who is copying from a notebook can lose their place, and enter a line twice.
fn check_is_news(others: Map<Text, Report>, ranger_id: Str, sighting: Sighting) {
  is_repeat = others.any((_, other) => {
    other.ranger_id == ranger_id and Sighting { ..other.sighting, note: sighting.note } == sighting
  })

  if is_repeat {
    fail calls.invalid("You've already reported that print for that day.")
  }
}
