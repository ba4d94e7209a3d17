// The scientist's checks of predictions. Finding a print isn't a check but a report, with a
// distance that someone has measured.
import calls { Seen }
import server/backend { Tx, User }
import ../share/measures { Note }
import ../share/predictions { ListedCheck, Spot, Verdict, spot_at }
import ./access
import ./records { Check }
import ./spots
import ./state { State }
import ./surveys

// This replaces the spot's latest check, if it has one.
export mutation record(
  user: User,
  edit db: State,
  edit tx: Tx,
  trackway_id: Text,
  seen: Seen<Spot>,
  verdict: Verdict,
  note: Note,
) {
  access.check_scientist(tx, "check a prediction")
  (survey, shown) = (surveys.of(user, db, trackway_id), seen.value)

  // Whether it has gone or only moved, the page gets the same code.
  spot = spot_at(survey.spots, shown.foot, shown.at, survey.print_length) else {
    gone = calls.not_found("The reports have changed, and no print is predicted there now.")
    fail gone.with_code("changed_elsewhere")
  }

  seen.check_unchanged(spot)
  id = spot.checked?.id else tx.new_id()
  db.checks.put((trackway_id, id), Check {
    at: spot.at,
    foot: spot.foot,
    verdict,
    note,
    made_at: tx.now,
  })
}

export mutation clear(edit db: State, edit tx: Tx, trackway_id: Text, seen: Seen<ListedCheck>) {
  access.check_scientist(tx, "clear a check")
  id = seen.value.id
  check = db.checks.get((trackway_id, id)) else return
  seen.check_unchanged(spots.listed(id, check))
  db.checks.remove((trackway_id, id))
}
