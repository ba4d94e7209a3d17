// The park's trackways, which the scientist names.
import calls { Edit, Seen }
import server/backend { Tx, User }
import server/private_rows { Private }
import ./access
import ./names
import ./records { Animal, Directions, LongestStep, PrintLength, Trackway, TrackwayName }
import ./state { State }

pub data Details {
  name: TrackwayName,
  animal: Animal,
  print_length: PrintLength = 25,
  longest_step: LongestStep? = none,
  directions: Directions = "",
}

export query details_of(user: User, db: State, id: Text) -> Details {
  Trackway { name, animal, print_length, longest_step } = access.trackway(db, user, id)
  Details { name, animal, print_length, longest_step, directions: access.directions(db, user, id) }
}

// Returns the new trackway's id.
export mutation add(edit db: State, edit tx: Tx, details: Details) -> Text {
  access.check_scientist(tx, "add a trackway")
  id = tx.new_id()
  save(edit db, id, details)
  id
}

export mutation update(
  user: User,
  edit db: State,
  edit tx: Tx,
  id: Text,
  change: Edit<Details>,
) -> Details {
  access.check_scientist(tx, "edit a trackway")
  details = change.over(details_of(user, db, id))
  save(edit db, id, details)
  details
}

export mutation remove(user: User, edit db: State, edit tx: Tx, id: Text, seen: Seen<Details>) {
  access.check_scientist(tx, "remove a trackway")
  seen.check_unchanged(details_of(user, db, id))
  if db.reports.count_under(id) > 0 {
    fail calls.invalid("This trackway has reports, so it can't be removed.")
  }

  db.trackways.remove(id)
  db.directions.remove(id)
  for key in db.checks.all().under(id).keys() { db.checks.remove(key) }
}

fn save(edit db: State, id: Str, details: Details) {
  Details { name, animal, print_length, longest_step, directions } = details
  names.check_trackway(db, id, name)
  if longest_step is some(longest) and longest < print_length {
    fail calls.invalid("The longest step can't be shorter than a print.", field: "longest_step")
  }

  db.trackways.put(id, Trackway { name, animal, print_length, longest_step })
  db.directions.put(id, Private(access.park, directions))
}
