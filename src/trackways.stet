// The park's trackways, which the scientist names.
import calls
import unicode
import server/backend { Tx, User }
import ./access
import ./records { Animal, PrintLength, Trackway, TrackwayName }
import ./state { State }

pub data Details { name: TrackwayName, animal: Animal, print_length: PrintLength }

pub data Summary { key id: Text, name: Text, animal: Text }

export query list(user: User, db: State) -> List<Summary> {
  access.trackways(db, user)
    .map(((id, trackway)) => { Summary { id, name: trackway.name, animal: trackway.animal } })
}

// Returns the new trackway's id.
export mutation add(edit db: State, edit tx: Tx, details: Details) -> Text {
  access.check_scientist(tx, "add a trackway")
  id = tx.new_id()
  save(edit db, id, details)
  id
}

fn save(edit db: State, id: Str, details: Details) {
  Details { name, animal, print_length } = details
  if db.trackways.find(it => it.name, unicode.name_key(name)) is some((other_id, _))
      and other_id != id {
    fail calls.invalid("Another trackway has that name.", field: "name")
  }

  db.trackways.put(id, Trackway { name, animal, print_length })
}
