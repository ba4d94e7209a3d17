// The rule on the names of trackways, and of one trackway's prints. Names count as one if they have
// the same `spelling.name_key`, and no change may make twins, which are two such names. An earlier
// release did save some, so whatever has a name may keep it exactly.
import calls
import ../share/spelling { name_key }
import ./records { Key }
import ./state { State }

// Whether the row `own` may have a name. `is_kept` says that it had exactly that one already, and
// `holders` are the rows whose names count as that one.
fn may_have<K: Equal>(own: K, is_kept: Bool, holders: [K]) -> Bool {
  is_kept or holders.all(holder => holder == own)
}

// This is called before the trackway is saved.
pub fn check_trackway(db: State, id: Text, name: Text) {
  spec alike = db.trackways.rows_with(it => it.name_key, name_key(name))
  claim if succeeds and db.trackways.row(id)?.name != name {
    alike.size() == (if alike.has(id) { 1 } else { 0 })
  }

  holders = db.trackways.all_with_key(it => it.name_key, name_key(name)).keys()
  if not may_have(id, db.trackways.get(id)?.name == name, holders) {
    fail calls.invalid("Another trackway has that name.", field: "name")
  }
}

// `print` has already been saved, in place of any that it replaces.
pub fn check_print(db: State, print: Key, name: Text, is_kept: Bool) {
  claim if succeeds {
    is_kept or count_with_key(db, (print.0, name_key(name))) <= 1
  }

  if not may_have(print, is_kept, prints_called_like(db, print.0, name)) {
    fail calls.invalid("Another print on this trackway has that name.", field: "name")
  }
}

// A trackway's prints whose names count as this one.
pub fn prints_called_like(db: State, trackway_id: Str, name: Str) -> List<Key> {
  db.prints.all_with_key(it => it.name_key, (trackway_id, name_key(name))).keys()
}

pub fn prints_called_exactly(db: State, trackway_id: Str, name: Str) -> List<Key> {
  db.prints.all_with_key(it => it.exact_name, (trackway_id, name)).keys()
}

// ## For the proofs

// Wherever a change leaves twins, there are no more of them than before, in all or of one spelling.
// This says more than `State.rules` does, so that it holds of several namings in a row.
pub spec fn makes_no_twin(before: State, after: State) -> Bool {
  every name: Key {
    key = (name.0, name_key(name.1))
    count_with_key(after, key) <= 1
      or (count_with_key(after, key) <= count_with_key(before, key)
        and count_with_name(after, name) <= count_with_name(before, name))
  }
}

// No more prints have any name, or any key, than before, apart from `extra` more with this name.
pub spec fn adds_at_most(before: State, after: State, name: Key, extra: Int) -> Bool {
  (every it: Key {
    count_with_name(after, it) <= count_with_name(before, it) + (if it == name { extra } else { 0 })
  })
    and every it: Key {
      count_with_key(after, it)
        <= count_with_key(before, it) + (if it == (name.0, name_key(name.1)) { extra } else { 0 })
    }
}

// How many prints have this trackway and a name with this key.
spec fn count_with_key(db: State, key: Key) -> Int {
  db.prints.rows_with(it => it.name_key, key).size()
}

// How many have this trackway and exactly this name.
spec fn count_with_name(db: State, name: Key) -> Int {
  db.prints.rows_with(it => it.exact_name, name).size()
}
