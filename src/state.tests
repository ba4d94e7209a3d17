// These tests break each rule on purpose. The mutations never do, so nothing else would notice if a
// rule were weakened or removed.

const wash = Trackway { name: "Long Wash", animal: "", print_length: 25 }

fn sample_state() -> State {
  var sample = State {}
  sample.trackways.insert("wash", wash)
  sample
}

// Returns the name of the rule that this edit of the sample breaks, if it breaks one. Sam is the
// scientist, and everyone else is a ranger.
fn broken_by(user_id: Str, make_edit: fn(edit State)) -> Text? {
  role = if user_id == "sam" { Role.scientist } else { Role.ranger }
  before = sample_state()
  var after = copy before, tx = saved_state.fake_tx(user_id, Moment.epoch(), role.rank())
  make_edit(edit after)
  saved_state.run_rules(before, after, edit tx)
  tx.broken_rule.map(rule => "{rule.text()}")
}

test "only the scientist sets someone else's name" {
  expect broken_by(each("ann", "sam"), db => db.names.put("ann", "Ann")) is none
  expect broken_by("bo", db => db.names.put("ann", "Ann"))
    == "only the scientist sets someone else's name"
}

test "only the scientist changes a trackway" {
  (id, renamed) = (each("wash", "new"), Trackway { ..wash, name: "Dune Edge" })
  expect broken_by("sam", db => db.trackways.put(id, renamed)) is none
  expect broken_by("ann", db => db.directions.put(id, Private("park", "Go north")))
    == "only the scientist changes a trackway"
  expect broken_by("ann", db => db.trackways.put(id, renamed))
    == "only the scientist changes a trackway"
}
