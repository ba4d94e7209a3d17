// These tests break each rule on purpose. The mutations never do, so nothing else would notice if a
// rule were weakened or removed.
import time
import ./fieldwork { sighting }

const wash = Trackway { name: "Long Wash", animal: "", print_length: 25 }

fn by(ranger_id: Str, print: Str) -> Report { Report { ranger_id, sighting: sighting(print) } }

// Ann has reported one print.
fn sample_state() -> State {
  var sample = State {}
  sample.trackways.insert("wash", wash)
  sample.reports.insert(("wash", "1"), by("ann", "L1.00"))
  sample
}

// Returns the name of the rule that this edit of the sample breaks, if it breaks one. Sam is the
// scientist, and everyone else is a ranger.
fn broken_by(user_id: Str, make_edit: fn(edit State)) -> Text? {
  role = if user_id == "sam" { Role.scientist } else { Role.ranger }
  (before, now) = (sample_state(), time.parse("2027-03-01T09:00:00Z") else panic("that's a time"))
  var after = copy before, tx = saved_state.fake_tx(user_id, now, role.rank())
  make_edit(edit after)
  saved_state.run_rules(before, after, edit tx)
  tx.broken_rule.map(rule => "{rule.text()}")
}

test "only the scientist sets someone else's name" {
  expect broken_by(each("ann", "sam"), db => db.names.put("ann", "Ann")) is none
  expect broken_by("bo", db => db.names.put("ann", "Ann"))
    == "only the scientist sets someone else's name"
}

test "only the scientist changes a trackway" {
  (id, renamed) = (each("wash", "new"), Trackway { ..wash, name: "Dune Edge" })
  expect broken_by("sam", db => db.trackways.put(id, renamed)) is none
  expect broken_by("ann", db => db.directions.put(id, Private("park", "Go north")))
    == "only the scientist changes a trackway"
  expect broken_by("ann", db => db.trackways.put(id, renamed))
    == "only the scientist changes a trackway"
}

test "only a report's ranger makes, changes or withdraws it" {
  rule = "only a report's ranger makes, changes or withdraws it"
  key = ("wash", each("1", "2"))
  other = each("bo", "sam")
  expect broken_by("ann", db => db.reports.put(key, by("ann", "L1.10"))) is none
  expect broken_by(other, db => db.reports.put(key, by("ann", "L1.10"))) == rule
  expect broken_by(other, db => db.reports.put(("wash", "1"), by(other, "L1.00"))) == rule
  expect broken_by(other, db => db.reports.remove(("wash", "1"))) == rule
}

test "nobody reports a day that hasn't come" {
  early = Report { ..by("ann", "L2.00"), sighting: sighting("L2.00", day: "2027-03-02") }
  expect broken_by("ann", db => db.reports.put(("wash", each("1", "2")), early))
    == "nobody reports a day that hasn't come"
}

test "every report is of a trackway" {
  rule = "every report is of a trackway"
  expect broken_by("ann", db => db.reports.put(("nowhere", "2"), by("ann", "L1.00"))) == rule
  expect broken_by("sam", db => db.trackways.remove("wash")) == rule
}
