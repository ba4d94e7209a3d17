// These tests break each rule on purpose. The mutations never do, so nothing else would notice if a
// rule were weakened or removed.
import time
import ./fieldwork { sighting }
import ./records { PrintName }

const wash = Trackway { name: "Long Wash", animal: "", print_length: 25 }

fn by(ranger_id: Str, print: Str) -> Report { Report { ranger_id, sighting: sighting(print) } }

fn in_print(print: Str) -> Report { Report { ..by("ann", print), standing: :part_of("p") } }

// Ann has reported two prints, and Sam has named one.
fn sample_state() -> State {
  var sample = State {}
  sample.trackways.insert("wash", wash)
  sample.reports.insert(("wash", "1"), by("ann", "L1.00"))
  sample.reports.insert(("wash", "named"), in_print("L1.02"))
  sample.prints.insert(("wash", "p"), NamedPrint { name: "P1", foot: :left })
  sample
}

// Returns the name of the rule that this edit of the sample breaks, if it breaks one. Sam is the
// scientist, and everyone else is a ranger.
fn broken_by(user_id: Str, make_edit: fn(edit State)) -> Text? {
  role = if user_id == "sam" { Role.scientist } else { Role.ranger }
  (before, now) = (sample_state(), time.parse("2027-03-01T09:00:00Z") else panic("that's a time"))
  var after = copy before, tx = saved_state.fake_tx(user_id, now, role.rank())
  make_edit(edit after)
  saved_state.run_rules(before, after, edit tx)
  tx.broken_rule.map(rule => "{rule.text()}")
}

fn join(edit db: State, report_id: Str, joined: Report) {
  db.declare_join()
  db.reports.put(("wash", report_id), joined)
}

test "only the scientist sets someone else's name" {
  expect broken_by(each("ann", "sam"), db => db.names.put("ann", "Ann")) is none
  expect broken_by("bo", db => db.names.put("ann", "Ann"))
    == "only the scientist sets someone else's name"
}

// This Tx has no members, so no sender is a scientist. The scenes in people.tests have some who
// are.
test "no invitation outlives its sender" {
  expect broken_by("sam", db => db.senders.put("di", "cy")) == "no invitation outlives its sender"
}

test "only the scientist changes a trackway" {
  (id, renamed) = (each("wash", "new"), Trackway { ..wash, name: "Dune Edge" })
  expect broken_by("sam", db => db.trackways.put(id, renamed)) is none
  expect broken_by("ann", db => db.directions.put(id, Private("park", "Go north")))
    == "only the scientist changes a trackway"
  expect broken_by("ann", db => db.trackways.put(id, renamed))
    == "only the scientist changes a trackway"
}

test "only the scientist checks a prediction" {
  check = Check { at: 180, foot: :right, verdict: :look_here, note: "", made_at: Moment.epoch() }
  expect broken_by("sam", db => db.checks.put(("wash", "1"), check)) is none
  expect broken_by("ann", db => db.checks.put(("wash", "1"), check))
    == "only the scientist checks a prediction"
}

test "only a report's ranger makes, changes or withdraws it" {
  rule = "only a report's ranger makes, changes or withdraws it"
  key = ("wash", each("1", "2"))
  other = each("bo", "sam")
  expect broken_by("ann", db => db.reports.put(key, by("ann", "L1.10"))) is none
  expect broken_by(other, db => db.reports.put(key, by("ann", "L1.10"))) == rule
  expect broken_by(other, db => db.reports.put(("wash", "1"), by(other, "L1.00"))) == rule
  expect broken_by(other, db => db.reports.remove(("wash", "1"))) == rule
}

test "no two trackways share a name, and nor do two prints of one" {
  shouted = Trackway { ..wash, name: "LONG WASH" }
  expect broken_by("sam", db => db.trackways.put("wash", shouted)) is none
  expect broken_by("sam", db => db.trackways.put("new", shouted)) == "no two trackways share a name"

  expect broken_by("sam", db => name_the_other(edit db, "P2")) is none
  expect broken_by("sam", db => name_the_other(edit db, "p1"))
    == "no two prints of a trackway share a name"
}

fn name_the_other(edit db: State, name: PrintName) {
  db.prints.insert(("wash", "q"), NamedPrint { name, foot: :left })
  db.reports.put(("wash", "1"), Report { ..by("ann", "L1.00"), standing: :part_of("q") })
}

// What can come between a name's letters and not be seen as one.
table Filler                | text: Str  | is_space: Bool {
  space                     | " "        | true
  tab                       | "\t"       | true
  line_feed                 | "\n"       | true
  carriage_return           | "\r"       | true
  next_line                 | "\u{85}"   | true
  no_break_space            | "\u{a0}"   | true
  thin_space                | "\u{2009}" | true
  line_separator            | "\u{2028}" | true
  narrow_no_break_space     | "\u{202f}" | true
  ideographic_space         | "\u{3000}" | true
  soft_hyphen               | "\u{ad}"   | false
  zero_width_space          | "\u{200b}" | false
  word_joiner               | "\u{2060}" | false
  zero_width_no_break_space | "\u{feff}" | false
}

type Fillers = List<Filler> where it.size <= 3

fn spelled(fillers: [Filler]) -> Text { fillers.map(it => Text(it.text)).join("") }

test "two names are one just if a reader would see the same words" (
  before: Fillers,
  between: Fillers,
  inside: Fillers,
  after: Fillers,
) {
  name = "{spelled(before)}LONG{spelled(between)}wa{spelled(inside)}sh{spelled(after)}"
  is_twin = between.any(it => it.is_space) and not inside.any(it => it.is_space)
  as_trackway = broken_by("sam", db => db.trackways.put("new", Trackway { ..wash, name }))
  as_print = broken_by("sam", db => {
    db.prints.put(("wash", "p"), NamedPrint { name: "Long Wash", foot: :left })
    name_the_other(edit db, name)
  })

  expect (as_trackway == "no two trackways share a name") == is_twin
  expect (as_print == "no two prints of a trackway share a name") == is_twin
}

test "a print that already has a twin may keep its name, but isn't given another like it" {
  var before = sample_state()
  var tx = saved_state.fake_tx("sam", Moment.epoch(), Role.scientist.rank())
  name_the_other(edit before, "P2\u{200b}")
  before.prints.put(("wash", "p"), NamedPrint { name: "P2", foot: :left })
  name = each("P2", "p2", "P2\u{200b}")
  var after = copy before
  after.prints.remove(("wash", "p"))
  after.prints.insert(("wash", "r"), NamedPrint { name, foot: :left })
  after.reports.put(("wash", "named"), Report { ..in_print("L1.02"), standing: :part_of("r") })
  saved_state.run_rules(before, after, edit tx)
  expect tx.broken_rule.map(rule => "{rule.text()}")
    == (if name == "P2" { none } else { some("no two prints of a trackway share a name") })
}

test "nobody reports a day that hasn't come" {
  early = Report { ..by("ann", "L2.00"), sighting: sighting("L2.00", day: "2027-03-02") }
  expect broken_by("ann", db => db.reports.put(("wash", each("1", "2")), early))
    == "nobody reports a day that hasn't come"
}

test "every report is of a trackway" {
  rule = "every report is of a trackway"
  expect broken_by("ann", db => db.reports.put(("nowhere", "2"), by("ann", "L1.00"))) == rule
  expect broken_by("sam", db => db.trackways.remove("wash")) == rule
}

test "only the scientist says which print a report is of" {
  rule = "only the scientist says which print a report is of"
  renamed = NamedPrint { name: "Mine", foot: :left }
  expect broken_by("sam", db => join(edit db, "1", in_print("L1.00"))) is none
  expect broken_by("ann", db => join(edit db, "1", in_print("L1.00"))) == rule
  expect broken_by("ann", db => db.reports.put(("wash", each("1", "2")), in_print("L1.00"))) == rule
  expect broken_by("ann", db => db.reports.put(("wash", "named"), by("ann", "L1.02"))) == rule
  expect broken_by("ann", db => db.prints.put(("wash", "p"), renamed)) == rule

  set_aside = Report { ..by("ann", "L1.00"), standing: :set_aside("A crack") }
  expect broken_by("ann", db => db.reports.put(("wash", "1"), set_aside)) == rule
}

test "only a declared join puts reports together, even in a change of the scientist's" {
  rule = "only a declared join puts reports together"
  own = Report { ..in_print("L1.01"), ranger_id: "sam" }
  expect broken_by("sam", db => db.reports.put(("wash", "2"), own)) == rule
  expect broken_by("sam", db => db.reports.put(("wash", "1"), in_print("L1.00"))) == rule
  expect broken_by("sam", db => rename_with(edit db, ["named", "1"])) == rule
  expect broken_by("sam", db => rename_with(edit db, ["named"])) is none
  expect broken_by("sam", db => join(edit db, "2", own)) is none
}

// Replaces the sample's print with a new one, which has these reports.
fn rename_with(edit db: State, report_ids: [Str]) {
  db.prints.remove(("wash", "p"))
  db.prints.insert(("wash", "q"), NamedPrint { name: "P2", foot: :left })
  for id in report_ids {
    _ = db.reports.update(("wash", id), report => { report.standing = :part_of("q") })
  }
}

test "a named report stays as it was measured, even if it's the scientist's own" {
  before = sample_state()
  var after = copy before
  var tx = saved_state.fake_tx("ann", Moment.epoch(), Role.scientist.rank())
  after.reports.put(("wash", "named"), in_print("L1.05"))
  saved_state.run_rules(before, after, edit tx)
  expect tx.broken_rule.map(rule => "{rule.text()}")
    == "a report that's been decided on stays as it was measured"
}

test "a print's reports are all of its foot" {
  rule = "a print's reports are all of its foot"
  own_right = Report { ..in_print("R1.00"), ranger_id: "sam" }
  expect broken_by("sam", db => join(edit db, "2", own_right)) == rule
  expect broken_by("sam", db => db.prints.put(("wash", "p"), NamedPrint {
    name: "P1",
    foot: :right,
  })) == rule

  expect broken_by("sam", db => db.prints.remove(("wash", "p"))) == rule
}

test "every named print has a report" {
  rule = "every named print has a report"
  expect broken_by("sam", db => db.prints.put(("wash", "q"), NamedPrint {
    name: "P2",
    foot: :left,
  })) == rule

  expect broken_by("sam", db => db.reports.put(("wash", "named"), by("ann", "L1.02"))) == rule
}
