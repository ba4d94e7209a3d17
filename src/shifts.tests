import calls { Edit }
import server/scenarios { TestClient, anonymous, kill, start }
import ../share/measures { Meters }
import ./account { joined }
import ./fieldwork { Park, date, first_wins, open_park, sighting, steady_lines, written }
import ./groups { described }
import ./main { play }
import ./prints
import ./reports
import ./surveys { ListedReport }
import ./trackways

with scenarios

const april = "2026-04-12"
const october = "2026-10-03"
const as_measured = "L0.72 R1.48 L2.30 R4.70 L5.52"
const put_right = "L0.42 R1.18 L2.00 R4.40 L5.22"
const has_changed = "Nothing was shifted. That day's reports have changed since they were shown."

// Bo's tape was 30 cm off.
fn two_days() -> (Park, TestClient) {
  (park, bo) = (open_park(), joined("bo"))
  park.report(park.ann, "L0.40 R1.20 L2.00 R4.40 L5.20", day: april)
  _ = park.report_day(bo, "0.72 L\n1.48 R heel only\n2.30 L\n4.70 R\n5.52 L", day: october)
  (park, bo)
}

// A ranger's reports for a day, as in "L0.72 R1.48", oldest first.
fn prints_of(park: Park, ranger: TestClient, day: Str = october) -> Text {
  shown = park.shown_day(ranger, day).value
  shown.map(it => written(it.sighting.foot, it.sighting.distance.units)).join(" ")
}

fn report_at(park: Park, print: Str) -> ListedReport {
  found = park.survey().reports.filter(it => {
    written(it.sighting.foot, it.sighting.distance.units) == print
  })

  expect found.size == 1
  copy found[0]
}

test "a shift moves a day's distances, all else follows, and another shift puts it back" {
  play(() => {
    (park, bo) = two_days()
    (before, noted) = (park.survey(), report_at(park, "R1.48"))
    expect before.trail.rhythm?.usual_step == 50 and before.spots.is_empty()
    expect park.groups().map(group => group.doubts.is_empty()) == [false; 5]

    expect park.shift(bo, october, -0.30) == 5
    if each(false, true) {
      kill()
      start([])
    }

    after = park.survey()
    expect prints_of(park, bo) == put_right and after.reports[..5] == before.reports[..5]
    heel = Sighting { ..sighting("R1.18", day: october), note: "heel only" }
    expect report_at(park, "R1.18") == ListedReport { ..noted, sighting: heel }
    expect after.trail.prints.size == 10 and after.trail.rhythm?.usual_step == 81
    expect after.spots.map(it => written(it.foot, it.at)) == ["R2.80", "L3.60"]
    expect described(park.groups())
      == ["L0.40 L0.42", "R1.18 R1.20", "L2.00 L2.00", "R4.40 R4.40", "L5.20 L5.22"]

    expect park.shift(bo, october, 0.30) == 5 and park.survey() == before
  })
}

test "other days, trackways and people's reports don't move, and nobody shifts another's" {
  play(() => {
    (park, bo) = two_days()
    other_id = park.scientist.send(Server.trackways.add(trackways.details("Dune Edge")))
    other = Park { ..park, trackway_id: other_id }
    park.report(bo, "L7.10", day: "2026-10-04")
    other.report(bo, "L0.72", day: october)
    park.report(park.ann, "R6.30", day: october)

    (before, seen) = (park.survey(), park.shown_day(bo, october))
    shifting_bos = Server.shifts.save(park.trackway_id, date(october), seen, -0.30)
    expect each(park.scientist, park.ann).send(shifting_bos) fails e and e.message == has_changed
    expect anonymous().send(shifting_bos) fails e and e.kind is :signed_out
    expect park.shift(park.scientist, october, -0.30) fails e
      and e.message == "You have no reports here for that day."
    expect bo.send(Server.shifts.save("gone", date(october), seen, -0.30)) fails e
      and e.kind is :not_found
    expect park.survey() == before

    expect bo.send(shifting_bos) == 5 and prints_of(park, bo) == put_right
    expect prints_of(park, bo, day: "2026-10-04") == "L7.10" and prints_of(other, bo) == "L0.72"
    expect prints_of(park, park.ann) == "R6.30"
  })
}

test "a shift may reach either end of the line, but not pass it" {
  play(() => {
    (park, bo) = two_days()
    expect park.shift(bo, october, each(-0.73, Meters.units(Int.max_value()))) fails e
      and e.message == "The left print at 0.72 m would end up outside 0 to 2,000 meters."
    expect park.shift(bo, october, 1994.49) fails e
      and e.message == "The left print at 5.52 m would end up outside 0 to 2,000 meters."
    expect prints_of(park, bo) == as_measured

    expect park.shift(bo, october, -0.72) == 5
    expect prints_of(park, bo) == "L0.00 R0.76 L1.58 R3.98 L4.80"
    expect park.shift(bo, october, 1995.20) == 5
    expect prints_of(park, bo) == "L1995.20 R1995.96 L1996.78 R1999.18 L2000.00"
  })
}

test "the server refuses an amount that's zero or finer than a centimeter" {
  play(() => {
    (park, bo) = (open_park(), joined("bo"))
    park.report(bo, "L0.72", day: october)
    arguments = `{"trackway_id": "TRACKWAY", "seen_on": "2026-10-03", "amount": AMOUNT, "seen": `
      + `[{"id": "REPORT", "sighting": `
      + `{"distance": 0.72, "foot": "left", "seen_on": "2026-10-03", "note": ""}}]}`
    body = arguments.replace("TRACKWAY", park.trackway_id).replace("REPORT", park.print(0).id)
    for (amount, status) in [("0", 400), ("0.305", 400), ("0.30", 200)] {
      expect prints_of(park, bo) == "L0.72"
      reply = bo.post("/_calls/shifts/save", body.replace("AMOUNT", amount))
      expect reply.status() == status
      expect status == 200 or reply.body.contains(`"field":"amount"`)
    }
  })
}

// What happens between a day's being shown and its shift.
table Meanwhile      | stops_it: Bool {
  shifted            | true
  added              | true
  corrected          | true
  note_corrected     | true
  moved_to_next_day  | true
  withdrawn          | true
  added_next_day     | false
  anns_corrected     | false
  anns_named         | false
  shifted_and_undone | false
}

fn correct(park: Park, ranger: TestClient, print: Str, change: fn(edit Sighting)) {
  was = report_at(park, print)
  var corrected = copy was.sighting
  change(edit corrected)
  _ = ranger.send(
    Server.reports.correct(park.trackway_id, was.id, Edit.of(was.sighting, corrected))
  )
}

fn bring_about(meanwhile: Meanwhile, park: Park, bo: TestClient) {
  match meanwhile {
    :shifted => _ = park.shift(bo, october, -0.30)
    :added => park.report(bo, "R6.30", day: october)
    :corrected => correct(park, bo, "L2.30", it => { it.distance = 2.31 })
    :note_corrected => correct(park, bo, "R1.48", it => { it.note = "toes only" })
    :moved_to_next_day => correct(park, bo, "L2.30", it => { it.seen_on = date("2026-10-04") })
    :withdrawn => {
      was = report_at(park, "R4.70")
      bo.send(Server.reports.withdraw(park.trackway_id, was.id, Seen.of(was.sighting)))
    }
    :added_next_day => park.report(bo, "R6.30", day: "2026-10-04")
    :anns_corrected => correct(park, park.ann, "L2.00", it => { it.distance = 2.01 })
    :anns_named => park.name(0, "P1")
    :shifted_and_undone => {
      _ = park.shift(bo, october, 1.00)
      _ = park.shift(bo, october, -1.00)
    }
  }
}

test "a shift is refused just if that day's reports aren't as they were shown" {
  play(() => {
    (park, bo) = two_days()
    saving = Server.shifts.save(park.trackway_id, date(october), park.shown_day(bo, october), -0.30)
    meanwhile = each(Meanwhile.all)
    bring_about(meanwhile, park, bo)
    before = park.survey()
    if meanwhile.stops_it {
      expect bo.send(saving) fails e and e.message == has_changed
      expect park.survey() == before
    } else {
      expect bo.send(saving) == 5 and prints_of(park, bo) == put_right
    }
  })
}

test "a day with a report that's named or set aside stays whole, until that's taken back" {
  play(() => {
    (park, bo) = two_days()
    (id, last, sam) = (park.trackway_id, report_at(park, "L5.52"), park.scientist)
    if each(false, true) {
      park.name(9, "P1")
    } else {
      sam.send(Server.prints.set_aside(id, last.id, Seen.of(last.sighting), "A crack"))
    }

    before = park.survey()
    expect park.shift(bo, october, -0.30) fails e and e.message.contains("stays as it was measured")
    expect park.survey() == before

    decided = (before.reports + before.set_aside).filter(it => it.id == last.id)
    sam.send(Server.prints.release(id, last.id, Seen.of(decided[0].standing)))
    expect park.shift(bo, october, -0.30) == 5 and prints_of(park, bo) == put_right
  })
}

test "a report may land where another of that day's was" {
  play(() => {
    park = open_park()
    _ = park.report_day(park.ann, steady_lines(500), day: april)
    expect park.shift(park.ann, april, 1.60) == 500
    expected =
      List.filled_by(500, i => written(if i % 2 == 0 { :left } else { :right }, 160 + 80 * i))
    expect prints_of(park, park.ann, day: april) == expected.join(" ")
    expect expected[0] == "L1.60" and expected[499] == "R400.80"
  })
}

test "a shift and another shift or a naming aren't both saved, if they come at once" {
  play(() => {
    (park, bo) = two_days()
    (id, seen) = (park.trackway_id, park.shown_day(bo, october))
    saving = Server.shifts.save(id, date(october), seen, -0.30)
    again = Server.shifts.save(id, date(october), seen, -0.30)
    naming = Server.prints.set_name(id, Seen.of(park.print(9)), "P1")
    is_twice = each(false, true)
    is_first = first_wins(
      () => bo.post_call(saving),
      () => if is_twice { bo.post_call(again) } else { park.scientist.post_call(naming) },
    )

    expect prints_of(park, bo) == (if is_first or is_twice { put_right } else { as_measured })
  })
}

test "a day is shifted whole or not at all, even if the server crashes or its disk fails" {
  play(() => {
    (park, bo) = two_days()
    saving = Server.shifts.save(park.trackway_id, date(october), park.shown_day(bo, october), -0.30)
    same_call = bo.with_header("idempotency-key", "the-shift")
    _ = simulate(() => same_call.post_call(saving))
    kept = prints_of(park, bo)
    expect kept == as_measured or kept == put_right
    expect same_call.send(saving) == 5 and prints_of(park, bo) == put_right
  })
}
