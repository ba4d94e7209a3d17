import test_tabs { BrowserTab, css }
import server/scenarios { TestClient, anonymous, becomes_true, kill, start, wait }
import ../share/measures { Meters }
import ./account { joined }
import ./fieldwork { Park, column, date, first_wins, open_park, sighting, steady_lines, written }
import ./groups { described }
import ./main { play }
import ./prints
import ./reports
import ./surveys { ListedReport }
import ./trackways

with scenarios

const april = "2026-04-12"
const october = "2026-10-03"
const as_measured = "L0.72 R1.48 L2.30 R4.70 L5.52"
const put_right = "L0.42 R1.18 L2.00 R4.40 L5.22"
const has_changed = "Nothing was shifted. That day's reports have changed since they were shown."

// Bo's tape was 30 cm off.
fn two_days() -> (Park, TestClient) {
  (park, bo) = (open_park(), joined("bo"))
  park.report(park.ann, "L0.40 R1.20 L2.00 R4.40 L5.20", day: april)
  _ = park.report_day(bo, "0.72 L\n1.48 R heel only\n2.30 L\n4.70 R\n5.52 L", day: october)
  (park, bo)
}

// A ranger's reports for a day, as in "L0.72 R1.48", oldest first.
fn prints_of(park: Park, ranger: TestClient, day: Str = october) -> Text {
  shown = park.shown_day(ranger, day).value
  shown.map((_, it) => written(it.foot, it.distance.units)).join(" ")
}

test "a shift moves a day's distances, all else follows, and another shift puts it back" {
  play(() => {
    (park, bo) = two_days()
    (before, noted) = (park.survey(), park.report_at("R1.48"))
    expect before.trail.rhythm?.usual_step == 50 and before.spots.is_empty()
    expect park.groups().map(group => group.doubts.is_empty()) == [false; 5]

    expect park.shift(bo, october, -0.30) == 5
    if each(false, true) {
      kill()
      start([])
    }

    after = park.survey()
    expect prints_of(park, bo) == put_right and after.reports[..5] == before.reports[..5]
    heel = Sighting { ..sighting("R1.18", day: october), note: "heel only" }
    expect park.report_at("R1.18") == ListedReport { ..noted, sighting: heel }
    expect after.trail.prints.size == 10 and after.trail.rhythm?.usual_step == 81
    expect park.spots() == "R2.80 L3.60"
    expect described(park.groups())
      == ["L0.40 L0.42", "R1.18 R1.20", "L2.00 L2.00", "R4.40 R4.40", "L5.20 L5.22"]

    expect park.shift(bo, october, 0.30) == 5 and park.survey() == before
  })
}

test "other days, trackways and people's reports don't move, and nobody shifts another's" {
  play(() => {
    (park, bo) = two_days()
    other_id = park.scientist.send(Server.trackways.add(trackways.details("Dune Edge")))
    other = Park { ..park, trackway_id: other_id }
    park.report(bo, "L7.10", day: "2026-10-04")
    other.report(bo, "L0.72", day: october)
    park.report(park.ann, "R6.30", day: october)

    (before, seen) = (park.survey(), park.shown_day(bo, october))
    shifting_bos = Server.shifts.save(park.trackway_id, date(october), seen, -0.30)
    expect each(park.scientist, park.ann).send(shifting_bos) fails e and e.message == has_changed
    expect anonymous().send(shifting_bos) fails e and e.kind is :signed_out
    expect park.shift(park.scientist, october, -0.30) fails e
      and e.message == "You have no reports here for that day."
    expect bo.send(Server.shifts.save("gone", date(october), seen, -0.30)) fails e
      and e.kind is :not_found
    expect park.survey() == before

    expect bo.send(shifting_bos) == 5 and prints_of(park, bo) == put_right
    expect prints_of(park, bo, day: "2026-10-04") == "L7.10" and prints_of(other, bo) == "L0.72"
    expect prints_of(park, park.ann) == "R6.30"
  })
}

test "a shift may reach either end of the line, but not pass it" {
  play(() => {
    (park, bo) = two_days()
    expect park.shift(bo, october, each(-0.73, Meters.units(Int.max_value()))) fails e
      and e.message == "The left print at 0.72 m would end up outside 0 to 2,000 meters."
    expect park.shift(bo, october, 1994.49) fails e
      and e.message == "The left print at 5.52 m would end up outside 0 to 2,000 meters."
    expect prints_of(park, bo) == as_measured

    expect park.shift(bo, october, -0.72) == 5
    expect prints_of(park, bo) == "L0.00 R0.76 L1.58 R3.98 L4.80"
    expect park.shift(bo, october, 1995.20) == 5
    expect prints_of(park, bo) == "L1995.20 R1995.96 L1996.78 R1999.18 L2000.00"
  })
}

test "the server refuses an amount that's zero or finer than a centimeter" {
  play(() => {
    (park, bo) = (open_park(), joined("bo"))
    park.report(bo, "L0.72", day: october)
    arguments = `{"trackway_id": "TRACKWAY", "seen_on": "2026-10-03", "amount": AMOUNT, "seen": `
      + `{"REPORT": {"distance": 0.72, "foot": "left", "seen_on": "2026-10-03", "note": ""}}}`
    body = arguments.replace("TRACKWAY", park.trackway_id).replace("REPORT", park.print(0).id)
    for (amount, status) in [("0", 400), ("0.305", 400), ("0.30", 200)] {
      expect prints_of(park, bo) == "L0.72"
      reply = bo.post("/_calls/shifts/save", body.replace("AMOUNT", amount))
      expect reply.status() == status
      expect status == 200 or reply.body.contains(`"field":"amount"`)
    }
  })
}

// What happens between a day's being shown and its shift.
table Meanwhile      | stops_it: Bool {
  shifted            | true
  added              | true
  corrected          | true
  note_corrected     | true
  moved_to_next_day  | true
  withdrawn          | true
  added_next_day     | false
  anns_corrected     | false
  anns_named         | false
  shifted_and_undone | false
}

fn bring_about(meanwhile: Meanwhile, park: Park, bo: TestClient) {
  match meanwhile {
    :shifted => _ = park.shift(bo, october, -0.30)
    :added => park.report(bo, "R6.30", day: october)
    :corrected => park.correct(bo, "L2.30", it => { it.distance = 2.31 })
    :note_corrected => park.correct(bo, "R1.48", it => { it.note = "toes only" })
    :moved_to_next_day => park.correct(bo, "L2.30", it => { it.seen_on = date("2026-10-04") })
    :withdrawn => {
      was = park.report_at("R4.70")
      bo.send(Server.reports.withdraw(park.trackway_id, was.id, Seen.of(was.sighting)))
    }
    :added_next_day => park.report(bo, "R6.30", day: "2026-10-04")
    :anns_corrected => park.correct(park.ann, "L2.00", it => { it.distance = 2.01 })
    :anns_named => park.name(0, "P1")
    :shifted_and_undone => {
      _ = park.shift(bo, october, 1.00)
      _ = park.shift(bo, october, -1.00)
    }
  }
}

test "a shift is refused just if that day's reports aren't as they were shown" {
  play(() => {
    (park, bo) = two_days()
    saving = Server.shifts.save(park.trackway_id, date(october), park.shown_day(bo, october), -0.30)
    meanwhile = each(Meanwhile.all)
    bring_about(meanwhile, park, bo)
    before = park.survey()
    if meanwhile.stops_it {
      expect bo.send(saving) fails e and e.message == has_changed
      expect park.survey() == before
    } else {
      expect bo.send(saving) == 5 and prints_of(park, bo) == put_right
    }
  })
}

test "a day with a report that's named or set aside stays whole, until that's taken back" {
  play(() => {
    (park, bo) = two_days()
    (id, last, sam) = (park.trackway_id, park.report_at("L5.52"), park.scientist)
    if each(false, true) { park.name(9, "P1") } else { park.set_aside("L5.52") }
    before = park.survey()
    expect park.shift(bo, october, -0.30) fails e and e.message.contains("stays as it was measured")
    expect park.survey() == before

    decided = (before.reports + before.set_aside).filter(it => it.id == last.id)
    sam.send(Server.prints.release(id, last.id, Seen.of(decided[0].standing)))
    expect park.shift(bo, october, -0.30) == 5 and prints_of(park, bo) == put_right
  })
}

test "a report may land where another of that day's was" {
  play(() => {
    park = open_park()
    _ = park.report_day(park.ann, steady_lines(500), day: april)
    expect park.shift(park.ann, april, 1.60) == 500
    expected =
      List.filled_by(500, i => written(if i % 2 == 0 { :left } else { :right }, 160 + 80 * i))
    expect prints_of(park, park.ann, day: april) == expected.join(" ")
    expect expected[0] == "L1.60" and expected[499] == "R400.80"
  })
}

test "a shift and another shift or a naming aren't both saved, if they come at once" {
  play(() => {
    (park, bo) = two_days()
    (id, seen) = (park.trackway_id, park.shown_day(bo, october))
    saving = Server.shifts.save(id, date(october), seen, -0.30)
    again = Server.shifts.save(id, date(october), seen, -0.30)
    naming = Server.prints.set_name(id, Seen.of(park.print(9)), "P1")
    is_twice = each(false, true)
    is_first = first_wins(
      () => bo.post_call(saving),
      () => if is_twice { bo.post_call(again) } else { park.scientist.post_call(naming) },
    )

    expect prints_of(park, bo) == (if is_first or is_twice { put_right } else { as_measured })
  })
}

test "a day is shifted whole or not at all, even if the server crashes or its disk fails" {
  play(() => {
    (park, bo) = two_days()
    saving = Server.shifts.save(park.trackway_id, date(october), park.shown_day(bo, october), -0.30)
    same_call = bo.with_header("idempotency-key", "the-shift")
    _ = simulate(() => same_call.post_call(saving))
    kept = prints_of(park, bo)
    expect kept == as_measured or kept == put_right
    expect same_call.send(saving) == 5 and prints_of(park, bo) == put_right
  })
}

// ## On the screen

fn about_to_shift(park: Park, ranger: TestClient, amount: Str) -> BrowserTab {
  tab = park.open(ranger)
  tab.click("Shift a day")
  tab.type("Amount to add (m)", amount)
  tab
}

test "a ranger sees each distance now and afterward, saves once, and is told how many moved"
    with test_tabs {
  play(() => {
    (park, bo) = two_days()
    tab = about_to_shift(park, bo, "-0.30")
    expect tab.texts(css("option")) == ["Oct 3, 2026"]
    expect column(tab, 2) == ["0.72 m", "1.48 m", "2.30 m", "4.70 m", "5.52 m"]
    expect column(tab, 3) == ["0.42 m", "1.18 m", "2.00 m", "4.40 m", "5.22 m"]
    expect tab.texts(css("tbody tr:nth-child(2) q")) == ["heel only"]
    expect prints_of(park, bo) == as_measured

    tab.set_network(each(:ok, :lost_request(1), :lost_reply(1), :repeat(5s)))
    tab.click("Save shift")
    expect becomes_true(45s, () => tab.is_visible("Moved 5 reports."))
    wait(10s)
    expect prints_of(park, bo) == put_right and tab.texts(css(".stats dd"))[0] == "0.81 m"
    tab.click("Shift a day")
    expect tab.value("Amount to add (m)") == "" and column(tab, 3) == [""; 5]
  })
}

test "a person is offered just their own days, and shifts the one that they pick" with test_tabs {
  play(() => {
    (park, bo) = two_days()
    expect not park.open(park.scientist).is_visible("Shift a day")
    direct = park.scientist.open_tab("/trackways/{park.trackway_id}/shift")
    expect direct.is_visible("You have no reports on this trackway.")

    park.report(bo, "L7.10", day: "2026-10-04")
    park.report(bo, "R8.00 L0.10", day: "2025-01-01")
    park.report(park.ann, "R6.30", day: october)
    tab = about_to_shift(park, bo, "+.3")
    expect tab.texts(css("option")) == ["Oct 4, 2026", "Oct 3, 2026", "Jan 1, 2025"]
    expect column(tab, 3) == ["7.40 m"]
    tab.type("Day seen", october)
    expect column(tab, 2).size == 5
    tab.type("Day seen", "2025-01-01")
    expect column(tab, 1) == ["Left", "Right"] and column(tab, 3) == ["0.40 m", "8.30 m"]
    tab.click("Save shift")
    expect tab.is_visible("Moved 2 reports.")
    expect prints_of(park, bo, day: "2025-01-01") == "R8.30 L0.40"
    expect prints_of(park, bo) == as_measured and prints_of(park, bo, day: "2026-10-04") == "L7.10"
  })
}

test "an amount that's refused is explained, and can be corrected" with test_tabs {
  play(() => {
    (park, bo) = two_days()
    (amount, reason, afterward) = each(
      ("0", "Enter an amount other than zero.", ""),
      ("0.305", "Enter a plain number such as 1.50, with at most 2 decimal places.", ""),
      ("-0.73", "The left print at 0.72 m would end up outside 0 to 2,000 meters.", "Off the line"),
      ("1994.49", "The left print at 5.52 m would end up outside 0 to 2,000 meters.", "1995.21 m"),
    )

    tab = about_to_shift(park, bo, "1")
    tab.type("Amount to add (m)", amount)
    tab.click("Save shift")
    expect tab.is_visible(reason) and column(tab, 3)[0] == afterward
    expect prints_of(park, bo) == as_measured
    tab.type("Amount to add (m)", "-0.72")
    tab.click("Save shift")
    expect prints_of(park, bo) == "L0.00 R0.76 L1.58 R3.98 L4.80"
  })
}

test "two open screens don't shift a day twice" with test_tabs {
  play(() => {
    (park, bo) = two_days()
    (first, second) = (about_to_shift(park, bo, "-0.30"), about_to_shift(park, bo, "-0.30"))
    has_heard = each(false, true)
    if not has_heard { second.set_network(:offline) }
    first.click("Save shift")
    wait(20s)
    expect column(second, 2)[0] == (if has_heard { "0.42 m" } else { "0.72 m" })
    second.set_network(:ok)
    second.click("Save shift")
    wait(5s)
    expect second.screen().contains("changed since") and column(second, 2)[0] == "0.42 m"
    expect prints_of(park, bo) == put_right
  })
}

test "a second screen that's reloaded or returned to doesn't shift a day again" with test_tabs {
  play(() => {
    (park, bo, day) = (open_park(), joined("bo"), "2027-02-10")
    park.report(bo, "L7.10 R7.90", day)
    (first, second) = (about_to_shift(park, bo, "-0.30"), about_to_shift(park, bo, "-0.30"))
    has_left = each(false, true)
    if has_left { second.click("Trackways") }
    first.click("Save shift")
    if has_left { second.back() } else { second.reload() }
    second.click("Save shift")
    expect prints_of(park, bo, day) == "L6.80 R7.60"
    about_to_shift(park, bo, "-0.30").click("Save shift")
    expect prints_of(park, bo, day) == "L6.50 R7.30"
  })
}

test "a press is stopped just if that day has changed, whether or not the page has heard"
    with test_tabs {
  set_time_limit(2m)
  play(() => {
    (park, bo) = two_days()
    tab = about_to_shift(park, bo, "-0.30")
    meanwhile = each(Meanwhile.added, :corrected, :withdrawn, :added_next_day, :anns_corrected)
    bring_about(meanwhile, park, bo)
    before = park.survey()
    wait(each(0s, 20s))
    tab.click("Save shift")
    if meanwhile.stops_it {
      expect tab.screen().contains("changed since") and park.survey() == before
      wait(20s)
      tab.click("Save shift")
    }

    expect prints_of(park, bo).starts_with("L0.42 R1.18")
  })
}

test "if the picked day's reports go, no other day takes its place" with test_tabs {
  play(() => {
    (park, bo) = two_days()
    park.report(bo, "L7.10", day: "2026-10-04")
    (tab, last) = (about_to_shift(park, bo, "-0.30"), park.report_at("L7.10"))
    bo.send(Server.reports.withdraw(park.trackway_id, last.id, Seen.of(last.sighting)))
    expect becomes_true(15s, () => tab.is_visible("You have no reports left for that day."))
    for _ in 0..2 { tab.click("Save shift") }
    expect tab.is_visible("You have no reports here for that day.")
    expect prints_of(park, bo) == as_measured
  })
}

test "the screen says which of a day's reports keep it from being shifted" with test_tabs {
  play(() => {
    (park, bo) = two_days()
    park.name(9, "P1")
    park.set_aside("R1.48")
    tab = about_to_shift(park, bo, "-0.30")
    expect column(tab, 3) == ["0.42 m", "Set aside", "2.00 m", "4.40 m", "Named"]
    expect tab.screen().contains("has named or set aside 2 of its reports")
    tab.click("Save shift")
    expect tab.screen().contains("Nothing was shifted.") and prints_of(park, bo) == as_measured
  })
}

test "someone whose only report is set aside is offered a shift, which is refused" with test_tabs {
  play(() => {
    (park, bo) = (open_park(), joined("bo"))
    park.report(bo, "L7.10", day: october)
    park.set_aside("L7.10")
    tab = about_to_shift(park, bo, "-0.30")
    expect column(tab, 3) == ["Set aside"]
    tab.click("Save shift")
    expect tab.screen().contains("Nothing was shifted.") and prints_of(park, bo) == "L7.10"
  })
}

test "a long day can be shifted on a phone, with the longest word in a note" with test_tabs {
  set_time_limit(3m)
  play(() => {
    (park, word) = (open_park(), "W".repeat(300))
    _ = park.report_day(park.scientist, "{steady_lines(500)} {word}", day: april)
    tab = park.open(park.scientist)
    tab.resize(360, 740)
    expect not tab.overflows_horizontally(css("html"))
    tab.click("Shift a day")
    tab.type("Amount to add (m)", "1600")
    expect tab.attribute("Amount to add (m)", "inputmode") is none and column(tab, 3).size == 100
    tab.click(css("form nav button", text: "5"))
    expect column(tab, 3).last() == "1999.20 m" and tab.texts(css("tbody q")) == [word]
    expect not tab.overflows_horizontally(css("html, td, q"))
    expect tab.bounding_boxes(css("td, select, input")).all(it => it.x + it.width <= 360.0)
    tab.click("Save shift")
    expect tab.is_visible("Moved 500 reports.") and park.print(0).place.at == 160_000
  })
}

// ## An amount that's older than a change

type Return = by_reload | by_back | by_forward | by_link | by_picking

// What can happen once an amount has been typed. The Bool chooses between Bo's two days.
type Event =
  | type_amount
  | pick(is_april: Bool)
  | shift_elsewhere(is_april: Bool)
  | hear
  | come_back(Return)
  | press
  | press_while_named

type Events = List<Event> where it.size <= 8

fn come_back(tab: BrowserTab, way: Return) {
  match way {
    :by_reload => tab.reload()
    :by_back => {
      tab.click("Trackways")
      tab.back()
    }
    :by_forward => {
      tab.back()
      wait(5s)
      tab.forward()
    }
    :by_link => for link in ["Trackways", "Long Wash", "Shift a day"] { tab.click(link) }
    :by_picking => {
      day = tab.value("Day seen")
      tab.type("Day seen", if day == april { october } else { april })
      tab.type("Day seen", day)
    }
  }
}

// Fails if a press moves a day that has changed since the amount was typed, with no warning since.
fn check_warnings(events: [Event]) {
  (park, bo) = (open_park(), joined("bo"))
  park.report(bo, "L7.10", day: april)
  park.report(bo, "R907.90", day: october)
  var tab = about_to_shift(park, bo, "-0.30"), unwarned = Set<Text>()
  for event in events {
    match event {
      :type_amount => {
        tab.type("Amount to add (m)", "-0.30")
        unwarned = Set()
      }
      :pick(is_april) => tab.type("Day seen", if is_april { april } else { october })
      :shift_elsewhere(is_april) => {
        day = if is_april { april } else { october }
        _ = park.shift(bo, day, 1.00)
        unwarned.add(day)
      }
      :hear => wait(20s)
      :come_back(way) => come_back(tab, way)
      :press | :press_while_named => {
        day = tab.value("Day seen")
        (before, position) = (prints_of(park, bo, day), if day == april { 0 } else { 1 })
        if event is :press_while_named {
          park.name(position, "P1")
          tab.click("Save shift")
          named = park.report_at(before)
          park.scientist.send(
            Server.prints.release(park.trackway_id, named.id, Seen.of(named.standing))
          )
        } else {
          tab.click("Save shift")
        }

        wait(1s)
        if prints_of(park, bo, day) != before {
          expect not unwarned.has(day)
          tab.click("Shift a day")
          unwarned.add(day)
        } else if tab.screen().contains("changed since") {
          _ = unwarned.swap_remove(day)
        }
      }
    }
  }

  // An amount that's typed afresh still shifts the day.
  come_back(tab, :by_link)
  tab.type("Amount to add (m)", "-0.30")
  tab.click("Save shift")
  expect tab.address() == "/trackways/{park.trackway_id}"
}

test "an amount from before a day changed never shifts it without a warning" (events: Events)
    with test_tabs {
  set_time_limit(5m)
  play(() => check_warnings(events + [:press]))
}

test "no way back to a day that has changed gets round the warning" with test_tabs {
  set_time_limit(2m)
  way = Event.come_back(each(Return.all))
  play(() => check_warnings([:shift_elsewhere(false), each(Event.hear, :pick(false)), way, :press]))
}

test "picking a day after it has changed doesn't get round the warning" with test_tabs {
  play(() => check_warnings([:shift_elsewhere(true), :hear, :pick(true), :press]))
}

test "a refusal for another reason doesn't count as the warning" with test_tabs {
  play(() => check_warnings([:shift_elsewhere(false), :press_while_named, :press]))
}
