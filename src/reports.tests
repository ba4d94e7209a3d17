import tasks
import test_tabs { BrowserTab, css }
import server/scenarios { anonymous, becomes_true, kill, start, wait }
import ./account { joined }
import ./fieldwork {
  Park, april_lines, column, date, first_wins, open_park, sighting, steady_lines, written,
}
import ./main { play }
import ./trackways
import ./surveys

with scenarios

test "a ranger enters a day's prints one after another" with test_tabs {
  play(() => {
    park = open_park()
    tab = park.open(park.ann)
    tab.click("Report a print")
    expect tab.value("Day seen") == "2027-03-01"
    tab.type("Day seen", "2026-11-30")
    for (distance, foot) in [("4.2", "Left"), ("0.95", "Right")] {
      tab.type("Distance along the line (m)", distance)
      tab.click(css("label", text: foot))
      tab.click("Save report")
    }

    expect tab.is_visible("Saved a right print at 0.95 m.")
    tab.click("Done")
    tab.click("Reports")
    expect column(tab, 1) == ["0.95 m", "4.20 m"] and column(tab, 2) == ["Right", "Left"]
    expect column(tab, 4) == ["Fall 2026", "Fall 2026"] and column(tab, 5) == ["ann", "ann"]
  })
}

test "a mistake is explained, and what was typed stays" with test_tabs {
  play(() => {
    park = open_park()
    tab = park.open(park.ann)
    tab.click("Report a print")
    tab.click(css("label", text: "Left"))
    tab.type("Distance along the line (m)", "-1")
    tab.click("Save report")
    expect tab.is_visible("Enter a distance from 0 to 2,000 meters.")

    tab.type("Distance along the line (m)", "1")
    tab.type("Day seen", "2027-03-02")
    tab.click("Save report")
    expect tab.is_visible("That day hasn't come yet.")
    expect tab.value("Distance along the line (m)") == "1" and park.survey().reports.is_empty()
  })
}

test "a day can be reported once it has begun anywhere on Earth" {
  play(() => {
    park = open_park()
    expect park.report(park.ann, "L1.00", day: "2027-03-02") fails _
    wait(1h)  // It's now just after midnight in the easternmost time zone.
    park.report(park.ann, "L1.00", day: "2027-03-02")
  })
}

test "a ranger can't enter a line twice, but can see a print again, and so can another" {
  play(() => {
    park = open_park()
    park.report(park.ann, "L1.00")
    expect park.report(park.ann, "L1.00") fails e
      and e.message == "You've already reported that print for that day."
    park.report(park.ann, "L1.00", day: "2027-02-11")
    park.report(joined("bo"), "L1.00")
    expect park.survey().reports.size == 3
  })
}

test "a report is saved once, whatever the network does" with test_tabs {
  play(() => {
    park = open_park()
    tab = park.open(park.ann)
    tab.click("Report a print")
    tab.type("Distance along the line (m)", "1")
    tab.click(css("label", text: "Left"))
    tab.set_network(each(:lost_request(1), :lost_reply(1), :repeat(5s)))
    tab.click("Save report")
    wait(45s)
    expect park.survey().reports.size == 1 and tab.is_visible("Saved a left print at 1.00 m.")
  })
}

test "reports that rangers make at once all reach an open screen, and outlast a restart"
    with test_tabs {
  play(() => {
    park = open_park()
    (tab, rangers) =
      (park.open(park.scientist, tab: "reports"), [park.ann, joined("bo"), joined("cy")])
    _ = tasks.map_index(rangers.size, i => park.report(rangers[i], "L{i}.00"))
    expect becomes_true(15s, () => column(tab, 5) == ["ann", "bo", "cy"])
    kill()
    start([])
    expect park.survey().reports.size == 3
  })
}

test "a ranger corrects a report, and then withdraws it" with test_tabs {
  play(() => {
    park = open_park()
    park.report(park.ann, "L1.00 L18.00")
    tab = park.open(park.ann, tab: "reports")
    tab.click("18.00 m")
    tab.click("Correct")
    tab.type("Distance along the line (m)", "1.80")
    tab.click(css("label", text: "Right"))
    tab.click("Save correction")
    expect tab.is_visible("Right print at 1.80 m") and column(tab, 1) == ["1.00 m", "1.80 m"]

    tab.click("Withdraw")
    tab.click("Withdraw it")
    expect column(tab, 1) == ["1.00 m"] and tab.count(css("dialog")) == 0
  })
}

test "nobody changes someone else's report, not even the scientist" with test_tabs {
  play(() => {
    park = open_park()
    park.report(park.ann, "L1.00")
    (id, measured) = (park.survey().reports[0].id, sighting("L1.00"))
    for other in [joined("bo"), park.scientist] {
      tab = park.open(other)
      tab.click("left print at 1.00 m")
      expect not tab.is_visible("Correct") and not tab.is_visible("Withdraw")

      correcting = Server.reports.correct(park.trackway_id, id, Edit.of(measured, sighting("L2")))
      expect other.send(correcting) fails e
        and e.message == "Only the person who made a report can change it."
      expect other.send(Server.reports.withdraw(park.trackway_id, id, Seen.of(measured))) fails e
        and e.kind is :forbidden
    }
  })
}

test "a correction is checked as a new report is, and isn't undone by a screen that's behind" {
  play(() => {
    park = open_park()
    park.report(park.ann, "L1.00 R1.80")
    (trackway_id, id, measured) = (park.trackway_id, park.survey().reports[0].id, sighting("L1"))
    for wrong in [sighting("R1.80"), sighting("L1.00", day: "2027-04-01")] {
      expect park.ann.send(
        Server.reports.correct(trackway_id, id, Edit.of(measured, wrong))
      ) fails e and e.kind is :invalid
    }

    noting = Edit.of(measured, Sighting { ..measured, note: "Cracked" })
    _ = park.ann.send(Server.reports.correct(trackway_id, id, noting))
    expect park.ann.send(Server.reports.withdraw(trackway_id, id, Seen.of(measured))) fails e
      and e.code == "changed_elsewhere"
  })
}

test "nobody reports without signing in, or to a trackway that has gone" {
  play(() => {
    park = open_park()
    expect park.report(anonymous(), "L1.00") fails e and e.kind is :signed_out
    wash = Seen.of(trackways.details("Long Wash"))
    park.scientist.send(Server.trackways.remove(park.trackway_id, wash))
    expect park.report(park.ann, "L1.00") fails e and e.message.contains("may have been removed")
  })
}

test "a trackway that has reports can't be removed" {
  play(() => {
    park = open_park()
    park.report(park.ann, "L1.00")
    wash = Seen.of(trackways.details("Long Wash"))
    expect park.scientist.send(Server.trackways.remove(park.trackway_id, wash)) fails e
      and e.message == "This trackway has reports, so it can't be removed."
  })
}

// ## A day at once

const april = "2026-04-12"

// Each report as in "ann 2026-04-12 R1.20 heel only", oldest first.
fn saved_reports(park: Park) -> List<Text> {
  park.survey().reports.map(report => {
    Sighting { distance, foot, seen_on, note } = report.sighting
    "{report.ranger} {seen_on} {written(foot, distance.units)} {note}".trim()
  })
}

const april_reports: List<Text> = [
  "ann 2026-04-12 L0.40",
  "ann 2026-04-12 R1.20 heel only",
  "ann 2026-04-12 L2.00 half under sand",
  "ann 2026-04-12 R4.40",
]

test "a day's lines become ordinary reports, and outlast a restart" {
  play(() => {
    park = open_park()
    expect park.report_day(park.ann, april_lines) == 4
    kill()
    start([])
    survey = park.ann.send(Server.surveys.of(park.trackway_id))
    expect saved_reports(park) == april_reports and survey.reports.all(it => it.may_change)
    expect survey.trail.rhythm?.usual_step == 80
    expect park.spots() == "R2.80 L3.60"
  })
}

const untidy_lines =
  "0.40 L\n1,20 R\n\n2.00 X\n2.805 R\n0.4 left again\n2000.01 R\n4.40\n5.20 L\n6.00 R"

const untidy_reasons: List<Text> = [
  "Line 2: Begin with a distance in meters, to the centimeter, such as 4.20.",
  "Line 4: Put L, R, left or right after the distance.",
  "Line 5: Begin with a distance in meters, to the centimeter, such as 4.20.",
  "Line 6: This has the same distance and foot as line 1.",
  "Line 7: Enter a distance from 0 to 2,000 meters.",
  "Line 8: Put L, R, left or right after the distance.",
  "Line 9: You've already reported that print for that day.",
]

test "the server saves none of a day that has wrong lines, and lists them all" {
  play(() => {
    park = open_park()
    park.report(park.ann, "L5.20", day: april)
    expect park.report_day(park.ann, untidy_lines) fails e
      and e.message == untidy_reasons[0]
      and (e.others else []).map(it => it.message) == untidy_reasons[1..]
    expect park.survey().reports.size == 1
    expect park.report_day(joined("bo"), "5.20 L") == 1
    expect park.report_day(park.ann, "5.20 L", day: "2026-04-13") == 1
    expect park.report_day(park.ann, "5.20 R") == 1
  })
}

test "a day has 1 to 500 lines, has begun, and is of a trackway" {
  play(() => {
    park = open_park()
    expect park.report_day(park.ann, steady_lines(501)) fails e
      and e.message == "Enter at most 500 lines."
    expect park.report_day(park.ann, "\n \n\t") fails e and e.message == "Enter at least one line."
    expect park.report_day(park.ann, "1 L", day: "2027-03-02") fails e
      and e.message == "That day hasn't come yet."
    expect park.report_day(anonymous(), "1 L") fails e and e.kind is :signed_out
    expect Park { ..park, trackway_id: "gone" }.report_day(park.ann, "1 L") fails e
      and e.kind is :not_found
    expect park.survey().reports.is_empty()
    expect park.report_day(park.ann, steady_lines(500)) == 500 and park.survey().reports.size == 500
  })
}

test "a day joins nothing, even if it's the scientist's" {
  play(() => {
    park = open_park()
    park.report(park.ann, "L1.00")
    park.name(0, "P1")
    _ = park.report_day(park.scientist, "1.01 L\n1.02 L")
    expect park.survey().trail.prints.map(it => it.name else "-") == ["P1", "-", "-"]
  })
}

test "of two days that share a line and are sent at once, just one is saved" {
  play(() => {
    park = open_park()
    short = Server.reports.add_day(park.trackway_id, date(april), "1 L\n2 R")
    long = Server.reports.add_day(park.trackway_id, date(april), "3 L\n4 R\n2 R")
    is_short = first_wins(() => park.ann.post_call(short), () => park.ann.post_call(long))
    expect park.survey().reports.size == (if is_short { 2 } else { 3 })
  })
}

test "a day is saved whole or not at all, even if the server crashes or its disk fails" {
  play(() => {
    park = open_park()
    adding = Server.reports.add_day(park.trackway_id, date(april), april_lines)
    same_call = park.ann.with_header("idempotency-key", "the-day")
    _ = simulate(() => same_call.post_call(adding))
    kept = saved_reports(park)
    expect kept.is_empty() or kept == april_reports
    expect same_call.send(adding) == 4 and saved_reports(park) == april_reports
  })
}

test "a ranger sees a day's lines, saves them once, and is told how many" with test_tabs {
  play(() => {
    park = open_park()
    tab = park.enter_day(park.ann, april_lines, day: april)
    expect tab.texts(css(".lines b")) == [
      "Left print at 0.40 m",
      "Right print at 1.20 m",
      "Left print at 2.00 m",
      "Right print at 4.40 m",
    ]
    expect tab.texts(css(".lines small")) == ["Line 1", "Line 2", "Line 4", "Line 5"]
    expect tab.texts(css(".lines q")) == ["heel only", "half under sand"]

    tab.set_network(each(:ok, :lost_request(1), :lost_reply(1), :repeat(5s)))
    tab.click("Save reports")
    expect becomes_true(45s, () => tab.is_visible("Saved 4 reports."))
    wait(10s)
    expect saved_reports(park) == april_reports and tab.is_visible("from 4 reports")
    tab.click("Report a day")
    expect tab.value("Lines") == "" and tab.value("Day seen") == "2027-03-01"
  })
}

test "a day's wrong lines are listed, and its text stays, even through a reload" with test_tabs {
  play(() => {
    park = open_park()
    park.report(park.ann, "L5.20", day: april)
    if each(false, true) { park.set_aside("L5.20") }
    tab = park.enter_day(park.ann, untidy_lines, day: april)
    before = park.survey()
    tab.click("Save reports")
    expect tab.is_visible("Nothing was saved. Correct the wrong lines first.")
    expect tab.texts(css(".wrong-lines li")) == untidy_reasons
    expect tab.value("Lines") == untidy_lines and park.survey() == before
    tab.reload()
    expect tab.value("Lines") == untidy_lines and tab.value("Day seen") == april

    other_tab = park.enter_day(joined("bo"), "5.20 L", day: april)
    other_tab.click("Save reports")
    expect other_tab.is_visible("Saved 1 report.")
  })
}

test "a line that was refused for its day is saved once the day is corrected" with test_tabs {
  play(() => {
    park = open_park()
    tab = park.enter_day(park.ann, "5.20 L", day: april)
    park.report(park.ann, "L5.20", day: april)
    wait(each(0s, 20s))  // The page hears of that only if it has the time.
    tab.click("Save reports")
    expect tab.is_visible("Line 1: You've already reported that print for that day.")
    tab.type("Day seen", "2026-04-13")
    tab.click("Save reports")
    expect tab.is_visible("Saved 1 report.")
  })
}

test "a day that's too long, empty or wrongly dated is explained" with test_tabs {
  set_time_limit(5m)
  play(() => {
    park = open_park()
    (text, day, reason) = each(
      (steady_lines(501), april, "Enter at most 500 lines."),
      (Text("\n \n"), april, "Enter at least one line."),
      (Text("1 L"), "2027-03-02", "That day hasn't come yet."),
      (Text("1 L"), "0026-04-12", "Enter the year in full."),
      (Text("1 L"), "1899-04-12", "Enter a day since 1900."),
    )

    tab = park.enter_day(park.ann, text, day)
    tab.click("Save reports")
    expect tab.is_visible(reason) and tab.value("Lines") == text
    expect park.survey().reports.is_empty()
  })
}

fn labels_in(tab: BrowserTab) -> List<Text> { tab.texts(css(".lines .badge")) }

test "each line is labeled before it's saved, and is saved as it was measured" with test_tabs {
  play(() => {
    park = open_park()
    first = park.enter_day(park.ann, april_lines, day: april)
    expect labels_in(first) == ["New", "New", "New", "New"]
    first.click("Save reports")

    tab = park.enter_day(joined("bo"), "0.44 L\n1.18 R\n2.83 R\n4.30 L\n5.20 L", day: "2026-10-03")
    expect labels_in(tab) == ["Seen before", "Seen before", "As predicted", "Check the foot", "New"]
    tab.type("Lines", "0.44 L\n1.18 R\n2.83 R\n5.20 L")
    tab.click("Save reports")
    park.report(park.ann, "L0.41", day: "2026-10-04")
    saved = park.survey().trail.prints
    expect saved.map(it => written(it.place.foot, it.place.at)).join(" ")
      == "L0.40 L0.41 L0.44 R1.18 R1.20 L2.00 R2.83 R4.40 L5.20"
    expect saved.all(print => print.name is none)
  })
}

test "a line has the first label that fits, which follows the trackway and stops no save"
    with test_tabs {
  play(() => {
    park = open_park()
    _ = park.report_day(park.ann, april_lines)
    tab = park.enter_day(park.scientist, "0.64 L\n0.65 L\n2.80 L\n3.36 L\n3.35 L", day: april)
    expect labels_in(tab) == ["Seen before", "New", "New", "As predicted", "New"]
    park.report(park.ann, "R0.40")
    expect becomes_true(15s, () => labels_in(tab)[..2] == ["Check the foot", "New"])
    tab.click("Save reports")
    expect tab.is_visible("Saved 5 reports.")
  })
}

test "a day can be reported on a phone, with the longest word in a note" with test_tabs {
  set_time_limit(2m)
  play(() => {
    (park, word) = (open_park(), "W".repeat(300))
    park.report(park.ann, "R1999.90")
    tab = park.open(park.scientist)
    tab.resize(360, 740)
    expect not tab.overflows_horizontally(css("html"))
    tab.click("Report a day")
    tab.type("Lines", "2000 L {word}\n{word}")
    expect tab.texts(css(".lines q")) == [word] and tab.count(css(".wrong-lines li")) == 1
    expect not tab.overflows_horizontally(css("html, form, form :is(ul, li, div, q)"))
    tab.type("Lines", "2000 L {word}")
    tab.click("Save reports")
    expect tab.is_visible("Saved 1 report.")
  })
}

// The number of the line that's this far down the field, which it finds by typing a mark there.
fn line_shown_at(tab: BrowserTab, y: F64) -> Int {
  tab.point_at("Lines", 20.0, y)
  tab.pointer_down()
  tab.pointer_up()
  tab.press("#")
  index = tab.value("Lines").lines().find_where(it => it.has('#')) else panic("it was just typed")
  tab.press("backspace")
  index + 1
}

test "pressing a wrong line's message selects just that line, and brings it into view"
    with test_tabs {
  set_time_limit(3m)
  play(() => {
    park = open_park()
    (width, note) = each((1_280, Text("")), (360, " 🦖 café, {"half under sand ".repeat(5)}"))
    right = steady_lines(200).replace(" L", " L{note}")
    tab = park.enter_day(park.ann, "", day: april)
    tab.paste("Lines", right.replace("\n93.60 R", "\n93,60 R"))
    tab.resize(width, 740)
    message = "Line 118: Begin with a distance in meters, to the centimeter, such as 4.20."
    tab.scroll_by(css("h1"), 0.0, 450.0)
    tab.click(message)
    field = tab.bounding_box("Lines")
    expect tab.is_focused("Lines") and field.y >= 60.0 and field.y + field.height <= 680.0
    expect line_shown_at(tab, 15.0) < 118 and line_shown_at(tab, field.height - 15.0) > 118

    tab.click(message)
    for key in "93.60 R".chars {
      tab.press(if key == ' ' { "space" } else { "{key}" })
    }

    expect tab.value("Lines") == right
    tab.click("Save reports")
    expect tab.is_visible("Saved 200 reports.")
  })
}

test "the first line, the last and one after blank ones can each be selected" with test_tabs {
  set_time_limit(2m)
  play(() => {
    park = open_park()
    tab = park.enter_day(park.ann, "é\n\n \n  1 X \n2 L\n1 Y", day: april)
    for position in [2, 3, 1] {
      tab.click(css(".wrong-lines li:nth-child({position}) button"))
      tab.press("{position}")
    }

    expect tab.value("Lines") == "1\n\n \n2\n2 L\n3"
  })
}
