import tasks
import test_tabs { css }
import server/scenarios { anonymous, becomes_true, kill, start, wait }
import ./account { joined }
import ./fieldwork { column, open_park, sighting }
import ./main { play }
import ./trackways

with scenarios

test "a ranger enters a day's prints one after another" with test_tabs {
  play(() => {
    park = open_park()
    tab = park.open(park.ann)
    tab.click("Report a print")
    expect tab.value("Day seen") == "2027-03-01"
    tab.type("Day seen", "2026-11-30")
    for (distance, foot) in [("4.2", "Left"), ("0.95", "Right")] {
      tab.type("Distance along the line (m)", distance)
      tab.click(css("label", text: foot))
      tab.click("Save report")
    }

    expect tab.is_visible("Saved a right print at 0.95 m.")
    tab.click("Done")
    tab.click("Reports")
    expect column(tab, 1) == ["0.95 m", "4.20 m"] and column(tab, 2) == ["Right", "Left"]
    expect column(tab, 4) == ["Fall 2026", "Fall 2026"] and column(tab, 5) == ["ann", "ann"]
  })
}

test "a mistake is explained, and what was typed stays" with test_tabs {
  play(() => {
    park = open_park()
    tab = park.open(park.ann)
    tab.click("Report a print")
    tab.click(css("label", text: "Left"))
    tab.type("Distance along the line (m)", "-1")
    tab.click("Save report")
    expect tab.is_visible("Enter a distance from 0 to 2,000 meters.")

    tab.type("Distance along the line (m)", "1")
    tab.type("Day seen", "2027-03-02")
    tab.click("Save report")
    expect tab.is_visible("That day hasn't come yet.")
    expect tab.value("Distance along the line (m)") == "1" and park.survey().reports.is_empty()
  })
}

test "a day can be reported once it has begun anywhere on Earth" {
  play(() => {
    park = open_park()
    expect park.report(park.ann, "L1.00", day: "2027-03-02") fails _
    wait(1h)  // It's now just after midnight in the easternmost time zone.
    park.report(park.ann, "L1.00", day: "2027-03-02")
  })
}

test "a ranger can't enter a line twice, but can see a print again, and so can another" {
  play(() => {
    park = open_park()
    park.report(park.ann, "L1.00")
    expect park.report(park.ann, "L1.00") fails e
      and e.message == "You've already reported that print for that day."
    park.report(park.ann, "L1.00", day: "2027-02-11")
    park.report(joined("bo"), "L1.00")
    expect park.survey().reports.size == 3
  })
}

test "a report is saved once, whatever the network does" with test_tabs {
  play(() => {
    park = open_park()
    tab = park.open(park.ann)
    tab.click("Report a print")
    tab.type("Distance along the line (m)", "1")
    tab.click(css("label", text: "Left"))
    tab.set_network(each(:lost_request(1), :lost_reply(1), :repeat(5s)))
    tab.click("Save report")
    wait(45s)
    expect park.survey().reports.size == 1 and tab.is_visible("Saved a left print at 1.00 m.")
  })
}

test "reports that rangers make at once all reach an open screen, and outlast a restart"
    with test_tabs {
  play(() => {
    park = open_park()
    (tab, rangers) =
      (park.open(park.scientist, tab: "reports"), [park.ann, joined("bo"), joined("cy")])
    _ = tasks.map_index(rangers.size, i => park.report(rangers[i], "L{i}.00"))
    expect becomes_true(15s, () => column(tab, 5) == ["ann", "bo", "cy"])
    kill()
    start([])
    expect park.survey().reports.size == 3
  })
}

test "a ranger corrects a report, and then withdraws it" with test_tabs {
  play(() => {
    park = open_park()
    park.report(park.ann, "L1.00 L18.00")
    tab = park.open(park.ann, tab: "reports")
    tab.click("18.00 m")
    tab.click("Correct")
    tab.type("Distance along the line (m)", "1.80")
    tab.click(css("label", text: "Right"))
    tab.click("Save correction")
    expect tab.is_visible("Right print at 1.80 m") and column(tab, 1) == ["1.00 m", "1.80 m"]

    tab.click("Withdraw")
    tab.click("Withdraw it")
    expect column(tab, 1) == ["1.00 m"] and tab.count(css("dialog")) == 0
  })
}

test "nobody changes someone else's report, not even the scientist" with test_tabs {
  play(() => {
    park = open_park()
    park.report(park.ann, "L1.00")
    (id, measured) = (park.survey().reports[0].id, sighting("L1.00"))
    for other in [joined("bo"), park.scientist] {
      tab = park.open(other)
      tab.click("left print at 1.00 m")
      expect not tab.is_visible("Correct") and not tab.is_visible("Withdraw")

      correcting = Server.reports.correct(park.trackway_id, id, Edit.of(measured, sighting("L2")))
      expect other.send(correcting) fails e
        and e.message == "Only the person who made a report can change it."
      expect other.send(Server.reports.withdraw(park.trackway_id, id, Seen.of(measured))) fails e
        and e.kind is :forbidden
    }
  })
}

test "a correction is checked as a new report is, and isn't undone by a screen that's behind" {
  play(() => {
    park = open_park()
    park.report(park.ann, "L1.00 R1.80")
    (trackway_id, id, measured) = (park.trackway_id, park.survey().reports[0].id, sighting("L1"))
    for wrong in [sighting("R1.80"), sighting("L1.00", day: "2027-04-01")] {
      expect park.ann.send(
        Server.reports.correct(trackway_id, id, Edit.of(measured, wrong))
      ) fails e and e.kind is :invalid
    }

    noting = Edit.of(measured, Sighting { ..measured, note: "Cracked" })
    _ = park.ann.send(Server.reports.correct(trackway_id, id, noting))
    expect park.ann.send(Server.reports.withdraw(trackway_id, id, Seen.of(measured))) fails e
      and e.code == "changed_elsewhere"
  })
}

test "nobody reports without signing in, or to a trackway that has gone" {
  play(() => {
    park = open_park()
    expect park.report(anonymous(), "L1.00") fails e and e.kind is :signed_out
    wash = Seen.of(trackways.details("Long Wash"))
    park.scientist.send(Server.trackways.remove(park.trackway_id, wash))
    expect park.report(park.ann, "L1.00") fails e and e.message.contains("may have been removed")
  })
}

test "a trackway that has reports can't be removed" {
  play(() => {
    park = open_park()
    park.report(park.ann, "L1.00")
    wash = Seen.of(trackways.details("Long Wash"))
    expect park.scientist.send(Server.trackways.remove(park.trackway_id, wash)) fails e
      and e.message == "This trackway has reports, so it can't be removed."
  })
}
