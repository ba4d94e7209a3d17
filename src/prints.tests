import calls { Edit }
import tasks
import test_tabs { css, in_row }
import server/scenarios
import ./fieldwork { Park, column, first_wins, open_park, sighting }
import ./main { play }
import ./people { invited }
import ./reports
import ./surveys
import ./trackways

with scenarios

test "the scientist names prints from the drawing, and renames one" with test_tabs {
  play(() => {
    park = open_park()
    park.report(park.ann, "R1.80 L1.00 L2.60")
    tab = park.open(park.scientist, tab: "prints")
    tab.click("left print at 1.00 m")
    tab.type("Name for the left print at 1.00 m", "LW-1")
    tab.click("Name the left print at 1.00 m")
    tab.click("Close")
    tab.click("right print at 1.80 m")
    tab.click("Name the right print at 1.80 m")
    expect column(tab, 1) == ["LW-1", "LW-2", "Not named yet"]

    tab.type("Name for the right print at 1.80 m", "lw-1")
    tab.click("Rename")
    expect tab.is_visible("Another print on this trackway has that name.")
    tab.type("Name for the right print at 1.80 m", "lw-2")
    tab.click("Rename")
    expect tab.texts(css(".mark.print")) == ["LW-1", "lw-2", ""]
    expect tab.count(css(".print .named")) == 2
  })
}

test "a print's name is taken however it's spaced, but only on its own trackway" {
  play(() => {
    park = open_park()
    park.report(park.ann, "L0.00 R0.80 R2.40")
    park.name(0, "LW 1")
    taken = "Another print on this trackway has that name."
    expect park.name(1, "LW  1") fails e and e.message == taken
    expect park.join(1, 2, "LW  1") fails e and e.message == taken
    expect park.confirm([Ticked { group: park.groups()[0], name: "LW  1" }]) fails e
      and e.message.contains("another print is now called")

    other_id = park.scientist.send(Server.trackways.add(trackways.details("Dune Edge")))
    other = Park { ..park, trackway_id: other_id }
    other.report(park.ann, "R0.80")
    other.name(0, "LW  1")
  })
}

test "look-alike letters of different alphabets make different names" {
  play(() => {
    park = open_park()
    park.report(park.ann, "L0.00 R0.80 L1.60")
    park.name(0, "P1")
    park.name(1, "\u{420}1")
    expect park.name(2, "\u{440}1") fails e
      and e.message == "Another print on this trackway has that name."
  })
}

test "a ranger can't name a print, or change a report once it's named" with test_tabs {
  play(() => {
    park = open_park()
    park.report(park.ann, "L1.00")
    (trackway_id, print) = (park.trackway_id, park.print(0))
    expect park.ann.send(Server.prints.set_name(trackway_id, Seen.of(print), "Mine")) fails e
      and e.message == "Only the scientist can name a print."

    park.name(0, "P1")
    tab = park.open(park.ann)
    tab.click("P1, left print at 1.00 m")
    expect not tab.is_visible("Rename") and not tab.is_visible("Correct")
    moving = Edit.of(sighting("L1"), sighting("L2"))
    expect park.ann.send(Server.reports.correct(trackway_id, print.id, moving)) fails e
      and e.message.contains("The scientist has already named")
    withdrawing = Server.reports.withdraw(trackway_id, print.id, Seen.of(sighting("L1")))
    expect park.ann.send(withdrawing) fails e and e.kind is :forbidden
  })
}

test "a print isn't named if its report was corrected or withdrawn meanwhile" {
  play(() => {
    park = open_park()
    park.report(park.ann, "L1.00")
    (trackway_id, print) = (park.trackway_id, park.print(0))
    naming = Server.prints.set_name(trackway_id, Seen.of(print), "P1")
    park.correct(park.ann, "L1.00", it => { it.distance = 9.00 })
    expect park.scientist.send(naming) fails e and e.code == "changed_elsewhere"
    park.ann.send(Server.reports.withdraw(trackway_id, print.id, Seen.of(sighting("L9"))))
    expect park.scientist.send(naming) fails e and e.message.contains("withdrawn")
  })
}

// ## Two reports of one print

test "the scientist names a print and joins two more to it, without leaving its dialog"
    with test_tabs {
  play(() => {
    park = open_park()
    park.report(park.ann, "L1.00 L1.02 L1.06")
    tab = park.open(park.scientist, tab: "prints")
    tab.click("left print at 1.00 m")
    tab.click("Name the left print at 1.00 m")
    tab.click("The left print at 1.00 m is the same as the one at 1.02 m")
    tab.click("The left print at 1.01 m is the same as the one at 1.06 m")
    expect column(tab, 1) == ["P1"] and column(tab, 4) == ["3"]
  })
}

test "joining prints that are far apart is asked about first, and can be taken back"
    with test_tabs {
  play(() => {
    park = open_park()
    park.report(park.ann, "L1.00 L2.60")
    park.name(0, "P1")
    park.name(1, "P2")
    tab = park.open(park.scientist, tab: "prints")
    tab.click("P2, left print at 2.60 m")
    tab.click(css("dialog summary"))
    tab.click("The left print at 2.60 m is the same as P1")
    expect tab.is_visible("They're 1.60 m apart.")
    tab.click("Yes, join them")
    expect column(tab, 1) == ["P1"] and column(tab, 2) == ["1.80 m"]

    tab.click(in_row("2.60 m", "Release"))
    expect column(tab, 1) == ["P1", "Not named yet"] and column(tab, 2) == ["1.00 m", "2.60 m"]
    expect park.ann.send(Server.surveys.of(park.trackway_id)).reports.map(it => it.may_change)
      == [false, true]
  })
}

test "joining two named prints frees one name, which is then offered again" with test_tabs {
  play(() => {
    park = open_park()
    park.report(park.ann, "L1.00 L1.04 R1.80")
    park.name(0, "P1")
    park.name(1, "P2")
    tab = park.open(park.scientist, tab: "prints")
    tab.click("right print at 1.80 m")
    expect tab.value("Name for the right print at 1.80 m") == "P3"
    tab.click("Close")
    tab.click("P2, left print at 1.04 m")
    tab.click(css("button", text: "Same as P1"))
    tab.click("Close")
    tab.click("right print at 1.80 m")
    expect tab.value("Name for the right print at 1.80 m") == "P2"
    tab.click("Name the right print at 1.80 m")
    expect column(tab, 1) == ["P1", "P2"] and column(tab, 2) == ["1.02 m", "1.80 m"]
  })
}

test "a ranger isn't offered joining or releasing, and the server refuses both" with test_tabs {
  play(() => {
    park = open_park()
    park.report(park.ann, "L1.00 L1.02")
    park.name(0, "P1")
    tab = park.open(park.ann, tab: "review")
    tab.click("P1, left print at 1.00 m")
    expect not tab.screen().contains("Same as") and not tab.screen().contains("To review")
    expect not tab.is_visible("Release")

    pair = Seen.of(Pair { one: park.print(0), other: park.print(1) })
    expect park.ann.send(Server.prints.join(park.trackway_id, pair, "P1")) fails e
      and e.message == "Only the scientist can declare two prints to be the same."
    report = copy park.survey().reports[0]
    releasing = Server.prints.release(park.trackway_id, report.id, Seen.of(report.standing))
    expect park.ann.send(releasing) fails e and e.kind is :forbidden
  })
}

test "the scientist's own report stays apart, and a joined print keeps its reports when renamed" {
  play(() => {
    park = open_park()
    park.report(park.ann, "L1.00 L1.02")
    park.join(0, 1, "P1")
    park.report(park.scientist, "L1.01")
    joined_at =
      park.survey().trail.prints.find_where(it => it.name == "P1") else panic("it's named")
    park.name(joined_at, "Holotype")
    expect park.survey().trail.prints.map(it => (it.name else "", Int(it.report_ids.size))).sorted()
      == [("", 1), ("Holotype", 2)]
  })
}

test "a join that's refused changes nothing" {
  play(() => {
    park = open_park()
    park.report(park.ann, "L1.00 L1.02 R1.04")
    park.name(2, "Taken")
    before = park.survey()
    expect park.join(0, 2, "P1") fails e and e.message.contains("A left print and a right print")
    expect park.join(0, 0, "P1") fails e and e.message == "Those are already one print."
    expect park.join(0, 1, "Taken") fails e and e.message.contains("has that name")
    expect park.survey() == before
  })
}

test "a report isn't both named and withdrawn, if its ranger and the scientist act at once" {
  play(() => {
    park = open_park()
    park.report(park.ann, "L1.00")
    (trackway_id, print) = (park.trackway_id, park.print(0))
    naming = Server.prints.set_name(trackway_id, Seen.of(print), "P1")
    withdrawing = Server.reports.withdraw(trackway_id, print.id, Seen.of(sighting("L1")))
    is_named =
      first_wins(() => park.scientist.post_call(naming), () => park.ann.post_call(withdrawing))
    expect park.survey().trail.prints.size == (if is_named { 1 } else { 0 })
  })
}

test "a report isn't joined to a left print while its ranger makes it a right one" {
  play(() => {
    park = open_park()
    park.report(park.ann, "L1.00 L1.04")
    pair = Pair { one: park.print(0), other: park.print(1) }
    joining = Server.prints.join(park.trackway_id, Seen.of(pair), "P1")
    change = Edit.of(sighting("L1.04"), sighting("R1.04"))
    correcting = Server.reports.correct(park.trackway_id, pair.other.id, change)
    is_joined =
      first_wins(() => park.scientist.post_call(joining), () => park.ann.post_call(correcting))
    expect park.survey().trail.prints.map(it => it.place.foot.name).join(" ")
      == (if is_joined { "left" } else { "left right" })
  })
}

test "of two scientists who join one report to different prints at once, just one succeeds" {
  play(() => {
    park = open_park()
    park.report(park.ann, "L1.00 L1.10 L1.20")
    scientists = [park.scientist, invited("sam", :scientist).0]
    pairs = [0, 2].map(other => Seen.of(Pair { one: park.print(1), other: park.print(other) }))
    replies = tasks.map_index(2, i => {
      scientists[i].post_call(Server.prints.join(park.trackway_id, pairs[i], "P{i}"))
    })

    expect replies.count(reply => reply.status() == 200) == 1
    expect park.survey().trail.prints.size == 2
  })
}

test "a join is saved whole or not at all, even if the server crashes or its disk fails" {
  play(() => {
    park = open_park()
    park.report(park.ann, "L1.00 L1.04")
    park.name(0, "P1")
    park.name(1, "P2")
    pair = Seen.of(Pair { one: park.print(0), other: park.print(1) })
    joining = Server.prints.join(park.trackway_id, pair, "P1")
    same_call = park.scientist.with_header("idempotency-key", "the-join")
    _ = simulate(() => same_call.post_call(joining))
    same_call.send(joining)
    expect park.survey().trail.prints.map(it => (it.name else "", Int(it.place.at)))
      == [("P1", 102)]
  })
}

// ## Setting a report aside

test "a report that's set aside counts for nothing until it's put back" with test_tabs {
  play(() => {
    park = open_park()
    park.report(park.ann, "L0.00 R0.80 R2.40")
    park.report(park.ann, "R1.60", day: "2026-04-10")
    tab = park.open(park.scientist, tab: "reports")
    expect tab.count(css(".mark.prediction")) == 0
    tab.click("1.60 m")
    tab.click("Set aside")
    tab.type("Reason", "Another animal's")
    tab.click("Set it aside")
    expect tab.is_visible("Another animal's") and column(tab, 6).last() == "Set aside"
    expect tab.count(css(".mark.prediction")) == 1 and tab.count(css(".season")) == 1
    expect tab.is_visible("from 3 reports")

    tab.click("Put back")
    expect tab.count(css(".mark.prediction")) == 0 and tab.is_visible("from 4 reports")
  })
}

test "only the scientist sets a report aside, and its ranger then can't withdraw it" {
  play(() => {
    park = open_park()
    park.report(park.ann, "L1.00")
    report = park.report_at("L1.00")
    setting_aside = park.setting_aside(report)
    expect park.ann.send(setting_aside) fails e and e.kind is :forbidden
    park.scientist.send(setting_aside)
    expect park.scientist.send(setting_aside) fails e and e.message.contains("already been")
    withdrawing = Server.reports.withdraw(park.trackway_id, report.id, Seen.of(report.sighting))
    expect park.ann.send(withdrawing) fails e and e.message.contains("has set this report aside")
  })
}
