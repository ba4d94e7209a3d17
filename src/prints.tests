import calls { Edit }
import test_tabs { css }
import server/scenarios
import ./fieldwork { column, open_park, sighting }
import ./main { play }
import ./reports

with scenarios

test "the scientist names prints from the drawing, and renames one" with test_tabs {
  play(() => {
    park = open_park()
    park.report(park.ann, "R1.80 L1.00 L2.60")
    tab = park.open(park.scientist, tab: "prints")
    tab.click("left print at 1.00 m")
    tab.type("Name for the left print at 1.00 m", "LW-1")
    tab.click("Name the left print at 1.00 m")
    tab.click("Close")
    tab.click("right print at 1.80 m")
    tab.click("Name the right print at 1.80 m")
    expect column(tab, 1) == ["LW-1", "LW-2", "Not named yet"]

    tab.type("Name for the right print at 1.80 m", "lw-1")
    tab.click("Rename")
    expect tab.is_visible("Another print on this trackway has that name.")
    tab.type("Name for the right print at 1.80 m", "lw-2")
    tab.click("Rename")
    expect tab.texts(css(".mark.print")) == ["LW-1", "lw-2", ""]
  })
}

test "a ranger can't name a print, or change a report once it's named" with test_tabs {
  play(() => {
    park = open_park()
    park.report(park.ann, "L1.00")
    (trackway_id, print) = (park.trackway_id, park.print(0))
    expect park.ann.send(Server.prints.set_name(trackway_id, Seen.of(print), "Mine")) fails e
      and e.message == "Only the scientist can name a print."

    park.name(0, "P1")
    tab = park.open(park.ann)
    tab.click("P1, left print at 1.00 m")
    expect not tab.is_visible("Rename") and not tab.is_visible("Correct")
    moving = Edit.of(sighting("L1"), sighting("L2"))
    expect park.ann.send(Server.reports.correct(trackway_id, print.id, moving)) fails e
      and e.message.contains("The scientist has already named")
    withdrawing = Server.reports.withdraw(trackway_id, print.id, Seen.of(sighting("L1")))
    expect park.ann.send(withdrawing) fails e and e.kind is :forbidden
  })
}

test "a print isn't named if its report was corrected or withdrawn meanwhile" {
  play(() => {
    park = open_park()
    park.report(park.ann, "L1.00")
    (trackway_id, print) = (park.trackway_id, park.print(0))
    naming = Server.prints.set_name(trackway_id, Seen.of(print), "P1")
    moving = Edit.of(sighting("L1"), sighting("L9"))
    _ = park.ann.send(Server.reports.correct(trackway_id, print.id, moving))
    expect park.scientist.send(naming) fails e and e.code == "changed_elsewhere"
    park.ann.send(Server.reports.withdraw(trackway_id, print.id, Seen.of(sighting("L9"))))
    expect park.scientist.send(naming) fails e and e.message.contains("withdrawn")
  })
}
