import test_tabs { css }
import server/scenarios
import ./fieldwork { Park, is_at, open_park }
import ./main { play }
import ./trackways { details }

with scenarios, test_tabs

// Long Wash has predictions at 3.20, 4.80 and 5.60 m, and Dune Edge has no reports.
fn busy_park() -> Park {
  park = open_park()
  _ = park.scientist.send(Server.trackways.add(details("Dune Edge")))
  park.report(park.ann, "R4.00 L6.40", day: "2026-10-02")
  park.report(park.ann, "L0.00 R0.80 L1.60 R2.40", day: "2026-04-10")
  park.name(0, "P1")
  park.check(0, :nothing_there)
  park.check(2, :look_here, note: "By the yucca")
  park
}

test "each trackway's card has its own figures, and the scientist's says what's waiting" {
  play(() => {
    park = busy_park()
    tab = park.scientist.open_tab("/")
    expect tab.texts(css(".trackway:first-child .facts span"))
      == ["6 prints", "3 predicted", "0.80 m step", "last seen Oct 2, 2026"]
    expect tab.texts(css(".trackway:last-child .facts span")) == ["0 prints", "0 predicted"]
    expect tab.texts(css(".trackway .badge")) == ["5 to review", "1 to check"]
    expect tab.count(css(".sketch .named")) == 6 and tab.count(css(".sketch .predicted")) == 3

    // The sketch runs from a step before the first print to a step after the last.
    expect is_at(tab, ".mark.left:first-child", 10) and is_at(tab, ".mark.right:last-child", 80)
  })
}

test "a ranger is shown just the places that the scientist has asked about" {
  play(() => {
    park = busy_park()
    tab = park.ann.open_tab("/")
    expect tab.count(css(".trackway .badge")) == 0
    expect tab.texts(css(".places a")) == ["Long Wash: right print at 5.60 m"]
    expect tab.is_visible("Mar 1, 2027: By the yucca")

    park.report(park.ann, "R5.58")
    tab.reload()
    expect tab.count(css(".places a")) == 0
  })
}
