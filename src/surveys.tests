import test_tabs { BrowserTab, css }
import server/scenarios { kill, start }
import ./account { joined, signed_in }
import ./fieldwork { Park, column, has_style, is_at, open_park, sighting }
import ./main { play }
import ./reports
import ./trackways { details }

with scenarios, test_tabs

pub fn figures(tab: BrowserTab) -> List<Text> { tab.texts(css(".stats dd")) }

pub fn predicted(tab: BrowserTab) -> List<Text> { tab.texts(css(".gap li b")) }

test "README.md's example leads to a first prediction" {
  play(() => {
    tab = signed_in("admin").open_tab("/")
    tab.click("New trackway")
    tab.type("Name", "Long Wash")
    tab.click("Add trackway")
    tab.click("Report a day")
    tab.type("Lines", "0.40 L\n1.20 R\n2.00 L\n4.40 R\n5.20 L")
    tab.click("Save reports")
    expect figures(tab)[0] == "0.80 m" and tab.is_visible("Where prints may be hidden")
    expect predicted(tab) == ["Right print at 2.80 m", "Left print at 3.60 m"]
  })
}

test "a trackway with no reports has no step, and says what it needs" {
  play(() => {
    park = open_park()
    tab = park.open(park.ann)
    expect figures(tab)
      == ["Unknown", "no step measured yet", "0", "from 0 reports", "0", "in 0 gaps", "0", "2.00 m"]
    expect tab.is_visible("Nothing but sand, so far") and tab.screen().contains("Predictions begin")
    expect not tab.screen().contains("too far apart")
  })
}

test "two rangers' seasons are pooled, in whatever order they're reported" {
  play(() => {
    park = open_park()
    park.report(park.ann, "R6.60 L1.00 L2.60", day: "2026-04-10")
    park.report(joined("bo"), "R1.78 L4.20 L7.40", day: "2026-10-02")

    // The steps are 78, 82 and 80 cm.
    tab = park.open(park.ann)
    expect figures(tab)
      == ["0.80 m", "from 3 steps", "6", "from 6 reports", "3", "in 2 gaps", "2", "2.00 m"]
    expect tab.texts(css(".gap h3")) == ["2.60 m to 4.20 m", "4.20 m to 6.60 m"]
    expect tab.texts(css(".gap header p"))
      == ["1.60 m makes 2 steps of 0.80 m.", "2.40 m makes 3 steps of 0.80 m."]
    expect predicted(tab)
      == ["Right print at 3.40 m", "Right print at 5.00 m", "Left print at 5.80 m"]
  })
}

test "naming a print changes no prediction, even if one of the other foot is at its distance" {
  play(() => {
    park = open_park()
    park.report(park.ann, "L0.00 R0.80 L1.60 R2.40 L3.20 R3.20 L4.80")
    before = park.survey().spots
    park.name(4, "P1")
    expect park.survey().spots == before
  })
}

test "a gap that gets no prints says why" {
  play(() => {
    park = open_park()
    park.report(park.ann, "L0.00 R0.80 L1.60 R2.40 L4.00 L4.80 L6.80 L6.82 R6.85 R20.00")
    tab = park.open(park.ann)
    expect predicted(tab).is_empty()
    expect tab.count(css(".band.puzzle")) == 4 and tab.count(css(".band.sand")) == 0
    expect tab.texts(css(".puzzles b"))[0] == "2.40 m to 4.00 m"
    expect tab.texts(css(".puzzles small")) == [
      "There's room for 1 print, but left and right wouldn't alternate.",
      "Two left prints are only one step apart.",
      "2.00 m isn't within 15% of the nearest whole number of usual steps.",
      "Two left prints overlap, and may be the same one.",
      "A left and a right print overlap. One may have been given the wrong foot.",
      "More than 8 prints would be missing, which is too many to count.",
    ]
  })
}

test "no print is predicted where it would overlap a reported one" {
  play(() => {
    park = open_park()
    park.report(park.ann, "L0.00 R0.26 L0.52 L0.98")
    tab = park.open(park.ann)
    expect predicted(tab).is_empty()
    expect tab.texts(css(".puzzles small"))
      == ["With 1 print here, the steps would be shorter than a print."]
  })
}

test "predictions don't feed into the usual step, however many there are" {
  play(() => {
    park = open_park()
    park.report(park.ann, "L0.00 R0.80 R5.90")  // Six steps of 85 cm would fill the gap.
    tab = park.open(park.ann)
    expect predicted(tab).size == 5 and figures(tab)[..2] == ["0.80 m", "from only 1 step"]
  })
}

test "a small animal's steps count once the scientist gives its print's length" {
  play(() => {
    park = open_park()
    park.report(park.ann, "L0.00 R0.20 L0.40 L0.80")
    expect park.survey().trail.rhythm is none

    park.edit_trackway(it => { it.print_length = 6 })
    expect predicted(park.open(park.ann)) == ["Right print at 0.60 m"]
  })
}

test "a second season's reports don't shorten the step, before or after they're joined" {
  play(() => {
    park = open_park()
    park.edit_trackway(it => { it.print_length = 6 })
    park.report(park.ann, "L0.00 R0.20 L0.40 R0.60 L2.00 R2.20", day: "2026-04-10")
    park.report(joined("bo"), "L0.04 R0.24 L0.44 R0.64 L2.04 R2.24", day: "2026-10-02")
    tab = park.open(park.ann)
    expect figures(tab)[..4] == ["0.20 m", "from 4 steps", "12", "from 12 reports"]
    expect tab.texts(css(".puzzles small")).count(reason => reason.contains("overlap")) == 6
    expect park.spots() == "L0.83 R1.03 L1.22 R1.42 L1.61 R1.81"

    for i in 0..6 { park.join(i, i + 1, "P{i}") }
    tab.reload()
    expect figures(tab)[..4] == ["0.20 m", "from 4 steps", "6", "from 12 reports"]
    expect park.spots() == "L0.82 R1.02 L1.22 R1.42 L1.62 R1.82"
  })
}

test "a step is measured from the median of prints that each overlap the next" {
  play(() => {
    park = open_park()
    park.report(park.ann, "L1.00 L1.10 L1.30 R1.90")
    expect figures(park.open(park.ann))[..3] == ["0.80 m", "from only 1 step", "4"]
    expect park.survey().trail.gaps.map(gap => gap.reading) == [:overlap, :overlap]
  })
}

test "a mostly hidden trackway has no step until a true one is reported" {
  play(() => {
    park = open_park()
    park.report(park.ann, "L0.00 R4.00 L9.60 R13.60 L19.20 L28.80")
    tab = park.open(park.ann)
    expect figures(tab)[0] == "Unknown" and predicted(tab).is_empty()
    expect tab.screen().contains("too far apart")
      and tab.screen().contains("raise the longest step")

    park.report(park.ann, "R0.80")
    tab.reload()
    expect figures(tab)[0] == "0.80 m" and not tab.screen().contains("too far apart")
    expect predicted(tab).size == 19 and park.spots().starts_with("L1.60 R2.40 L3.20 ")
  })
}

test "a longest step that's empty follows the print length" {
  play(() => {
    park = open_park()
    park.report(park.ann, "L0.00 R2.00 L4.01")
    expect figures(park.open(park.ann))[..2] == ["2.00 m", "from only 1 step"]
    park.edit_trackway(it => { it.print_length = 26 })
    expect figures(park.open(park.ann))[..2] == ["2.01 m", "from only 2 steps"]
  })
}

test "the scientist's longest step tells steps from gaps, and outlasts a restart" {
  play(() => {
    park = open_park()
    park.report(park.ann, "L0.00 R0.60 L2.40 R4.20 L6.00")
    expect park.survey().trail.rhythm?.usual_step == 180 and park.spots() == ""
    park.edit_trackway(it => { it.longest_step = 100 })
    kill()
    start([])
    expect park.survey().trail.rhythm?.usual_step == 60
    expect park.spots() == "L1.20 R1.80 R3.00 L3.60 L4.80 R5.40"
  })
}

test "the longest step doesn't limit a gap's steps" {
  play(() => {
    park = open_park()
    park.report(park.ann, "L0.00 R1.90 L3.80 L8.00")
    tab = park.open(park.ann)
    expect figures(tab)[..2] == ["1.90 m", "from only 2 steps"] and figures(tab).last() == "2.00 m"
    expect predicted(tab) == ["Right print at 5.90 m"]
    expect tab.is_visible("4.20 m makes 2 steps of 2.10 m.")
  })
}

test "one trackway's reports, names and checks have no bearing on another's" {
  play(() => {
    wash = open_park()
    edge = Park { ..wash, trackway_id: wash.scientist.send(Server.trackways.add(details("Edge"))) }
    for park in [copy wash, copy edge] {
      park.report(park.ann, "L0.00 R0.80 R2.40")
      park.name(0, "P1")
    }

    wash.check(0, :nothing_there)
    expect edge.survey().trail.prints.size == 3 and edge.survey().spots[0].checked is none
  })
}

// ## The drawing

// The line is drawn from 0.20 m to 8.20 m, so each step of 80 cm is a tenth of its width.
fn drawn_park() -> Park {
  park = open_park()
  park.report(park.ann, "R6.60 L7.40", day: "2026-10-02")
  park.report(park.ann, "L1.00 R1.80 L2.60 L4.20", day: "2026-04-10")
  park
}

test "each print and prediction is drawn at its distance, on its own side of the line" {
  play(() => {
    park = drawn_park()
    tab = park.open(park.ann)
    expect tab.count(css(".mark.print")) == 6 and tab.count(css(".mark.prediction")) == 3
    expect is_at(tab, ".print.left[aria-label$='1.00 m']", 10)
    expect is_at(tab, ".print.right[aria-label$='6.60 m']", 80)
    expect is_at(tab, ".prediction.right[aria-label$='3.40 m']", 40)
    expect is_at(tab, ".prediction.left[aria-label$='5.80 m']", 70)
    expect tab.texts(css(".tick")) == ["2", "4", "6", "8"] and tab.is_visible("1.00 m to 7.40 m")
    expect is_at(tab, ".band.sand:first-child", 30)
      and has_style(tab, ".band:first-child", "width: 20%")
    expect tab.count(css(".print .unnamed")) == 6 and tab.count(css(".band.puzzle")) == 0

    tab.click("Fit to the screen")
    expect tab.count(css(".squeezed .mark")) == 9 and is_at(tab, ".print[aria-label$='1.00 m']", 10)
  })
}

test "each season has a lane, in order, and choosing one fades what it didn't show" {
  play(() => {
    park = drawn_park()
    tab = park.open(park.ann)
    expect tab.texts(css(".season button")) == ["Spring 2026", "Fall 2026"]
    expect tab.count(css(".season:last-child .dot")) == 2
    expect is_at(tab, ".season:last-child .dot.left", 90)

    tab.click("Fall 2026")
    expect tab.count(css(".print.faded")) == 4
    tab.click("Fall 2026")
    expect tab.count(css(".print.faded")) == 0
  })
}

test "the rhythm's chart has a bar for each length of step, and marks their median" {
  play(() => {
    park = open_park()
    park.report(park.ann, "L0.00 R0.77 L1.54 R2.34 L3.17 R4.00 L4.83 L6.40")

    // The chart runs from 75 cm to 85 cm, and the median is halfway between 80 and 83.
    tab = park.open(park.ann)
    expect tab.is_visible("Steps run from 0.77 m to 0.83 m.") and tab.count(css(".bar")) == 3
    expect is_at(tab, ".bar[title='2 steps of 0.77 m']", 20)
    expect is_at(tab, ".bar[title='3 steps of 0.83 m']", 80)
    expect has_style(tab, ".bar[title='1 step of 0.80 m']", "height: 33%")
    expect is_at(tab, ".median", 70) and tab.texts(css(".median")) == ["0.82 m"]
  })
}

// ## Taking it away

test "the field sheet has prints and predictions in their order along the line" {
  play(() => {
    park = drawn_park()
    park.name(0, "P1")
    park.check(0, :nothing_there)
    park.check(2, :look_here, note: "By the yucca")
    tab = park.open(park.ann)
    tab.click("Field sheet")
    expect column(tab, 1).join(" ")
      == "1.00 m 1.80 m 2.60 m 3.40 m 4.20 m 5.00 m 5.80 m 6.60 m 7.40 m"
    expect column(tab, 2).join(" ") == "Left Right Left Right Left Right Left Right Left"
    expect column(tab, 3)[..7] == [
      "P1",
      "Not named yet",
      "Not named yet",
      "Predicted. The scientist found nothing.",
      "Not named yet",
      "Predicted.",
      "Predicted. Look here. By the yucca",
    ]
  })
}

test "of two prints at one distance, the field sheet lists the left one first" {
  play(() => {
    park = open_park()
    park.report(park.ann, "R1.00 L1.00")
    tab = park.open(park.ann)
    tab.click("Field sheet")
    expect column(tab, 2) == ["Left", "Right"]
  })
}

const link = "https://maps.example.com/park/long_wash/north_bank/survey2026/sheet14?marker=prediction240&layer=sand_depth&zoom=19"

test "the field sheet wraps a long link, and keeps its column for measurements" {
  play(() => {
    park = drawn_park()
    park.check(0, :look_here, note: "See {link}")
    park.edit_trackway(it => { it.directions = "See {link}" })
    tab = park.ann.open_tab("/trackways/{park.trackway_id}/sheet")
    tab.resize(760, 1_000)
    tab.set_printing(each(false, true))
    expect column(tab, 3)[3] == "Predicted. Look here. See {link}"
    expect tab.texts(css(".directions")) == ["See {link}"]
    expect not tab.overflows_horizontally(css("html, .directions, td, td *"))
    measured = tab.bounding_box(css("th:last-child"))
    expect measured.width >= 170.0 and measured.x + measured.width <= 760.0
  })
}

test "the field sheet gives its spare width to what to expect, and cuts no distance short" {
  set_time_limit(2m)
  play(() => {
    park = open_park()
    park.report(park.ann, "L0.00 R2000.00")
    tab = park.ann.open_tab("/trackways/{park.trackway_id}/sheet")
    tab.set_printing(each(false, true))

    // A phone has no width to spare, so there the column has just the least that it's allowed.
    for (width, least) in [(390, 112.0), (760, 330.0), (1_280, 750.0)] {
      tab.resize(width, 1_000)
      widths = tab.bounding_boxes(css("th")).map(box => box.width)
      expect widths[1] < 100.0 and widths[2] >= least
      expect not tab.overflows_horizontally(css("html, td, td *, th, th *"))
    }
  })
}

// Each place that shows a note, a reason or directions, and a button to press there.
table Showing | path: Str                   | button: Str {
  home        | "/"                         | ""
  sheet       | "/trackways/ID/sheet"       | ""
  gaps        | "/trackways/ID"             | ""
  review      | "/trackways/ID?tab=review"  | ""
  reports     | "/trackways/ID?tab=reports" | ""
  prediction  | "/trackways/ID"             | "Check the left print at 1.60 m"
  print       | "/trackways/ID?tab=reports" | "3.20 m"
  set_aside   | "/trackways/ID?tab=reports" | "9.00 m"
}

test "the longest word that can be saved is shown whole, wherever it's shown" {
  set_time_limit(2m)
  play(() => {
    (park, word) = (open_park(), "W".repeat(300))
    park.report(park.ann, "L0.00 R0.80 R2.40 R9.00")
    park.ann.send(Server.reports.add(park.trackway_id, Sighting {
      ..sighting("L3.20"),
      note: word,
    }))

    park.set_aside("R9.00", reason: word)
    park.check(0, :look_here, note: word)
    park.edit_trackway(it => { it.directions = "W".repeat(2_000) })

    showing = each(Showing.all)
    tab = park.scientist.open_tab(showing.path.replace("ID", park.trackway_id))
    if not showing.button.is_empty() { tab.click(showing.button) }
    texts = css("p, small, q, td", showing: word)
    for width in [390, 760, 1_280] {
      tab.resize(width, 800)
      expect not tab.overflows_horizontally(texts)
      expect tab.bounding_boxes(texts).all(box => box.x + box.width <= F64(width))
    }
  })
}

test "the spreadsheet has every report and no prediction, and can't run a note" {
  play(() => {
    park = open_park()
    park.report(park.ann, "R2.40 L0.00 R9.00")
    noted = Sighting { ..sighting("R0.80", day: "2026-04-10"), note: "=1+1" }
    park.ann.send(Server.reports.add(park.trackway_id, noted))
    park.name(0, "P1")
    park.set_aside("R9.00")

    tab = park.open(park.ann, tab: "reports")
    tab.click("Download")
    file = copy tab.downloads()[0]
    expect file.name == "Long Wash.csv"
    expect file.text().replace("\"", "").lines()[1..] == [
      "0.00,left,2027-02-10,Winter 2026–27,ann,P1,,",
      "0.80,right,2026-04-10,Spring 2026,ann,,,'=1+1",
      "2.40,right,2027-02-10,Winter 2026–27,ann,,,",
      "9.00,right,2027-02-10,Winter 2026–27,ann,,A crack,",
    ]
  })
}
