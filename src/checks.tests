import test_tabs { BrowserTab, css }
import server/scenarios { becomes_true, wait }
import ../share/measures { Foot, Meters }
import ./account { joined }
import ./fieldwork { Park, column, open_park, written }
import ./main { play }

with scenarios

// A left print is predicted at 3.25 m.
fn park_with_a_gap() -> Park {
  park = open_park()
  park.report(park.ann, "L0.00 R0.80 L1.60 R2.40 R4.10")
  park
}

test "the scientist asks for a look, and a ranger finds the print" with test_tabs {
  play(() => {
    park = park_with_a_gap()
    (office, field) = (park.open(park.scientist), park.open(park.ann))
    expect office.texts(css(".gap .badge")) == ["Not checked"]
    office.click("Check the left print at 3.25 m")
    office.click(css("label", text: "Ask rangers to look"))
    office.type("Note for the rangers", "Brush gently")
    office.click("Save check")
    expect becomes_true(15s, () => field.texts(css(".gap .badge")) == ["Look here"])
    expect field.is_visible("Mar 1, 2027: Brush gently")

    field.click("Predicted left print at 3.25 m")
    expect not field.is_visible("Save check") and not field.screen().contains("Clear")
    field.click("I found it")
    expect field.value("Distance along the line (m)") == ""
    field.type("Distance along the line (m)", "3.21")
    field.click(css("label", text: "Left"))
    field.click("Save report")
    expect becomes_true(15s, () => office.texts(css(".past .badge")) == ["Found at 3.21 m"])
    expect office.count(css(".prediction")) == 0

    office.click("Clear the check of the left print at 3.25 m")
    expect office.count(css(".past")) == 0
  })
}

test "a spot with nothing there is crossed out, and one that lapses says so" with test_tabs {
  play(() => {
    park = park_with_a_gap()
    park.check(0, :nothing_there)
    tab = park.open(park.scientist)
    expect tab.texts(css(".gap .badge")) == ["Nothing there"] and tab.count(css(".ruled-out")) == 1

    tab.click("Predicted left print at 3.25 m")
    park.report(park.ann, "R3.25")
    expect becomes_true(15s, () => tab.screen().contains("no print is predicted there now"))
    expect tab.texts(css(".past .badge")) == ["No longer predicted"]
  })
}

test "a check changes neither the usual step nor the predictions" {
  play(() => {
    park = park_with_a_gap()
    before = park.survey().trail
    park.check(0, each(:look_here, :nothing_there))
    expect park.survey().trail == before and park.survey().spots[0].checked is not none
  })
}

test "a check stays with a prediction that moves a little, and a second replaces it" {
  play(() => {
    park = park_with_a_gap()
    park.check(0, :look_here)
    park.report(park.ann, "R4.02")
    spot = copy park.survey().spots[0]
    expect spot.at == 321 and spot.checked?.verdict == :look_here

    park.check(0, :nothing_there)
    expect park.survey().spots[0].checked?.verdict == :nothing_there
    expect park.survey().past_checks.is_empty()
  })
}

test "a prediction that overlaps two checks goes by the later one, and keeps both" with test_tabs {
  play(() => {
    park = open_park()
    park.report(park.ann, "L0.00 R0.80 L1.60 R2.40 R8.80")
    park.check(6, :look_here, "First")  // at 8.00 m
    park.correct(park.ann, "R8.80", it => { it.distance = 9.10 })
    park.check(6, :look_here, "Second")  // at 8.26 m
    park.correct(park.ann, "R9.10", it => { it.distance = 8.80 })
    park.check(6, :nothing_there, "Third")  // in place of the first
    park.correct(park.ann, "R8.80", it => { it.distance = 8.95 })

    tab = park.open(park.scientist)
    expect tab.texts(css(".gap .badge")).last() == "Nothing there"
    expect not tab.is_visible("No longer predicted")
    tab.click("Check the left print at 8.13 m")
    expect tab.texts(css("dialog .badge")) == ["Nothing there", "Look here"]
    tab.click("Clear the check of the left print at 8.26 m")
    expect tab.texts(css("dialog .badge")) == ["Nothing there"]
  })
}

test "a prediction is borne out only by a print of its foot that overlaps it" {
  play(() => {
    park = park_with_a_gap()
    park.check(0, :look_here)
    (print, found_at) = each(("L3.49", some(349)), ("L3.50", none), ("R3.25", none))
    park.report(park.ann, print)
    expect park.survey().past_checks.map(past => past.found.map(it => Int(it.place.at)))
      == [found_at]
  })
}

test "a check from a screen that's behind is refused" {
  play(() => {
    park = park_with_a_gap()
    late = Server.checks.record(park.trackway_id, Seen.of(park.survey().spots[0]), :look_here, "")
    park.check(0, :nothing_there)
    expect park.scientist.send(late) fails e and e.code == "changed_elsewhere"
    park.report(park.ann, "L3.20")
    expect park.scientist.send(late) fails e and e.message.contains("no print is predicted there")
  })
}

test "a ranger can't record a check, or clear one" {
  play(() => {
    park = park_with_a_gap()
    park.check(0, :look_here)
    (trackway_id, spot) = (park.trackway_id, copy park.survey().spots[0])
    expect park.ann.send(
      Server.checks.record(trackway_id, Seen.of(spot), :nothing_there, "")
    ) fails e and e.message == "Only the scientist can check a prediction."
    checked = spot.checked else panic("it was just checked")
    expect park.ann.send(Server.checks.clear(trackway_id, Seen.of(checked))) fails e
      and e.message == "Only the scientist can clear a check."
  })
}

// R2.80 and L3.60 are predicted.
fn park_with_two_predictions() -> Park {
  park = open_park()
  park.report(park.ann, "L0.40 R1.20 L2.00 R4.40 L5.20")
  park
}

test "a check stays at its place while its prediction is shifted away and back" with test_tabs {
  play(() => {
    park = park_with_two_predictions()
    park.check(0, :look_here, "Brush the north side")
    tab = park.open(park.ann)
    (note, first_row) =
      ("Mar 1, 2027: Brush the north side", css(".gap li:first-child :is(b, small, .badge)"))
    _ = park.shift(park.ann, "2027-02-10", 0.24)
    tab.reload()
    expect tab.texts(first_row) == ["Right print at 3.04 m", note, "Look here"]

    _ = park.shift(park.ann, "2027-02-10", 0.01)
    tab.reload()
    expect tab.texts(first_row) == ["Right print at 3.05 m", "Not checked"]
    expect tab.is_visible("Earlier predictions")
    expect tab.texts(css(".past :is(b, .badge)"))
      == ["Right print at 2.80 m", "No longer predicted"]

    _ = park.shift(park.ann, "2027-02-10", -0.25)
    tab.reload()
    expect tab.texts(first_row) == ["Right print at 2.80 m", note, "Look here"]
    expect not tab.is_visible("Earlier predictions")
  })
}

test "a second check leaves nothing of the first, not even its note" with test_tabs {
  play(() => {
    park = park_with_two_predictions()
    park.check(0, :look_here, "Brush the north side")
    tab = park.open(park.scientist)
    tab.click("Check the right print at 2.80 m")
    tab.click(css("label", text: "There's nothing there"))
    tab.click("Save check")
    tab.click("Check the right print at 2.80 m")
    expect tab.texts(css("dialog .badge")) == ["Nothing there"]
    expect not tab.screen().contains("Brush") and checks_in(park) == ["R2.80 nothing_there "]
    tab.click("Close")
    tab.click("Field sheet")
    expect column(tab, 1)[3] == "2.80 m"
    expect column(tab, 3)[3] == "Predicted. The scientist found nothing."
  })
}

test "a check of a place that's far off the line is refused like any other that's gone" {
  play(() => {
    park = park_with_two_predictions()
    far = Spot { ..park.survey().spots[0], at: each(Int.min_value(), Int.max_value()) }
    checking = Server.checks.record(park.trackway_id, Seen.of(far), :look_here, "")
    expect park.scientist.send(checking) fails e and e.kind is :not_found
  })
}

// ## A prediction that moves while it's open

const is_gone = "The reports have changed, and no print is predicted there now."
const has_changed = "Nothing was saved, because the prediction has changed since you opened it. Please check it and try again."

fn place_in(tab: BrowserTab) -> List<Text> { tab.texts(css("dialog hgroup p")) }

test "a dialog follows its prediction, until a print is found there" with test_tabs {
  play(() => {
    (park, bo) = (park_with_two_predictions(), joined("bo"))
    park.check(0, :look_here)
    tab = park.open(park.ann)
    tab.click("Open the right print at 2.80 m")
    park.report(bo, "L2.02")
    expect becomes_true(15s, () => place_in(tab) == ["Right print at 2.81 m"])
    expect tab.texts(css("dialog .badge")) == ["Look here"]
    park.report(bo, "R2.80")
    expect becomes_true(15s, () => tab.is_visible(is_gone))
  })
}

fn begin_check(park: Park) -> BrowserTab {
  tab = park.open(park.scientist)
  tab.click("Check the right print at 2.80 m")
  tab.click(css("label", text: "Ask rangers to look"))
  tab.type("Note for the rangers", "Brush the north side")
  tab
}

// As in "R2.81 look_here Brush the north side".
fn checks_in(park: Park) -> List<Text> {
  survey = park.survey()
  all = survey.spots.filter_map(it => it.checked) + survey.past_checks.map(it => it.checked)
  all.map(it => "{written(it.foot, it.at)} {it.verdict.name} {it.note}")
}

test "a half-written check moves with its prediction, and is stopped once" with test_tabs {
  play(() => {
    park = park_with_two_predictions()
    tab = begin_check(park)
    park.report(joined("bo"), "L2.02")
    expect becomes_true(15s, () => place_in(tab) == ["Right print at 2.81 m"])
    expect tab.is_checked("Ask rangers to look")
    expect tab.value("Note for the rangers") == "Brush the north side"
    tab.click("Save check")
    expect tab.is_visible(has_changed) and checks_in(park).is_empty()
    tab.click("Save check")
    expect checks_in(park) == ["R2.81 look_here Brush the north side"]
  })
}

// In centimeters.
type Along = Int where 150 <= it <= 500
type Slide = Int where -40 <= it <= 100 and it != 0

// The second shifts every print, and so every prediction.
type News = report(Foot, Along) | shift(Slide)

// The scientist begins a check of R2.80 before the news, and presses "Save check" after it.
fn check_despite(news: News, has_heard: Bool) {
  park = park_with_two_predictions()
  tab = begin_check(park)
  match news {
    :report(foot, at) => park.report(park.ann, written(foot, at), day: "2027-02-11")
    :shift(slide) => _ = park.shift(park.ann, "2027-02-10", Meters.units(slide))
  }

  near = park.survey().spots.filter(it => it.foot == :right and 255 < it.at < 305)
  if has_heard { wait(20s) }
  if tab.is_visible("Save check") { tab.click("Save check") }
  spot = near.first() else {
    expect tab.has_text(css("dialog"), is_gone) and place_in(tab).is_empty()
    expect checks_in(park).is_empty()
    return
  }

  expect not tab.screen().contains(is_gone)
  if spot.at != 280 {
    expect place_in(tab) == ["Right print at {Meters.units(spot.at)} m"]
    expect tab.is_visible(has_changed) and checks_in(park).is_empty()
    tab.click("Save check")
  }

  expect checks_in(park) == ["{written(:right, spot.at)} look_here Brush the north side"]
}

test "a prediction is said to be gone just if none of its foot overlaps the place that was opened" (
  news: News,
  has_heard: Bool,
) with test_tabs {
  set_time_limit(2m)
  play(() => check_despite(news, has_heard))
}

test "a prediction is followed until it's a print's length away" with test_tabs {
  set_time_limit(2m)
  play(() => check_despite(:shift(each(-25, -24, 24, 25)), each(false, true)))
}

test "a prediction is followed by the place that was opened, and not by where it last was"
    with test_tabs {
  play(() => {
    park = park_with_two_predictions()
    tab = begin_check(park)
    _ = park.shift(park.ann, "2027-02-10", -0.20)
    wait(20s)
    tab.click("Save check")
    wait(each(0s, 20s))
    _ = park.shift(park.ann, "2027-02-10", 0.40)
    tab.click("Save check")
    expect tab.is_visible(has_changed) and not tab.screen().contains(is_gone)
    tab.click("Save check")
    expect checks_in(park) == ["R3.00 look_here Brush the north side"]
  })
}

test "a prediction of the other foot doesn't take its place" with test_tabs {
  play(() => {
    park = park_with_two_predictions()
    tab = park.open(park.ann)
    tab.click("Open the left print at 3.60 m")
    _ = park.shift(park.ann, "2027-02-10", 0.80)
    expect park.spots() == "R3.60 L4.40"
    expect becomes_true(15s, () => tab.is_visible(is_gone))
  })
}
