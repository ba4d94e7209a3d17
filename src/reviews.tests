import calls { Edit, Seen }
import test_tabs { BrowserTab, css }
import server/scenarios { TestClient, becomes_true, wait }
import ./account { joined }
import ./confirming { Ticked }
import ./fieldwork {
  Park, april_lines, column, date, first_wins, open_park, sighting, steady_lines, written,
}
import ./groups { described }
import ./main { play }
import ./people { invited }
import ./prints
import ./reports

with scenarios

// Ann, Bo and Ann again have each reported a day, and the scientist has named one print.
pub fn three_days() -> (Park, TestClient) {
  (park, bo) = (open_park(), joined("bo"))
  _ = park.report_day(park.ann, april_lines)
  _ = park.report_day(bo, "0.44 L\n1.18 R\n2.83 R\n5.20 L", day: "2026-10-03")
  park.report(park.ann, "L0.41", day: "2026-10-04")
  park.name(4, "LW-07")
  (park, bo)
}

pub fn doubtful_park() -> Park {
  park = open_park()
  park.report(park.ann, "L1.00 R3.00 L5.00 L5.10 R7.00 L9.00 R11.00 L13.00", day: "2026-04-12")
  park.report(joined("bo"), "L1.25 L3.10 R7.24 L9.50 R11.49 L13.05", day: "2026-10-03")
  park.report(park.ann, "L13.10", day: "2026-10-04")
  park.name(12, "Deep")
  park.name(13, "Faint")
  park
}

// Ticks each group that's given a name, and not one that's given "-".
fn ticks(park: Park, names: Str) -> Seen<List<Ticked>> {
  (waiting, words) = (park.groups(), names.words().list())
  all = List.filled_by(words.size, i => Ticked { group: waiting[i], name: words[i] })
  Seen.of(all.filter(ticked => ticked.name != "-"))
}

const all_six = "LW-08 LW-07 LW-09 LW-10 LW-11 LW-12"

// As in "P1 L0.41, - R1.20".
fn prints_in(park: Park) -> Text {
  saved = park.survey().trail.prints
  saved.map(it => "{it.name else "-"} {written(it.place.foot, it.place.at)}").join(", ")
}

const five_confirmed = "LW-08 L0.41, LW-07 R1.19, LW-09 L2.00, LW-10 R2.83, - R4.40, LW-11 L5.20"

test "a confirmation makes each ticked group one print, and only the scientist can send one" {
  play(() => {
    park = three_days().0
    expect described(park.groups())
      == ["L0.40 L0.41 L0.44", "R1.18 R1.20", "L2.00", "R2.83", "R4.40", "L5.20"]
    measured = park.survey().reports.map(it => it.sighting)
    confirming =
      Server.prints.confirm(park.trackway_id, ticks(park, "LW-08 LW-07 LW-09 LW-10 - LW-11"))
    expect park.ann.send(Server.reviews.of(park.trackway_id)) fails e and e.kind is :forbidden
    expect park.ann.send(confirming) fails e and e.kind is :forbidden
    expect park.scientist.send(confirming) == 5 and prints_in(park) == five_confirmed

    survey = park.survey()
    expect survey.reports.map(it => it.sighting) == measured
      and survey.trail.rhythm?.usual_step == 81
    expect park.spots() == "L3.62"

    last = park.report_at("L0.41")
    park.scientist.send(Server.prints.release(park.trackway_id, last.id, Seen.of(last.standing)))
    expect described(park.groups()) == ["L0.41 L0.42", "R4.40"]
  })
}

// What may happen just before a press arrives, and part of the reason if it's then refused.
table Meanwhile  | reason: Str? {
  neighbor       | "left print at 2.00 m has changed"
  other_foot     | "left print at 2.00 m is no longer clear"
  correction     | "left print at 2.00 m has changed"
  new_day        | "left print at 2.00 m has changed"
  withdrawal     | "left print at 0.40 m has changed"
  setting_aside  | "left print at 2.00 m has changed"
  naming         | "left print at 2.00 m has changed"
  renaming       | "right print at 1.18 m has changed"
  name_taken     | "is now called LW-09"
  far_report     | none
  far_name       | none
  ranger_renamed | none
}

fn bring_about(meanwhile: Meanwhile, park: Park, bo: TestClient) {
  match meanwhile {
    :neighbor => park.report(bo, "L2.05")
    :other_foot => park.report(bo, "R2.10")
    :correction => park.correct(park.ann, "L2.00", it => { it.distance = 2.01 })
    :new_day => park.correct(park.ann, "L2.00", it => { it.seen_on = date("2027-02-10") })
    :withdrawal => {
      last = park.report_at("L0.41")
      park.ann.send(Server.reports.withdraw(park.trackway_id, last.id, Seen.of(last.sighting)))
    }
    :setting_aside => park.set_aside("L2.00")
    :naming => park.name(5, "Holotype")
    :renaming => park.name(4, "Holotype")
    :name_taken | :far_name => {
      park.report(bo, "L9.00")
      sams = Park { ..park, scientist: invited("sam", :scientist).0 }
      sams.name(9, if meanwhile is :name_taken { "LW-09" } else { "LW-20" })
    }
    :far_report => park.report(bo, "L9.00")
    :ranger_renamed => {
      ann_id = park.groups()[0].members[0].reports[0].ranger_id
      _ = park.scientist.send(Server.people.rename(ann_id, Edit.of("ann", "Anna")))
    }
  }
}

test "a whole confirmation is refused just if something that was ticked has changed" {
  set_time_limit(2m)
  play(() => {
    ((park, bo), meanwhile) = (three_days(), each(Meanwhile.all))
    confirming = Server.prints.confirm(park.trackway_id, ticks(park, all_six))
    bring_about(meanwhile, park, bo)
    before = park.survey()
    if meanwhile.reason is some(reason) {
      expect park.scientist.send(confirming) fails e and e.message.contains(reason)
      expect park.survey() == before
    } else {
      expect park.scientist.send(confirming) == 6
      expect park.survey().trail.prints[..6].filter_map(it => it.name).join(" ") == all_six
      expect described(park.groups()).join(" ")
        == (if meanwhile is :far_report { "L9.00" } else { "" })
    }
  })
}

test "the server confirms no doubtful group, even one that's sent as clear" {
  play(() => {
    park = doubtful_park()
    expect described(park.groups()) == [
      "L1.00 L1.25: apart",
      "R3.00: other_foot",
      "L3.10: other_foot",
      "L5.00 L5.10: one_rangers_day",
      "R7.00 R7.24",
      "L9.00",
      "L9.50",
      "R11.00 R11.49: apart",
      "L13.00 L13.05 L13.10: two_names",
    ]

    before = park.survey()
    for doubtful in park.groups().filter(group => not group.doubts.is_empty()) {
      for group in [doubtful, Group { ..doubtful, doubts: [] }] {
        expect park.confirm([Ticked { group, name: group.name else "P1" }]) fails e
          and e.message.contains("is no longer clear")
      }
    }

    expect park.survey() == before
  })
}

test "a confirmation can't rename a print, repeat a group or a name, or make up a group" {
  play(() => {
    park = three_days().0
    (before, all) = (park.survey(), ticks(park, all_six).value)
    (first, named, lone) = (all[0], all[1], all[2])
    expect park.confirm([first, Ticked { ..named, name: "P1" }]) fails e and e.kind is :invalid
    expect park.confirm([first, Ticked { ..first, name: "P1" }]) fails e and e.kind is :invalid
    expect park.confirm([first, Ticked { ..lone, name: "lw-08" }]) fails e and e.kind is :invalid
    for members in [first.group.members + lone.group.members, first.group.members[..2].list(), []] {
      made_up = Ticked { ..first, group: Group { ..first.group, members } }
      expect park.confirm([made_up]) fails e and e.message.contains("has changed")
    }

    expect park.confirm([]) == 0 and park.survey() == before
  })
}

test "a confirmation and a change to one of its groups aren't both saved, if they come at once" {
  play(() => {
    park = three_days().0
    (id, last, sam) = (park.trackway_id, park.report_at("L0.41"), invited("sam", :scientist).0)
    confirming = Server.prints.confirm(id, ticks(park, all_six))
    rival = Server.prints.confirm(id, ticks(park, "- - - - - Sam's"))
    withdrawing = Server.reports.withdraw(id, last.id, Seen.of(last.sighting))
    is_rival = each(false, true)
    is_confirmed = first_wins(
      () => park.scientist.post_call(confirming),
      () => if is_rival { sam.post_call(rival) } else { park.ann.post_call(withdrawing) },
    )

    expect park.groups().size == (if is_confirmed { 0 } else if is_rival { 5 } else { 6 })
  })
}

test "a confirmation is saved whole or not at all, even if the server crashes or its disk fails" {
  play(() => {
    park = three_days().0
    before = prints_in(park)
    confirming =
      Server.prints.confirm(park.trackway_id, ticks(park, "LW-08 LW-07 LW-09 LW-10 - LW-11"))
    same_call = park.scientist.with_header("idempotency-key", "the-press")
    _ = simulate(() => same_call.post_call(confirming))
    kept = prints_in(park)
    expect kept == before or kept == five_confirmed
    expect same_call.send(confirming) == 5 and prints_in(park) == five_confirmed
  })
}

// ## On the screen

fn box(print: Str) -> Text {
  "The group with the {sighting(print).foot.name} print at {print[1..]} m"
}

fn names_shown(tab: BrowserTab) -> Text { tab.texts(css(".new-name")).join(" ") }

fn with_all_ticked(park: Park) -> BrowserTab {
  tab = park.open(park.scientist, tab: "review")
  tab.click("Tick all")
  tab
}

test "the scientist ticks groups, sees their names, and confirms them once" with test_tabs {
  play(() => {
    park = three_days().0
    tab = park.open(park.scientist, tab: "review")
    expect tab.count(css(".review input[type=checkbox]")) == 6
      and tab.count(css(".review :checked")) == 0
    expect tab.is_visible("6 groups, 0 ticked") and tab.is_disabled("Confirm")
    expect tab.texts(css(".review li:nth-child(2) :is(.link, b, small, q)")) == [
      "Right print at 1.18 m",
      "bo, Oct 3, 2026",
      "Right print at 1.20 m",
      "LW-07",
      "ann, Apr 12, 2026",
      "heel only",
    ]

    tab.click("Tick all")
    expect names_shown(tab) == all_six
    tab.click(box("R4.40"))
    expect names_shown(tab) == "LW-08 LW-07 LW-09 LW-10 LW-11"
    tab.set_network(each(:ok, :lost_reply(1), :repeat(5s)))
    tab.click("Confirm")
    expect becomes_true(45s, () => tab.is_visible("Confirmed 5 prints."))
    wait(10s)
    expect prints_in(park) == five_confirmed and tab.is_visible("1 group, 0 ticked")
  })
}

test "a press from a screen that's behind is refused, and can be made again" with test_tabs {
  play(() => {
    (park, bo) = three_days()
    tab = with_all_ticked(park)
    park.report(bo, "R2.10")
    tab.click("Confirm")
    expect tab.screen().contains(
      "Nothing was confirmed. The group with the left print at 2.00 m is no longer clear."
    )
    expect park.groups().size == 7
    expect becomes_true(15s, () => tab.is_visible("7 groups, 5 ticked"))
    tab.click("Confirm")
    expect described(park.groups()) == ["L2.00: other_foot", "R2.10: other_foot"]
  })
}

test "a group that changes on screen loses its tick, even if it changes back" with test_tabs {
  play(() => {
    (park, bo) = three_days()
    tab = with_all_ticked(park)
    park.report(bo, "L2.05")
    expect becomes_true(15s, () => tab.is_visible("Left print at 2.05 m"))
    changes_back = each(false, true)
    if changes_back {
      late = park.report_at("L2.05")
      bo.send(Server.reports.withdraw(park.trackway_id, late.id, Seen.of(late.sighting)))
      expect becomes_true(15s, () => not tab.is_visible("Left print at 2.05 m"))
    }

    expect not tab.is_checked(box("L2.00")) and tab.count(css(".review :checked")) == 5
    tab.click("Confirm")
    expect tab.is_visible("Confirmed 5 prints.")
    expect described(park.groups()) == [if changes_back { "L2.00" } else { "L2.00 L2.05" }]
  })
}

test "ticks outlast a change elsewhere and an outage, and the names that are shown stay free"
    with test_tabs {
  play(() => {
    (park, bo) = three_days()
    tab = with_all_ticked(park)
    tab.set_network(each(:ok, :offline))
    bring_about(:name_taken, park, bo)
    bring_about(:ranger_renamed, park, bo)
    wait(2m)
    tab.set_network(:ok)
    expect becomes_true(1m, () => names_shown(tab) == "LW-10 LW-07 LW-11 LW-12 LW-13 LW-14")
    expect tab.is_visible("Anna, Oct 4, 2026")
    tab.click("Confirm")
    expect prints_in(park).starts_with("LW-10 L0.41, LW-07 R1.19, LW-11 L2.00")
  })
}

test "a doubtful row says why, has no box, and is decided a print at a time" with test_tabs {
  play(() => {
    park = doubtful_park()
    tab = with_all_ticked(park)
    expect tab.texts(css(".doubts")) == [
      "Two of these prints don't overlap.",
      "A print here overlaps one of the other foot.",
      "A print here overlaps one of the other foot.",
      "One ranger reported two of these prints for the same day.",
      "Two of these prints don't overlap.",
      "Two of these prints have names.",
    ]

    expect tab.count(css(".review input[type=checkbox]")) == 3
    tab.click("Confirm")
    expect prints_in(park).contains("- L5.10, P1 R7.12, P2 L9.00, P3 L9.50, - R11.00")

    tab.click("The left print at 5.00 m is the same as the one at 5.10 m")
    tab.click("Name the right print at 3.00 m")
    expect tab.is_visible("5 cm from Faint")
    tab.click("Left print at 1.25 m")
    tab.click("Set aside")
    tab.type("Reason", "A crack")
    tab.click("Set it aside")
    tab.click("Close")
    expect prints_in(park).starts_with("- L1.00, P5 R3.00, - L3.10, P4 L5.05")
    expect not tab.is_checked(box("L1.00"))
  })
}

test "ticking all and confirming cover only the page that's shown" with test_tabs {
  set_time_limit(3m)
  play(() => {
    park = open_park()
    expect park.report_day(park.ann, steady_lines(500)) == 500
    tab = with_all_ticked(park)
    tab.click(css("[role=tabpanel] nav button", text: "2"))
    tab.click(box("L80.00"))
    expect tab.is_visible("500 groups, 1 ticked on this page") and names_shown(tab) == "P1"
    tab.click(css("[role=tabpanel] nav button", text: "1"))
    tab.click("Confirm")
    expect tab.is_visible("Confirmed 100 prints.")
      and tab.is_visible("400 groups, 1 ticked on this page")
    named = park.survey().trail.prints.filter(print => print.name is not none)
    expect named.map(it => "{it.name else ""} {it.place.at}")
      == List.filled_by(100, i => "P{i + 1} {80 * i}")
  })
}

test "a long review comes in pages, and steps back when the last is done" with test_tabs {
  set_time_limit(2m)
  play(() => {
    park = open_park()
    _ = park.report_day(park.ann, steady_lines(101))
    tab = park.open(park.scientist, tab: "review")
    expect tab.count(css(".review li")) == 100
    tab.click(css("[role=tabpanel] nav button", text: "2"))
    expect tab.texts(css(".review .link")) == ["Left print at 80.00 m"]
    tab.click("Tick all")
    tab.click("Confirm")
    expect tab.count(css(".review li")) == 100 and tab.count(css("[role=tabpanel] nav")) == 0
  })
}

test "the review works on a phone, with the longest name" with test_tabs {
  set_time_limit(2m)
  play(() => {
    park = doubtful_park()
    park.name(13, "{"W".repeat(19)}1")
    tab = park.open(park.scientist, tab: "review")
    tab.resize(360, 740)
    tab.click("Tick all")
    tab.click(box("L9.50"))
    expect not tab.overflows_horizontally(css("html, .review-bar, .review, .review :is(li, div)"))
    expect tab.bounding_boxes(css(".review :is(button, input, .badge)"))
      .all(it => it.x >= 0.0 and it.x + it.width <= 360.0)
    tab.click("Confirm")
    expect tab.is_visible("Confirmed 2 prints.")
  })
}

// ## A print at a time

test "reports of one spot stay apart until the scientist joins them" with test_tabs {
  play(() => {
    park = open_park()
    park.report(park.ann, "L1.00 R1.80", day: "2026-04-10")
    park.report(joined("bo"), "L1.04", day: "2026-10-02")
    park.report(park.ann, "L1.20", day: "2026-07-01")
    tab = park.open(park.scientist, tab: "review")
    expect tab.texts(css("[role=tab] .badge")) == ["4"]
    expect tab.texts(css(".review .link")) == [
      "Left print at 1.00 m",
      "Left print at 1.04 m",
      "Left print at 1.20 m",
      "Right print at 1.80 m",
    ]

    tab.click("Left print at 1.00 m")
    expect tab.is_visible("At 1.04 m, which is 0.04 m away")
    tab.click("The left print at 1.00 m is the same as the one at 1.04 m")
    expect tab.is_visible("These are now one print, P1.")
    expect tab.is_visible("At 1.20 m, which is 0.18 m away")
    tab.click("Close")
    tab.click("Left print at 1.20 m")
    tab.click("The left print at 1.20 m is the same as P1")
    tab.click("Close")
    tab.click("Right print at 1.80 m")
    tab.click("Name the right print at 1.80 m")
    tab.click("Close")
    expect tab.is_visible("There's no print waiting for a name.")

    // The print lies at the median of its reports, and the step is measured from there.
    tab.click("Prints")
    expect column(tab, 1) == ["P1", "P2"] and column(tab, 2) == ["1.04 m", "1.80 m"]
    expect column(tab, 4) == ["3", "1"] and column(tab, 5) == ["Oct 2, 2026", "Apr 10, 2026"]
    expect tab.texts(css(".stats dd"))[..4] == ["0.76 m", "from only 1 step", "2", "from 4 reports"]
  })
}

test "two unnamed prints can be joined, whatever the others are called" with test_tabs {
  play(() => {
    park = open_park()
    park.report(park.ann, "L0.00 R0.80 R0.82")
    (earlier, next) = each(("P1 ", "P2"), ("Long Wash North no 9", "P10"))
    park.name(0, earlier)
    tab = park.open(park.scientist, tab: "review")
    tab.click("The right print at 0.80 m is the same as the one at 0.82 m")
    expect tab.is_visible("These are now one print, {next}.")
  })
}

test "the review suggests a print that overlaps and is of the same foot, and no other"
    with test_tabs {
  play(() => {
    park = open_park()
    park.report(park.ann, "L1.00 L2.60 L4.20 L4.44 R4.45 L6.00 L6.25")
    park.name(0, "P1")
    park.name(1, "P2")
    tab = park.open(park.scientist, tab: "review")
    expect tab.texts(css(".review .badge")) == ["24 cm from another", "24 cm from another"]
    expect tab.texts(css(".review .member > button"))
      == ["Same as the one at 4.44 m", "Same as the one at 4.20 m"]
  })
}
