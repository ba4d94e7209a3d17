// What the scenes share: a park with one trackway, and short ways to report its prints.
import calls { Edit, ExportCall, Seen }
import tasks
import test_tabs { BrowserTab, css }
import time
import server/scenarios { Reply, TestClient }
import ../share/measures { Distance, Foot, Meters }
import ../share/predictions { Verdict }
import ../share/shifting { Amount }
import ./account { joined, signed_in }
import ./checks
import ./confirming { Ticked }
import ./groups { Group }
import ./prints
import ./records { Sighting }
import ./reports
import ./reviews
import ./shifts
import ./surveys { ListedReport, Survey }
import ./trackways { Details }
import ./trail { Print }

// Ann is a ranger. The trackway's prints are 25 cm long.
pub type Park { pub scientist: TestClient, pub ann: TestClient, pub trackway_id: Text }

pub fn open_park() -> Park {
  scientist = signed_in("admin")
  trackway_id = scientist.send(Server.trackways.add(trackways.details("Long Wash")))
  Park { scientist, ann: joined("ann"), trackway_id }
}

pub fn Park.edit_trackway(self, change: fn(edit Details)) {
  was = @scientist.send(Server.trackways.details_of(@trackway_id))
  var edited = copy was
  change(edit edited)
  _ = @scientist.send(Server.trackways.update(@trackway_id, Edit.of(was, edited)))
}

pub fn date(day: Str) -> time.Date { time.Date.parse(day) else panic("that isn't a date") }

// Reads a print such as "L4.20", which is a left one at 4.20 m.
pub fn sighting(print: Str, day: Str = "2027-02-10") -> Sighting {
  Sighting {
    foot: if print.starts_with("L") { Foot.left } else { Foot.right },
    distance: Meters.read(print[1..]) else panic("that isn't a distance"),
    seen_on: date(day),
    note: "",
  }
}

// Reports prints such as "L0.00 R0.80".
pub fn Park.report(self, ranger: TestClient, prints: Str, day: Str = "2027-02-10") {
  for print in prints.split(' ') {
    ranger.send(Server.reports.add(@trackway_id, sighting(print, day)))
  }
}

// Reports lines such as "4.20 L heel only", and returns how many were saved.
pub fn Park.report_day(self, ranger: TestClient, text: Str, day: Str = "2026-04-12") -> Int {
  ranger.send(Server.reports.add_day(@trackway_id, date(day), text))
}

pub const april_lines = "0.40 L\n1.2\tr\theel only\n\n2 Left   half under sand\n4.40 RIGHT"

// The lines "0.00 L", "0.80 R", "1.60 L" and so on.
pub fn steady_lines(count: Int) -> Text {
  List
    .filled_by(count, i => "{Meters.units(80 * i)} {if i % 2 == 0 { "L" } else { "R" }}")
    .join("\n")
}

// Corrects the report of a print such as "L4.20".
pub fn Park.correct(self, ranger: TestClient, print: Str, change: fn(edit Sighting)) {
  was = @report_at(print)
  var corrected = copy was.sighting
  change(edit corrected)
  _ = ranger.send(Server.reports.correct(@trackway_id, was.id, Edit.of(was.sighting, corrected)))
}

// A ranger's reports for a day, as they'd be shown before a shift.
pub fn Park.shown_day(self, ranger: TestClient, day: Str) -> Seen<Map<Text, Sighting>> {
  survey = ranger.send(Server.surveys.of(@trackway_id))
  all = (survey.reports + survey.set_aside).sorted_by(it => it.id[..])
  own = all.filter(it => it.is_own and it.sighting.seen_on == date(day))
  Seen.of(Map.of(own, it => (it.id, it.sighting)))
}

// Returns how many reports moved.
pub fn Park.shift(self, ranger: TestClient, day: Str, amount: Amount) -> Int {
  ranger.send(Server.shifts.save(@trackway_id, date(day), @shown_day(ranger, day), amount))
}

// Writes a print as `sighting` reads it.
pub fn written(foot: Foot, at: Int) -> Text { "{foot.label()[..1]}{Meters.units(at)}" }

pub fn Park.survey(self) -> Survey { @scientist.send(Server.surveys.of(@trackway_id)) }

// The one report that counts of a print such as "L4.20".
pub fn Park.report_at(self, print: Str) -> ListedReport {
  found = @survey().reports.filter(it => {
    written(it.sighting.foot, it.sighting.distance.units) == print
  })

  expect found.size == 1
  copy found[0]
}

// The predictions, as in "L1.60 R2.40".
pub fn Park.spots(self) -> Text { @survey().spots.map(it => written(it.foot, it.at)).join(" ") }

// A print, by its position along the line.
pub fn Park.print(self, position: Int) -> Print { copy @survey().trail.prints[position] }

pub fn Park.name(self, position: Int, name: Str) {
  @scientist.send(Server.prints.set_name(@trackway_id, Seen.of(@print(position)), name))
}

pub fn Park.join(self, one: Int, other: Int, name: Str) {
  pair = prints.Pair { one: @print(one), other: @print(other) }
  @scientist.send(Server.prints.join(@trackway_id, Seen.of(pair), name))
}

pub fn Park.set_aside(self, print: Str, reason: Str = "A crack") {
  @scientist.send(@setting_aside(@report_at(print), reason))
}

// The call itself, for a test that has someone else send it, or looks at its reply.
pub fn Park.setting_aside(self, report: ListedReport, reason: Str = "A crack") -> ExportCall<()> {
  Server.prints.set_aside(@trackway_id, report.id, Seen.of(report.sighting), reason)
}

pub fn Park.groups(self) -> List<Group> { @scientist.send(Server.reviews.of(@trackway_id)).groups }

pub fn Park.confirm(self, ticked: List<Ticked>) -> Int {
  @scientist.send(Server.prints.confirm(@trackway_id, Seen.of(ticked)))
}

// Checks a prediction, by its position along the line.
pub fn Park.check(self, position: Int, verdict: Verdict, note: Str = "") {
  spot = Seen.of(@survey().spots[position])
  @scientist.send(Server.checks.record(@trackway_id, spot, verdict, note))
}

pub fn Park.open(self, person: TestClient, tab: Str = "gaps") -> BrowserTab {
  person.open_tab("/trackways/{@trackway_id}?tab={tab}")
}

// Fills in "Report a day", and doesn't save it. With no `day`, the suggested date stays.
pub fn Park.enter_day(self, ranger: TestClient, text: Str, day: Str? = none) -> BrowserTab {
  tab = @open(ranger)
  tab.click("Report a day")
  if day is some(typed) { tab.type("Day seen", typed) }
  tab.type("Lines", text)
  tab
}

// The cells of the table's column with this number, counting from 1.
pub fn column(tab: BrowserTab, number: Int) -> List<Text> {
  tab.texts(css("tbody tr > :nth-child({number})"))
}

pub fn has_style(tab: BrowserTab, selector: Str, wanted: Str) -> Bool {
  tab.attribute(css(selector), "style") is some(style) and style.contains(wanted)
}

// Whether something in a drawing is this far across it.
pub fn is_at(tab: BrowserTab, selector: Str, percent: Int) -> Bool {
  has_style(tab, selector, "left: {percent}%")
}

// Makes two calls at once, in many orders. Just one may be saved, and the other is refused.
pub fn first_wins(first: concurrent fn() -> Reply, second: concurrent fn() -> Reply) -> Bool {
  statuses = simulate(
    only: [],
    () => tasks.map_index(2, i => (if i == 0 { first() } else { second() }).status()),
  )
  expect statuses.count(it => it < 300) == 1 and statuses.count(it => 400 <= it < 500) == 1
  statuses[0] < 300
}
