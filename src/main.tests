// Scenes run the real main on a simulated network, disk and clock.
import calls { Edit, Seen }
import server/scenarios { TestClient, kill, start }
import ../share/shifting { Amount }
import ./account { joined }  // so that stet eval has it
import ./confirming { Ticked }
import ./fieldwork { Park, date, open_park, sighting, written }
import ./groups { Group, Member }
import ./prints { Pair }
import ./reports
import ./rhythm { Place }
import ./shifts
import ./trail { Print }

// Starts the server and runs a scene. Put any settings that the server needs here, as in "LIMIT=5".
pub fn play(scene: fn()) {
  settings: [Str] = [
    "ADMIN_EMAIL=admin@example.com",
    "ADMIN_PASSWORD=a-password",
    "SMTP={scenarios.mail_relay_address("smtp")}",
    "MAIL_FROM=app@example.com",
    "SITE_URL=https://app.example",
  ]

  scenarios.run(main, settings: settings, scene)
}

// ## The server against a plain list of reports

// There are few of everything, so that actions often meet.
const marks: List<Text> = ["L1.00", "L1.05", "L1.20", "R1.02", "R1.80", "R1.83"]

type Pick = Int where 0 <= it < 6
type Reporter = ann | scientist
type Name = p1 | p2

// These are long, so that marks either overlap or stay far apart. The last takes L1.20 to the end.
table Shift  | amount: Amount {
  back       | -10.00
  forward    | 10.00
  to_the_end | 1998.80
}

// A Pick is the position of a mark to report, or of a report that has been made.
type Action =
  | report(Reporter, Pick)
  | report_day(Reporter, Pick, Pick)
  | correct(Reporter, Pick, Pick)
  | withdraw(Reporter, Pick)
  | shift(Reporter, Shift)
  | name(Pick, Name)
  | join(Pick, Pick, Name)
  | confirm(Pick, Name)
  | set_aside(Pick)
  | release(Pick)
  | crash

type Actions = List<Action> where it.size <= 16

// Reports with the same name are one print.
data Entry { reporter: Reporter, mark: Text, name: Name? = none, is_aside: Bool = false }

// Returns the list after an action, or none if the action has to be refused.
fn after(action: Action, take entries: List<Entry>) -> List<Entry>? {
  match action {
    :report(reporter, mark) => entries.push(Entry { reporter, mark: marks[mark] })
    :report_day(reporter, one, other) => {
      for mark in [one, other] { entries.push(Entry { reporter, mark: marks[mark] }) }
    }
    :correct(reporter, i, mark) => {
      if not is_free(entries[i]) or entries[i].reporter != reporter { return none }
      entries[i].mark = marks[mark]
    }
    :withdraw(reporter, i) => {
      if not is_free(entries[i]) or entries[i].reporter != reporter { return none }
      _ = entries.remove(i)
    }
    :shift(reporter, shift) => {
      if not entries.any(it => it.reporter == reporter) { return none }
      for edit entry in entries {
        if entry.reporter != reporter { continue }
        was = sighting(entry.mark)
        at = was.distance.units + shift.amount.units
        if not is_free(entry) or at < 0 or at > 200_000 { return none }
        entry.mark = written(was.foot, at)
      }
    }
    :name(i, name) => return named(entries, print_with(entries, i), name)
    :join(i, j, name) => {
      if print_with(entries, i).has(j) or entries[i].mark[0] != entries[j].mark[0] { return none }
      return named(entries, print_with(entries, i) + print_with(entries, j), name)
    }
    :confirm(i, name) => {
      group = near(entries, i)
      if not group.has(i) or not is_clear(entries, group) { return none }
      return named(entries, group, group.filter_map(j => entries[j].name).first() else name)
    }
    :set_aside(i) => {
      if not is_free(entries[i]) { return none }
      entries[i].is_aside = true
    }
    :release(i) => (entries[i].name, entries[i].is_aside) = (none, false)
    :crash => {}
  }

  has_repeat = Set.of(entries.map(it => (it.reporter, it.mark))).size < entries.size
  if has_repeat { none } else { entries }
}

fn is_free(entry: Entry) -> Bool { entry.name is none and not entry.is_aside }

// The positions of the reports that are one print with this one.
fn print_with(entries: [Entry], position: Int) -> List<Int> {
  name = entries[position].name else return [position]
  List.filled_by(entries.size, i => Int(i)).filter(i => entries[i].name == name)
}

// The reports that count and overlap this one. Any other mark is over two print lengths from it.
fn near(entries: [Entry], position: Int) -> List<Int> {
  along = entries.map(entry => sighting(entry.mark).distance.units)
  all = List.filled_by(entries.size, i => Int(i))
  all.filter(i => not entries[i].is_aside and (along[i] - along[position]).abs() < 25)
}

// All the reports are of one day.
fn is_clear(entries: [Entry], group: [Int]) -> Bool {
  group.any(i => entries[i].name is none) and group.all(i => group.all(j => {
    (one, other) = (entries[i], entries[j])
    print_with(entries, i).has(j)
      or (one.mark[0] == other.mark[0]
        and one.reporter != other.reporter
        and (one.name is none or other.name is none))
  }))
}

fn named(take entries: List<Entry>, positions: [Int], name: Name) -> List<Entry>? {
  if positions.any(i => entries[i].is_aside) { return none }
  for i in positions { entries[i].name = name }
  if entries.count(it => it.name == name) == positions.size { entries } else { none }
}

// Each print as in "p1 L103 from 2", in alphabetical order.
fn expected_prints(entries: [Entry]) -> List<Text> {
  var lines = List<Text>()
  for i, entry in entries {
    members = print_with(entries, i)
    if entry.is_aside or members[0] != i { continue }
    along = members.map(j => sighting(entries[j].mark).distance.units).sorted()
    middle = (along[(along.size - 1) / 2] + along[along.size / 2]).ceil_div(2)
    lines.push("{entry.name?.name else "-"} {entry.mark[..1]}{middle} from {members.size}")
  }

  lines.sorted()
}

fn shown_prints(park: Park) -> List<Text> {
  park.survey().trail.prints
    .map(it => {
      "{it.name else "-"} {it.place.foot.label()[..1]}{it.place.at} from {it.report_ids.size}"
    })
    .sorted()
}

// Sends an action as the page would, and returns its status.
fn send(action: Action, park: Park) -> Int {
  (survey, id, sam) = (park.survey(), park.trackway_id, park.scientist)
  saved = (survey.reports + survey.set_aside).sorted_by(it => it.id[..])
  reply = match action {
    :report(reporter, mark) =>
      client_of(reporter, park).post_call(Server.reports.add(id, sighting(marks[mark])))
    :report_day(reporter, one, other) => {
      text = [one, other].map(mark => "{marks[mark][1..]} {marks[mark][..1]}").join("\n")
      client_of(reporter, park).post_call(Server.reports.add_day(id, date("2027-02-10"), text))
    }
    :correct(reporter, i, mark) => {
      change = Edit.of(saved[i].sighting, sighting(marks[mark]))
      client_of(reporter, park).post_call(Server.reports.correct(id, saved[i].id, change))
    }
    :withdraw(reporter, i) => {
      seen = Seen.of(saved[i].sighting)
      client_of(reporter, park).post_call(Server.reports.withdraw(id, saved[i].id, seen))
    }
    :shift(reporter, shift) => {
      ranger = client_of(reporter, park)
      seen = park.shown_day(ranger, "2027-02-10")
      ranger.post_call(Server.shifts.save(id, date("2027-02-10"), seen, shift.amount))
    }
    :name(i, name) => {
      print = print_of(survey.trail.prints, saved[i].id)
      sam.post_call(Server.prints.set_name(id, Seen.of(print), name.name))
    }
    :join(i, j, name) => {
      one = print_of(survey.trail.prints, saved[i].id)
      other = print_of(survey.trail.prints, saved[j].id)
      sam.post_call(Server.prints.join(id, Seen.of(Pair { one, other }), name.name))
    }
    :confirm(i, name) => {
      group = group_of(park.groups(), print_of(survey.trail.prints, saved[i].id))
      ticked: List<Ticked> = [Ticked { group, name: group.name else name.name }]
      sam.post_call(Server.prints.confirm(id, Seen.of(ticked)))
    }
    :set_aside(i) => sam.post_call(park.setting_aside(saved[i]))
    :release(i) => sam.post_call(Server.prints.release(id, saved[i].id, Seen.of(saved[i].standing)))
    :crash => {
      kill()
      start([])
      return 200
    }
  }

  reply.status()
}

fn client_of(reporter: Reporter, park: Park) -> TestClient {
  if reporter is :ann { park.ann } else { park.scientist }
}

// A report that's been set aside is in no print, but a screen that's behind still shows it as one.
fn print_of(shown: [Print], id: Text) -> Print {
  shown.first_where(print => print.report_ids.has(id))
    else Print { id, name: none, place: Place { at: 100, foot: :left }, report_ids: [id] }
}

// In the same way, such a screen may show a group that's no longer waiting.
fn group_of(shown: [Group], print: Print) -> Group {
  Print { id, place, name, .. } = print
  shown.first_where(group => group.report_ids().has(id))
    else Group { id, place, name, members: [Member { print, reports: [] }], doubts: [] }
}

fn picks_a_report(action: Action, count: Int) -> Bool {
  match action {
    :report(_, _) | :report_day(_, _, _) | :shift(_, _) | :crash => true
    :correct(_, i, _) | :withdraw(_, i) => i < count
    :name(i, _) | :confirm(i, _) | :set_aside(i) | :release(i) => i < count
    :join(i, j, _) => i < count and j < count
  }
}

// Plays the actions after Ann has reported each mark, and compares the server with the list.
fn compare(actions: [Action]) {
  park = open_park()
  park.report(park.ann, marks.join(" "))
  var entries = marks.map(mark => Entry { reporter: :ann, mark })
  for action in actions {
    if not picks_a_report(action, entries.size) { continue }
    status = send(action, park)
    if after(action, entries) is some(next) {
      expect 200 <= status < 300
      entries = next
    } else {
      expect 400 <= status < 500
    }

    expect shown_prints(park) == expected_prints(entries)
  }
}

test "the server accepts, refuses and shows what a plain list does" (actions: Actions)
    with scenarios {
  set_time_limit(2m)
  play(() => compare(actions))
}

test "the server agrees with the list while prints are joined, renamed and taken apart"
    with scenarios {
  play(() => compare([
    :join(0, 1, :p1), :name(2, :p1), :name(2, :p2), :join(1, 2, :p2), :name(3, :p1),
    :join(0, 3, :p1), :name(0, :p1), :crash, :release(3), :name(0, :p1), :report(:scientist, 0),
    :release(0), :withdraw(:ann, 0), :set_aside(3), :join(3, 4, :p2), :correct(:ann, 4, 0),
    :release(0), :release(1), :name(4, :p1),
  ]))
}

test "the server agrees with the list while days are reported and groups are confirmed"
    with scenarios {
  play(() => compare([
    :report_day(:scientist, 0, 0), :report_day(:scientist, 1, 4), :report_day(:scientist, 2, 1),
    :confirm(4, :p1), :join(4, 5, :p1), :confirm(4, :p2), :confirm(4, :p2), :set_aside(1),
    :set_aside(2), :confirm(0, :p2), :set_aside(3), :confirm(3, :p2), :confirm(0, :p1), :crash,
    :confirm(0, :p2), :release(0), :confirm(0, :p1),
  ]))
}

test "the server agrees with the list while days are shifted" with scenarios {
  play(() => compare([
    :shift(:scientist, :forward), :report_day(:scientist, 0, 2), :shift(:ann, :back),
    :shift(:ann, :to_the_end), :shift(:ann, :forward), :report(:ann, 0), :shift(:ann, :back),
    :name(5, :p1), :shift(:scientist, :forward), :shift(:ann, :forward), :release(5),
    :set_aside(4), :shift(:ann, :forward), :release(4), :crash, :shift(:ann, :forward),
    :shift(:scientist, :back), :shift(:scientist, :to_the_end), :shift(:scientist, :forward),
  ]))
}
