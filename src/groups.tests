import ./fieldwork { sighting, written }
import ./records { NamedPrint }

// Each group as in "L1.00 L1.25: apart".
pub fn described(found: [Group]) -> List<Text> {
  found.map(group => line_for(group.members.map(it => it.print), group.doubts))
}

fn line_for(prints: [Print], doubts: [Doubt]) -> Text {
  places = prints.map(print => written(print.place.foot, print.place.at)).join(" ")
  if doubts.is_empty() { places } else { "{places}: {doubts.map(it => it.name).join(" ")}" }
}

// Reads reports such as "L1.00 L1.05/ann/2=Deep". The second is Ann's, of February 2, and is in the
// print called Deep. The first is by a ranger who has made no other.
fn reports_in(text: Str) -> Map<Text, Report> {
  var reports = Map<Text, Report>()
  for i, word in text.words().list() {
    (rest, name) = word.cut('=')
    parts = rest.split('/').list()
    reports["{i}"] = Report {
      ranger_id: parts.get(1) else "ranger {i}",
      sighting: sighting(parts[0], day: "2027-02-0{parts.get(2) else "1"}"),
      standing: if name is some(print_id) { :part_of(print_id) } else { :unnamed },
    }
  }

  reports
}

fn prints_in(reports: Map<Text, Report>) -> List<Print> {
  var named = Map<Text, NamedPrint>()
  for _, report in reports {
    if report.standing is :part_of(name) {
      named[name] = NamedPrint { name, foot: report.sighting.foot }
    }
  }

  trail.prints_of(reports, named)
}

fn grouped(text: Str) -> List<Text> {
  reports = reports_in(text)
  described(of(prints_in(reports), reports, 25))
}

test "neighbors of one foot are a group if they're less than two print lengths apart" {
  expect grouped("").is_empty()
  expect grouped("L9.50 R7.24 L9.00 R7.00") == ["R7.00 R7.24", "L9.00", "L9.50"]
  expect grouped("L1.00 L1.25 R3.00 R3.49 R3.98")
    == ["L1.00 L1.25: apart", "R3.00 R3.49 R3.98: apart"]
  expect grouped("L1.00 L1.20 L1.40") == ["L1.00 L1.20 L1.40: apart"]
}

test "the other foot doesn't split a group, and raises a doubt just if it overlaps" {
  expect grouped("R1.00 L1.00 L1.10") == ["L1.00 L1.10: other_foot", "R1.00: other_foot"]
  expect grouped("R0.75=a L1.00 L1.10 R1.35=b") == ["L1.00 L1.10"]
  expect grouped("L1.00 L1.10 R{each("0.76", "1.05", "1.34")}=a") == ["L1.00 L1.10: other_foot"]
}

test "a group needs an unnamed print, and may have one name" {
  expect grouped("L1.00=a L1.05=b").is_empty()
  expect grouped("L1.00=a L1.04=a L1.10") == ["L1.02 L1.10"]
  expect grouped("L1.00=a L1.05=b L1.10") == ["L1.00 L1.05 L1.10: two_names"]
}

test "one ranger's day raises a doubt between two prints, and not within one" {
  expect grouped("L1.00/ann/1 L1.05/bo/1 L1.10/ann/2") == ["L1.00 L1.05 L1.10"]
  expect grouped("L1.00/ann L1.05/bo L1.10/ann") == ["L1.00 L1.05 L1.10: one_rangers_day"]
  expect grouped("L1.00/ann=a L1.04/ann=a L1.10/bo") == ["L1.02 L1.10"]
  expect grouped("L1.00/ann=a L1.04/bo=a L1.10/bo") == ["L1.02 L1.10: one_rangers_day"]
}

// ## Against a slow model, which tries every pair of prints

fn distance(one: Print, other: Print) -> Int { (Int(one.place.at) - other.place.at).abs() }

fn slow_group(print: Print, prints: [Print]) -> List<Print> {
  var group: List<Print> = [print]
  for _ in prints {
    group = prints.filter(it => {
      it.place.foot == print.place.foot and group.any(member => distance(member, it) < 50)
    })
  }

  group.sorted_by(it => it.place.at)
}

fn slow_doubts(group: [Print], prints: [Print], reports: Map<Text, Report>) -> List<Doubt> {
  Doubt.all.filter(doubt => group.any(one => prints.any(other => {
    is_pair = one != other and group.has(other)
    match doubt {
      :apart => is_pair and distance(one, other) >= 25
      :two_names => is_pair and one.name is not none and other.name is not none
      :one_rangers_day => is_pair and one.report_ids.any(a => other.report_ids.any(b => {
        reports[a].ranger_id == reports[b].ranger_id
          and reports[a].sighting.seen_on == reports[b].sighting.seen_on
      }))
      :other_foot => one.place.foot != other.place.foot and distance(one, other) < 25
    }
  })))
}

// In steps of 5 cm, so that prints are often just one or two lengths apart.
type Notch = Int where 0 <= it <= 50
type Few = Int where 1 <= it <= 2
data Drawn { foot: Foot, notch: Notch, ranger: Few, day: Few, name: Few? }
type Drawing = List<Drawn> where it.size <= 12

test "the groups and their doubts are the slow model's" (drawing: Drawing) {
  text = drawing
    .map(it => {
      name = it.name.map(number => "={it.foot.name}{number}") else ""
      "{written(it.foot, 5 * it.notch)}/{it.ranger}/{it.day}{name}"
    })
    .join(" ")

  reports = reports_in(text)
  prints = prints_in(reports)
  var expected = List<Text>()
  for print in prints.sorted_by(it => (it.place.at, Int(it.place.foot))) {
    group = slow_group(print, prints)
    if group[0] == print and group.any(it => it.name is none) {
      expected.push(line_for(group, slow_doubts(group, prints, reports)))
    }
  }

  expect grouped(text) == expected
}
