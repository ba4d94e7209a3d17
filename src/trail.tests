import ../share/measures { Foot, Meters }
import ./fieldwork { sighting }
import ./records { Sighting, Standing }

// A ranger's tape is off by up to this much, in centimeters.
type Error = Int where -3 <= it <= 3

// One print of an animal that takes steps of 80 cm, and how often it has been seen.
type Fate = buried | seen(Error) | seen_twice(Error, Error)

fn foot_of(step: Int) -> Foot {
  if step % 2 == 0 { :left } else { :right }
}

fn true_distance(step: Int) -> Int { 100 + 80 * step }

// The reports come in from the far end, and the scientist hasn't joined any.
fn reports_for(walk: [Fate]) -> Map<Text, Report> {
  var reports = Map<Text, Report>()
  for step, fate in reverse walk {
    errors: List<Error> = match fate {
      :buried => []
      :seen(error) => [error]
      :seen_twice(one, other) => [one, other]
    }

    for error in errors {
      distance = Meters.units(true_distance(step) + error)
      seen = Sighting { ..sighting("L0"), distance, foot: foot_of(step) }
      reports["{reports.size}"] = Report { ranger_id: "ann", sighting: seen }
    }
  }

  reports
}

test "an untidy survey of a steady walk predicts just the buried prints" (middle: [Fate; 8]) {
  clear_ground = List.filled(4, Fate.seen(0))
  walk = clear_ground + middle[..] + [Fate.seen(0)]
  trail = of(prints_of(reports_for(walk), Map()), 25, 200)
  predicted = trail.gaps.flat_map(gap => gap.reading.predictions())

  var buried = List<Int>()
  for step, fate in walk {
    if fate is :buried { buried.push(step) }
  }

  expect predicted.size == buried.size
  for i, step in buried {
    expect predicted[i].foot == foot_of(step) and (predicted[i].at - true_distance(step)).abs() <= 3
  }
}

// Tapes that are off by up to this much give reports that overlap.
type Drift = Int where -12 <= it <= 12

// How far off each report of one print is. A buried print has none.
type Sightings = List<Drift> where it.size <= 4

fn rhythm_of(walk: [Sightings], is_joined: Bool) -> Rhythm? {
  var reports = Map<Text, Report>(), named = Map<Text, NamedPrint>()
  for step, drifts in walk {
    (id, foot) = ("P{step}", foot_of(step))
    named[id] = NamedPrint { name: id, foot }
    standing: Standing = if is_joined { :part_of(id) } else { :unnamed }
    for drift in drifts {
      distance = Meters.units(true_distance(step) + drift)
      seen = Sighting { ..sighting("L0"), distance, foot }
      reports["{reports.size}"] = Report { ranger_id: "ann", sighting: seen, standing }
    }
  }

  of(prints_of(reports, named), 25, 200).rhythm
}

test "repeated reports give the step that they will once they're joined" (walk: [Sightings; 8]) {
  expect rhythm_of(walk, false) == rhythm_of(walk, true)
}

// There are few places, so that prints often meet.
type Mark = Int where 0 <= it <= 5

// `turn` says how early it was reported.
data Sent { mark: Mark, foot: Foot, turn: u8, is_named: Bool }

// All that's worked out from some reports, leaving out ids and names.
fn findings(sent: [Sent]) -> (Rhythm?, List<(Place, Place, Reading)>) {
  var reports = Map<Text, Report>(), named = Map<Text, NamedPrint>()
  for i, it in sent {
    id = "{i}"
    seen = Sighting { ..sighting("L0"), distance: Meters.units(80 * it.mark), foot: it.foot }
    if it.is_named { named[id] = NamedPrint { name: id, foot: it.foot } }
    standing: Standing = if it.is_named { :part_of(id) } else { :unnamed }
    reports[id] = Report { ranger_id: "ann", sighting: seen, standing }
  }

  trail = of(prints_of(reports, named), 25, 200)
  (trail.rhythm, trail.gaps.map(gap => (gap.from.place, gap.to.place, gap.reading)))
}

test "the step and the gaps don't depend on the reports' order, or on which are named" (
  sent: List<Sent>,
) {
  otherwise = sent.sorted_by(it => it.turn).map(it => Sent { ..it, is_named: false })
  expect findings(sent) == findings(otherwise)
}
