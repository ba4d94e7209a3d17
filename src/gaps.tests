import ./rhythm { places }

// Reads the gap between two prints of an animal whose usual step is 80 cm.
fn reading(prints: Str) -> Reading {
  ends = places(prints)
  read(ends[0], ends[1], 80, 25)
}

fn predicted(prints: Str) -> Text {
  reading(prints).predictions().map(it => "{it.foot.label()[..1]}{it.at}").join(" ")
}

test "missing prints alternate, and share their gap evenly" {
  expect predicted("L100 L260") == "R180"
  expect predicted("R100 R270") == "L185"
  expect predicted("L100 R350") == "R183 L267"
  expect predicted("R0 R320") == "L80 R160 L240"
}

test "a gap gets no prints if their number would put two of one foot together" {
  expect reading("L0 L80") == :wrong_feet(0)
  expect reading("L0 R160") == :wrong_feet(1)
  expect reading("R0 R240") == :wrong_feet(2)
}

test "no other number is tried when the nearest doesn't alternate" {
  // Six steps of 68 cm would alternate, and be within 15% of the usual one.
  expect reading("L0 L410") == :wrong_feet(4)
}

test "no other number is tried when the nearest is too far off" {
  // Four steps of 69.5 cm would alternate, and be within 15% of the usual one.
  expect reading("L0 L278") == :uneven
}

test "the steps in a gap are within 15% of the usual one" {
  expect predicted("L0 L136") == "R68" and predicted("L0 L184") == "R92"
  expect reading(each("L0 L135", "L0 L185", "L0 R200", "L0 R39")) == :uneven
}

test "neighbors may be one step apart, or overlap" {
  expect reading(each("L0 R40", "L0 R80", "R0 L119")) == :one_step
  expect reading(each("L0 L0", "L0 L24", "L0 R24")) == :overlap
}

test "a gap gets no prints if they would overlap, though their steps are near the usual one" {
  (from, short_step) = (Place { at: 0, foot: :left }, 26)
  expect read(from, Place { at: each(46, 49), foot: :left }, short_step, 25) == :crowded(1)
  expect read(from, Place { at: 50, foot: :left }, short_step, 25).predictions()
    == [Prediction { at: 25, foot: :right }]
}

test "at most eight prints are predicted in one gap" {
  expect reading("L0 R720").predictions().size == 8
  expect reading(each("L0 L800", "L0 R200000")) == :too_long
}

type Walk = Int where 2 <= it <= 9

test "the prints that sand hides on a steady walk are found exactly" (
  start: u16,
  step: u8,
  steps: Walk,
  first_foot: Foot,
) {
  var walk: List<Prediction> = [Prediction { at: start, foot: first_foot }]
  usual_step = Int(step) + 25
  for i in 0..steps {
    walk.push(Prediction { at: walk[i].at + usual_step, foot: walk[i].foot.other() })
  }

  from = Place { at: walk[0].at, foot: walk[0].foot }
  to = Place { at: walk[steps].at, foot: walk[steps].foot }
  expect read(from, to, usual_step, 25).predictions() == walk[1..steps]
}
