// Reads prints such as "L0 R80", whose distances are in centimeters.
pub fn places(prints: Str) -> List<Place> {
  prints.words().list().map(print => Place {
    at: print[1..].to_int() else panic("that isn't a distance"),
    foot: if print.starts_with("L") { Foot.left } else { Foot.right },
  })
}

fn usual_step(prints: Str) -> StepLength? { of(places(prints), 25, 2_000)?.usual_step }

test "the usual step is the median of the steps" {
  expect usual_step("L0 R80") == 80
  expect usual_step("L0 R78 L168 R248") == 80
  expect usual_step("L0 R76 L155 R237 L327") == 81  // It's halfway between 79 and 82.
}

test "there's no usual step until a left print is beside a right one" {
  expect usual_step(each("", "L0", "L0 L160 L320", "L100 R100", "L100 R124")) is none
  expect usual_step("L100 R125") == 25
}

test "a gap isn't a step, even between opposite feet" {
  expect of(places("L0 R78 R238 L320 R560 L644 R884"), 25, 2_000)?.steps == [78, 82, 84]
  expect usual_step("L0 R80 L320") == 80
}

test "a print that was reported twice doesn't shorten the step, even with the wrong foot" {
  expect usual_step("L0 L2 R82 R83 L163") == 81  // The medians are 1, 83 and 163.
  expect usual_step("R0 L2 R82 L84 R164") == 80
}

test "a step is measured between the medians of runs, unless their nearest prints overlap" {
  expect of(places("L0 L20 L40 L60 R110 R111 R130 L190"), 25, 2_000)?.steps == [81, 79]
  expect usual_step("L0 L20 L40 R65 R85") == 55
  expect usual_step("L0 L20 L40 R64 R85") is none
}

test "a run ends at a print of the other foot, or one that's a print's length away" {
  expect usual_step("L0 L24 R104") == 92 and usual_step("L0 L25 R104") == 79
  expect usual_step("L0 R10 L20 R100") == 80
}

test "a stray print or a slip of the pen doesn't move the step" {
  expect usual_step("L0 R80 L110 L160 R240 L320") == 80
  expect usual_step("L0 R80 L160 R240 L32000") == 80
}

test "a distance that's longer than the longest step is never taken for one" {
  expect of(places("L0 R200 L401"), 25, 200)?.steps == [200]
  expect of(places("L0 R201"), 25, 200) is none
  expect of(places("L0 L20 R215"), 25, 200) is none  // It's 205 cm from the run's median.
}

test "prints are too far apart only if a longer longest step would give them a step" {
  expect are_too_far_apart(places(each("L0 R201", "L0 R10 L400")), 25, 200)
  expect not are_too_far_apart(places(each("", "L0 L400", "L0 R24", "L0 R200 L900")), 25, 200)
}
