// The stretch of a trackway's line that a drawing shows. Distances are in centimeters.

const pixels_per_step = 38
const pixels_per_tick = 70

// One wrong report can be a long way from the rest.
const max_pixels = 20_000

// `pixels` is the least width that keeps neighboring prints apart.
pub data Axis { start: Int, end: Int, step: Int, pixels: Int }

// Leaves a step's room at each end.
pub fn Axis.new(first: Int, last: Int, step: Int) -> Axis {
  require first <= last and step > 0

  (start, end) = (first - step, last + step)
  Axis { start, end, step, pixels: min((end - start) * pixels_per_step / step, max_pixels) }
}

// The axis for a trackway's prints, whose usual step may not be known yet.
pub fn Axis.around(first: Int, last: Int, usual_step: Int?) -> Axis {
  Axis(first, last, usual_step else 80)
}

// The same stretch, for a drawing that may be no wider than a phone.
pub fn Axis.squeezed(self) -> Axis { Axis { ..self, pixels: 0 } }

pub fn Axis.step_percent(self) -> F64 { @percent(@start + @step) }

// How far across the drawing a distance is.
pub fn Axis.percent(self, at: Int) -> F64 {
  F64((at - @start) * 100_000 / (@end - @start)) / 1000.0
}

// The round distances to label. A short line is stretched to fill the screen, so it gets a few too.
pub fn Axis.ticks(self) -> List<Int> {
  most = max(@pixels / pixels_per_tick, 6)
  spacings = [1, 2, 5, 10, 20, 50, 100, 200, 500, 1_000, 2_000, 5_000, 10_000, 20_000, 50_000]
  spacing = spacings.first_where(it => it * most >= @end - @start) else 100_000
  var ticks = List<Int>()
  for i in max(@start + 1, 0).ceil_div(spacing)..@end.ceil_div(spacing) { ticks.push(i * spacing) }
  ticks
}

test "a distance is placed in proportion" {
  axis = Axis(100, 740, 80)
  expect [20, 100, 420, 740].map(at => axis.percent(at)) == [0.0, 10.0, 50.0, 90.0]
}

test "ticks are round distances, and none is before the line's zero" {
  expect Axis(100, 740, 80).ticks() == [200, 400, 600, 800]
  expect Axis(0, 4_000, 80).squeezed().ticks() == [0, 1_000, 2_000, 3_000, 4_000]
  expect Axis(0, 0, 80).ticks() == [0, 50]
  expect Axis(0, 200_000, 1).ticks().size <= 300
}
