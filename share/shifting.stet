// Where a shift puts a report. The page shows that beforehand, and the server saves it.
import ./measures { Distance, Meters }

pub type Amount = Meters where it != 0, "Enter an amount other than zero."

// Returns none if that's off either end of the line.
pub fn moved(distance: Distance, amount: Meters) -> Distance? {
  claim (result is not none) == (0 <= distance.units + amount.units <= 200_000)
  claim if result is some(after) { after.units == distance.units + amount.units }

  Distance.of(try amount.checked_add(distance))
}

expect moved(0.72, -0.72) == 0.00 and moved(0.72, -0.73) is none
expect moved(4.80, 1995.20) == 2000.00 and moved(4.80, 1995.21) is none
expect moved(0.01, Meters.units(Int.max_value())) is none
