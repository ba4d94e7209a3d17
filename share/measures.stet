// What a ranger measures. Distances are typed in meters, and worked with in whole centimeters.

pub type Foot = left | right

pub table Foot.label(self) -> Str {
  :left  => "Left"
  :right => "Right"
}

pub table Foot.other(self) -> Foot {
  :left  => :right
  :right => :left
}

pub type Meters = Decimal(2)

pub type Distance = Meters where 0 <= it <= 2_000, "Enter a distance from 0 to 2,000 meters."

pub type Note = Text where it.char_count() <= 300, "Keep the note to 300 characters."

// Writes a length that's in centimeters, as in "4.20 m".
pub fn in_meters(centimeters: Int) -> Text { "{Meters.units(centimeters)} m" }

expect in_meters(420) == "4.20 m" and in_meters(5) == "0.05 m"
