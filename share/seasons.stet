// The season that a day is in, by the northern calendar.
import time

// `quarter` is 0 for spring and 3 for winter, whose `year` is the one that it begins in.
pub data Season { year: Int, quarter: Int }

pub Season is Ordered

pub fn of(day: time.Date) -> Season {
  months_since_march = Int(day.year) * 12 + day.month - 3
  Season { year: months_since_march.floor_div(12), quarter: months_since_march.floor_mod(12) / 3 }
}

pub fn Season.label(self) -> Text {
  match @quarter {
    0 => "Spring {@year}"
    1 => "Summer {@year}"
    2 => "Fall {@year}"
    else => "Winter {@year}–{((@year + 1) % 100).zero_pad(2)}"
  }
}
