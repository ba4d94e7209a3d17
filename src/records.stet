// The rows that the server saves. A form shows the message that follows each `where`.
import time
import server/store
import ../share/measures { Distance, Foot, Note }
import ../share/predictions { Verdict }
import ../share/spelling

pub type UserName = Text
  where not it.is_blank() and it.char_count() <= 100, "Enter a name of up to 100 characters."

// ## Trackways

pub type TrackwayName = Text
  where not it.is_blank() and it.char_count() <= 60, "Enter a name of up to 60 characters."

pub type Animal = Text where it.char_count() <= 80, "Keep this to 80 characters."

// How to find a trackway, and where its line begins.
pub type Directions = Text where it.char_count() <= 2_000, "Keep this to 2,000 characters."

// In centimeters.
pub type PrintLength = Int where 1 <= it <= 200, "Enter a whole number from 1 to 200."

// In centimeters. A trackway's is also at least its print length.
pub type LongestStep = Int
  where 1 <= it <= 2_000, "Enter a whole number from the print length to 2,000."

pub data Trackway {
  name: TrackwayName,
  animal: Animal,
  print_length: PrintLength,
  longest_step: LongestStep? = none,
} where (longest_step else print_length) >= print_length

pub fn Trackway.longest_step_in_force(self) -> LongestStep {
  claim result >= @print_length

  @longest_step else (8 * @print_length)
}

// No index of names is unique, because of the twins that names.stet describes.
pub data TrackwayIndexes { name_key: store.Index<Text> }

pub TrackwayIndexes is store.Indexes<Text, Trackway> {
  fn add_keys(edit self, _id: Text, trackway: Trackway) {
    @name_key.add(spelling.name_key(trackway.name))
  }
}

// ## Reports

// The limit catches a year that was typed with two digits.
pub type Day = time.Date where it.year >= 1900, "Enter a day since 1900."

// What a ranger saw, and when.
pub data Sighting { distance: Distance, foot: Foot, seen_on: Day, note: Note }

pub type Reason = Text
  where not it.is_blank() and it.char_count() <= 300, "Give a reason of up to 300 characters."

// What the scientist has made of a report. Until they've decided, it's a print of its own.
pub type Standing = unnamed | part_of(print_id: Text) | set_aside(reason: Reason)

pub data Report { ranger_id: Text, sighting: Sighting, standing: Standing = :unnamed }

// A row that belongs to a trackway has that trackway's id as its key, and then its own.
pub type Key = (Text, Text)

pub data ReportIndexes { print: store.Index<Key> }

pub ReportIndexes is store.Indexes<Key, Report> {
  fn add_keys(edit self, key: Key, report: Report) {
    if report.standing is :part_of(print_id) { @print.add((key.0, print_id)) }
  }
}

// The server doesn't know the park's time zone, so it goes by the one that's furthest ahead.
pub fn has_begun(day: time.Date, now: Moment) -> Bool {
  claim if 0 <= now.ms() < year_9999 {
    result == (day.start_of_day().ms() - 14 * 3_600_000 <= now.ms())
  }

  day <= time.date(now + 14h)
}

// In milliseconds. Dates stop soon after this.
const year_9999 = 253_370_764_800_000

// ## Prints

pub type PrintName = Text
  where not it.is_blank() and it.char_count() <= 20, "Enter a name of up to 20 characters."

// Where a print lies isn't saved, since that follows from its reports.
pub data NamedPrint { name: PrintName, foot: Foot }

pub data PrintIndexes { name_key: store.Index<(Text, Text)>, exact_name: store.Index<(Text, Text)> }

pub PrintIndexes is store.Indexes<Key, NamedPrint> {
  fn add_keys(edit self, key: Key, print: NamedPrint) {
    @name_key.add((key.0, spelling.name_key(print.name)))
    @exact_name.add((key.0, print.name))
  }
}

// ## Checks

// What the scientist made of a prediction. `at` is where that was, in centimeters.
pub data Check { at: Int, foot: Foot, verdict: Verdict, note: Note, made_at: Moment }
