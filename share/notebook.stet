// Reads a day's lines, such as "4.20 L heel only". The page reads them as they're typed, and the
// server reads them again before it saves them.
import unicode
import ./measures { Distance, Foot, Meters, Note }

pub const max_lines = 500

// What tells one of a ranger's reports from their others of that day.
pub data Mark { distance: Distance, foot: Foot }

pub data Line { key number: Int, mark: Mark, note: Note }

pub type Mistake =
  | not_a_distance
  | out_of_range
  | not_a_foot
  | long_note
  | repeats(line_number: Int)
  | already_reported

pub data WrongLine { key number: Int, mistake: Mistake }

pub fn WrongLine.message(self) -> Text {
  reason = match @mistake {
    :not_a_distance => "Begin with a distance in meters, to the centimeter, such as 4.20."
    :out_of_range => "Enter a distance from 0 to 2,000 meters."
    :not_a_foot => "Put L, R, left or right after the distance."
    :long_note => "Keep the note to 300 characters."
    :repeats(earlier) => "This has the same distance and foot as line {earlier}."
    :already_reported => "You've already reported that print for that day."
  }

  "Line {@number}: {reason}"
}

// Each line that isn't blank is in one of these lists.
pub data Entries { lines: List<Line> = [], wrong: List<WrongLine> = [] }

// `reported` is what this ranger has already reported for the day. Returns none if there are too
// many lines.
pub fn read(text: Str, reported: Set<Mark>) -> Entries? {
  spec count = text.lines().count(line => not unicode.trim(line).is_empty())
  claim (result is none) == (count > 500)
  claim if result is some(found) { found.lines.size + found.wrong.size == count }
  claim if result is some(found) {
    found.lines.all_distinct(line => line.mark)
      and every line in found.lines { not reported.has(line.mark) }
  }

  typed = text.lines().map(line => unicode.trim(line))
  if typed.count(line => not line.is_empty()) > max_lines { return none }

  var entries = Entries {}, earlier = Map<Mark, Int>()
  for index, line in typed {
    invariant entries.lines.size + entries.wrong.size
      == typed[..index].count(it => not it.is_empty())
    invariant entries.lines.all_distinct(it => it.mark)
    invariant every it in entries.lines { earlier.has(it.mark) and not reported.has(it.mark) }

    if line.is_empty() { continue }
    number = index + 1
    right = read_line(line, number, reported, edit earlier) catch mistake {
      entries.wrong.push(WrongLine { number, mistake })
      continue
    }

    entries.lines.push(right)
  }

  entries
}

// `earlier` has the number of the first line with each mark, even if that line is wrong.
fn read_line(line: Str, number: Int, reported: Set<Mark>, edit earlier: Map<Mark, Int>) -> Line {
  (distance_word, rest) = cut_word(line)
  (foot_word, note) = cut_word(rest)
  meters = Meters.read(distance_word) else fail Mistake.not_a_distance
  mark = Mark {
    distance: Distance.of(meters) else fail Mistake.out_of_range,
    foot: foot_called(foot_word.lower_ascii()) else fail Mistake.not_a_foot,
  }

  if earlier.get(mark) is some(first) { fail Mistake.repeats(first) }
  earlier[mark] = number
  if reported.has(mark) { fail Mistake.already_reported }
  Line { number, mark, note: Note.of(note) else fail Mistake.long_note }
}

// Where the line with this number starts and ends in the text, in bytes, without its line break.
pub fn span_of_line(text: Str, number: Int) -> (Int, Int)? {
  var from = 0
  for _ in 1..number { from += (try text[from..].find('\n')) + 1 }
  (from, from + text[from..].cut('\n').0.size)
}

const separators = ascii_set(" \t")

// The first word, and the rest, trimmed.
fn cut_word(text: Str) -> (Str, Str) {
  end = text.bytes.find_in(separators) else text.size
  (text[..end], unicode.trim(text[end..]))
}

table foot_called(word: Str) -> Foot? {
  "l" or "left"  => :left
  "r" or "right" => :right
  else           => none
}
