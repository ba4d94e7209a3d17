fn entries_of(text: Str, reported: [Mark] = []) -> Entries {
  read(text, Set.of(reported)) else panic("that's too many lines")
}

fn right_lines(text: Str) -> List<Text> {
  entries_of(text).lines.map(it => "{it.number} {it.mark.distance} {it.mark.foot.name} [{it.note}]")
}

fn mistakes(text: Str, reported: [Mark] = []) -> List<(Int, Mistake)> {
  entries_of(text, reported).wrong.map(it => (it.number, it.mistake))
}

test "a line has a distance, a foot and perhaps a note, and a blank one only takes a number" {
  expect right_lines("0.40 L\n1.2\tr\theel only\n\n2 Left   half under sand\n4.40 RIGHT") == [
    "1 0.40 left []",
    "2 1.20 right [heel only]",
    "4 2.00 left [half under sand]",
    "5 4.40 right []",
  ]
}

test "a spreadsheet's empty cells, empty rows and line endings make no difference" {
  pasted = "\u{feff}0\tL\t\r\n\t\t\r\n 2000 \t rIgHt\t\t café  and\ttoe\u{a0}\r\n"
  expect right_lines(pasted) == ["1 0.00 left []", "3 2000.00 right [café  and\ttoe]"]
  expect entries_of(each("", "\n \n\t\n")) == Entries {}
}

test "every wrong line is listed with its number and its mistake" {
  text = "0.40 L\n1,20 R\n\n2.00 X\n2.805 R\n0.4 left again\n2000.01 R\n4.40\n5.20 L\n6.00 R"
  expect mistakes(text, [Mark { distance: 5.20, foot: :left }]) == [
    (2, :not_a_distance), (4, :not_a_foot), (5, :not_a_distance), (6, :repeats(1)),
    (7, :out_of_range), (8, :not_a_foot), (9, :already_reported),
  ]

  expect mistakes("-0.01 L\n1 leftish\n1L\nL 1")
    == [(1, :out_of_range), (2, :not_a_foot), (3, :not_a_distance), (4, :not_a_distance)]
}

test "a note can have 300 characters, and a line can repeat one that's wrong" {
  note = "é".repeat(300)
  expect mistakes("1 L {note}  \n1 R").is_empty()
  expect mistakes("1 L {note}!\n1 L\n1.0 l")
    == [(1, :long_note), (2, :repeats(1)), (3, :repeats(1))]
}

test "a day can have 500 lines, besides blank ones" {
  text = List.filled_by(500, i => "{i} L").join("\n\n")
  expect entries_of(text).lines.size == 500
  expect read("{text}\n{each("500 L", "wrong")}", Set()) is none
}

type Centimeters = Int where 95 <= it <= 105
type Written = blank | smudged | print(Centimeters, Foot, has_note: Bool)

test "lines are read back as they were written" (written: List<Written>, has_tabs: Bool) {
  gap = if has_tabs { "\t" } else { "  " }
  var text = "", expected = Entries {}
  for index, line in written {
    number = index + 1
    match line {
      :blank => text.add(gap)
      :smudged => {
        text.add("1.00{gap}?")
        expected.wrong.push(WrongLine { number, mistake: :not_a_foot })
      }
      :print(at, foot, has_note) => {
        mark = Mark { distance: Meters.units(at), foot }
        note = if has_note { "2 R{gap}toes" } else { "" }
        text.add("{mark.distance}{gap}{foot.label()}{gap}{note}")
        if expected.lines.first_where(it => it.mark == mark) is some(first) {
          expected.wrong.push(WrongLine { number, mistake: :repeats(first.number) })
        } else {
          expected.lines.push(Line { number, mark, note })
        }
      }
    }

    text.add("\n")
  }

  is_too_long = written.count(line => line is not :blank) > 500
  expect read(text, Set()) == (if is_too_long { none } else { some(expected) })
}

test "any text can be read, and no line goes missing" (text: Text) {
  entries = entries_of("1 L {text}")
  expect entries.lines.size + entries.wrong.size
    == "1 L {text}".lines().count(line => not unicode.words(line).is_empty())
}

test "a line is found by the number that it's read with" (lines: List<Text>) {
  typed = lines.map(line => line.replace("\n", "").replace("\r", "")) + ["the last"]
  text = typed.join("\n")
  for index, line in typed {
    expect span_of_line(text, index + 1) is some((from, to)) and text[from..to] == line
  }

  expect text.lines().size == typed.size and span_of_line(text, typed.size + 1) is none
}
