fn following(names: [Text]) -> PrintName { copy in_turn(names, 1)[0] }

test "the next name counts on from the highest" {
  expect following([]) == "P1" and following(["Big toe"]) == "P1"
  expect following(["P9", "P10", "P2"]) == "P11"
  expect following(["LW-07", "Café", "9223372036854775807"]) == "LW-08"
}

test "the next name is free, and short enough" {
  expect following(["P1", "p2 ", " P3 "]) == "P4"
  expect following(["P4294967295", "P4294967296"]) == "P4294967297"
  expect following(["Long Wash North no 8"]) == "Long Wash North no 9"
  expect following(["Long Wash North no 9"]) == "P10"
}

test "the next name isn't one that's taken, spaced another way" {
  expect following(["LW 1", "LW  2 ", "LW\u{a0}3\u{200b}"]) == "LW 4"
}

table Stem | text: Str {
  bare     | ""
  plain    | "P"
  padded   | "LW-0"
  long     | "Long Wash North no "
}

type Number = Int where 0 <= it <= 12
data Given { stem: Stem, number: Number, has_space: Bool }

test "several names are those that would be offered one after another" (given: List<Given>) {
  var names = given.map(it => "{it.stem.text}{it.number}{if it.has_space { " " } else { "" }}")
  offered = in_turn(names, 12)
  for name in offered {
    expect name == following(names)
    names.push(name)
  }
}
