// The scientist's form for naming a print.
import calls
import unicode
import ../../src/prints
import ../../src/records { PrintName }
import ../../src/surveys { Survey }
import ../../src/trail { Print }
import ./wording

pub view NameForm(survey: Survey, print: Print) {
  live decision = calls.deciding_on(print)
  live place = wording.foot_at(print.place.foot, print.place.at)

  <form
    class="row name-form"
    on.submit={
      await Server.prints.set_name(survey.trackway_id, @decision.seen, form)
      form.reset()
    }
  >
    <div>
      <input
        name="name"
        aria-label="Name for the {@place}"
        value={print.name else next_name(survey)}
        autocomplete="off"
        required
      />
    </div>
    if print.name is none {
      <button aria-label="Name the {@place}">"Name it"</button>
    } else {
      <button>"Rename"</button>
    }
  </form>
}

pub fn next_name(survey: Survey) -> PrintName {
  following(survey.trail.prints.filter_map(print => print.name))
}

// Counts on from the name that ends in the highest number, in the scientist's own style unless
// that would be too long.
fn following(names: [Text]) -> PrintName {
  // A join has no field for a name, so this has to be one that the server will take.
  claim every name in names { unicode.name_key(name) != unicode.name_key(result) }

  taken = Set.of(names.map(name => unicode.name_key(name)))
  (stem, digits, highest) =
    names.filter_map(name => numbered(name)).max_by(parts => parts.2) else ("P", 1, 0)
  var number = highest
  loop {
    number += 1
    next = PrintName.of("{stem}{number.zero_pad(digits)}") else "P{number}"
    if not taken.has(unicode.name_key(next)) { return next }
  }
}

// Splits "LW-07" into "LW-", its two digits, and 7.
fn numbered(name: Str) -> (Text, Size, Int)? {
  start = name.bytes.find_last_where(byte => not byte.is_digit()).map(last => last + 1) else 0
  number = try u32.of(try name[start..].to_int())
  (Text(name[..start]), name.size - start, Int(number))
}

test "the next name counts on from the highest" {
  expect following([]) == "P1" and following(["Big toe"]) == "P1"
  expect following(["P9", "P10", "P2"]) == "P11"
  expect following(["LW-07", "Café", "9223372036854775807"]) == "LW-08"
}

test "the next name is free, and short enough" {
  expect following(["P1", "p2 ", " P3 "]) == "P4"
  expect following(["P4294967295", "P4294967296"]) == "P4294967297"
  expect following(["Long Wash North no 8"]) == "Long Wash North no 9"
  expect following(["Long Wash North no 9"]) == "P10"
}
