// The scientist's form for naming a print.
import calls
import ../../share/spelling
import ../../src/prints
import ../../src/records { PrintName }
import ../../src/surveys { Survey }
import ../../src/trail { Print }
import ./wording

pub view NameForm(survey: Survey, print: Print) {
  live decision = calls.deciding_on(print)
  live place = wording.foot_at(print.place.foot, print.place.at)

  <form
    class="row name-form"
    on.submit={
      await Server.prints.set_name(survey.trackway_id, @decision.seen, form)
      form.reset()
    }
  >
    <div>
      <input
        name="name"
        aria-label="Name for the {@place}"
        value={print.name else next_name(survey)}
        autocomplete="off"
        required
      />
    </div>
    if print.name is none {
      <button aria-label="Name the {@place}">"Name it"</button>
    } else {
      <button>"Rename"</button>
    }
  </form>
}

pub fn next_name(survey: Survey) -> PrintName { copy next_names(survey, 1)[0] }

// The names that would be offered one after another.
pub fn next_names(survey: Survey, count: Size) -> List<PrintName> {
  in_turn(survey.trail.prints.filter_map(print => print.name), count)
}

// Counts on from the name that ends in the highest number, in the scientist's own style unless
// that would be too long.
fn in_turn(names: [Text], count: Size) -> List<PrintName> {
  // Nobody types the name for a join or a group, so each has to be one that the server will take.
  claim result.size == count and result.all_distinct(next => spelling.name_key(next))
  claim every next in result {
    every name in names { spelling.name_key(name) != spelling.name_key(next) }
  }

  var taken = Set.of(names.map(name => spelling.name_key(name))), offered = List<PrintName>()
  var (stem, digits, number) =
    names.filter_map(name => numbered(name)).max_by(parts => parts.2) else ("P", 1, 0)
  while offered.size < count {
    invariant offered.size <= count and offered.all_distinct(it => spelling.name_key(it))
    invariant every name in names { taken.has(spelling.name_key(name)) }
    invariant every it in offered {
      taken.has(spelling.name_key(it))
        and every name in names { spelling.name_key(name) != spelling.name_key(it) }
    }

    number += 1
    next = PrintName.of("{stem}{number.zero_pad(digits)}") else "P{number}"
    if taken.add(spelling.name_key(next)) { offered.push(next) }
  }

  offered
}

// Splits "LW-07" into "LW-", its two digits, and 7.
fn numbered(name: Str) -> (Text, Size, Int)? {
  start = name.bytes.find_last_where(byte => not byte.is_digit()).map(last => last + 1) else 0
  number = try u32.of(try name[start..].to_int())
  (Text(name[..start]), name.size - start, Int(number))
}
