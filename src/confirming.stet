// Does the work of `prints.confirm`, which makes each ticked group one print, and proves it.
import calls
import server/backend { Tx }
import ../share/measures { in_meters }
import ./access
import ./gathering { gather, has_added_only, has_gathered, has_same_measurements }
import ./groups { Group }
import ./names { makes_no_twin }
import ./records { Key, NamedPrint, PrintName }
import ./state { State }

// A group that the scientist has ticked, and the name that was shown for it.
pub data Ticked { group: Group, name: PrintName }

// `waiting` has the groups as they are now.
pub fn gather_each(
  edit db: State,
  edit tx: Tx,
  trackway_id: Text,
  all: [Ticked],
  waiting: [Group],
) {
  spec is_sound = (old db).is_valid()
    and every group in waiting { access.is_of_one_foot(old db, trackway_id, group) }
  claim if succeeds {
    every it in all { may_confirm(it, waiting) }
  }

  claim if succeeds {
    has_same_measurements(old db, db) and makes_no_twin(old db, db)
  }

  claim if succeeds and is_sound {
    db.is_valid() and has_touched_only(old db, db, trackway_id, all)
  }

  claim if succeeds and is_sound {
    every it in all { is_one_print(db, trackway_id, it) }
  }

  var confirmed = Set<Text>()
  for done, ticked in all {
    invariant every it in all[..done] { may_confirm(it, waiting) }
    invariant every id: Text {
      confirmed.has(id) == any it in all[..done] { it.group.has_report(id) }
    }

    invariant has_same_measurements(old db, db)
    invariant if is_sound { db.is_valid() }
    invariant if is_sound { has_touched_only(old db, db, trackway_id, all[..done]) }

    invariant if is_sound {
      every it in all[..done] { is_one_print(db, trackway_id, it) }
    }

    invariant makes_no_twin(old db, db)

    check_is_as_shown(db, trackway_id, waiting, ticked)
    report_ids = ticked.group.report_ids()
    if report_ids.any(it => confirmed.has(it)) { fail refusal(ticked.group, "was sent twice") }
    (id, print) = (tx.new_id(), NamedPrint { name: ticked.name, foot: ticked.group.place.foot })
    spec before = db
    gather(edit db, trackway_id, report_ids, id, print)
    prove if is_sound { db.is_valid() }
    prove every it in all[..done + 1] {
      if is_sound { is_one_print(db, trackway_id, it) }
    } by {
      is_one_print_after(before, db, trackway_id, id, print, report_ids, it)
    }

    confirmed.extend(report_ids)
  }
}

fn check_is_as_shown(db: State, trackway_id: Str, waiting: [Group], ticked: Ticked) {
  claim if succeeds { may_confirm(ticked, waiting) }

  Ticked { group, name } = ticked
  now = waiting.first_where(it => it.id == group.id) else fail refusal(group, "has changed")
  if not now.doubts.is_empty() { fail refusal(group, "is no longer clear") }
  if now != group { fail refusal(group, "has changed") }
  if group.name is some(kept) {
    if name != kept { fail refusal(group, "has to keep its name") }
  } else if not names.prints_called_like(db, trackway_id, name).is_empty() {
    fail refusal(group, "needs another name, since another print is now called {name}")
  }
}

fn refusal(group: Group, reason: Str) -> calls.CallError {
  place = "{group.place.foot.name} print at {in_meters(group.place.at)}"
  calls.invalid("Nothing was confirmed. The group with the {place} {reason}.")
}

// ## What the claims say, and the lemma that they need

pub spec fn may_confirm(ticked: Ticked, waiting: [Group]) -> Bool {
  waiting.has(ticked.group)
    and ticked.group.doubts.is_empty()
    and (ticked.group.name is none or ticked.group.name == ticked.name)
}

// A print has the name that was shown, and the group's reports, and no others.
pub spec fn is_one_print(db: State, trackway_id: Text, ticked: Ticked) -> Bool {
  every id: Text {
    if ticked.group.has_report(id) {
      db.reports.row((trackway_id, id))?.standing is some(:part_of(print_id))
        and db.prints.row((trackway_id, print_id))?.name == ticked.name
        and every key: Key {
          db.is_in(key, (trackway_id, print_id))
            == (key.0 == trackway_id and ticked.group.has_report(key.1))
        }
    }
  }
}

pub spec fn has_touched_only(
  before: State,
  after: State,
  trackway_id: Text,
  ticked: [Ticked],
) -> Bool {
  every key: Key {
    after.reports.row(key) == before.reports.row(key)
      or (key.0 == trackway_id and any it in ticked { it.group.has_report(key.1) })
  }
}

// Gathering a group's reports makes it one print, and leaves any other group as one.
proof fn is_one_print_after(
  before: State,
  after: State,
  trackway_id: Text,
  id: Text,
  print: NamedPrint,
  report_ids: [Text],
  ticked: Ticked,
) {
  spec is_gathered = after.is_valid()
    and has_gathered(before, after, (trackway_id, id), report_ids)
    and has_added_only(before, after, (trackway_id, id), print)
  claim if is_gathered
      and print.name == ticked.name
      and (every it: Text { report_ids.has(it) == ticked.group.has_report(it) }) {
    is_one_print(after, trackway_id, ticked)
  }

  claim if is_gathered
      and is_one_print(before, trackway_id, ticked)
      and (every it in report_ids { not ticked.group.has_report(it) }) {
    is_one_print(after, trackway_id, ticked)
  }
}
