// The scientist's decisions about which print each report is of.
import calls { Seen }
import server/backend { Tx, User }
import ../share/measures { in_meters }
import ../share/spelling
import ./access
import ./groups { Group }
import ./records { Key, NamedPrint, PrintName, Reason, Sighting, Standing }
import ./state { State }
import ./trail { Print }

pub data Pair { one: Print, other: Print }

// A group that the scientist has ticked, and the name that was shown for it.
pub data Ticked { group: Group, name: PrintName }

// Names a print, or renames it.
export mutation set_name(
  user: User,
  edit db: State,
  edit tx: Tx,
  trackway_id: Text,
  seen: Seen<Print>,
  name: PrintName,
) {
  access.check_scientist(tx, "name a print")
  print = as_it_is_now(access.prints(db, user, trackway_id), seen.value)
  seen.check_unchanged(print)
  gather(edit db, trackway_id, print.report_ids, tx.new_id(), NamedPrint {
    name,
    foot: print.place.foot,
  })
}

// Declares two prints to be the same one, which is then called `name`.
export mutation join(
  user: User,
  edit db: State,
  edit tx: Tx,
  trackway_id: Text,
  seen: Seen<Pair>,
  name: PrintName,
) {
  // It joins the reports that the scientist was shown, and touches no other.
  claim if succeeds and (old db).is_valid() {
    (shown, first) = (seen.value, (trackway_id, seen.value.one.id))
    every key: Key {
      if key.0 == trackway_id
          and (shown.one.report_ids.has(key.1) or shown.other.report_ids.has(key.1)) {
        db.share_a_print(first, key)
      } else {
        not db.share_a_print(first, key) and db.reports.row(key) == (old db).reports.row(key)
      }
    }
  }

  access.check_scientist(tx, "declare two prints to be the same")
  prints = access.prints(db, user, trackway_id)
  (one, other) = (as_it_is_now(prints, seen.value.one), as_it_is_now(prints, seen.value.other))
  if one.id == other.id { fail calls.invalid("Those are already one print.") }
  seen.check_unchanged(Pair { one, other })
  if one.place.foot != other.place.foot {
    fail calls.invalid("A left print and a right print can't be the same one.")
  }

  db.declare_join()
  joined = NamedPrint { name, foot: one.place.foot }
  gather(edit db, trackway_id, one.report_ids + other.report_ids, tx.new_id(), joined)
}

// Makes each ticked group one named print, or else none of them. Returns how many.
export mutation confirm(
  user: User,
  edit db: State,
  edit tx: Tx,
  trackway_id: Text,
  seen: Seen<List<Ticked>>,
) -> Int {
  // Each group that was ticked is still waiting, just as it was shown, and is clear.
  claim if succeeds {
    access.groups_to_review(old db, user, trackway_id) returns current
      and every ticked in seen.value { may_confirm(ticked, current) }
  }

  // It joins just the reports that were shown together, and changes no measurement.
  claim if succeeds and (old db).is_valid() {
    (every ticked in seen.value { is_one_print(db, trackway_id, ticked) })
      and has_touched_only(old db, db, trackway_id, seen.value)
  }

  claim if succeeds {
    result == seen.value.size and has_same_measurements(old db, db)
  }

  access.check_scientist(tx, "confirm a group")
  waiting = access.groups_to_review(db, user, trackway_id)
  db.declare_join()
  gather_each(edit db, edit tx, trackway_id, seen.value, waiting)
  seen.value.size
}

fn gather_each(edit db: State, edit tx: Tx, trackway_id: Text, all: [Ticked], waiting: [Group]) {
  spec is_sound = (old db).is_valid()
    and every group in waiting { access.is_of_one_foot(old db, trackway_id, group) }
  claim if succeeds {
    every it in all { may_confirm(it, waiting) }
  }

  claim if succeeds {
    has_same_measurements(old db, db) and has_distinct_new_names(old db, db)
  }

  claim if succeeds and is_sound {
    db.is_valid() and has_touched_only(old db, db, trackway_id, all)
  }

  claim if succeeds and is_sound {
    every it in all { is_one_print(db, trackway_id, it) }
  }

  var confirmed = Set<Text>()
  for done, ticked in all {
    invariant every it in all[..done] { may_confirm(it, waiting) }
    invariant every id: Text {
      confirmed.has(id) == any it in all[..done] { it.group.has_report(id) }
    }

    invariant has_same_measurements(old db, db)
    invariant if is_sound { db.is_valid() }
    invariant if is_sound { has_touched_only(old db, db, trackway_id, all[..done]) }

    invariant if is_sound {
      every it in all[..done] { is_one_print(db, trackway_id, it) }
    }

    invariant has_distinct_new_names(old db, db)

    check_is_as_shown(db, trackway_id, waiting, ticked)
    report_ids = ticked.group.report_ids()
    if report_ids.any(it => confirmed.has(it)) { fail refusal(ticked.group, "was sent twice") }
    (id, print) = (tx.new_id(), NamedPrint { name: ticked.name, foot: ticked.group.place.foot })
    spec before = db
    gather(edit db, trackway_id, report_ids, id, print)
    prove if is_sound { db.is_valid() }
    prove every it in all[..done + 1] {
      if is_sound { is_one_print(db, trackway_id, it) }
    } by {
      is_one_print_after(before, db, trackway_id, id, print, report_ids, it)
    }

    confirmed.extend(report_ids)
  }
}

spec fn may_confirm(ticked: Ticked, waiting: [Group]) -> Bool {
  waiting.has(ticked.group)
    and ticked.group.doubts.is_empty()
    and (ticked.group.name is none or ticked.group.name == ticked.name)
}

// A print has the name that was shown, and the group's reports, and no others.
spec fn is_one_print(db: State, trackway_id: Text, ticked: Ticked) -> Bool {
  every id: Text {
    if ticked.group.has_report(id) {
      db.reports.row((trackway_id, id))?.standing is some(:part_of(print_id))
        and db.prints.row((trackway_id, print_id))?.name == ticked.name
        and every key: Key {
          db.is_in(key, (trackway_id, print_id))
            == (key.0 == trackway_id and ticked.group.has_report(key.1))
        }
    }
  }
}

spec fn has_touched_only(before: State, after: State, trackway_id: Text, ticked: [Ticked]) -> Bool {
  every key: Key {
    after.reports.row(key) == before.reports.row(key)
      or (key.0 == trackway_id and any it in ticked { it.group.has_report(key.1) })
  }
}

spec fn has_same_measurements(before: State, after: State) -> Bool {
  every key: Key {
    after.reports.row(key)?.sighting == before.reports.row(key)?.sighting
      and after.reports.row(key)?.ranger_id == before.reports.row(key)?.ranger_id
  }
}

// Gathering a group's reports makes it one print, and leaves any other group as one.
proof fn is_one_print_after(
  before: State,
  after: State,
  trackway_id: Text,
  id: Text,
  print: NamedPrint,
  report_ids: [Text],
  ticked: Ticked,
) {
  spec is_gathered = after.is_valid()
    and has_gathered(before, after, (trackway_id, id), report_ids)
    and has_added_only(before, after, (trackway_id, id), print)
  claim if is_gathered
      and print.name == ticked.name
      and (every it: Text { report_ids.has(it) == ticked.group.has_report(it) }) {
    is_one_print(after, trackway_id, ticked)
  }

  claim if is_gathered
      and is_one_print(before, trackway_id, ticked)
      and (every it in report_ids { not ticked.group.has_report(it) }) {
    is_one_print(after, trackway_id, ticked)
  }
}

// If more prints have just this name than before, no other print's looks like it.
spec fn has_distinct_new_names(before: State, after: State) -> Bool {
  adds_no_namesake(before, after) and every name: Key {
    called(after, name) <= called(before, name)
      or namesakes(after, (name.0, spelling.name_key(name.1))) <= 1
  }
}

spec fn adds_no_namesake(before: State, after: State) -> Bool {
  every name: Key {
    namesakes(after, name) <= 1 or namesakes(after, name) <= namesakes(before, name)
  }
}

// How many prints have just this name, as far as the store counts.
spec fn called(db: State, name: Key) -> Int {
  min(db.prints.rows_with(it => it.exact_name, name).size(), 1 << 50)
}

// How many prints have this key in the index of names.
spec fn namesakes(db: State, name: Key) -> Int {
  min(db.prints.rows_with(it => it.name, name).size(), 1 << 50)
}

fn check_is_as_shown(db: State, trackway_id: Str, waiting: [Group], ticked: Ticked) {
  claim if succeeds { may_confirm(ticked, waiting) }

  Ticked { group, name } = ticked
  now = waiting.first_where(it => it.id == group.id) else fail refusal(group, "has changed")
  if not now.doubts.is_empty() { fail refusal(group, "is no longer clear") }
  if now != group { fail refusal(group, "has changed") }
  if group.name is some(kept) {
    if name != kept { fail refusal(group, "has to keep its name") }
  } else if db.prints.count_by(it => it.name, (trackway_id, spelling.name_key(name))) > 0 {
    fail refusal(group, "needs another name, since another print is now called {name}")
  }
}

fn refusal(group: Group, reason: Str) -> calls.CallError {
  place = "{group.place.foot.name} print at {in_meters(group.place.at)}"
  calls.invalid("Nothing was confirmed. The group with the {place} {reason}.")
}

// For a report that isn't of this animal, or is wrong and can't be corrected.
export mutation set_aside(
  edit db: State,
  edit tx: Tx,
  trackway_id: Text,
  report_id: Text,
  seen: Seen<Sighting>,
  reason: Reason,
) {
  access.check_scientist(tx, "set a report aside")
  report = access.report(db, trackway_id, report_id)
  if report.standing != :unnamed {
    fail calls.invalid("That report has already been named or set aside.")
  }

  seen.check_unchanged(report.sighting)
  set_standing(edit db, trackway_id, report_id, :set_aside(reason))
}

// Takes back a decision about a report. It's then a print of its own, which its ranger can correct.
export mutation release(
  edit db: State,
  edit tx: Tx,
  trackway_id: Text,
  report_id: Text,
  seen: Seen<Standing>,
) {
  access.check_scientist(tx, "take back a decision about a report")
  seen.check_unchanged(access.report(db, trackway_id, report_id).standing)
  set_standing(edit db, trackway_id, report_id, :unnamed)
}

fn as_it_is_now(prints: [Print], shown: Print) -> Print {
  prints.first_where(print => print.report_ids.has(shown.id))
    else fail calls.not_found("That print's report has been withdrawn or set aside.")
}

// Makes these reports one print, in place of any that they were part of.
fn gather(edit db: State, trackway_id: Str, report_ids: [Text], id: Text, print: NamedPrint) {
  spec all_of_its_foot = every it in report_ids {
    (old db).reports.row((trackway_id, it))?.sighting.foot == print.foot
  }

  spec is_sound = (old db).is_valid() and all_of_its_foot and report_ids.size > 0
  claim if succeeds and is_sound { db.is_valid() }
  claim if succeeds and (old db).is_valid() {
    has_gathered(old db, db, (trackway_id, id), report_ids)
  }

  claim if succeeds { has_added_only(old db, db, (trackway_id, id), print) }
  claim if succeeds { has_same_measurements(old db, db) }
  claim if succeeds { has_distinct_new_names(old db, db) }

  exact_name = (trackway_id, print.name)
  name_key = (trackway_id, spelling.name_key(print.name))
  had_name = db.prints.count_by(it => it.exact_name, exact_name)
  had_key = db.prints.count_by(it => it.name, name_key)
  db.prints.insert((trackway_id, id), print)
  for done, report_id in report_ids {
    invariant if is_sound {
      db.has_one_foot_each() and db.prints.row((trackway_id, id)) == print
    }

    invariant if is_sound {
      every key: Key {
        db.prints.row(key) is none
          or db.print_has_report(key)
          or (done == 0 and key == (trackway_id, id))
      }
    }

    invariant if (old db).is_valid() {
      has_gathered(old db, db, (trackway_id, id), report_ids[..done])
    }

    invariant has_same_measurements(old db, db)
    invariant every name: Key {
      (name == name_key or namesakes(db, name) <= namesakes(old db, name))
        and (name == exact_name or called(db, name) <= called(old db, name))
    }

    invariant has_added_only(old db, db, (trackway_id, id), print)

    set_standing(edit db, trackway_id, report_id, :part_of(id))
  }

  // A print may keep its name, even if an earlier release let another look the same.
  has_key = db.prints.count_by(it => it.name, name_key)
  is_kept = has_key <= had_key and db.prints.count_by(it => it.exact_name, exact_name) <= had_name
  if has_key > 1 and not is_kept {
    fail calls.invalid("Another print on this trackway has that name.", field: "name")
  }
}

// The print has these reports and no others, and every other report is as it was.
spec fn has_gathered(before: State, after: State, print: Key, report_ids: [Text]) -> Bool {
  every key: Key {
    if key.0 == print.0 and report_ids.has(key.1) {
      after.is_in(key, print)
    } else {
      not after.is_in(key, print) and after.reports.row(key) == before.reports.row(key)
    }
  }
}

// No other print has been added or renamed, though some may have gone.
spec fn has_added_only(before: State, after: State, added: Key, print: NamedPrint) -> Bool {
  before.prints.row(added) is none and every key: Key {
    if after.prints.row(key) is some(row) {
      if key == added { row == print } else { before.prints.row(key) == row }
    }
  }
}

// A print's name goes with its last report.
fn set_standing(edit db: State, trackway_id: Str, report_id: Str, standing: Standing) {
  report = access.report(db, trackway_id, report_id)
  db.reports.put((trackway_id, report_id), records.Report { ..report, standing })
  if report.standing is :part_of(print_id) and db.count_reports((trackway_id, print_id)) == 0 {
    db.prints.remove((trackway_id, print_id))
  }
}
