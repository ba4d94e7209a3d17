// The scientist's decisions about which print each report is of.
import calls { Seen }
import unicode
import server/backend { Tx, User }
import ../share/measures { in_meters }
import ./access
import ./groups { Group }
import ./records { Key, NamedPrint, PrintName, Reason, Sighting, Standing }
import ./state { State }
import ./trail { Print }

pub data Pair { one: Print, other: Print }

// A group that the scientist has ticked, and the name that was shown for it.
pub data Ticked { group: Group, name: PrintName }

// Names a print, or renames it.
export mutation set_name(
  user: User,
  edit db: State,
  edit tx: Tx,
  trackway_id: Text,
  seen: Seen<Print>,
  name: PrintName,
) {
  access.check_scientist(tx, "name a print")
  print = as_it_is_now(access.prints(db, user, trackway_id), seen.value)
  seen.check_unchanged(print)
  gather(edit db, trackway_id, print.report_ids, tx.new_id(), NamedPrint {
    name,
    foot: print.place.foot,
  })
}

// Declares two prints to be the same one, which is then called `name`.
export mutation join(
  user: User,
  edit db: State,
  edit tx: Tx,
  trackway_id: Text,
  seen: Seen<Pair>,
  name: PrintName,
) {
  // It joins the reports that the scientist was shown, and touches no other.
  claim if succeeds and (old db).is_valid() {
    (shown, first) = (seen.value, (trackway_id, seen.value.one.id))
    every key: Key {
      if key.0 == trackway_id
          and (shown.one.report_ids.has(key.1) or shown.other.report_ids.has(key.1)) {
        db.share_a_print(first, key)
      } else {
        not db.share_a_print(first, key) and db.reports.row(key) == (old db).reports.row(key)
      }
    }
  }

  access.check_scientist(tx, "declare two prints to be the same")
  prints = access.prints(db, user, trackway_id)
  (one, other) = (as_it_is_now(prints, seen.value.one), as_it_is_now(prints, seen.value.other))
  if one.id == other.id { fail calls.invalid("Those are already one print.") }
  seen.check_unchanged(Pair { one, other })
  if one.place.foot != other.place.foot {
    fail calls.invalid("A left print and a right print can't be the same one.")
  }

  db.declare_join()
  joined = NamedPrint { name, foot: one.place.foot }
  gather(edit db, trackway_id, one.report_ids + other.report_ids, tx.new_id(), joined)
}

// Makes each ticked group one named print, or else none of them. Returns how many.
export mutation confirm(
  user: User,
  edit db: State,
  edit tx: Tx,
  trackway_id: Text,
  seen: Seen<List<Ticked>>,
) -> Int {
  access.check_scientist(tx, "confirm a group")
  waiting = access.groups_to_review(db, user, trackway_id)
  db.declare_join()
  var confirmed = Set<Text>()
  for ticked in seen.value {
    check_is_as_shown(db, trackway_id, waiting, ticked)
    report_ids = ticked.group.report_ids()
    if report_ids.any(id => confirmed.has(id)) { fail refusal(ticked.group, "was sent twice") }
    print = NamedPrint { name: ticked.name, foot: ticked.group.place.foot }
    gather(edit db, trackway_id, report_ids, tx.new_id(), print)
    confirmed.extend(report_ids)
  }

  seen.value.size
}

fn check_is_as_shown(db: State, trackway_id: Str, waiting: [Group], ticked: Ticked) {
  Ticked { group, name } = ticked
  now = waiting.first_where(it => it.id == group.id) else fail refusal(group, "has changed")
  if not now.doubts.is_empty() { fail refusal(group, "is no longer clear") }
  if now != group { fail refusal(group, "has changed") }
  if group.name is some(kept) {
    if name != kept { fail refusal(group, "has to keep its name") }
  } else if db.prints.count_by(it => it.name, (trackway_id, unicode.name_key(name))) > 0 {
    fail refusal(group, "needs another name, since another print is now called {name}")
  }
}

fn refusal(group: Group, reason: Str) -> calls.CallError {
  place = "{group.place.foot.name} print at {in_meters(group.place.at)}"
  calls.invalid("Nothing was confirmed. The group with the {place} {reason}.")
}

// For a report that isn't of this animal, or is wrong and can't be corrected.
export mutation set_aside(
  edit db: State,
  edit tx: Tx,
  trackway_id: Text,
  report_id: Text,
  seen: Seen<Sighting>,
  reason: Reason,
) {
  access.check_scientist(tx, "set a report aside")
  report = access.report(db, trackway_id, report_id)
  if report.standing != :unnamed {
    fail calls.invalid("That report has already been named or set aside.")
  }

  seen.check_unchanged(report.sighting)
  set_standing(edit db, trackway_id, report_id, :set_aside(reason))
}

// Takes back a decision about a report. It's then a print of its own, which its ranger can correct.
export mutation release(
  edit db: State,
  edit tx: Tx,
  trackway_id: Text,
  report_id: Text,
  seen: Seen<Standing>,
) {
  access.check_scientist(tx, "take back a decision about a report")
  seen.check_unchanged(access.report(db, trackway_id, report_id).standing)
  set_standing(edit db, trackway_id, report_id, :unnamed)
}

fn as_it_is_now(prints: [Print], shown: Print) -> Print {
  prints.first_where(print => print.report_ids.has(shown.id))
    else fail calls.not_found("That print's report has been withdrawn or set aside.")
}

// Makes these reports one print, in place of any that they were part of.
fn gather(edit db: State, trackway_id: Str, report_ids: [Text], id: Text, print: NamedPrint) {
  spec all_of_its_foot = every it in report_ids {
    (old db).reports.row((trackway_id, it))?.sighting.foot == print.foot
  }

  spec is_sound = (old db).is_valid() and all_of_its_foot and report_ids.size > 0
  claim if succeeds and is_sound { db.is_valid() }
  claim if succeeds and (old db).is_valid() {
    has_gathered(old db, db, (trackway_id, id), report_ids)
  }

  claim if succeeds { has_added_only(old db, db, (trackway_id, id), print) }

  db.prints.insert((trackway_id, id), print)
  for done, report_id in report_ids {
    invariant if is_sound {
      db.has_one_foot_each() and db.prints.row((trackway_id, id)) == print
    }

    invariant if is_sound {
      every key: Key {
        db.prints.row(key) is none
          or db.is_reported(key)
          or (done == 0 and key == (trackway_id, id))
      }
    }

    invariant if (old db).is_valid() {
      has_gathered(old db, db, (trackway_id, id), report_ids[..done])
    }

    invariant every key: Key {
      db.reports.row(key)?.sighting == (old db).reports.row(key)?.sighting
    }

    invariant has_added_only(old db, db, (trackway_id, id), print)

    set_standing(edit db, trackway_id, report_id, :part_of(id))
  }

  if db.prints.count_by(it => it.name, (trackway_id, unicode.name_key(print.name))) > 1 {
    fail calls.invalid("Another print on this trackway has that name.", field: "name")
  }
}

// The print has these reports and no others, and every other report is as it was.
spec fn has_gathered(before: State, after: State, print: Key, report_ids: [Text]) -> Bool {
  every key: Key {
    if key.0 == print.0 and report_ids.has(key.1) {
      after.is_in(key, print)
    } else {
      not after.is_in(key, print) and after.reports.row(key) == before.reports.row(key)
    }
  }
}

// No other print has been added or renamed, though some may have gone.
spec fn has_added_only(before: State, after: State, added: Key, print: NamedPrint) -> Bool {
  before.prints.row(added) is none and every key: Key {
    if after.prints.row(key) is some(row) {
      if key == added { row == print } else { before.prints.row(key) == row }
    }
  }
}

// A print's name goes with its last report.
fn set_standing(edit db: State, trackway_id: Str, report_id: Str, standing: Standing) {
  report = access.report(db, trackway_id, report_id)
  db.reports.put((trackway_id, report_id), records.Report { ..report, standing })
  if report.standing is :part_of(print_id) and db.count_reports((trackway_id, print_id)) == 0 {
    db.prints.remove((trackway_id, print_id))
  }
}
