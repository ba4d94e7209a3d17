// Moves reports between prints. These two functions keep `State.is_valid`, so every decision of the
// scientist's about a report goes through them.
import calls
import ../share/spelling
import ./access
import ./records { Key, NamedPrint, Report, Standing }
import ./state { State }

// Makes these reports one print, in place of any that they were part of.
pub fn gather(edit db: State, trackway_id: Str, report_ids: [Text], id: Text, print: NamedPrint) {
  spec all_of_its_foot = every it in report_ids {
    (old db).reports.row((trackway_id, it))?.sighting.foot == print.foot
  }

  spec is_sound = (old db).is_valid() and all_of_its_foot and report_ids.size > 0
  claim if succeeds and is_sound { db.is_valid() }
  claim if succeeds and (old db).is_valid() {
    has_gathered(old db, db, (trackway_id, id), report_ids)
  }

  claim if succeeds { has_added_only(old db, db, (trackway_id, id), print) }
  claim if succeeds { has_same_measurements(old db, db) }
  claim if succeeds { has_distinct_new_names(old db, db) }

  exact_name = (trackway_id, print.name)
  name_key = (trackway_id, spelling.name_key(print.name))
  had_name = db.prints.count_by(it => it.exact_name, exact_name)
  had_key = db.prints.count_by(it => it.name, name_key)
  db.prints.insert((trackway_id, id), print)
  for done, report_id in report_ids {
    invariant if is_sound {
      db.has_one_foot_each() and db.prints.row((trackway_id, id)) == print
    }

    invariant if is_sound {
      every key: Key {
        db.prints.row(key) is none
          or db.print_has_report(key)
          or (done == 0 and key == (trackway_id, id))
      }
    }

    invariant if (old db).is_valid() {
      has_gathered(old db, db, (trackway_id, id), report_ids[..done])
    }

    invariant has_same_measurements(old db, db)
    invariant every name: Key {
      (name == name_key or namesakes(db, name) <= namesakes(old db, name))
        and (name == exact_name or called(db, name) <= called(old db, name))
    }

    invariant has_added_only(old db, db, (trackway_id, id), print)

    set_standing(edit db, trackway_id, report_id, :part_of(id))
  }

  // A print may keep its name, even if an earlier release let another look the same.
  has_key = db.prints.count_by(it => it.name, name_key)
  is_kept = has_key <= had_key and db.prints.count_by(it => it.exact_name, exact_name) <= had_name
  if has_key > 1 and not is_kept {
    fail calls.invalid("Another print on this trackway has that name.", field: "name")
  }
}

// A print's name goes with its last report.
pub fn set_standing(edit db: State, trackway_id: Str, report_id: Str, standing: Standing) {
  report = access.report(db, trackway_id, report_id)
  db.reports.put((trackway_id, report_id), Report { ..report, standing })
  if report.standing is :part_of(print_id) and db.count_reports((trackway_id, print_id)) == 0 {
    db.prints.remove((trackway_id, print_id))
  }
}

// The print has these reports and no others, and every other report is as it was.
pub spec fn has_gathered(before: State, after: State, print: Key, report_ids: [Text]) -> Bool {
  every key: Key {
    if key.0 == print.0 and report_ids.has(key.1) {
      after.is_in(key, print)
    } else {
      not after.is_in(key, print) and after.reports.row(key) == before.reports.row(key)
    }
  }
}

// No other print has been added or renamed, though some may have gone.
pub spec fn has_added_only(before: State, after: State, added: Key, print: NamedPrint) -> Bool {
  before.prints.row(added) is none and every key: Key {
    if after.prints.row(key) is some(row) {
      if key == added { row == print } else { before.prints.row(key) == row }
    }
  }
}

pub spec fn has_same_measurements(before: State, after: State) -> Bool {
  every key: Key {
    after.reports.row(key)?.sighting == before.reports.row(key)?.sighting
      and after.reports.row(key)?.ranger_id == before.reports.row(key)?.ranger_id
  }
}

// If more prints have just this name than before, no other print's looks like it.
pub spec fn has_distinct_new_names(before: State, after: State) -> Bool {
  adds_no_namesake(before, after) and every name: Key {
    called(after, name) <= called(before, name)
      or namesakes(after, (name.0, spelling.name_key(name.1))) <= 1
  }
}

spec fn adds_no_namesake(before: State, after: State) -> Bool {
  every name: Key {
    namesakes(after, name) <= 1 or namesakes(after, name) <= namesakes(before, name)
  }
}

// How many prints have just this name, as far as the store counts.
spec fn called(db: State, name: Key) -> Int {
  min(db.prints.rows_with(it => it.exact_name, name).size(), 1 << 50)
}

// How many prints have this key in the index of names.
spec fn namesakes(db: State, name: Key) -> Int {
  min(db.prints.rows_with(it => it.name, name).size(), 1 << 50)
}
