// Moves reports between prints. These two functions keep `State.is_valid`, so every decision of the
// scientist's about a report goes through them.
import ./access
import ./names { adds_at_most, makes_no_twin }
import ./records { Key, NamedPrint, Report, Standing }
import ./state { State }

// Makes these reports one print, in place of any that they were part of.
pub fn gather(edit db: State, trackway_id: Str, report_ids: [Text], id: Text, print: NamedPrint) {
  spec all_of_its_foot = every it in report_ids {
    (old db).reports.row((trackway_id, it))?.sighting.foot == print.foot
  }

  spec is_sound = (old db).is_valid() and all_of_its_foot and report_ids.size > 0
  claim if succeeds and is_sound { db.is_valid() }
  claim if succeeds and (old db).is_valid() {
    has_gathered(old db, db, (trackway_id, id), report_ids)
  }

  claim if succeeds { has_added_only(old db, db, (trackway_id, id), print) }
  claim if succeeds { has_same_measurements(old db, db) }
  claim if succeeds { makes_no_twin(old db, db) }

  had_name = names.prints_called_exactly(db, trackway_id, print.name)
  db.prints.insert((trackway_id, id), print)
  for done, report_id in report_ids {
    invariant if is_sound {
      db.has_one_foot_each() and db.prints.row((trackway_id, id)) == print
    }

    invariant if is_sound {
      every key: Key {
        db.prints.row(key) is none
          or db.print_has_report(key)
          or (done == 0 and key == (trackway_id, id))
      }
    }

    invariant if (old db).is_valid() {
      has_gathered(old db, db, (trackway_id, id), report_ids[..done])
    }

    invariant has_same_measurements(old db, db)
    invariant has_added_only(old db, db, (trackway_id, id), print)

    // One more print has the name than before, until a print that had it goes.
    invariant adds_at_most(
      old db,
      db,
      (trackway_id, print.name),
      if is_any_gone(db, had_name) { 0 } else { 1 },
    )

    set_standing(edit db, trackway_id, report_id, :part_of(id))
  }

  // The new print keeps its name if it has just replaced one that was called that.
  names.check_print(db, (trackway_id, id), print.name, is_any_gone(db, had_name))
}

fn is_any_gone(db: State, prints: [Key]) -> Bool { prints.any(print => not db.prints.has(print)) }

// A print's name goes with its last report.
pub fn set_standing(edit db: State, trackway_id: Str, report_id: Str, standing: Standing) {
  report = access.report(db, trackway_id, report_id)
  db.reports.put((trackway_id, report_id), Report { ..report, standing })
  if report.standing is :part_of(print_id) and db.count_reports((trackway_id, print_id)) == 0 {
    db.prints.remove((trackway_id, print_id))
  }
}

// ## For the proofs

// The print has these reports and no others, and every other report is as it was.
pub spec fn has_gathered(before: State, after: State, print: Key, report_ids: [Text]) -> Bool {
  every key: Key {
    if key.0 == print.0 and report_ids.has(key.1) {
      after.is_in(key, print)
    } else {
      not after.is_in(key, print) and after.reports.row(key) == before.reports.row(key)
    }
  }
}

// No other print has been added or renamed, though some may have gone.
pub spec fn has_added_only(before: State, after: State, added: Key, print: NamedPrint) -> Bool {
  before.prints.row(added) is none and every key: Key {
    if after.prints.row(key) is some(row) {
      if key == added { row == print } else { before.prints.row(key) == row }
    }
  }
}

pub spec fn has_same_measurements(before: State, after: State) -> Bool {
  every key: Key {
    after.reports.row(key)?.sighting == before.reports.row(key)?.sighting
      and after.reports.row(key)?.ranger_id == before.reports.row(key)?.ranger_id
  }
}
