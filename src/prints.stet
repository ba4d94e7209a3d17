// The scientist's decisions about which print each report is of. A mutation's address comes from
// its file, so they're all here, and gathering.stet and confirming.stet do their work.
import calls { Seen }
import server/backend { Tx, User }
import ./access
import ./confirming { Ticked, gather_each, has_touched_only, is_one_print, may_confirm }
import ./gathering { gather, has_same_measurements, set_standing }
import ./records { Key, NamedPrint, PrintName, Reason, Sighting, Standing }
import ./state { State }
import ./trail { Print }

pub data Pair { one: Print, other: Print }

// Names a print, or renames it.
export mutation set_name(
  user: User,
  edit db: State,
  edit tx: Tx,
  trackway_id: Text,
  seen: Seen<Print>,
  name: PrintName,
) {
  access.check_scientist(tx, "name a print")
  print = as_it_is_now(access.prints(db, user, trackway_id), seen.value)
  seen.check_unchanged(print)
  gather(edit db, trackway_id, print.report_ids, tx.new_id(), NamedPrint {
    name,
    foot: print.place.foot,
  })
}

// Declares two prints to be the same one, which is then called `name`.
export mutation join(
  user: User,
  edit db: State,
  edit tx: Tx,
  trackway_id: Text,
  seen: Seen<Pair>,
  name: PrintName,
) {
  // It joins the reports that the scientist was shown, and touches no other.
  claim if succeeds and (old db).is_valid() {
    (shown, first) = (seen.value, (trackway_id, seen.value.one.id))
    every key: Key {
      if key.0 == trackway_id
          and (shown.one.report_ids.has(key.1) or shown.other.report_ids.has(key.1)) {
        db.share_a_print(first, key)
      } else {
        not db.share_a_print(first, key) and db.reports.row(key) == (old db).reports.row(key)
      }
    }
  }

  access.check_scientist(tx, "declare two prints to be the same")
  prints = access.prints(db, user, trackway_id)
  (one, other) = (as_it_is_now(prints, seen.value.one), as_it_is_now(prints, seen.value.other))
  if one.id == other.id { fail calls.invalid("Those are already one print.") }
  seen.check_unchanged(Pair { one, other })
  if one.place.foot != other.place.foot {
    fail calls.invalid("A left print and a right print can't be the same one.")
  }

  db.declare_join()
  joined = NamedPrint { name, foot: one.place.foot }
  gather(edit db, trackway_id, one.report_ids + other.report_ids, tx.new_id(), joined)
}

// Makes each ticked group one named print, or else none of them. Returns how many.
export mutation confirm(
  user: User,
  edit db: State,
  edit tx: Tx,
  trackway_id: Text,
  seen: Seen<List<Ticked>>,
) -> Int {
  // Each group that was ticked is still waiting, just as it was shown, and is clear.
  claim if succeeds {
    access.groups_to_review(old db, user, trackway_id) returns current
      and every ticked in seen.value { may_confirm(ticked, current) }
  }

  // It joins just the reports that were shown together, and changes no measurement.
  claim if succeeds and (old db).is_valid() {
    (every ticked in seen.value { is_one_print(db, trackway_id, ticked) })
      and has_touched_only(old db, db, trackway_id, seen.value)
  }

  claim if succeeds {
    result == seen.value.size and has_same_measurements(old db, db)
  }

  access.check_scientist(tx, "confirm a group")
  waiting = access.groups_to_review(db, user, trackway_id)
  db.declare_join()
  gather_each(edit db, edit tx, trackway_id, seen.value, waiting)
  seen.value.size
}

// For a report that isn't of this animal, or is wrong and can't be corrected.
export mutation set_aside(
  edit db: State,
  edit tx: Tx,
  trackway_id: Text,
  report_id: Text,
  seen: Seen<Sighting>,
  reason: Reason,
) {
  access.check_scientist(tx, "set a report aside")
  report = access.report(db, trackway_id, report_id)
  if report.standing != :unnamed {
    fail calls.invalid("That report has already been named or set aside.")
  }

  seen.check_unchanged(report.sighting)
  set_standing(edit db, trackway_id, report_id, :set_aside(reason))
}

// Takes back a decision about a report. It's then a print of its own, which its ranger can correct.
export mutation release(
  edit db: State,
  edit tx: Tx,
  trackway_id: Text,
  report_id: Text,
  seen: Seen<Standing>,
) {
  access.check_scientist(tx, "take back a decision about a report")
  seen.check_unchanged(access.report(db, trackway_id, report_id).standing)
  set_standing(edit db, trackway_id, report_id, :unnamed)
}

fn as_it_is_now(prints: [Print], shown: Print) -> Print {
  prints.first_where(print => print.report_ids.has(shown.id))
    else fail calls.not_found("That print's report has been withdrawn or set aside.")
}
