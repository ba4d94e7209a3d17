// Puts right a day that was measured from the wrong zero.
import calls { Seen }
import server/backend { Tx, User }
import ../share/measures { in_meters }
import ../share/shifting { Amount }
import ./access
import ./records { Day, Key, Report, Sighting }
import ./state { State }

// Adds `amount` to the distance of each of the caller's reports for a day, or else of none. `seen`
// has them all by id, as they were shown. Returns how many.
export mutation save(
  user: User,
  edit db: State,
  edit tx: Tx,
  trackway_id: Text,
  seen_on: Day,
  seen: Seen<Map<Text, Sighting>>,
  amount: Amount,
) -> Int {
  spec ranger_id = (old tx).user_id
  claim succeeds
    == (db.trackways.row(trackway_id) is not none
      and is_whole_day(old db, trackway_id, ranger_id, seen_on, seen.value)
      and seen.value.size > 0
      and every id, shown in seen.value {
        (old db).reports.row((trackway_id, id))?.standing == some(:unnamed)
          and 0 <= shown.distance.units + amount.units <= 200_000
      })

  // It moves all of one person's reports for that trackway and day by the same amount, or none.
  claim if fails { identical(db, old db) } else { result == seen.value.size }
  claim if succeeds {
    every key: Key {
      if (old db).reports.row(key) is some(was)
          and key.0 == trackway_id
          and is_from_rangers_day(was, ranger_id, seen_on) {
        db.reports.row(key)?.sighting.distance.units == was.sighting.distance.units + amount.units
      } else {
        db.reports.row(key) == (old db).reports.row(key)
      }
    }
  }

  // It changes nothing but distances, and joins nothing.
  claim db.differs_only_in_reports(old db)
  claim every key: Key {
    differ_only_in_distance((old db).reports.row(key), db.reports.row(key))
  }

  // It never leaves anyone with a print reported twice for one day.
  claim every one: Key, other: Key {
    if are_alike(db, one, other) { are_alike(old db, one, other) }
  }

  _ = access.trackway(db, user, trackway_id)
  day = access.day_to_change(db, user, tx, trackway_id, seen_on)
  seen.check_unchanged(
    sightings_of(day),
    message: "Nothing was shifted. That day's reports have changed since they were shown.",
  )

  if day.is_empty() {
    fail calls.not_found("You have no reports here for that day.")
  }

  shifted = all_moved(day, amount)
  for id, report in shifted {
    invariant every key: Key {
      is_done = key.0 == trackway_id and shifted.has(key.1) and not _rest.has(key.1)
      db.reports.row(key) == (if is_done { shifted.get(key.1) } else { (old db).reports.row(key) })
    }

    db.reports.put((trackway_id, id), report)
  }

  day.size
}

fn sightings_of(day: Map<Text, Report>) -> Map<Text, Sighting> {
  claim result.size == day.size and every id: Text { result.get(id) == day.get(id)?.sighting }

  Map.of_pairs(day.map((id, report) => (id, report.sighting)))
}

fn all_moved(day: Map<Text, Report>, amount: Amount) -> Map<Text, Report> {
  claim succeeds == every _, it in day { 0 <= it.sighting.distance.units + amount.units <= 200_000 }
  claim if succeeds {
    every id: Text { differ_only_in_distance(day.get(id), result.get(id)) }
  }

  claim if succeeds {
    every id, it in day {
      result.get(id)?.sighting.distance.units == it.sighting.distance.units + amount.units
    }
  }

  Map.of_pairs(day.map((id, report) => (id, moved(report, amount))))
}

fn moved(report: Report, amount: Amount) -> Report {
  Sighting { distance: from, foot, .. } = report.sighting
  distance = shifting.moved(from, amount) else {
    print = "The {foot.name} print at {in_meters(from.units)}"
    fail calls.invalid("{print} would end up outside 0 to 2,000 meters.", field: "amount")
  }

  Report { ..report, sighting: Sighting { ..report.sighting, distance } }
}

spec fn is_from_rangers_day(report: Report, ranger_id: Str, day: Day) -> Bool {
  report.ranger_id == ranger_id and report.sighting.seen_on == day
}

spec fn differ_only_in_distance(before: Report?, after: Report?) -> Bool {
  was = before else return after is none
  now = after else return false
  now == Report { ..was, sighting: Sighting { ..was.sighting, distance: now.sighting.distance } }
}

spec fn is_whole_day(
  db: State,
  trackway_id: Text,
  ranger_id: Str,
  day: Day,
  shown: Map<Text, Sighting>,
) -> Bool {
  every id: Text {
    if db.reports.row((trackway_id, id)) is some(saved)
        and is_from_rangers_day(saved, ranger_id, day) {
      shown.get(id) == saved.sighting
    } else {
      not shown.has(id)
    }
  }
}

spec fn are_alike(db: State, one_key: Key, other_key: Key) -> Bool {
  one = db.reports.row(one_key) else return false
  other = db.reports.row(other_key) else return false
  one_key.0 == other_key.0
    and is_from_rangers_day(one, other.ranger_id, other.sighting.seen_on)
    and one.sighting.foot == other.sighting.foot
    and one.sighting.distance == other.sighting.distance
}

// Two screens that show the same reports can't both shift them, whatever their amounts. Nothing
// calls this, since it's only here to be proved.
pub fn never_shifts_twice(
  user: User,
  edit db: State,
  edit tx: Tx,
  trackway_id: Text,
  day: Day,
  seen: Seen<Map<Text, Sighting>>,
  first: Amount,
  second: Amount,
) -> Bool fails nothing {
  claim result

  _ = save(user, edit db, edit tx, trackway_id, day, seen, first) catch _ { return true }
  _ = save(user, edit db, edit tx, trackway_id, day, seen, second) catch _ { return true }
  false
}
