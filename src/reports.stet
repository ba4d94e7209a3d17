// What rangers have measured.
import calls { Edit, Seen }
import server/backend { Tx, User }
import ../share/notebook { Line, Mark }
import ./access
import ./records { Day, Key, Report, Sighting }
import ./state { State }

export mutation add(
  user: User,
  edit db: State,
  edit tx: Tx,
  trackway_id: Text,
  sighting: Sighting,
) {
  // A report is saved as it was sent, and is refused only for one of these three reasons.
  claim if succeeds {
    any id: Text {
      (old db).reports.row((trackway_id, id)) is none
        and db.reports.row((trackway_id, id)) == Report { ranger_id: tx.user_id, sighting }
    }
  }

  claim succeeds
    == (db.trackways.row(trackway_id) is not none
      and records.has_begun(sighting.seen_on, tx.now)
      and not has_already_reported(old db, trackway_id, tx.user_id, sighting))

  _ = access.trackway(db, user, trackway_id)
  check_date(tx, sighting.seen_on)
  check_is_news(access.reports(db, user, trackway_id), tx.user_id, sighting)
  db.reports.insert((trackway_id, tx.new_id()), Report { ranger_id: tx.user_id, sighting })
}

// Saves a report for each line of `text`, or else none. Returns how many.
export mutation add_day(
  user: User,
  edit db: State,
  edit tx: Tx,
  trackway_id: Text,
  seen_on: Day,
  text: Text,
) -> Int {
  spec marks = marks_of(access.reports(old db, user, trackway_id), (old tx).user_id, seen_on)
  spec entries = notebook.read(text, marks) else notebook.Entries {}
  claim succeeds
    == (db.trackways.row(trackway_id) is not none
      and records.has_begun(seen_on, tx.now)
      and entries.wrong.is_empty()
      and entries.lines.size > 0)

  // A day is saved whole or not at all, in the name of whoever entered it, and joins nothing.
  claim if fails { identical(db, old db) }
  claim if succeeds {
    result == entries.lines.size
      and has_added(old db, db, trackway_id, entries.lines, tx.user_id, seen_on)
  }

  // No print is reported twice by one ranger for one day.
  claim if succeeds {
    entries.lines.all_distinct(line => line.mark) and every line in entries.lines {
      not has_already_reported(old db, trackway_id, tx.user_id, sighting_in(line, seen_on))
    }
  }

  _ = access.trackway(db, user, trackway_id)
  check_date(tx, seen_on)
  lines = checked_lines(text, marks_of(access.reports(db, user, trackway_id), tx.user_id, seen_on))
  for done, line in lines {
    invariant has_added(old db, db, trackway_id, lines[..done], tx.user_id, seen_on)

    Mark { distance, foot } = line.mark
    sighting = Sighting { distance, foot, seen_on, note: line.note }
    db.reports.insert((trackway_id, tx.new_id()), Report { ranger_id: tx.user_id, sighting })
  }

  lines.size
}

// Each line has become one report, with no name, and no other report has changed.
spec fn has_added(
  before: State,
  after: State,
  trackway_id: Text,
  lines: [Line],
  ranger_id: Text,
  day: Day,
) -> Bool {
  after.reports.count_in(:all) == before.reports.count_in(:all) + lines.size
    and (every line in lines {
      any id: Text {
        before.reports.row((trackway_id, id)) is none
          and after.reports.row((trackway_id, id))
            == Report { ranger_id, sighting: sighting_in(line, day), standing: :unnamed }
      }
    })
    and every key: Key {
      before.reports.row(key) is none or after.reports.row(key) == before.reports.row(key)
    }
}

spec fn sighting_in(line: Line, day: Day) -> Sighting {
  Sighting { distance: line.mark.distance, foot: line.mark.foot, seen_on: day, note: line.note }
}

// What a ranger has already reported for a day, even if it has been set aside.
fn marks_of(reports: Map<Text, Report>, ranger_id: Str, day: Day) -> Set<Mark> {
  claim every mark: Mark {
    result.has(mark) == any _, it in reports { is_report_of_mark(it, ranger_id, day, mark) }
  }

  var marks = Set<Mark>()
  for _, report in reports {
    invariant every mark: Mark {
      marks.has(mark) == any id, it in reports {
        not _rest.has(id) and is_report_of_mark(it, ranger_id, day, mark)
      }
    }

    Sighting { distance, foot, seen_on, .. } = report.sighting
    if report.ranger_id == ranger_id and seen_on == day { marks.add(Mark { distance, foot }) }
  }

  marks
}

spec fn is_report_of_mark(report: Report, ranger_id: Str, day: Day, mark: Mark) -> Bool {
  report.ranger_id == ranger_id
    and report.sighting.seen_on == day
    and report.sighting.distance == mark.distance
    and report.sighting.foot == mark.foot
}

fn checked_lines(text: Str, reported: Set<Mark>) -> List<Line> {
  entries = notebook.read(text, reported)
    else fail calls.invalid("Enter at most {notebook.max_lines} lines.", field: "text")
  if not entries.wrong.is_empty() {
    fail calls.invalid_fields(entries.wrong.map(line => calls.invalid(line.message())))
  }

  if entries.lines.is_empty() {
    fail calls.invalid("Enter at least one line.", field: "text")
  }

  entries.lines
}

export mutation correct(
  user: User,
  edit db: State,
  edit tx: Tx,
  trackway_id: Text,
  id: Text,
  change: Edit<Sighting>,
) -> Sighting {
  claim if succeeds { db.reports.row((trackway_id, id))?.sighting == result }
  claim db.reports.differs_only_at(old db.reports, (trackway_id, id))

  report = access.report_to_change(db, tx, trackway_id, id)
  sighting = change.over(report.sighting)
  var others = access.reports(db, user, trackway_id)
  _ = others.swap_remove(id)
  check_date(tx, sighting.seen_on)
  check_is_news(others, tx.user_id, sighting)
  db.reports.put((trackway_id, id), Report { ..report, sighting })
  sighting
}

export mutation withdraw(
  edit db: State,
  edit tx: Tx,
  trackway_id: Text,
  id: Text,
  seen: Seen<Sighting>,
) {
  seen.check_unchanged(access.report_to_change(db, tx, trackway_id, id).sighting)
  db.reports.remove((trackway_id, id))
}

spec fn has_already_reported(
  db: State,
  trackway_id: Str,
  ranger_id: Str,
  sighting: Sighting,
) -> Bool {
  any id: Text {
    db.reports.row((trackway_id, id)) is some(saved)
      and saved.ranger_id == ranger_id
      and saved.sighting.foot == sighting.foot
      and saved.sighting.distance == sighting.distance
      and saved.sighting.seen_on == sighting.seen_on
  }
}

fn check_date(tx: Tx, day: Day) {
  if not records.has_begun(day, tx.now) {
    fail calls.invalid("That day hasn't come yet.", field: "seen_on")
  }
}

// Someone who is copying from a notebook can lose their place, and enter a line twice.
fn check_is_news(others: Map<Text, Report>, ranger_id: Str, sighting: Sighting) {
  is_repeat = others.any((_, other) => {
    other.ranger_id == ranger_id and Sighting { ..other.sighting, note: sighting.note } == sighting
  })

  if is_repeat {
    fail calls.invalid("You've already reported that print for that day.")
  }
}
