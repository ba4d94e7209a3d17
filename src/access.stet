// Who may do what. Queries and mutations get their rows from these functions, and don't test the
// user themselves. Everyone who has been invited sees every trackway, so a function that reads rows
// asks for a `User`, which an export that's open to visitors doesn't have.
import calls
import server/backend { Tx, User }
import server/private_rows
import ../share/predictions { ListedCheck }
import ./groups { Group }
import ./records { Day, Directions, NamedPrint, Report, Trackway }
import ./roles { Role }
import ./spots
import ./state { State }
import ./trail { Print }

// The owner of the private rows, which all of its people share.
pub const park = "park"

pub fn is_scientist(user: User) -> Bool { user.role >= Role.scientist.rank() }

// Refuses anyone else. `deed` finishes the sentence "Only the scientist can".
pub fn check_scientist(tx: Tx, deed: Str) {
  if tx.role < Role.scientist.rank() { fail calls.forbidden("Only the scientist can {deed}.") }
}

// Every trackway, with its id, oldest first.
pub fn trackways(db: State, _user: User) -> List<(Text, Trackway)> { db.trackways.all().to_list() }

pub fn trackway(db: State, _user: User, id: Str) -> Trackway {
  db.trackways.get(id)
    else fail calls.not_found("There's no such trackway. It may have been removed.")
}

pub fn directions(db: State, _user: User, trackway_id: Str) -> Directions {
  stored = db.directions.get(trackway_id) else return ""
  stored.read(private_rows.read_as(park)) else panic("the park owns all directions")
}

// A trackway's reports, by id, oldest first.
pub fn reports(db: State, _user: User, trackway_id: Str) -> Map<Text, Report> {
  claim every id: Text { result.get(id) == db.reports.row((trackway_id, id)) }

  Map.of(db.reports.all().under(trackway_id).to_list(), ((key, saved)) => (key.1, saved))
}

// The prints of a trackway that have names, by id.
pub fn named_prints(db: State, _user: User, trackway_id: Str) -> Map<Text, NamedPrint> {
  claim every id: Text { result.get(id) == db.prints.row((trackway_id, id)) }

  Map.of(db.prints.all().under(trackway_id).to_list(), ((key, print)) => (key.1, print))
}

// A trackway's prints, named or not, in no particular order.
pub fn prints(db: State, user: User, trackway_id: Str) -> List<Print> {
  // A print's foot is that of all its reports.
  claim if db.has_one_foot_each() {
    every print in result {
      every id in print.report_ids {
        db.reports.row((trackway_id, id))?.sighting.foot == print.place.foot
      }
    }
  }

  trail.prints_of(reports(db, user, trackway_id), named_prints(db, user, trackway_id))
}

// The groups of a trackway's prints that have an unnamed one.
pub fn groups_to_review(db: State, user: User, trackway_id: Str) -> List<Group> {
  claim if succeeds and db.has_one_foot_each() {
    every group in result { is_of_one_foot(db, trackway_id, group) }
  }

  print_length = trackway(db, user, trackway_id).print_length
  saved = prints(db, user, trackway_id)
  found = groups.of(saved, reports(db, user, trackway_id), print_length)
  prove every print in saved { print.report_ids.size > 0 }
  prove every group in found {
    if db.has_one_foot_each() { is_of_one_foot(db, trackway_id, group) }
  } by {
    prove groups.is_made_of(group, saved)
    prove group.has_report(group.members[0].print.report_ids[0])
  }

  found
}

pub spec fn is_of_one_foot(db: State, trackway_id: Str, group: Group) -> Bool {
  (any id: Text { group.has_report(id) }) and every id: Text {
    if group.has_report(id) {
      db.reports.row((trackway_id, id))?.sighting.foot == group.place.foot
    }
  }
}

// A trackway's checks, oldest first.
pub fn checks(db: State, _user: User, trackway_id: Str) -> List<ListedCheck> {
  db.checks.all().under(trackway_id).to_list().map(((key, check)) => spots.listed(key.1, check))
}

pub fn report(db: State, trackway_id: Str, id: Str) -> Report {
  db.reports.get((trackway_id, id)) else fail calls.not_found("That report has been withdrawn.")
}

pub fn is_own(user: User, saved: Report) -> Bool { saved.ranger_id == user.id }

// Returns why this person may not correct or withdraw a report, or none if they may. The survey
// asks this too, so the page offers only what the server would allow.
pub fn change_refusal(user_id: Str, saved: Report) -> Str? {
  if saved.ranger_id != user_id { return "Only the person who made a report can change it." }
  match saved.standing {
    :unnamed => none
    :part_of(_) => "The scientist has already named this print. Ask them to release your report."
    :set_aside(_) => "The scientist has set this report aside. Ask them to put it back."
  }
}

pub fn report_to_change(db: State, tx: Tx, trackway_id: Str, id: Str) -> Report {
  saved = report(db, trackway_id, id)
  if change_refusal(tx.user_id, saved) is some(reason) { fail calls.forbidden(reason) }
  saved
}

// All of this person's reports of a trackway for one day, by id. They're changed together, so one
// that may not be changed refuses them all.
pub fn day_to_change(
  db: State,
  user: User,
  tx: Tx,
  trackway_id: Str,
  day: Day,
) -> Map<Text, Report> {
  claim if succeeds {
    every id: Text {
      result.get(id)
        == if db.reports.row((trackway_id, id)) is some(saved)
            and saved.ranger_id == tx.user_id
            and saved.sighting.seen_on == day {
              some(saved)
            } else {
              none
            }
    }
  }

  own = reports(db, user, trackway_id)
    .filter((_, saved) => saved.ranger_id == tx.user_id and saved.sighting.seen_on == day)
  if own.any((_, saved) => change_refusal(tx.user_id, saved) is not none) {
    fail calls.forbidden(
      "Nothing was shifted. A report that the scientist has named or set aside stays as it was measured. Ask them to release it or put it back."
    )
  }

  own
}
