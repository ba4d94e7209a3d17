// What the server saves, and the rules that every change has to follow. Rows are held in memory,
// and each change is synced to a log on disk before the reply is sent.
import server/members
import server/private_rows { Private }
import server/saved_state
import server/store
import ./records { Directions, Report, Trackway, TrackwayIndexes, UserName }
import ./roles { Role }

pub type State {
  // By user id. Show these to others, and not email addresses.
  pub names: store.Table<Text, UserName> = store.Table(),
  pub trackways: store.Table<Text, Trackway, store.InMemory, TrackwayIndexes> = store.Table(),

  // By trackway id. These would lead a thief to the fossils, so they're private to the park.
  pub directions: store.Table<Text, Private<Directions>> = store.Table(),

  // The key is the trackway's id and then the row's own.
  pub reports: store.Table<(Text, Text), Report> = store.Table(),
}

pub State is store.Tables

pub const database = saved_state.Database<State>.new()

// Users sign in with an email address that they've shown is theirs. Their session is in a cookie.
pub const store_options: saved_state.Options = saved_state.Options {
  members: members.Options {
    token_transport: :cookie,
    names: :confirmed_emails,
    // So that a scientist who leaves can be removed by the next.
    top_role: Role.scientist.rank(),
  },
}

pub State is saved_state.Stored {
  keeps_members = true
  keeps_jobs = true
  staff_role = Role.scientist.rank()  // The lowest rank for an export that takes `Staff`.

  // This runs after every change, whichever mutation, job or sign-up made it. If a rule is broken,
  // nothing is saved. `stet prove` shows that no mutation breaks one that has a `proved require`.
  fn rules(before: State, after: State, edit tx: saved_state.Tx) {
    State { names, trackways, directions, reports } = after
    is_scientist = tx.role >= Role.scientist.rank()

    only_own_name = names.all_changes(before.names, (member_id, _, _) => member_id == tx.user_id)
    tx.guard_rule("only the scientist sets someone else's name", is_scientist or only_own_name)

    same_trackways = trackways.all_changes(before.trackways, (_, _, _) => false)
      and directions.all_changes(before.directions, (_, _, _) => false)
    kept_trackways =
      tx.keeps_rule("only the scientist changes a trackway", is_scientist or same_trackways)
    proved require kept_trackways

    own_measurements = reports.all_changes(before.reports, (_, old_report, new_report) => {
      is_own_or_none(old_report, tx.user_id) and is_own_or_none(new_report, tx.user_id)
    })

    kept_measurements =
      tx.keeps_rule("only a report's ranger makes, changes or withdraws it", own_measurements)
    proved require kept_measurements

    no_future_days = reports.all_new_values(
      before.reports,
      report => report.sighting.seen_on,
      day => records.has_begun(day, tx.now),
    )
    kept_days = tx.keeps_rule("nobody reports a day that hasn't come", no_future_days)
    proved require kept_days
  }

  // These run after every change too, and a release tests them on the rows that it starts with.
  fn invariants(before: State, after: State, edit checks: saved_state.Checks) {
    State { trackways, reports, .. } = after

    on_a_trackway = reports.all_changes(before.reports, (key, _, report) => {
      report is none or trackways.has(key.0)
    })
      and trackways.all_changes(before.trackways, (id, _, trackway) => {
        trackway is not none or reports.count_under(id) == 0
      })

    kept_on_a_trackway = checks.keeps_rule("every report is of a trackway", on_a_trackway)
    proved require kept_on_a_trackway
  }
}

fn is_own_or_none(report: Report?, user_id: Str) -> Bool {
  report is none or report?.ranger_id == user_id
}
