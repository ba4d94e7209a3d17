// What the server saves, and the rules that every change has to follow. Rows are held in memory,
// and each change is synced to a log on disk before the reply is sent.
import server/members
import server/private_rows { Private }
import server/saved_state
import server/store
import ./records {
  Check, Directions, Key, NamedPrint, PrintIndexes, Report, ReportIndexes, Trackway,
  TrackwayIndexes, UserName,
}
import ./roles { Role }

pub type State {
  // By user id. Show these to others, and not email addresses.
  pub names: store.Table<Text, UserName> = store.Table(),
  pub trackways: store.Table<Text, Trackway, store.InMemory, TrackwayIndexes> = store.Table(),

  // By trackway id. These would lead a thief to the fossils, so they're private to the park.
  pub directions: store.Table<Text, Private<Directions>> = store.Table(),

  pub reports: store.Table<Key, Report, store.InMemory, ReportIndexes> = store.Table(),
  pub prints: store.Table<Key, NamedPrint, store.InMemory, PrintIndexes> = store.Table(),
  pub checks: store.Table<Key, Check> = store.Table(),
}

pub State is store.Tables

pub const database = saved_state.Database<State>.new()

// Users sign in with an email address that they've shown is theirs. Their session is in a cookie.
pub const store_options: saved_state.Options = saved_state.Options {
  members: members.Options {
    token_transport: :cookie,
    names: :confirmed_emails,
    // So that a scientist who leaves can be removed by the next.
    top_role: Role.scientist.rank(),
  },
}

pub State is saved_state.Stored {
  keeps_members = true
  keeps_jobs = true
  staff_role = Role.scientist.rank()  // The lowest rank for an export that takes `Staff`.

  // This runs after every change, whichever mutation, job or sign-up made it. If a rule is broken,
  // nothing is saved. `stet prove` shows that no mutation breaks one that has a `proved require`.
  fn rules(before: State, after: State, edit tx: saved_state.Tx) {
    State { names, trackways, directions, reports, prints, checks } = after
    is_scientist = tx.role >= Role.scientist.rank()

    only_own_name = names.all_changes(before.names, (member_id, _, _) => member_id == tx.user_id)
    tx.guard_rule("only the scientist sets someone else's name", is_scientist or only_own_name)

    same_trackways = trackways.all_changes(before.trackways, (_, _, _) => false)
      and directions.all_changes(before.directions, (_, _, _) => false)
    kept_trackways =
      tx.keeps_rule("only the scientist changes a trackway", is_scientist or same_trackways)
    proved require kept_trackways

    same_checks = checks.all_changes(before.checks, (_, _, _) => false)
    kept_checks =
      tx.keeps_rule("only the scientist checks a prediction", is_scientist or same_checks)
    proved require kept_checks

    own_measurements = reports.all_changes(before.reports, (_, old_report, new_report) => {
      is_same_measurement(old_report, new_report)
        or (is_own_or_none(old_report, tx.user_id) and is_own_or_none(new_report, tx.user_id))
    })

    kept_measurements =
      tx.keeps_rule("only a report's ranger makes, changes or withdraws it", own_measurements)
    proved require kept_measurements

    // A ranger can't put a report in a print, take one out or touch a print's name.
    decides_nothing = prints.all_changes(before.prints, (_, _, _) => false)
      and reports.all_changes(before.reports, (_, old_report, new_report) => {
        not is_decided(old_report) and not is_decided(new_report)
      })

    kept_decisions = tx.keeps_rule(
      "only the scientist says which print a report is of",
      is_scientist or decides_nothing,
    )
    proved require kept_decisions

    stays_as_measured = reports.all_changes(before.reports, (_, old_report, new_report) => {
      not is_decided(old_report) or is_same_measurement(old_report, new_report)
    })

    kept_as_measured =
      tx.keeps_rule("a report that's been decided on stays as it was measured", stays_as_measured)
    proved require kept_as_measured

    no_future_days = reports.all_new_values(
      before.reports,
      report => report.sighting.seen_on,
      day => records.has_begun(day, tx.now),
    )
    kept_days = tx.keeps_rule("nobody reports a day that hasn't come", no_future_days)
    proved require kept_days

    // The last two invariants only refuse a bad change. This proves that no mutation makes one.
    if not tx.skips_proof {
      proved require if before.is_valid() { after.is_valid() }
    }
  }

  // These run after every change too, and a release tests them on the rows that it starts with.
  fn invariants(before: State, after: State, edit checks: saved_state.Checks) {
    State { trackways, reports, prints, .. } = after

    on_a_trackway = reports.all_changes(before.reports, (key, old_report, _) => {
      old_report is not none or trackways.has(key.0)
    })
      and trackways.all_changes(before.trackways, (id, _, trackway) => {
        trackway is not none or reports.count_under(id) == 0
      })

    kept_on_a_trackway = checks.keeps_rule("every report is of a trackway", on_a_trackway)
    proved require kept_on_a_trackway

    one_foot_each = reports.all_changes(before.reports, (key, _, changed) => {
      report = changed else return true
      :part_of(print_id) = report.standing else return true
      prints.get((key.0, print_id))?.foot == report.sighting.foot
    })
      and prints.all_changes(before.prints, (key, old_print, new_print) => {
        old_print is none or old_print?.foot == new_print?.foot or after.count_reports(key) == 0
      })

    checks.guard_rule("a print's reports are all of its foot", one_foot_each)

    all_reported = prints.all_changes(before.prints, (key, _, _) => after.is_reported_or_gone(key))
      and reports.all_changes(before.reports, (key, old_report, _) => {
        some(:part_of(print_id)) = old_report?.standing else return true
        after.is_reported_or_gone((key.0, print_id))
      })

    // At a start every print is new, and the prover only follows that in a walk of the table.
    is_walked = before.prints.size() > 0 or after.are_all_prints_reported()
    checks.guard_rule("every named print has a report", all_reported and is_walked)

    // These guards let no invalid rows through, so the proofs in `rules` may rely on valid ones.
    proved require if checks.have_passed() { one_foot_each and all_reported and is_walked }
    proved require if before.is_valid() and checks.have_passed() { after.has_one_foot_each() }
    proved require if before.is_valid() and checks.have_passed() { after.has_no_empty_print() }
  }
}

pub spec fn State.is_valid(self) -> Bool { @has_one_foot_each() and @has_no_empty_print() }

// A left print and a right print are never the same print.
pub spec fn State.has_one_foot_each(self) -> Bool {
  every key: Key {
    if @reports.row(key) is some(report) and report.standing is :part_of(print_id) {
      @prints.row((key.0, print_id))?.foot == report.sighting.foot
    }
  }
}

pub spec fn State.is_reported(self, print: Key) -> Bool {
  any key: Key {
    key.0 == print.0 and @reports.row(key)?.standing == some(:part_of(print.1))
  }
}

// Every named print has been reported by someone.
pub spec fn State.has_no_empty_print(self) -> Bool {
  every print: Key {
    if @prints.row(print) is not none { @is_reported(print) }
  }
}

pub proof fn new_state_is_valid() { claim State {}.is_valid() }

fn is_own_or_none(report: Report?, user_id: Str) -> Bool {
  report is none or report?.ranger_id == user_id
}

fn is_same_measurement(one: Report?, other: Report?) -> Bool {
  one?.ranger_id == other?.ranger_id and one?.sighting == other?.sighting
}

fn is_decided(report: Report?) -> Bool { report is some(saved) and saved.standing != :unnamed }

pub fn State.count_reports(self, print: Key) -> Int {
  claim (result > 0) == @is_reported(print)

  @reports.count_by(it => it.print, print)
}

fn State.is_reported_or_gone(self, print: Key) -> Bool {
  @count_reports(print) > 0 or not @prints.has(print)
}

fn State.are_all_prints_reported(self) -> Bool {
  claim if result { @has_no_empty_print() }

  @prints.all().keys().all(print => @count_reports(print) > 0)
}
