// What the server saves, and the rules that every change has to follow. Rows are held in memory,
// and each change is synced to a log on disk before the reply is sent.
import server/members
import server/private_rows { Private }
import server/saved_state
import server/store
import ../share/spelling
import ./records {
  Check, Directions, Key, NamedPrint, PrintIndexes, Report, ReportIndexes, Trackway,
  TrackwayIndexes, UserName,
}
import ./roles { Role }

pub type State {
  // By user id. Show these to others, and not email addresses.
  pub names: store.Table<Text, UserName> = store.Table(),

  // The id of whoever last sent each unaccepted invitation, by its user's id. One that was sent
  // before these were recorded has no row.
  pub senders: store.Table<Text, Text> = store.Table(),

  // By user id, how often their role has changed or they've been disabled or enabled. A screen can
  // then be found to be behind even if a change has been undone.
  pub revisions: store.Table<Text, Int> = store.Table(),

  pub trackways: store.Table<Text, Trackway, store.InMemory, TrackwayIndexes> = store.Table(),

  // By trackway id. These would lead a thief to the fossils, so they're private to the park.
  pub directions: store.Table<Text, Private<Directions>> = store.Table(),

  pub reports: store.Table<Key, Report, store.InMemory, ReportIndexes> = store.Table(),
  pub prints: store.Table<Key, NamedPrint, store.InMemory, PrintIndexes> = store.Table(),
  pub checks: store.Table<Key, Check> = store.Table(),

  // How often the scientist has declared prints to be the same. The rules tell a join by this.
  joins: Int = 0,
}

// Lets this change put reports together. main.stet says who may call it.
pub fn State.declare_join(edit self) { @joins += 1 }

pub State is store.Tables

pub const database = saved_state.Database<State>.new()

// Users sign in with an email address that they've shown is theirs. Their session is in a cookie.
pub const store_options: saved_state.Options = saved_state.Options {
  members: members.Options {
    token_transport: :cookie,
    names: :confirmed_emails,
    // So that a scientist who leaves can be removed by the next.
    top_role: Role.scientist.rank(),
  },
}

pub State is saved_state.Stored {
  keeps_members = true
  keeps_jobs = true
  staff_role = Role.scientist.rank()  // The lowest rank for an export that takes `Staff`.

  // This runs after every change, whichever mutation, job or sign-up made it. If a rule is broken,
  // nothing is saved. `stet prove` shows that no mutation breaks one that has a `proved require`.
  fn rules(before: State, after: State, edit tx: saved_state.Tx) {
    State { names, senders, revisions: _, trackways, directions, reports, prints, checks, joins } =
      after
    is_scientist = tx.role >= Role.scientist.rank()

    only_own_name = names.all_changes(before.names, (member_id, _, _) => member_id == tx.user_id)
    kept_names =
      tx.keeps_rule("only the scientist sets someone else's name", is_scientist or only_own_name)
    proved require kept_names

    // Accounts aren't in the State, so any change may have disabled or demoted a sender.
    senders_may_invite = senders.all().values().all(id => {
      tx.members.get(id) is some(sender)
        and not sender.disabled
        and sender.role >= Role.scientist.rank()
    })

    tx.guard_rule("no invitation outlives its sender", senders_may_invite)

    same_trackways = trackways.all_changes(before.trackways, (_, _, _) => false)
      and directions.all_changes(before.directions, (_, _, _) => false)
    kept_trackways =
      tx.keeps_rule("only the scientist changes a trackway", is_scientist or same_trackways)
    proved require kept_trackways

    same_checks = checks.all_changes(before.checks, (_, _, _) => false)
    kept_checks =
      tx.keeps_rule("only the scientist checks a prediction", is_scientist or same_checks)
    proved require kept_checks

    own_measurements = reports.all_changes(before.reports, (_, old_report, new_report) => {
      is_same_measurement(old_report, new_report)
        or (is_own_or_none(old_report, tx.user_id) and is_own_or_none(new_report, tx.user_id))
    })

    kept_measurements =
      tx.keeps_rule("only a report's ranger makes, changes or withdraws it", own_measurements)
    proved require kept_measurements

    // A ranger can't put a report in a print, take one out or touch a print's name.
    decides_nothing = prints.all_changes(before.prints, (_, _, _) => false)
      and reports.all_changes(before.reports, (_, old_report, new_report) => {
        not is_decided(old_report) and not is_decided(new_report)
      })

    kept_decisions = tx.keeps_rule(
      "only the scientist says which print a report is of",
      is_scientist or decides_nothing,
    )
    proved require kept_decisions

    // Not even the scientist's other changes put reports together. A report only moves to a print
    // that's new, and a new print has one report, or else those of a print that's being renamed.
    joins_nothing = reports.all_changes(before.reports, (key, old_report, new_report) => {
      some(:part_of(print_id)) = new_report?.standing else return true
      old_report?.standing == new_report?.standing or not before.prints.has((key.0, print_id))
    })
      and prints.all_changes(before.prints, (key, old_print, _) => {
        old_print is not none or was_one_print(before, after, key)
      })

    is_declared = joins != before.joins
    tx.guard_rule("only a declared join puts reports together", is_declared or joins_nothing)

    stays_as_measured = reports.all_changes(before.reports, (_, old_report, new_report) => {
      not is_decided(old_report) or is_same_measurement(old_report, new_report)
    })

    kept_as_measured =
      tx.keeps_rule("a report that's been decided on stays as it was measured", stays_as_measured)
    proved require kept_as_measured

    names_differ = trackways.all_new_values(
      before.trackways,
      it => it.name,
      name => trackways.count_by(it => it.name_key, spelling.name_key(name)) <= 1,
    )
    kept_trackway_names = tx.keeps_rule("no two trackways share a name", names_differ)
    proved require kept_trackway_names

    // A print gets a new row when it's joined, so it has kept its name if no more have just that
    // one.
    print_names_differ = prints.all_changes(before.prints, (key, _, changed) => {
      print = changed else return true
      exact = (key.0, print.name)
      prints.count_by(it => it.name_key, (key.0, spelling.name_key(print.name))) <= 1
        or prints.count_by(it => it.exact_name, exact)
          <= before.prints.count_by(it => it.exact_name, exact)
    })

    kept_print_names = tx.keeps_rule("no two prints of a trackway share a name", print_names_differ)
    proved require kept_print_names

    no_future_days = reports.all_new_values(
      before.reports,
      report => report.sighting.seen_on,
      day => records.has_begun(day, tx.now),
    )
    kept_days = tx.keeps_rule("nobody reports a day that hasn't come", no_future_days)
    proved require kept_days

    // The guards on joins, on feet and on empty prints refuse a bad change. This proves that no
    // mutation makes one, which takes knowing that the rows were valid before it.
    if not tx.skips_proof {
      proved require if before.is_valid() { after.is_valid() }
      proved require if before.is_valid() { is_declared or joins_nothing }
      proved require if before.is_valid() { is_declared or keeps_apart(before, after) }
    }
  }

  // These run after every change too, and a release tests them on the rows that it starts with.
  fn invariants(before: State, after: State, edit checks: saved_state.Checks) {
    State { trackways, reports, prints, .. } = after

    on_a_trackway = reports.all_changes(before.reports, (key, old_report, _) => {
      old_report is not none or trackways.has(key.0)
    })
      and trackways.all_changes(before.trackways, (id, _, trackway) => {
        trackway is not none or reports.count_under(id) == 0
      })

    kept_on_a_trackway = checks.keeps_rule("every report is of a trackway", on_a_trackway)
    proved require kept_on_a_trackway

    one_foot_each = reports.all_changes(before.reports, (key, _, changed) => {
      report = changed else return true
      :part_of(print_id) = report.standing else return true
      prints.get((key.0, print_id))?.foot == report.sighting.foot
    })
      and prints.all_changes(before.prints, (key, old_print, new_print) => {
        old_print is none or old_print?.foot == new_print?.foot or after.count_reports(key) == 0
      })

    checks.guard_rule("a print's reports are all of its foot", one_foot_each)

    all_reported = prints.all_changes(
      before.prints,
      (key, _, _) => after.has_report_or_is_gone(key),
    )
      and reports.all_changes(before.reports, (key, old_report, _) => {
        some(:part_of(print_id)) = old_report?.standing else return true
        after.has_report_or_is_gone((key.0, print_id))
      })

    // At a start every print is new, and the prover only follows that in a walk of the table.
    is_walked = before.prints.size() > 0 or after.are_all_prints_reported()
    checks.guard_rule("every named print has a report", all_reported and is_walked)

    // This is a step toward the lines below, which only need it at a start.
    proved require if before.reports.size() == 0 and checks.have_passed() {
      one_foot_each and all_reported and is_walked
    }

    // These guards let no invalid rows through, so the proofs in `rules` may rely on valid ones.
    proved require if before.is_valid() and checks.have_passed() { after.has_one_foot_each() }
    proved require if before.is_valid() and checks.have_passed() { after.has_no_empty_print() }
  }
}

pub spec fn State.is_valid(self) -> Bool { @has_one_foot_each() and @has_no_empty_print() }

// A left print and a right print are never the same print.
pub spec fn State.has_one_foot_each(self) -> Bool {
  every key: Key {
    if @reports.row(key) is some(report) and report.standing is :part_of(print_id) {
      @prints.row((key.0, print_id))?.foot == report.sighting.foot
    }
  }
}

pub spec fn State.print_has_report(self, print: Key) -> Bool {
  any key: Key { @is_in(key, print) }
}

pub spec fn State.is_in(self, report: Key, print: Key) -> Bool {
  report.0 == print.0 and @reports.row(report)?.standing == some(:part_of(print.1))
}

// Every named print has been reported by someone.
pub spec fn State.has_no_empty_print(self) -> Bool {
  every print: Key {
    if @prints.row(print) is not none { @print_has_report(print) }
  }
}

// Reports that are one print after a change were one print before it.
spec fn keeps_apart(before: State, after: State) -> Bool {
  every one: Key, other: Key {
    if one != other and after.share_a_print(one, other) { before.share_a_print(one, other) }
  }
}

pub spec fn State.share_a_print(self, one: Key, other: Key) -> Bool {
  one.0 == other.0
    and @reports.row(one)?.standing is some(:part_of(print_id))
    and @reports.row(other)?.standing == some(:part_of(print_id))
}

pub spec fn State.differs_only_in_reports(self, before: State) -> Bool {
  identical(self, State { ..before, reports: @reports })
}

pub proof fn new_state_is_valid() { claim State {}.is_valid() }

fn is_own_or_none(report: Report?, user_id: Str) -> Bool {
  report is none or report?.ranger_id == user_id
}

fn is_same_measurement(one: Report?, other: Report?) -> Bool {
  one?.ranger_id == other?.ranger_id and one?.sighting == other?.sighting
}

fn is_decided(report: Report?) -> Bool { report is some(saved) and saved.standing != :unnamed }

// Whether all the reports that a print has after a change were one print before it.
fn was_one_print(before: State, after: State, print: Key) -> Bool {
  claim result == every one: Key, other: Key {
    if one != other and after.is_in(one, print) and after.is_in(other, print) {
      before.share_a_print(one, other)
    }
  }

  keys = after.reports.all_with_key(it => it.print, print).keys()
  prove every key: Key { keys.has(key) == after.is_in(key, print) }
  if keys.size <= 1 { return true }
  prove keys[0] != keys[1] and after.is_in(keys[0], print) and after.is_in(keys[1], print)
  standing = before.reports.get(keys[0])?.standing
  standing is some(:part_of(_)) and keys.all(key => before.reports.get(key)?.standing == standing)
}

pub fn State.count_reports(self, print: Key) -> Int {
  claim (result > 0) == @print_has_report(print)

  @reports.count_by(it => it.print, print)
}

fn State.has_report_or_is_gone(self, print: Key) -> Bool {
  @count_reports(print) > 0 or not @prints.has(print)
}

fn State.are_all_prints_reported(self) -> Bool {
  claim if result { @has_no_empty_print() }

  @prints.all().keys().all(print => @count_reports(print) > 0)
}
