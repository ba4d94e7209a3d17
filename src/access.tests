import calls { Edit, Seen }
import server/access_test { Customer }
import server/scenarios { Reply, TestClient, anonymous }
import server/two_worlds
import ../share/predictions { Verdict }
import ./account { joined, signed_in }
import ./confirming { Ticked }
import ./fieldwork { Park, open_park, sighting }
import ./main { play }
import ./people { invited, shown }
import ./trackways
import ./reports
import ./prints
import ./checks
import ./reset

// This fails if a user can see or change what's another's, or use what's only for the scientist. It
// finds each export by itself. What the whole park is meant to share is listed here.
test "each route keeps users apart" with scenarios {
  set_time_limit(5m)
  access_test.run(play, set_up_users, [
    :shared("/_calls/account/join"),
    :shared("/_calls/reset/*"),
    :shared("/_calls/overview/list"),
    :shared("/_calls/trackways/details_of"),
    :shared("/_calls/surveys/of"),
    :shared("/_calls/reports/add"),
    :shared("/_calls/reports/add_day"),
  ])
}

// The test above lets a `:shared` route send anything. This one plays a scene twice, changing only
// a secret, and fails if any route then sends an outsider something different.
test "only the scientist can tell what a ranger's email address is" with scenarios {
  set_time_limit(5m)
  two_worlds.run(play, worlds => {
    (field, visitor) = (open_park(), anonymous())
    (admin, bo) = (field.scientist, invited("bo").0)
    field.report(bo, "L1.00")
    _ = worlds.secretly_either(
      owner: admin,
      outsiders: [bo, visitor],
      () => admin.post_call(Server.people.invite("Amy", "amy@example.com", :ranger)),
      () => admin.post_call(Server.people.invite("Amy", "amelia@example.com", :ranger)),
    )

    for outsider in [bo, visitor] {
      try_to_get_in(outsider, "amy@example.com")
      try_to_set_aside(outsider, field)
    }
  })
}

type Secret = trackway | report | name | check

// The visitor replays the scientist's own password, and gets a random session, which differs
// between the two worlds. So signing in is only tried in the scene, with a wrong password.
test "a visitor can't tell where a trackway is, that there is one, or what was found there"
    with scenarios {
  set_time_limit(5m)
  secret = each(Secret.all)
  two_worlds.run(
    play,
    worlds => {
      (field, visitor) = (open_park(), anonymous())
      field.report(field.ann, "L1.00 R1.80 R3.40")
      _ = worlds.secretly(owner: field.scientist, outsiders: [visitor], () => make(secret, field))
      try_to_get_in(visitor, "admin@example.com")
      try_to_set_aside(visitor, field)
    },
    except: ["POST /_calls/account/sign_in"],
  )
}

fn make(secret: Secret, field: Park) -> Reply {
  (scientist, id) = (field.scientist, field.trackway_id)
  edge = trackways.Details { name: "Dune Edge", animal: "", directions: "Behind the windmill" }
  match secret {
    :trackway => scientist.post_call(Server.trackways.add(edge))
    :report => scientist.post_call(Server.reports.add(id, sighting("L4.20")))
    :name => scientist.post_call(Server.prints.set_name(id, Seen.of(field.print(0)), "Holotype"))
    :check => {
      spot = Seen.of(field.survey().spots[0])
      scientist.post_call(Server.checks.record(id, spot, :look_here, "By the yucca"))
    }
  }
}

// Both worlds' replies to these calls are compared, so they needn't be looked at here.
fn try_to_get_in(outsider: TestClient, email: Str) {
  _ = outsider.post_call(Server.account.sign_in(email, "a-wrong-guess"))
  _ = outsider.post_call(Server.account.join("Eve", email, "a-wrong-guess", none))
  _ = outsider.post_call(Server.reset.send_link(email))
  _ = outsider.post_call(Server.reset.set_password("a-wrong-code", "a-wrong-guess"))
}

// The report's id and what was seen of it have to agree, so the test can't make this call up.
fn try_to_set_aside(outsider: TestClient, field: Park) {
  _ = outsider.post_call(field.setting_aside(field.report_at("L1.00")))
}

// This is called for each of two users, on one server. If the test can't make an export work, it
// prints a line to add here, and a release waits for that.
fn set_up_users(name: Str) -> Customer {
  (user, signed_out, admin) = (joined(name), joined("old-{name}"), signed_in("admin"))
  expect signed_out.post("/_calls/sign_out", "").status() == 204
  (leaver, leaver_id) = invited("left-{name}", :scientist)
  disabling = Server.people.set_disabled(leaver_id, shown(admin, "left-{name}"), true)
  _ = admin.send(Server.people.rename(leaver_id, Edit.of("left-{name}", "gone-{name}")))
  do_fieldwork(user, admin, name)
  review_own_report(admin, name)
  Customer {
    people: [user],
    staff: [copy admin],  // They may see every user's data.
    staff_only: [
      "/_calls/people/*", "/_calls/prints/*", "/_calls/checks/*", "/_calls/trackways/add",
      "/_calls/trackways/update", "/_calls/trackways/remove", "/_calls/reviews/*",
    ],
    refused: [(signed_out, "/_calls/account/me")],
    leavers: [(leaver, admin.new_call(disabling))],
  }
}

// These calls only work with what was seen of a report, so the test can't make them up.
fn do_fieldwork(ranger: TestClient, scientist: TestClient, name: Str) {
  trackway_id = scientist.send(Server.trackways.add(trackways.details("Wash of {name}")))
  park = Park { scientist, ann: ranger, trackway_id }
  park.report(ranger, "L1.00 R1.80")
  ids = park.survey().reports.map(report => report.id)
  park.correct(ranger, "L1.00", it => { it.distance = 0.98 })
  ranger.send(Server.reports.withdraw(trackway_id, ids[1], Seen.of(sighting("R1.80"))))
  park.name(0, "P1")
  park.report(ranger, "L1.01")
  park.join(0, 1, "P1")
  standing = park.survey().reports[0].standing
  scientist.send(Server.prints.release(trackway_id, ids[0], Seen.of(standing)))
  park.set_aside("L0.98")
  park.report(ranger, "R1.80 R3.40")
  _ = park.report_day(ranger, "4.50 L")
  _ = park.shift(ranger, "2026-04-12", -0.30)
  for verdict in [Verdict.nothing_there, :look_here] { park.check(0, verdict) }
  checked = park.survey().spots[0].checked else panic("it was just checked")
  scientist.send(Server.checks.clear(trackway_id, Seen.of(checked)))
}

// A review has its reporters' ids. If the ranger's came up here, the test would take their set-up
// to be unfinished until then, and wouldn't have them try the earlier calls.
fn review_own_report(scientist: TestClient, name: Str) {
  trackway_id = scientist.send(Server.trackways.add(trackways.details("Dune of {name}")))
  park = Park { scientist, ann: scientist, trackway_id }
  park.report(scientist, "L1.00")
  _ = park.confirm([Ticked { group: park.groups()[0], name: "P1" }])
}
