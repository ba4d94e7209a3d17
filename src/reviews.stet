// What's waiting for the scientist on one trackway.
import server/backend { Staff, User }
import ./access
import ./account
import ./groups { Group }
import ./state { State }

// `rangers` has their names, by id. Those aren't in the groups, so a new name changes no group.
pub data Review { groups: List<Group>, rangers: Map<Text, Text> }

export query of(staff: Staff, db: State, trackway_id: Text) -> Review {
  waiting = access.groups_to_review(db, User.of_staff(staff), trackway_id)
  ids = waiting.flat_map(
    group => group.members.flat_map(it => it.reports.map(report => report.ranger_id))
  )
  Review { groups: waiting, rangers: Map.of(ids, id => (id, Text(account.name_of(db, id)))) }
}
