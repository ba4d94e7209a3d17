// Finds the prints that may be one, for the scientist to review together. A group joins nothing.
import ../share/measures { Foot }
import ./records { Day, Report, Sighting }
import ./rhythm { Place, StepLength }
import ./trail { Print }

pub data Measurement { key id: Text, ranger_id: Text, sighting: Sighting }

// A print, with its reports.
pub data Member { print: Print, reports: List<Measurement> }

pub type Doubt = apart | two_names | one_rangers_day | other_foot

// `members` are in their order along the line, and `id` and `place` are those of the first. A group
// with no doubts is clear.
pub data Group {
  key id: Text,
  place: Place,
  name: Text?,
  members: List<Member>,
  doubts: List<Doubt>,
}

pub fn Group.report_ids(self) -> List<Text> {
  claim every id: Text { result.has(id) == @has_report(id) }

  @members.flat_map(member => member.print.report_ids)
}

pub spec fn Group.has_report(self, id: Text) -> Bool {
  any member in @members { member.print.report_ids.has(id) }
}

// The groups that have an unnamed print, in their order along the line.
pub fn of(prints: [Print], reports: Map<Text, Report>, print_length: StepLength) -> List<Group> {
  claim every group in result { is_made_of(group, prints) }
  claim every group in result { is_chain(group.members, print_length) }
  claim every group in result { has_its_neighbors(group, prints, print_length) }
  claim every group in result { has_own_doubts(group, print_length) }
  claim every group in result {
    group.doubts.has(:other_foot) == is_on_other_foot(group, prints, print_length)
  }

  // No print is left with no way to a name, and no row with nothing to decide.
  claim every print in prints {
    if print.name is none {
      any group in result { holds(group.members, print) }
    }
  }

  claim every group in result {
    any member in group.members { member.print.name is none }
  }

  claim every i in 1..result.size { result[i - 1].place.at <= result[i].place.at }

  (lefts, rights) = (members_of(prints, reports, :left), members_of(prints, reports, :right))
  found = of_one_foot(lefts, rights, print_length) + of_one_foot(rights, lefts, print_length)
  prove every group in found {
    group.doubts.has(:other_foot) == is_on_other_foot(group, prints, print_length)
  } by {
    others_are_the_other_foot(
      group,
      if group.place.foot is :left { rights } else { lefts },
      prints,
      print_length,
    )
  }

  found.sorted_by(group => group.place.at)
}

spec fn are_within(one: Print, other: Print, length: Int) -> Bool {
  one.place.at - length < other.place.at < one.place.at + length
}

spec fn holds(members: [Member], print: Print) -> Bool {
  any member in members { member.print == print }
}

spec fn are_in_order(members: [Member]) -> Bool {
  every i in 0..members.size {
    every j in i..members.size { members[i].at() <= members[j].at() }
  }
}

pub spec fn is_made_of(group: Group, prints: [Print]) -> Bool {
  group.members.size > 0 and every member in group.members {
    prints.has(member.print) and member.print.place.foot == group.place.foot
  }
}

spec fn is_chain(members: [Member], print_length: Int) -> Bool {
  every i in 1..members.size {
    are_within(members[i - 1].print, members[i].print, 2 * print_length)
  }
}

spec fn has_its_neighbors(group: Group, prints: [Print], print_length: Int) -> Bool {
  every member in group.members {
    every print in prints {
      if print.place.foot == group.place.foot
          and are_within(member.print, print, 2 * print_length) {
        holds(group.members, print)
      }
    }
  }
}

// The doubts that don't depend on any other group.
spec fn has_own_doubts(group: Group, print_length: Int) -> Bool {
  group.doubts.has(:apart) == has_two_apart(group.members, print_length)
    and group.doubts.has(:two_names) == has_two_names(group.members)
    and group.doubts.has(:one_rangers_day) == has_one_rangers_day(group.members)
}

spec fn has_two_apart(members: [Member], print_length: Int) -> Bool {
  any one in members {
    any other in members { not are_within(one.print, other.print, print_length) }
  }
}

spec fn has_two_names(members: [Member]) -> Bool {
  members.count(member => member.print.name is not none) > 1
}

spec fn touch(members: [Member], others: [Member], print_length: Int) -> Bool {
  any member in members {
    any other in others { are_within(member.print, other.print, print_length) }
  }
}

spec fn is_on_other_foot(group: Group, prints: [Print], print_length: Int) -> Bool {
  any member in group.members {
    any print in prints {
      print.place.foot != group.place.foot and are_within(member.print, print, print_length)
    }
  }
}

spec fn are_all_of(foot: Foot, members: [Member], prints: [Print]) -> Bool {
  (every member in members { prints.has(member.print) and member.print.place.foot == foot })
    and every print in prints {
      if print.place.foot == foot { holds(members, print) }
    }
}

proof fn others_are_the_other_foot(
  group: Group,
  others: [Member],
  prints: [Print],
  print_length: Int,
) {
  require are_all_of(group.place.foot.other(), others, prints)
  claim touch(group.members, others, print_length) == is_on_other_foot(group, prints, print_length)
}

spec fn has_one_rangers_day(members: [Member]) -> Bool {
  any i in 0..members.size {
    any j in 0..i {
      any report in members[i].reports {
        was_seen(members[j], report.ranger_id, report.sighting.seen_on)
      }
    }
  }
}

spec fn was_seen(member: Member, ranger_id: Text, day: Day) -> Bool {
  any report in member.reports {
    report.ranger_id == ranger_id and report.sighting.seen_on == day
  }
}

// One foot's prints, in their order along the line.
fn members_of(prints: [Print], reports: Map<Text, Report>, foot: Foot) -> List<Member> {
  claim are_in_order(result)
  claim are_all_of(foot, result, prints)

  in_order = prints.filter(print => print.place.foot == foot).sorted_by(print => print.place.at)
  in_order.map(print => Member(print, reports))
}

fn Member.new(print: Print, saved: Map<Text, Report>) -> Member {
  reports = print.report_ids.map(id => {
    Measurement { id, ranger_id: saved[id].ranger_id, sighting: saved[id].sighting }
  })

  Member { print, reports }
}

fn Member.at(self) -> Int { @print.place.at }

fn of_one_foot(own: [Member], others: [Member], print_length: StepLength) -> List<Group> {
  proved require are_in_order(own) and are_in_order(others)
  claim every group in result { is_cut_from(group.members, own, print_length) }
  claim every group in result { is_judged(group, others, print_length) }
  claim every member in own {
    if member.print.name is none {
      any group in result { holds(group.members, member.print) }
    }
  }

  var found = List<Group>(), start = 0
  for end in 1..=own.size {
    invariant 0 <= start < end and (end <= own.size or start == own.size)
    invariant is_break(own, start, print_length)
    invariant every i in start + 1..end { not is_break(own, i, print_length) }
    invariant every group in found { is_cut_from(group.members, own, print_length) }
    invariant every group in found { is_judged(group, others, print_length) }
    invariant every i in 0..start {
      if own[i].print.name is none {
        any group in found { holds(group.members, own[i].print) }
      }
    }

    if end < own.size and own[end].at() - own[end - 1].at() < 2 * print_length { continue }
    members = own[start..end]
    if members.any(member => member.print.name is none) {
      found.push(Group(members, others, print_length))
    }

    start = end
  }

  found
}

spec fn is_break(own: [Member], position: Int, print_length: Int) -> Bool {
  position <= 0
    or position >= own.size
    or own[position].at() - own[position - 1].at() >= 2 * print_length
}

spec fn is_cut_from(members: [Member], own: [Member], print_length: Int) -> Bool {
  is_chain(members, print_length)
    and (any member in members { member.print.name is none })
    and every member in members {
      own.has(member) and every other in own {
        if are_within(member.print, other.print, 2 * print_length) { holds(members, other.print) }
      }
    }
}

spec fn is_judged(group: Group, others: [Member], print_length: Int) -> Bool {
  group.members.first()?.print.place == group.place
    and has_own_doubts(group, print_length)
    and group.doubts.has(:other_foot) == touch(group.members, others, print_length)
}

fn Group.new(members: [Member], others: [Member], print_length: StepLength) -> Group {
  proved require members.size > 0 and are_in_order(members) and are_in_order(others)
  claim result.members == members and is_judged(result, others, print_length)

  Group {
    id: members[0].print.id,
    place: members[0].print.place,
    name: members.filter_map(member => member.print.name).first(),
    members,
    doubts: doubts_about(members, others, print_length),
  }
}

// `others` are the other foot's prints.
fn doubts_about(members: [Member], others: [Member], print_length: StepLength) -> List<Doubt> {
  proved require members.size > 0 and are_in_order(members) and are_in_order(others)
  claim result.has(:apart) == has_two_apart(members, print_length)
  claim result.has(:two_names) == has_two_names(members)
  claim result.has(:one_rangers_day) == has_one_rangers_day(members)
  claim result.has(:other_foot) == touch(members, others, print_length)

  var doubts = List<Doubt>()
  if members[members.size - 1].at() - members[0].at() >= print_length { doubts.push(:apart) }
  if members.count(member => member.print.name is not none) >= 2 { doubts.push(:two_names) }
  if share_a_day(members) { doubts.push(:one_rangers_day) }
  if members.any(member => overlaps_any(member.at(), others, print_length)) {
    doubts.push(:other_foot)
  }

  doubts
}

// Whether one ranger reported two of these prints for one day.
fn share_a_day(members: [Member]) -> Bool {
  claim result == has_one_rangers_day(members)

  var earlier = Set<(Text, Day)>()
  for done, member in members {
    invariant not has_one_rangers_day(members[..done])
    invariant every day: (Text, Day) {
      earlier.has(day) == any i in 0..done { was_seen(members[i], day.0, day.1) }
    }

    days = member.reports.map(report => (report.ranger_id, report.sighting.seen_on))
    if days.any(day => earlier.has(day)) { return true }
    earlier.extend(days)
  }

  false
}

fn overlaps_any(at: Int, in_order: [Member], print_length: StepLength) -> Bool {
  proved require are_in_order(in_order)
  claim result == any other in in_order { at - print_length < other.at() < at + print_length }

  next = in_order.partition_point(other => other.at() <= at - print_length)
  next < in_order.size and in_order[next].at() < at + print_length
}
